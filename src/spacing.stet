// Turns one measure into springs and rods. Column 0 is the measure's left edge, and the last is its
// barline. Between them is a column for each time at which something starts on any staff.

import ./font { Font }
import ./rhythm { Span }
import ./slices { Slice }
import ./springs { Rod, Spring }

// These are in hundredths of a staff space.
const quarter_at_rest = 240
const quarter_at_best = 340
const after_barline = 110
const before_barline = 90
const between_slices = 40

const quarter_weight = 10_000

// A slice with this time is in the barline's column.
pub const barline_time = Int.max_value()

// Spring i lies between columns i and i + 1. All the rods hold when the springs are at their
// shortest.
pub data Spacing { times: List<Int>, springs: List<Spring> }

pub fn Spacing.column(self, time: Int) -> Int { @times.partition_point(each => each < time) + 1 }

pub spec fn Spacing.at_rest(self) -> Int { @springs.sum(spring => spring.shortest) }

// `spans` has the time of every event in the measure, and `staves` has each staff's slices.
// `least_width` is what the symbols that aren't in any column need.
pub fn space(spans: [Span], staves: [List<Slice>], least_width: Int, font: Font) -> Spacing {
  var times = [0] + spans.map(span => span.start)
  times.sort()
  times.dedup()

  lead_in = Spring { weight: 1, shortest: font.length(after_barline) }
  var spacing = Spacing { times, springs: [lead_in] + duration_springs(times, spans, font) }
  var rods = staves.flat_map(slices => staff_rods(slices, spacing, font))
  rods.push(Rod { first: 0, end: spacing.springs.size, length: least_width })
  rods.sort_by_int(rod => rod.end - rod.first)
  springs.brace(edit spacing.springs, rods)
  spacing
}

// The length at which a row of springs reads best.
pub fn ideal_length(row: [Spring], font: Font) -> Int {
  claim result >= row.sum(spring => spring.shortest)

  row.sum(spring => max(spring.shortest, scaled(spring.weight, quarter_at_best, font)))
}

// `Font.length` rounds down, which would leave a note short of its room in a coarse font.
fn scaled(weight: Int, quarter: Int, font: Font) -> Int {
  (weight * quarter * font.space()).ceil_div(100 * quarter_weight)
}

// A note gets room by the square root of its duration. Where notes overlap, the shortest that's
// sounding sets the pace, and a gap gets the share of that note's room that it has of its time.
fn duration_springs(times: [Int], spans: [Span], font: Font) -> List<Spring> {
  quarter = rhythm.value_ticks(:quarter)

  // A measure in which every voice is silent is spaced as a whole note, whatever its time
  // signature.
  end = spans.map(span => span.end).max() else rhythm.value_ticks(:whole)

  var paces = List.filled(times.size, end)
  for span in spans {
    var at = times.partition_point(time => time < span.start)
    while at < times.size and times[at] < span.end {
      paces[at] = min(paces[at], span.length())
      at += 1
    }
  }

  List.filled_by(times.size, at => {
    gap = (times.get(at + 1) else end) - times[at]
    pace = F64(max(paces[at], gap))
    share = (pace / F64(quarter)).sqrt() * F64(gap) / pace
    weight =
      (share * F64(quarter_weight)).ceil().to_int() else panic("a measure's length is bounded")

    // Rounding up gives even the briefest gap a width, so what's later is always further right.
    Spring { weight, shortest: scaled(weight, quarter_at_rest, font) }
  })
}

// Keeps each slice of a staff clear of the one before it, and of both barlines.
fn staff_rods(slices: [Slice], spacing: Spacing, font: Font) -> List<Rod> {
  var rods = List<Rod>(), last_column = 0, last_reach = 0
  for slice in slices {
    (left, right) = slice.reach(font) else continue
    column = spacing.column(slice.time)
    gap = font.length(if last_column == 0 { before_barline } else { between_slices })
    rods.push(Rod { first: last_column, end: column, length: last_reach + gap + left })
    last_column = column
    last_reach = right
  }

  if last_column == spacing.springs.size { return rods }
  length = last_reach + font.length(before_barline)
  rods + [Rod { first: last_column, end: spacing.springs.size, length }]
}
