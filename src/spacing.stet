// Turns one measure into springs and rods. Column 0 is the measure's left edge, and the last is its
// barline. Between them is a column for each time at which something starts on any staff.
//
// Each file in rods/ has one kind of rod, with the spec functions that say what it's for.

part rods/staves, rods/order, rods/words, lemmas/spacing

import ./font { Font }
import ./lyrics { Line, Lyric, beside_syllable }
import ./rhythm { Span }
import ./slices { Slice }
import ./springs { Rod, Spring, is_uncrushed, rods_hold }

// These are in hundredths of a staff space.
const quarter_at_rest = 240
const quarter_at_best = 340
const after_barline = 110

const quarter_weight = 10_000

// A slice with this time is in the barline's column.
pub const barline_time = Int.max_value()

// Spring i lies between columns i and i + 1. All the rods hold when the springs are at their
// shortest.
pub data Spacing { times: List<Int>, springs: List<Spring> }

pub fn Spacing.column(self, time: Int) -> Int { @times.partition_point(each => each < time) + 1 }

pub spec fn Spacing.at_rest(self) -> Int { @springs.sum(spring => spring.shortest) }

// Whether each spring has at least 2.4 staff spaces for each quarter note's worth of its weight.
pub spec fn gives_room(row: [Spring], font: Font) -> Bool {
  every spring in row {
    10 * quarter_weight * spring.shortest >= 24 * font.space() * spring.weight
  }
}

spec fn Spacing.x(self, time: Int, columns: [Int]) -> Int { columns.get(@column(time)) else 0 }

spec fn spans_apart(rod: Rod, columns: [Int]) -> Bool {
  0 <= rod.first < rod.end < columns.size and columns[rod.end] - columns[rod.first] >= rod.length
}

// `spans` has the time of every event in the measure, and `staves` has each staff's slices.
// `least_width` is what the symbols that aren't in any column need.
pub fn space(
  spans: [Span],
  staves: [List<Slice>],
  lines: [Line],
  least_width: Int,
  font: Font,
) -> Spacing {
  claim gives_room(result.springs, font)

  // However the springs are stretched, nothing collides.
  claim every columns: [Int] {
    if is_uncrushed(columns, result.springs) {
      every slices in staves {
        result.keeps_apart(slices, columns) and result.clears_barline(slices, columns)
      }
    }
  }

  claim every columns: [Int] {
    if is_uncrushed(columns, result.springs) {
      every line in lines { result.fits_words(line.lyrics, columns, font) }
    }
  }

  claim every columns: [Int] {
    if is_uncrushed(columns, result.springs) { result.keeps_order(staves, columns, font) }
  }

  var spacing = by_duration(spans, font)
  for_symbols = symbol_rods(staves, least_width, spacing, font)
  for_order = order_rods(staves, spacing, font)
  for_words = word_rods(lines, spacing, font)

  // Each round adds only what's still missing. The symbols' rods mostly keep the notes in order
  // already, and the words only widen the music's own spacing.
  springs.brace(edit spacing.springs, for_symbols)
  springs.brace(edit spacing.springs, for_order)
  springs.brace_strongest_first(edit spacing.springs, for_words)
  proof all_rods_hold(spacing.springs, for_symbols + for_order + for_words)
  spacing
}

// The spacing that the durations call for, before any rod widens it.
fn by_duration(spans: [Span], font: Font) -> Spacing {
  claim gives_room(result.springs, font)

  var times = [0] + spans.map(span => span.start)
  times.sort()
  times.dedup()

  lead_in = Spring { weight: 1, shortest: font.length(after_barline) }
  Spacing { times, springs: [lead_in] + duration_springs(times, spans, font) }
}

// The length at which a row of springs reads best.
pub fn ideal_length(row: [Spring], font: Font) -> Int {
  claim result >= row.sum(spring => spring.shortest)

  row.sum(spring => max(spring.shortest, scaled(spring.weight, quarter_at_best, font)))
}

// `Font.length` rounds down, which would leave a note short of its room in a coarse font.
fn scaled(weight: Int, quarter: Int, font: Font) -> Int {
  (weight * quarter * font.space()).ceil_div(100 * quarter_weight)
}

// A note gets room by the square root of its duration. Where notes overlap, the shortest that's
// sounding sets the pace, and a gap gets the share of that note's room that it has of its time.
fn duration_springs(times: [Int], spans: [Span], font: Font) -> List<Spring> {
  claim gives_room(result, font)

  quarter = rhythm.value_ticks(:quarter)

  // A measure in which every voice is silent is spaced as a whole note, whatever its time
  // signature.
  end = spans.map(span => span.end).max() else rhythm.value_ticks(:whole)

  var paces = List.filled(times.size, end)
  for span in spans {
    var at = times.partition_point(time => time < span.start)
    while at < times.size and times[at] < span.end {
      paces[at] = min(paces[at], span.length())
      at += 1
    }
  }

  List.filled_by(times.size, at => {
    gap = (times.get(at + 1) else end) - times[at]
    pace = F64(max(paces[at], gap))
    share = (pace / F64(quarter)).sqrt() * F64(gap) / pace
    weight =
      (share * F64(quarter_weight)).ceil().to_int() else panic("a measure's length is bounded")

    // Rounding up gives even the briefest gap a width, so what's later is always further right.
    Spring { weight, shortest: scaled(weight, quarter_at_rest, font) }
  })
}
