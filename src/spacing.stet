// Turns one measure into springs and rods. Column 0 is the measure's left edge, and the last is its
// barline. Between them is a column for each time at which something starts on any staff.

part order, lemmas/spacing

import ./font { Font }
import ./lyrics { Line, Lyric, beside_syllable }
import ./rhythm { Span }
import ./slices { Slice }
import ./springs { Rod, Spring, is_uncrushed, rods_hold }

// These are in hundredths of a staff space.
const quarter_at_rest = 240
const quarter_at_best = 340
const after_barline = 110
const before_barline = 90
const between_slices = 40

const quarter_weight = 10_000

// A slice with this time is in the barline's column.
pub const barline_time = Int.max_value()

// Spring i lies between columns i and i + 1. All the rods hold when the springs are at their
// shortest.
pub data Spacing { times: List<Int>, springs: List<Spring> }

pub fn Spacing.column(self, time: Int) -> Int { @times.partition_point(each => each < time) + 1 }

pub spec fn Spacing.at_rest(self) -> Int { @springs.sum(spring => spring.shortest) }

// Whether, at these columns, each of a staff's symbols is after the measure's left edge, and to the
// right of every symbol that starts earlier.
pub spec fn Spacing.keeps_apart(self, slices: [Slice], columns: [Int]) -> Bool {
  every at, slice in slices {
    every symbol in slice.symbols {
      (columns.first() else 0) < @x(slice.time, columns) + symbol.rect.left
        and every before in 0..at {
          @ends_by(slices[before], columns, @x(slice.time, columns) + symbol.rect.left - 1)
        }
    }
  }
}

// Whether each symbol ends before the barline, but for a clef that's put in the barline's column.
pub spec fn Spacing.clears_barline(self, slices: [Slice], columns: [Int]) -> Bool {
  every slice in slices {
    @column(slice.time) == @springs.size
      or @ends_by(slice, columns, (columns.get(@springs.size) else 0) - 1)
  }
}

// Whether each syllable of a line is between the measure's left edge and its barline, and is 0.6
// staff spaces past the one before it, or a whole space if a hyphen joins them.
pub spec fn Spacing.fits_words(self, line: [Lyric], columns: [Int], font: Font) -> Bool {
  @spreads_words(line, columns, font) and every lyric in line {
    @x(lyric.time, columns) + lyric.right < (columns.get(@springs.size) else 0)
  }
}

spec fn Spacing.spreads_words(self, line: [Lyric], columns: [Int], font: Font) -> Bool {
  every at, lyric in line {
    (columns.first() else 0) < @x(lyric.time, columns) + lyric.left
      and (at == 0 or @are_apart(line[at - 1], lyric, columns, font))
  }
}

spec fn Spacing.are_apart(self, first: Lyric, second: Lyric, columns: [Int], font: Font) -> Bool {
  gap = @x(second.time, columns) + second.left - (@x(first.time, columns) + first.right)
  10 * gap >= (if first.connector is :hyphen { 10 } else { 6 }) * font.space()
}

// Whether each spring has at least 2.4 staff spaces for each quarter note's worth of its weight.
pub spec fn gives_room(row: [Spring], font: Font) -> Bool {
  every spring in row {
    10 * quarter_weight * spring.shortest >= 24 * font.space() * spring.weight
  }
}

spec fn Spacing.ends_by(self, slice: Slice, columns: [Int], limit: Int) -> Bool {
  every symbol in slice.symbols { @x(slice.time, columns) + symbol.rect.right <= limit }
}

spec fn Spacing.x(self, time: Int, columns: [Int]) -> Int { columns.get(@column(time)) else 0 }

// `spans` has the time of every event in the measure, and `staves` has each staff's slices.
// `least_width` is what the symbols that aren't in any column need.
pub fn space(
  spans: [Span],
  staves: [List<Slice>],
  lines: [Line],
  least_width: Int,
  font: Font,
) -> Spacing {
  claim gives_room(result.springs, font)

  // However the springs are stretched, nothing collides.
  claim every columns: [Int] {
    if is_uncrushed(columns, result.springs) {
      every slices in staves {
        result.keeps_apart(slices, columns) and result.clears_barline(slices, columns)
      }
    }
  }

  claim every columns: [Int] {
    if is_uncrushed(columns, result.springs) {
      every line in lines { result.fits_words(line.lyrics, columns, font) }
    }
  }

  claim every columns: [Int] {
    if is_uncrushed(columns, result.springs) { result.keeps_order(staves, columns, font) }
  }

  var times = [0] + spans.map(span => span.start)
  times.sort()
  times.dedup()

  lead_in = Spring { weight: 1, shortest: font.length(after_barline) }
  var spacing = Spacing { times, springs: [lead_in] + duration_springs(times, spans, font) }
  var rods = staves.flat_map(slices => staff_rods(slices, spacing, font))
  rods.push(Rod { first: 0, end: spacing.springs.size, length: least_width })
  rods.sort_by_int(rod => rod.end - rod.first)
  spec slack = spacing
  prove every slices in staves {
    every rod in staff_rods(slices, slack, font) { rods.has(rod) }
  }

  springs.brace(edit spacing.springs, rods)

  // The staves' own rods mostly keep the notes in order, so these only add what's missing.
  ordering = order_rods(staves, spacing, font)
  springs.brace(edit spacing.springs, ordering)

  // The words come last, so they only add what's missing from the music's own spacing.
  word_rods = lines.flat_map(line => line_rods(line, spacing, font))
  springs.brace_strongest_first(edit spacing.springs, word_rods)
  prove every columns: [Int] {
    if is_uncrushed(columns, spacing.springs) {
      every rod in word_rods { spans_apart(rod, columns) }
    }
  } by {
    all_rods_hold(columns, spacing.springs, word_rods)
  }

  prove every columns: [Int] {
    if is_uncrushed(columns, spacing.springs) {
      every rod in rods { spans_apart(rod, columns) }
    }
  } by {
    all_rods_hold(columns, spacing.springs, rods)
  }

  prove every columns: [Int] {
    if is_uncrushed(columns, spacing.springs) {
      every rod in ordering { spans_apart(rod, columns) }
    }
  } by {
    all_rods_hold(columns, spacing.springs, ordering)
  }

  spacing
}

// The length at which a row of springs reads best.
pub fn ideal_length(row: [Spring], font: Font) -> Int {
  claim result >= row.sum(spring => spring.shortest)

  row.sum(spring => max(spring.shortest, scaled(spring.weight, quarter_at_best, font)))
}

// `Font.length` rounds down, which would leave a note short of its room in a coarse font.
fn scaled(weight: Int, quarter: Int, font: Font) -> Int {
  (weight * quarter * font.space()).ceil_div(100 * quarter_weight)
}

// A note gets room by the square root of its duration. Where notes overlap, the shortest that's
// sounding sets the pace, and a gap gets the share of that note's room that it has of its time.
fn duration_springs(times: [Int], spans: [Span], font: Font) -> List<Spring> {
  claim gives_room(result, font)

  quarter = rhythm.value_ticks(:quarter)

  // A measure in which every voice is silent is spaced as a whole note, whatever its time
  // signature.
  end = spans.map(span => span.end).max() else rhythm.value_ticks(:whole)

  var paces = List.filled(times.size, end)
  for span in spans {
    var at = times.partition_point(time => time < span.start)
    while at < times.size and times[at] < span.end {
      paces[at] = min(paces[at], span.length())
      at += 1
    }
  }

  List.filled_by(times.size, at => {
    gap = (times.get(at + 1) else end) - times[at]
    pace = F64(max(paces[at], gap))
    share = (pace / F64(quarter)).sqrt() * F64(gap) / pace
    weight =
      (share * F64(quarter_weight)).ceil().to_int() else panic("a measure's length is bounded")

    // Rounding up gives even the briefest gap a width, so what's later is always further right.
    Spring { weight, shortest: scaled(weight, quarter_at_rest, font) }
  })
}

spec fn spans_apart(rod: Rod, columns: [Int]) -> Bool {
  0 <= rod.first < rod.end < columns.size and columns[rod.end] - columns[rod.first] >= rod.length
}

// Keeps each slice of a staff clear of the one before it, and of both barlines.
fn staff_rods(slices: [Slice], spacing: Spacing, font: Font) -> List<Rod> {
  claim every columns: [Int] {
    if result.all(rod => spans_apart(rod, columns)) {
      spacing.keeps_apart(slices, columns) and spacing.clears_barline(slices, columns)
    }
  }

  var rods = List<Rod>(), last_column = 0, last_reach = 0
  for at, slice in slices {
    invariant last_reach >= 0 and last_column >= 0
    invariant every columns: [Int] {
      if rods.all(rod => spans_apart(rod, columns)) {
        spacing.keeps_apart(slices[..at], columns)
          and (columns.first() else 0) <= (columns.get(last_column) else 0)
          and every before in 0..at {
            spacing.column(slices[before].time) == last_column
              or spacing.ends_by(slices[before], columns, (columns.get(last_column) else 0) - 1)
          }
          and every before in 0..at {
            spacing.ends_by(slices[before], columns, (columns.get(last_column) else 0) + last_reach)
          }
      }
    }

    (left, right) = slice.reach(font) else continue
    column = spacing.column(slice.time)
    gap = font.length(if last_column == 0 { before_barline } else { between_slices })
    rods.push(Rod { first: last_column, end: column, length: last_reach + gap + left })
    last_column = column
    last_reach = right
  }

  if last_column == spacing.springs.size { return rods }
  length = last_reach + font.length(before_barline)
  rods + [Rod { first: last_column, end: spacing.springs.size, length }]
}

// Keeps each syllable of a line clear of the one before it, and inside the measure. A rod passes
// over the notes that have no syllable in the line.
fn line_rods(line: Line, spacing: Spacing, font: Font) -> List<Rod> {
  claim every columns: [Int] {
    if result.all(rod => spans_apart(rod, columns)) {
      spacing.fits_words(line.lyrics, columns, font)
    }
  }

  var rods = List<Rod>(), last_column = 0, last_right = 0, gap = font.length(beside_syllable)
  for at, lyric in line.lyrics {
    invariant gap > 0 and last_column >= 0
    invariant if at > 0 {
      last_column == spacing.column(line.lyrics[at - 1].time)
        and last_right == line.lyrics[at - 1].right
        and gap == line.lyrics[at - 1].gap(font)
    }

    invariant every columns: [Int] {
      if rods.all(rod => spans_apart(rod, columns)) {
        spacing.spreads_words(line.lyrics[..at], columns, font)
          and (columns.first() else 0) <= (columns.get(last_column) else 0) + last_right
          and every before in line.lyrics[..at] {
            spacing.x(before.time, columns) + before.right
              <= (columns.get(last_column) else 0) + last_right
          }
      }
    }

    column = spacing.column(lyric.time)
    rods.push(Rod { first: last_column, end: column, length: last_right + gap - lyric.left })
    last_column = column
    last_right = lyric.right
    gap = lyric.gap(font)
  }

  length = last_right + line.before_barline
  rods + [Rod { first: last_column, end: spacing.springs.size, length }]
}
