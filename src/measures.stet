// Prepares a measure as far as it can be without knowing its system, and draws it once that's
// known.

import ./beams
import ./chords { Chord }
import ./font { Font }
import ./layout { Source, Symbol }
import ./lyrics { Line, Lyric }
import ./music { Measure }
import ./reaches
import ./rhythm { Span }
import ./silences { Silence }
import ./slices { Slice }
import ./spacing { Spacing }
import ./springs { is_uncrushed }
import ./ties { Anchor }
import ./timeline { Entry, opening_clef }
import ./tuplets { Mark }

pub type Prepared {
  pub readonly index: Int,
  pub readonly staves: List<List<Slice>>,
  marks: List<Mark>,
  silences: List<Silence>,
  // The words of all the staves.
  pub readonly lines: List<Line>,
  pub readonly spacing: Spacing,
}
  claim every staff in @staves {
    every slice in staff { slice.has_clear_accidentals() }
  }
  claim every columns: [Int] {
    if is_uncrushed(columns, @spacing.springs) {
      every staff in @staves {
        @spacing.keeps_apart(staff, columns) and @spacing.clears_barline(staff, columns)
      }
    }
  }

pub fn prepare(measures: [Measure], index: Int, font: Font) -> Prepared {
  claim result.index == index and spacing.gives_room(result.spacing.springs, font)
  claim every columns: [Int] {
    if is_uncrushed(columns, result.spacing.springs) {
      every line in result.lines { result.spacing.fits_words(line.lyrics, columns, font) }
    }
  }

  claim every columns: [Int] {
    if is_uncrushed(columns, result.spacing.springs) {
      result.spacing.keeps_order(result.staves, columns, font)
    }
  }

  silent = silences.find(measures[index], index)
  var staves = List<List<Slice>>(), spans = List<Span>(), marks = List<Mark>()
  for staff in 0..measures[index].parts.size {
    var entries = timeline.entries(measures, index, staff, silences.on_staff(silent, staff))
    spans.append(entries.map(entry => entry.span))
    marks.append(tuplets.marks(measures[index].parts[staff], entries, font))
    staves.push(settled_slices(edit entries, measures, Source { measure: index, staff }, font))
  }

  widest_number = marks.map(mark => mark.number_rect().width()).max() else 0
  least_width = max(silent_width(silent, staves, font), widest_number)
  lines = staves.flat_map(staff => lyrics.lines(staff, measures, font))
  Prepared {
    index,
    spacing: spacing.space(spans, staves, lines, least_width, font),
    staves,
    marks,
    silences: silent,
    lines,
  }
}

// Where a voice stands depends on how far the beamed stems reach, and that depends on what stands
// under the beams. So the stems begin short, and are given more room until it's enough.
fn settled_slices(
  edit entries: [Entry],
  measures: [Measure],
  source: Source,
  font: Font,
) -> List<Slice> {
  claim every slice in result { slice.has_clear_accidentals() }

  reaches.shorten(edit entries, font)
  loop {
    found = staff_slices(entries, measures, source, font)
    if not reaches.lengthen(edit entries, found, font) { return found }
  }
}

fn staff_slices(entries: [Entry], measures: [Measure], source: Source, font: Font) -> List<Slice> {
  claim every slice in result { slice.has_clear_accidentals() }

  var found = List<Slice>(), clef = opening_clef(measures[source.measure].parts[source.staff])
  for together in entries.chunks_by(entry => entry.span.start) {
    var slice = slices.arrange(together, font)
    if together[0].clef != clef { slice.add_clef(together[0].clef, source, font) }
    clef = together[0].clef
    found.push(slice)
  }

  // The next measure's clef goes before the barline, so it also serves as a warning at a system's
  // end.
  next = measures.get(source.measure + 1) else return found
  next_clef = opening_clef(next.parts[source.staff])
  if next_clef != clef {
    var slice = Slice { time: spacing.barline_time, symbols: [] }
    slice.add_clef(next_clef, Source { ..source, measure: source.measure + 1 }, font)
    found.push(slice)
  }

  found
}

// The least width that has room for each whole-measure rest.
fn silent_width(silent: [Silence], staves: [List<Slice>], font: Font) -> Int {
  var widest = 0
  for silence in silent {
    clef_reach = closing_clef_reach(staves[silence.source.staff], font)
    widest = max(widest, silence.least_width(clef_reach, font))
  }

  widest
}

// How much of the room before the barline is taken by the next measure's clef.
pub fn closing_clef_reach(staff: [Slice], font: Font) -> Int {
  clef = staff.first_where(slice => slice.time == spacing.barline_time)
  (left, _) = clef?.reach(font) else (0, 0)
  left
}

pub fn Prepared.anchors(self, staff: Int, columns: [Int]) -> List<Anchor> {
  @staves[staff].flat_map(slice => {
    slice.anchors.map(anchor => anchor.moved(columns[@spacing.column(slice.time)]))
  })
}

// Returns all the syllables, given the x of each column. Those of one verse are in order.
pub fn Prepared.lyrics(self, columns: [Int]) -> List<Lyric> {
  @lines.flat_map(
    line => line.lyrics.map(lyric => lyric.moved(columns[@spacing.column(lyric.time)]))
  )
}

// Returns one staff's symbols, given the x of each column. Every staff is given the same columns,
// which is what lines them up.
pub fn Prepared.draw(self, staff: Int, columns: [Int], font: Font) -> List<Symbol> {
  // No spring is crushed, and no rod is broken.
  proved require is_uncrushed(columns, @spacing.springs)
  proved require every each in @staves {
    @spacing.keeps_apart(each, columns) and @spacing.clears_barline(each, columns)
  }

  var symbols = List<Symbol>(), beamed = Map<(Int, Int?), List<Chord>>()
  for slice in @staves[staff] {
    x = columns[@spacing.column(slice.time)]
    for symbol in slice.symbols { symbols.push(symbol.moved(x, 0)) }
    for chord in slice.beamed {
      beamed.get_or_insert((chord.entry.voice, chord.entry.beam), []).push(chord.moved(x))
    }
  }

  for _, group in beamed {
    symbols.append(beams.draw(group, symbols.map(symbol => symbol.rect), font))
  }

  left = columns[0]
  right = columns[columns.size - 1]
  for silence in silences.on_staff(@silences, staff) {
    symbols.append(silence.draw((left + right) / 2, symbols, font))
  }

  for mark in @marks {
    if mark.source.staff != staff { continue }
    first = columns[@spacing.column(mark.first_time)]
    last = columns[@spacing.column(mark.last_time)]
    symbols.append(mark.draw(first, last, left, right, symbols.map(symbol => symbol.rect), font))
  }

  symbols
}
