// Prepares a measure as far as it can be without knowing its system, and draws it once that's
// known.

import ./font { Font }
import ./layout { Source, Symbol }
import ./music { Measure }
import ./rhythm { Span }
import ./slices { Slice }
import ./spacing { Spacing }
import ./timeline { Entry, opening_clef }

pub data Prepared { index: Int, staves: List<List<Slice>>, spacing: Spacing }

pub fn prepare(measures: [Measure], index: Int, font: Font) -> Prepared {
  var staves = List<List<Slice>>(), spans = List<Span>()
  for staff in 0..measures[index].parts.size {
    entries = timeline.entries(measures, index, staff)
    spans.append(entries.map(entry => entry.span))
    staves.push(staff_slices(entries, measures, Source { measure: index, staff }, font))
  }

  Prepared { index, spacing: spacing.space(spans, staves, font), staves }
}

fn staff_slices(entries: [Entry], measures: [Measure], source: Source, font: Font) -> List<Slice> {
  var found = List<Slice>(), clef = opening_clef(measures[source.measure].parts[source.staff])
  for together in entries.chunks_by(entry => entry.span.start) {
    var slice = slices.arrange(together, font)
    if together[0].clef != clef { slice.add_clef(together[0].clef, source, font) }
    clef = together[0].clef
    found.push(slice)
  }

  // The next measure's clef goes before the barline, so it also serves as a warning at a system's
  // end.
  next = measures.get(source.measure + 1) else return found
  next_clef = opening_clef(next.parts[source.staff])
  if next_clef != clef {
    var slice = Slice { time: spacing.barline_time, symbols: [] }
    slice.add_clef(next_clef, Source { ..source, measure: source.measure + 1 }, font)
    found.push(slice)
  }

  found
}

// Returns one staff's symbols, given the x of each column. Every staff is given the same columns,
// which is what lines them up.
pub fn Prepared.draw(self, staff: Int, columns: [Int]) -> List<Symbol> {
  var symbols = List<Symbol>()
  for slice in @staves[staff] {
    x = columns[@spacing.column(slice.time)]
    for symbol in slice.symbols { symbols.push(symbol.moved(x, 0)) }
  }

  symbols
}
