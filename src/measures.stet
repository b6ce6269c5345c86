// Prepares a measure as far as it can be without knowing its system, and draws it once that's
// known.

import ./font { Font }
import ./layout { Symbol }
import ./music { Measure }
import ./rhythm { Span }
import ./slices { Slice }
import ./spacing { Spacing }
import ./timeline

pub data Prepared { index: Int, staves: List<List<Slice>>, spacing: Spacing }

pub fn prepare(measures: [Measure], index: Int, font: Font) -> Prepared {
  var staves = List<List<Slice>>(), spans = List<Span>()
  for staff in 0..measures[index].parts.size {
    entries = timeline.entries(measures, index, staff)
    spans.append(entries.map(entry => entry.span))
    staves.push(
      entries.chunks_by(entry => entry.span.start).map(each => slices.arrange(each, font))
    )
  }

  Prepared { index, spacing: spacing.space(spans, staves, font), staves }
}

// Returns one staff's symbols, given the x of each column. Every staff is given the same columns,
// which is what lines them up.
pub fn Prepared.draw(self, staff: Int, columns: [Int]) -> List<Symbol> {
  var symbols = List<Symbol>()
  for slice in @staves[staff] {
    x = columns[@spacing.column(slice.time)]
    for symbol in slice.symbols { symbols.push(symbol.moved(x, 0)) }
  }

  symbols
}
