// Arranges everything that starts at one time on one staff.

import ./chords
import ./font { Font }
import ./geometry { bounds }
import ./layout { Source, Symbol }
import ./music { Clef }
import ./signatures
import ./timeline { Entry }
import ./voices

// In its symbols, x is measured from the column that the heads line up on, and y from the middle
// line.
pub data Slice { time: Int, symbols: List<Symbol> }

// How far the slice reaches to the left and to the right of its column, or none if it's blank.
pub fn Slice.reach(self) -> (Int, Int)? {
  if @symbols.is_empty() { return none }
  all = bounds(@symbols.map(symbol => symbol.rect))
  (max(-all.left, 0), max(all.right, 0))
}

// Puts a change of clef before all that's in the slice.
pub fn Slice.add_clef(edit self, clef: Clef, source: Source, font: Font) {
  (left, _) = @reach() else (0, 0)
  @symbols.push(signatures.clef_change(clef, -left, source, font))
}

pub fn arrange(entries: [Entry], font: Font) -> Slice {
  built =
    entries.filter(entry => entry.event.sound is :chord(_)).map(entry => chords.build(entry, font))
  Slice {
    time: entries[0].span.start,
    symbols: voices.side_by_side(built).flat_map(chord => chord.symbols),
  }
}
