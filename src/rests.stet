// Places rests, which move up or down to make way for other voices.

import ./chords { ledger_line, ledger_overhang }
import ./font { Font, Glyph }
import ./geometry { Direction, Rect, clearance }
import ./layout { Source, Symbol, glyph_symbol, has_no_accidental }
import ./music { NoteValue }

// In hundredths of a staff space.
const around_rest = 20

// `position` is that of the line that the glyph's origin is on.
pub data Rest { position: Int, symbols: List<Symbol> }

pub table rest_glyph(value: NoteValue) -> Glyph {
  :breve                 => :breve_rest
  :whole                 => :whole_rest
  :half                  => :half_rest
  :quarter               => :quarter_rest
  :eighth                => :eighth_rest
  :sixteenth             => :sixteenth_rest
  :thirty_second         => :thirty_second_rest
  :sixty_fourth          => :sixty_fourth_rest
  :hundred_twenty_eighth => :hundred_twenty_eighth_rest
}

// `side` is the rest's side of a staff that it shares with other voices, or none if it's alone.
pub fn place(
  value: NoteValue,
  left: Int,
  side: Direction?,
  obstacles: [Rect],
  source: Source,
  font: Font,
) -> Rest {
  claim has_no_accidental(result.symbols)

  // These rests are told apart by how they touch a line.
  needs_line = value is :breve | :whole | :half
  overhang = if needs_line { font.length(ledger_overhang) } else { 0 }
  direction = side else :up
  var position = if value is :whole { 2 } else { 0 }
  if side is not none {
    position -= direction.dy * if needs_line { 2 } else { 4 }
  }

  // It moves by whole spaces, so it keeps its place among the lines.
  loop {
    rect = font.rect(rest_glyph(value), left, font.y(position))
    distance =
      clearance([rect.padded(overhang, font.length(around_rest))], obstacles, direction.way)
    if distance == 0 { break }
    position -= direction.dy * 2 * distance.ceil_div(font.space())
  }

  symbol = glyph_symbol(rest_glyph(value), left, font.y(position), source, font)
  var symbols: List<Symbol> = [symbol]
  if needs_line and position.abs() > 4 {
    symbols.push(ledger_line(symbol.rect, position, source, font))
  }

  Rest { position, symbols }
}
