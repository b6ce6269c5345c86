// What the editor gets back. Lengths are in the font's unit. Each system has its own coordinates,
// from its top left corner, with y growing downward.

import ./font { Font, Glyph }
import ./geometry { Direction, Rect }

// A slanted bar with upright ends, from one corner of its rectangle to the opposite one. If it
// rises, its right end is the higher.
pub data Beam { thickness: Int, rises: Bool }

// What to draw in a symbol's rectangle. Lines fill theirs.
pub type Kind =
  | glyph(Glyph)
  | staff_line
  | ledger_line
  | stem
  | beam(Beam)
  // An arc from one side of its rectangle to the other, which bends this way.
  | tie(Direction)
  | tuplet_line
  | barline
  | bracket
  | brace
  // The editor draws its letters, to fit the rectangle.
  | syllable
  | hyphen
  | extender

// What a symbol stands for, by its indexes in the score, so that a click can select it. A sign that
// warns of the next system names that system's first measure. What follows a syllable names that
// syllable, even on a later system.
pub data Source {
  measure: Int,
  staff: Int,
  voice: Int? = none,
  event: Int? = none,
  note: Int? = none,
  // Only words have one, and it's their syllable's own number, from 1 to 9.
  verse: Int? = none,
}

pub data Symbol { kind: Kind, rect: Rect, source: Source }

pub fn Symbol.moved(self, dx: Int, dy: Int) -> Symbol {
  Symbol { ..self, rect: @rect.moved(dx, dy) }
}

pub fn Symbol.is_head_or_rest(self) -> Bool {
  :glyph(glyph) = @kind else return false
  glyph is :breve_head | :whole_head | :half_head | :black_head
    or glyph is :breve_rest | :whole_rest | :half_rest | :quarter_rest | :eighth_rest
    or glyph is :sixteenth_rest | :thirty_second_rest | :sixty_fourth_rest
    or glyph is :hundred_twenty_eighth_rest
}

pub spec fn Symbol.is_accidental(self) -> Bool {
  @kind is :glyph(:natural | :sharp | :flat | :double_sharp | :double_flat)
}

pub spec fn has_no_accidental(symbols: [Symbol]) -> Bool {
  every symbol in symbols { not symbol.is_accidental() }
}

// A glyph with its left edge at `left`, and its origin at the height `y`.
pub fn glyph_symbol(glyph: Glyph, left: Int, y: Int, source: Source, font: Font) -> Symbol {
  Symbol { kind: :glyph(glyph), rect: font.rect(glyph, left, y), source }
}

// A number's digits side by side from an x of 0, in the set of ten glyphs that begins with `zero`.
pub fn number_symbols(
  number: Size,
  zero: Glyph,
  y: Int,
  source: Source,
  font: Font,
) -> List<Symbol> {
  var symbols = List<Symbol>(), x = 0
  for digit in "{number}".bytes {
    glyph = Glyph.all[Int(zero) + digit - '0']
    symbols.push(glyph_symbol(glyph, x, y, source, font))
    x += font.width(glyph) + font.thin()
  }

  symbols
}

// A measure runs from the end of its opening signatures to the far side of its barline.
pub data MeasurePlace { measure: Int, left: Int, right: Int }

pub data System {
  width: Int,
  height: Int,
  // The height of each staff's middle line.
  staff_middles: List<Int>,
  measures: List<MeasurePlace>,
  symbols: List<Symbol>,
}

pub data Layout { systems: List<System> }
