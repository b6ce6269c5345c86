// Draws clefs, key signatures and time signatures. Each kind lines up down the system.

import ./font { Font, Glyph, accidental_glyph }
import ./layout { Source, Symbol, glyph_symbol, number_symbols }
import ./music { Clef, Measure, TimeSignature, key_alteration, key_letters }
import ./timeline { opening_clef }

// These are in hundredths of a staff space.
const before_signature = 80
const after_opening = 50
const between_accidentals = 12

// Signs for all the staves, with x measured from the block's left edge.
pub data Block { symbols: List<Symbol> = [], width: Size = 0 }

// What a system begins with, if it begins at this measure.
pub fn opening(music: [Measure], at: Int, font: Font) -> Block {
  var block = Block {}
  block.add(music, at, font, (clef, source) => [clef_symbol(clef, false, source, font)])
  block.add(music, at, font, (clef, source) => key_symbols(0, music[at].key, clef, source, font))
  block.add_new_time(music, at, font)
  block.width += font.length(after_opening)
  block
}

// What's new in this measure. It goes after the barline before it, even if that ends a system.
pub fn change(music: [Measure], at: Int, font: Font) -> Block {
  var block = Block {}
  if at > 0 and music[at - 1].key != music[at].key {
    block.add(music, at, font, (clef, source) => {
      key_symbols(music[at - 1].key, music[at].key, clef, source, font)
    })
  }

  block.add_new_time(music, at, font)
  block
}

// The warning at the end of a system whose last measure is at `last`.
pub fn courtesy(music: [Measure], last: Int, font: Font) -> Block {
  if last == music.size - 1 { return Block {} }
  var block = change(music, last + 1, font)
  if block.width > 0 { block.width += font.length(before_signature) }
  block
}

fn Block.add_new_time(edit self, music: [Measure], at: Int, font: Font) {
  if at > 0 and music[at - 1].time == music[at].time { return }
  @add(music, at, font, (_, source) => time_symbols(music[at].time, source, font))
}

// Adds a sign to each staff, after all that's there. `draw` puts its left edge at 0.
fn Block.add(
  edit self,
  music: [Measure],
  at: Int,
  font: Font,
  draw: fn(Clef, Source) -> List<Symbol>,
) {
  left = @width + font.length(before_signature)
  for staff, part in music[at].parts {
    for symbol in draw(opening_clef(part), Source { measure: at, staff }) {
      @symbols.push(symbol.moved(left, 0))
      @width = max(@width, left + symbol.rect.right)
    }
  }
}

table clef_glyph(clef: Clef, is_small: Bool) -> Glyph {
  :treble         | false => :g_clef
  :treble         | true  => :small_g_clef
  :tenor_treble   | false => :g_clef_8
  :tenor_treble   | true  => :small_g_clef_8
  :bass           | false => :f_clef
  :bass           | true  => :small_f_clef
  :alto or :tenor | false => :c_clef
  :alto or :tenor | true  => :small_c_clef
}

fn clef_symbol(clef: Clef, is_small: Bool, source: Source, font: Font) -> Symbol {
  glyph_symbol(clef_glyph(clef, is_small), 0, font.y(clef.position), source, font)
}

// A small clef that stands just before whatever begins at `x`.
pub fn clef_change(clef: Clef, x: Int, source: Source, font: Font) -> Symbol {
  symbol = clef_symbol(clef, true, source, font)
  symbol.moved(x - font.length(50) - symbol.rect.right, 0)
}

// Naturals cancel the signs of the old key that the new one drops.
fn key_symbols(old_key: Int, key: Int, clef: Clef, source: Source, font: Font) -> List<Symbol> {
  dropped = key_letters(old_key).filter(letter => key_alteration(key, letter) is :natural)
  signs = dropped.map(letter => (letter, old_key)) + key_letters(key).map(letter => (letter, key))

  var symbols = List<Symbol>(), x = 0
  for (letter, its_key) in signs {
    lowest = if its_key > 0 { clef.lowest_sharp } else { clef.lowest_flat }
    position = lowest + (Int(letter) - clef.middle.step() - lowest).floor_mod(7)
    glyph = accidental_glyph(key_alteration(key, letter))
    symbols.push(glyph_symbol(glyph, x, font.y(position), source, font))
    x += font.width(glyph) + font.length(between_accidentals)
  }

  symbols
}

// A breve has no number as a fraction of a whole note, so it's written as two wholes.
fn time_symbols(time: TimeSignature, source: Source, font: Font) -> List<Symbol> {
  (beats, unit) = if time.unit is :breve {
    (2 * time.beats, 1)
  } else {
    (time.beats, 128 / time.unit.in_128ths)
  }

  rows = [(beats, 2), (unit, -2)].map(((number, position)) => {
    number_symbols(number, :time_0, font.y(position), source, font)
  })

  width = max(row_width(rows[0]), row_width(rows[1]))
  rows.flat_map(row => row.map(digit => digit.moved((width - row_width(row)) / 2, 0)))
}

fn row_width(row: [Symbol]) -> Int { row[row.size - 1].rect.right }
