// Lays out a made-up piece, and finds what each symbol on its page stands for.

import random
import /src/font { Font }
import /src/geometry { Rect }
import /src/layout { Source, Symbol, System }
import /src/music { Measure, Note, Voice }
import ./composer { any_font, onset, piece, staff_space }
import ./pages { score_of }

pub data Page { music: List<Measure>, space: Int, font: Font, width: Int, systems: List<System> }

// Half of the pages are as narrow as their music allows.
pub fn page_for(seed: u64) -> Page {
  var rng = random.new(seed)
  music = piece(edit rng)
  space = staff_space(edit rng)
  font = any_font(edit rng, space)
  score = score_of(music)
  var width = 0
  _ = score.layout(font, 0) catch narrow {
    width = narrow.needed + rng.below(2) * rng.below(90 * space)
  }

  Page { systems: score.layout(font, i32(width)).systems, music, space, font, width }
}

pub fn Page.voice(self, source: Source) -> read Voice {
  @music[source.measure].parts[source.staff].voices[source.voice else panic("it's in a voice")]
}

pub fn event_of(source: Source) -> Int { source.event else panic("it's an event's") }

pub fn Page.time(self, source: Source) -> Int { onset(@voice(source), event_of(source)) }

pub fn Page.note(self, source: Source) -> Note {
  @voice(source).events[event_of(source)].notes()[source.note else panic("it's a note's")]
}

pub fn Page.origin(self, symbol: Symbol) -> Int {
  :glyph(glyph) = symbol.kind else panic("it's a glyph")
  symbol.rect.top - @font.rect(glyph, 0, 0).top
}

// How many lines and spaces `high` is above `low`. Half of an odd staff space is rounded.
pub fn Page.steps(self, high: Int, low: Int) -> Int {
  steps = (4 * (low - high) + @space).floor_div(2 * @space)
  expect (2 * (low - high) - steps * @space).abs() <= 1
  steps
}

// The line or space that a height is on, counted up from the middle line of a symbol's staff.
pub fn Page.position(self, y: Int, source: Source, system: System) -> Int {
  @steps(y, system.staff_middles[source.staff])
}

// Whether a symbol's ink reaches into the rectangle. A beam doesn't fill its own.
pub fn touches(symbol: Symbol, rect: Rect) -> Bool {
  own = symbol.rect
  if own.right <= rect.left or rect.right <= own.left { return false }
  :beam(beam) = symbol.kind else return own.top < rect.bottom and rect.top < own.bottom
  tops = [max(own.left, rect.left), min(own.right, rect.right)].map(x => {
    along = if beam.rises { own.right - x } else { x - own.left }
    own.top + (own.height() - beam.thickness) * along / own.width()
  })

  min(tops[0], tops[1]) < rect.bottom and rect.top < max(tops[0], tops[1]) + beam.thickness
}
