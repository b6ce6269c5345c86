// Lays out music that's written in shorthand, and picks symbols out of the result.

import /engrave { Score }
import /src/font { Font }
import /src/geometry { Rect, bounds }
import /src/layout { Kind, Symbol, System }
import /src/music { Measure, StaffGroup }
import ./fonts { plain_font }
import ./shorthand { measure }

pub fn empty_score(groups: [StaffGroup]) -> Score { Score.new(groups) else panic("it has staves") }

pub fn score_of(music: [Measure]) -> Score {
  grouped_score([StaffGroup { joint: :brace, staves: i32(music[0].parts.size) }], music)
}

pub fn grouped_score(groups: [StaffGroup], music: [Measure]) -> Score {
  var score = empty_score(groups)
  for at, each in music { score.insert_measure(at, each) }
  score
}

pub fn systems_of(music: [Measure], width: i32 = 100_000) -> List<System> {
  score_of(music).layout(plain_font(), width).systems
}

// The width of the narrowest page that isn't refused.
pub fn narrowest_for(score: Score, font: Font) -> i32 {
  _ = score.layout(font, 0) catch narrow { return i32(narrow.needed) }
  panic("a measure has a width")
}

pub fn narrowest(music: [Measure]) -> i32 { narrowest_for(score_of(music), plain_font()) }

// The systems of the narrowest page that isn't refused.
pub fn tightest(music: [Measure], font: Font = plain_font()) -> List<System> {
  score = score_of(music)
  score.layout(font, narrowest_for(score, font)).systems
}

// One system, at its ideal spacing, with y measured from the first staff's middle line.
pub fn line_of(music: [Measure]) -> List<Symbol> {
  [system] = systems_of(music) else panic("it should fit on one system")
  system.symbols.map(symbol => symbol.moved(0, -system.staff_middles[0]))
}

// Measures of 4/4 in C major, separated by `;`.
pub fn measures(text: Str) -> List<Measure> { text.split(';').map(each => measure(each)) }

pub fn line(text: Str) -> List<Symbol> { line_of(measures(text)) }

pub fn rects(symbols: [Symbol], kind: Kind) -> List<Rect> {
  symbols.filter(symbol => symbol.kind == kind).map(symbol => symbol.rect)
}

pub fn is_head(symbol: Symbol) -> Bool {
  symbol.kind is :glyph(glyph) and glyph.name.ends_with("_head")
}

pub fn is_rest(symbol: Symbol) -> Bool {
  symbol.kind is :glyph(glyph) and glyph.name.ends_with("_rest")
}

pub fn is_flag(symbol: Symbol) -> Bool { symbol.kind is :glyph(:up_flag | :down_flag) }

pub fn is_words(symbol: Symbol) -> Bool { symbol.kind is :syllable | :hyphen | :extender }

pub fn is_accidental(symbol: Symbol) -> Bool {
  symbol.source.note is not none
    and symbol.kind is :glyph(:natural | :sharp | :flat | :double_sharp | :double_flat)
}

// In the order that their notes were written.
pub fn heads(symbols: [Symbol]) -> List<Rect> {
  symbols.filter(is_head)
    .sorted_by(symbol => {
      source = symbol.source
      [source.measure, source.staff, source.voice else 0, source.event else 0, source.note else 0]
    })
    .map(symbol => symbol.rect)
}

// Which way a drawn stem points, given the symbols of its event.
pub fn points_up(stem: Rect, own: [Symbol]) -> Bool { stem.top < bounds(heads(own)).top }

// The names of the glyphs, from left to right and then from top to bottom.
pub fn reading(symbols: [Symbol]) -> Text {
  sorted = symbols.sorted_by(symbol => (symbol.rect.left, symbol.rect.top))
  sorted
    .filter_map(symbol => if symbol.kind is :glyph(glyph) { "{glyph.name}" } else { none })
    .join(" ")
}

pub fn middle(rect: Rect) -> Int { (rect.top + rect.bottom) / 2 }

// All that's drawn, without what it stands for.
pub fn ink(systems: [System]) -> List<(Kind, Rect)> {
  systems.flat_map(system => system.symbols.map(symbol => (symbol.kind, symbol.rect)))
}
