import /src/geometry { Rect }
import /src/layout { Symbol }
import /src/music { Measure }
import ./pages { is_accidental, line, line_of, rects }
import ./shorthand { measure }

fn beams_in(symbols: [Symbol]) -> List<Symbol> { symbols.filter(symbol => symbol.kind is :beam(_)) }

// How many stems each beam or hook touches.
fn stems_under(music: Measure) -> List<Int> {
  symbols = line_of([music])
  beams_in(symbols).map(beam => rects(symbols, :stem).count(stem => stem.overlaps(beam.rect)))
}

test "short notes are beamed by the beat" {
  expect stems_under(measure("e4/8 ".repeat(8))) == [2, 2, 2, 2]
  expect stems_under(measure("e4/8 ".repeat(8), beats: 2, unit: :half)) == [4, 4]
  expect stems_under(measure("e4/8 ".repeat(6), beats: 6, unit: :eighth)) == [3, 3]
  expect stems_under(measure("e4/8 ".repeat(7), beats: 7, unit: :eighth)) == [2, 2, 3]
  expect stems_under(Measure { ..measure("e4/8 e4/8 e4/16 e4/16"), is_pickup: true }) == [3, 2]
}

test "a rest ends a beam, a tuplet keeps one, and the editor has the last word" {
  expect stems_under(measure("e4/16 r/16 e4/16 e4/16")) == [2, 2]
  expect stems_under(measure("e4/8 3:2( e4/8 e4/8 e4/8 ) r/8")) == [4]
  expect stems_under(measure("e4/8 split e4/8 join e4/8 e4/8")) == [3]
  expect rects(line("e4/8 e4/8 e4/8"), :glyph(:up_flag)).size == 1
}

// How much higher the first beam's right end is than its left.
fn slope(text: Str) -> Int {
  beam = beams_in(line(text))[0]
  :beam(shape) = beam.kind else panic("it's a beam")
  (beam.rect.height() - shape.thickness) * if shape.rises { 1 } else { -1 }
}

test slope {
  "e4/8 e4/8"               => 0
  "e4/8 f4/8"               => 25
  "g5/8 e5/8"               => -50
  "c4/16 e4/16 g4/16 c5/16" => 100
  // It's level when a note in the middle is nearest to it.
  "e4/16 a4/16 g4/16 f4/16" => 0
}

test "the stems under a beam all follow the note that's furthest out" {
  symbols = line("a4/8 a5/8")
  expect rects(symbols, :stem).map(stem => stem.top) == [50, -300]
}

fn hook_side(text: Str) -> Text {
  symbols = line(text)
  hook = beams_in(symbols)[1].rect
  if rects(symbols, :stem).any(stem => stem.left == hook.left) { "right" } else { "left" }
}

test hook_side {
  "e4/8. e4/16"      => "left"
  "e4/16 e4/8."      => "right"
  "e4/8 e4/16 e4/8." => "right"
}

test "a beam makes way for another voice's note and its accidental" {
  symbols = line("e4/8 e4/8 & s/16 bb5/4")
  flat = symbols.filter(is_accidental)[0].rect
  expect beams_in(symbols)[0].rect.bottom <= flat.top
}

test "a rest stays off a stem that's drawn later" {
  symbols = line(each("e4/8 e4/8 & s/4 & r/4", "r/4 & c7/8 c7/8"))
  rest: Rect = rects(symbols, :glyph(:quarter_rest))[0]
  expect not rects(symbols, :stem).any(stem => stem.overlaps(rest))
}
