import /src/font { Font, GlyphSize }
import ./fonts { sizes }
import ./pages { heads, line, middle, rects, score_of }
import ./shorthand { measure }

// Each head's distance from its column, which a note on another staff shows.
fn offsets(text: Str) -> List<Int> {
  symbols = line("{text} | b4/4")
  all = heads(symbols)
  all[..all.size - 1].map(head => head.left - all[all.size - 1].left)
}

test offsets {
  "e4,g4,b4/4"    => [0, 0, 0]
  // With the stem up, the upper note of a second goes right. With it down, the lower goes left.
  "f4,g4/4"       => [0, 120]
  "e5,f5/4"       => [-120, 0]
  "g4,e4,f4,a4/4" => [0, 0, 120, 120]
  "f4,g4/1"       => [0, 170]
  "f4,f#4,g4/4"   => [0, 120, 240]
}

test "two voices line up, unless they'd touch" {
  expect offsets("b4/4 & g4/4") == [0, 0]
  expect offsets("a4/4 & g4/4") == [0, 120]
  expect offsets("down g4/4 & up a4/4") == [120, 0]
}

test "voices a third apart line up and a second apart don't, however high the heads are" {
  top = each(-30, -50, -55, -90)
  bottom = each(30, 50, 55, 90)
  font = Font.new(100, sizes().map(size => if size.glyph.name.ends_with("_head") {
    GlyphSize { ..size, top: i32(top), bottom: i32(bottom) }
  } else {
    size
  }))

  for value in [1, 2, 4] {
    for (high, low, is_third) in [("g4", "e4", true), ("a4", "f4", true), ("g4", "f4", false)] {
      score = score_of([measure("{high}/{value} & {low}/{value}")])
      found = heads(score.layout(font, 10_000).systems[0].symbols)
      expect (found[0].left == found[1].left) == is_third
    }
  }
}

test "crossed voices step apart, so that neither stem touches the other's head" {
  expect offsets("e4/4 & b4/4") == [32, 0]
}

test "voices line up if a beamed stem stops short of them" {
  expect offsets("a5/2 & c4/2 & e4/8 f4/8 g4/8 e4/8")[..3] == [0, 0, 0]
  expect offsets("c6/4 & c4/1 & e4/8 f4/8")[..3] == [0, 0, 0]
  expect offsets("g5/2 & a3/2 & down e5/8 d5/8")[..3] == [0, 0, 0]
}

test "a unison shares a head only if that means the same for both voices" {
  expect offsets("g4/8 & g4/4") == [0, 0]
  expect offsets("g4,b4/2 & e4,g4/2") == [0, 0, 0, 0]
  expect offsets("g4/2 & g4/4") == [120, 0]
  expect offsets("g#4/4 & g4/4") == [120, 0]
  expect offsets("g4/1 & g4/1") == [0, 170]
}

test "the dotted note of a unison is on the right, next to its dot" {
  expect offsets("g4/4. & g4/4") == [120, 0]
  expect offsets("g4/4 & g4/4.") == [0, 140]
  expect offsets("g4/4 & e4,g4/4.") == [0, 140, 140]
  expect offsets("g4,b4/4 & e4,g4/4.") == [0, 0, 140, 140]
}

test "a third voice clears both of the others" {
  expect offsets("a4/4 & g4/4 & a4/2") == [260, 0, 120]
}

test "a voice's stems all go one way when it shares the staff" {
  symbols = line("g5/4 & c4/4")
  expect rects(symbols, :stem).map(stem => (stem.top, stem.bottom)) == [(-600, -250), (300, 650)]
}

// The top and the bottom of the stem.
fn stem_ends(text: Str) -> (Int, Int) {
  [stem] = rects(line(text), :stem) else panic("there's one stem")
  (stem.top, stem.bottom)
}

test stem_ends {
  "a4/4"    => (-300, 50)
  "b4/2"    => (0, 350)
  "up b4/2" => (-350, 0)
  "e4,c5/4" => (-400, 200)
  "g4,g5/4" => (-250, 450)
  // A stem from far outside the staff reaches the middle line.
  "f3/4"    => (0, 500)
}

test "a stem is at the right of its head if it's up, and at the left if it's down" {
  symbols = line("e4/4 e5/4 e5/2; e5/1")
  stems = rects(symbols, :stem)
  expect stems.size == 3
  expect stems[0].right == heads(symbols)[0].right and stems[1].left == heads(symbols)[1].left
}

test "a stem grows until its flags clear the heads" {
  (per_whole, count) = each((8, 1), (16, 2), (128, 5))
  symbols = line("f4,g4/{per_whole}")
  flags = rects(symbols, :glyph(:up_flag))
  expect flags.size == count and flags[0].top == rects(symbols, :stem)[0].top
  expect flags.all(flag => heads(symbols).all(head => flag.bottom <= head.top))
  expect rects(line("e5/{per_whole}"), :glyph(:down_flag)).size == count
}

test "ledger lines lead out to a note, and widen for a second" {
  expect rects(line("d4/4 g5/4"), :ledger_line) == []
  expect rects(line("g3/4 c6/4"), :ledger_line).map(middle) == [300, 400, -300, -400]
  expect rects(line("b3,c4/4"), :ledger_line).map(rect => rect.width()) == [300]
}
