import /src/breaks { TooNarrow }
import /src/font { Font, GlyphSize }
import /src/music { Measure, StaffGroup }
import ./fonts { plain_font, sizes }
import ./pages { empty_score, heads, line, middle, rects, score_of, systems_of, tightest }
import ./shorthand { measure }

test "a head's height is its pitch in its clef" {
  expect heads(line("b4/4 c5/4 e4/4 f5/4")).map(middle) == [0, -50, 200, -200]
  clef_and_pitch = each("treble b4", "tenor_treble b3", "bass d3", "alto c4", "tenor a3")
  expect heads(line("{clef_and_pitch}/1")).map(middle) == [0]
}

test "notes that sound together line up, even across tuplets" {
  [a, _, _, b, c, d, e, f] = heads(line("3:2( c5/4 c5/4 c5/4 ) c5/2 | c5/4 c5/4 c5/4 c5/4"))
    else panic("there are eight notes")
  expect a.left == c.left and b.left == e.left
  expect c.left < d.left < e.left < f.left
}

test "a note that's four times as long gets twice the room" {
  xs = heads(line("c5/8 c5/2 c5/8 c5/8 c5/8")).map(head => head.left)
  expect (xs[2] - xs[1] - 2 * (xs[1] - xs[0])).abs() <= 4
}

test "a gap gets its share of the shortest note that's sounding through it" {
  [_, second, _, fourth] = heads(line("c5/8 c5/2 | c5/4 c5/4")) else panic("there are four notes")
  expect (fourth.left - second.left - 340 / 2).abs() <= 1
}

// The room that a quarter gets on the narrowest page, in a font whose heads are too thin to matter.
fn tightest_quarter(space: i32) -> Int {
  font = Font.new(space, sizes().map(size => GlyphSize { ..size, right: 1 }))
  found = heads(tightest([measure("c5/4 c5/4")], font)[0].symbols)
  found[1].left - found[0].left
}

test tightest_quarter {
  100  => 240
  1000 => 2400
  // 112.8 is rounded up.
  47   => 113
}

test "rods keep short notes apart, even with another staff's notes between them" {
  found = heads(line("c5/64 c5/64 | c5/128 c5/128 c5/128 c5/128"))
  expect found[1].left - found[0].right >= 40
  expect found[3].left - found[2].right >= 40
}

test "on the narrowest page, rods leave just their gaps between notes and barlines" {
  system = tightest([measure("c#5/128 d#5/128.")])[0]
  sharps = rects(system.symbols, :glyph(:sharp))
  expect sharps[0].left - system.measures[0].left == 90
  expect sharps[1].left - heads(system.symbols)[0].right == 40
  expect rects(system.symbols, :barline)[0].left - rects(system.symbols, :glyph(:dot))[0].right
    == 90
}

// From the start of a measure to its barline, on the narrowest page.
fn least_room(text: Str) -> Int {
  system = tightest([measure(text)])[0]
  barline = rects(system.symbols, :barline).last() else panic("a measure has a barline")
  barline.left - system.measures[0].left
}

test "a resting staff widens a measure only until its rest has a space on each side" {
  notes = "{each("s", "c5", "c#5")}/{each(128, 32, 8, 4, 1)}"
  rest = plain_font().width(:whole_rest)
  expect least_room("{notes} | r/1") == max(least_room(notes), 100 + rest + 100)
}

test "systems fill the page, and hold every measure once, in order" {
  systems = systems_of(List.filled(20, measure("c5/4 d5/4 e5/4 f5/4")), 8000)
  expect systems.size > 2 and systems.all(system => system.width == 8000)
  expect systems.flat_map(system => system.measures.map(place => place.measure))
    == List.filled_by(20, at => at)
}

test "a short last system isn't pulled out of shape" {
  expect systems_of([measure("c5/1")], 8000)[0].width < 2000
}

test "a page that's too narrow is refused, and the width that's named is just enough" {
  score = score_of([measure("c5/1"), measure("c5/16 ".repeat(16)), measure("c5/1")])
  _ = score.layout(plain_font(), each(-1, 0, 2000)) catch narrow {
    expect narrow.measure == 1
    expect score.layout(plain_font(), i32(narrow.needed)) succeeds
    expect score.layout(plain_font(), i32(narrow.needed - 1)) fails TooNarrow { .. }
    return
  }

  expect false
}

test "a score with no measures has no systems" {
  expect empty_score([StaffGroup { joint: :plain, staves: 1 }]).layout(plain_font(), 100).systems
    == []
}

test "staves move apart for notes between them" {
  [high, low] = heads(line("c2/1 | c8/1")) else panic("there are two notes")
  expect low.top - high.bottom >= 100
}

test "barlines run through a piano's staves, and stop at each of a choir's" {
  var score = empty_score([
    StaffGroup { joint: :bracket, staves: 2 },
    StaffGroup { joint: :brace, staves: 2 },
  ])
  score.insert_measure(0, Measure { ..measure("c5/1 | c5/1 | c5/1 | c5/1"), barline: :ending })
  symbols = score.layout(plain_font(), 8000).systems[0].symbols
  expect rects(symbols, :barline).map(rect => rect.height())
    == [3262, 412, 412, 412, 412, 1362, 1362]
  expect rects(symbols, :staff_line).size == 20
  expect rects(symbols, :bracket)[0].bottom < rects(symbols, :brace)[0].top
}

test "a staff on its own has no barline before its clef" {
  expect rects(line("c5/1"), :barline).size == 1
}
