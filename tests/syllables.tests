// Examples of where syllables go.

import /src/breaks { TooNarrow }
import /src/geometry { Rect }
import /src/layout { Source, Symbol }
import /src/music { Barline, Measure }
import ./fonts { plain_font }
import ./pages { heads, line, narrowest, rects, score_of, systems_of, tightest }
import ./shorthand { measure }

fn syllables(symbols: [Symbol]) -> List<Rect> {
  symbols
    .filter(symbol => symbol.kind is :syllable)
    .sorted_by(symbol => {
      source = symbol.source
      [source.staff, source.voice else 0, source.verse else 0, source.measure, source.event else 0]
    })
    .map(symbol => symbol.rect)
}

fn is_centered(word: Rect, head: Rect) -> Bool { word.left + word.right == head.left + head.right }

test "syllables are centered on their heads, half a space below the clef" {
  symbols = line("g4/4 a4/4 b4/4 c5/4 : Glo- ry to God")
  words = syllables(symbols)
  expect words.map(word => (word.width(), word.height()))
    == [(300, 220), (200, 220), (200, 220), (300, 220)]
  for at, word in words {
    expect is_centered(word, heads(symbols)[at])
    expect word.top == rects(symbols, :glyph(:g_clef))[0].bottom + 50
  }
}

test "a syllable names its event and its verse" {
  [word] = line("r/1 | g4/1 & r/2 e4/2 : : la").filter(symbol => symbol.kind is :syllable)
    else panic("there's one syllable")
  expect word.source == Source { measure: 0, staff: 1, voice: 1, event: 1, verse: 2 }
}

test "a syllable is centered on the head where a stem begins or would, wherever that stands" {
  (text, root) =
    each(("f4,g4/4", 0), ("c5,d5/4", 1), ("g4,f4/1", 1), ("d5,c5/1", 0), ("a4/4 & g4/4", 1))
  symbols = line("{text} : la")
  expect heads(symbols)[0].left != heads(symbols)[1].left
  expect is_centered(syllables(symbols)[0], heads(symbols)[root])
}

fn starts_at_its_head(text: Str) -> Bool {
  symbols = line(text)
  syllables(symbols)[0].left == heads(symbols)[0].left
}

test starts_at_its_head {
  "g4/2 a4/2 : men_ the"          => true
  "g4/2 a4/2 : Al- *"             => true
  "g4/2 a4/2 : Al- * : * la"      => true
  "g4/1 : Al-; a4/1"              => true
  "g4/2 a4/2 : Al *"              => false
  "g4/2 a4/2 : Al- way"           => false
  "g4/2 r/4 a4/4 : Al-"           => false
  "g4/1 : Al-"                    => false
  "g4/2 : Al- | c5/1; a4/1 | r/1" => false
}

test "lines stack downward by voice and then verse, and an empty one takes no room" {
  symbols = line("above g4/2 a4/2 : A- men : So be & e4/2 a3/2 : Ho- ly : : Migh- ty | bass e4/1")
  clef = rects(symbols, :glyph(:g_clef))[0]
  stem_end = rects(symbols, :stem).map(stem => stem.bottom).max() else 0
  tops = [clef.top - 490, clef.top - 270, stem_end + 50, stem_end + 270]
  expect syllables(symbols).map(word => word.top) == tops.flat_map(top => [top, top])
  expect symbols.all(symbol => symbol.source.staff == 0 or symbol.rect.top > stem_end + 490)
}

test "each system's lines are as near to the staff as its own symbols allow" {
  [first, second] = systems_of([measure("c3/1 : la"), measure("c5/1 : la")], 1500)
    else panic("there are two systems")
  expect syllables(first.symbols)[0].top == heads(first.symbols)[0].bottom + 50
  expect syllables(second.symbols)[0].top == rects(second.symbols, :glyph(:g_clef))[0].bottom + 50
  expect second.height == syllables(second.symbols)[0].bottom
}

test "notes spread just as far as their words need, and the other staves go with them" {
  music = [
    measure("g4/8 g4/8 g4/8 g4/8 : strength through Christ brings | bass " + "c3/16 ".repeat(8)),
  ]
  width = narrowest(music)
  xs = heads(systems_of(music, width)[0].symbols).map(head => head.left)
  expect [xs[1] - xs[0], xs[2] - xs[1], xs[3] - xs[2]] == [810, 710, 660]
  expect xs[..4] == [xs[4], xs[6], xs[8], xs[10]]
  expect score_of(music).layout(plain_font(), width - 1) fails TooNarrow {
    measure: 0,
    needed: width,
  }
}

test "a syllable runs under notes that have none in its line" {
  notes = "g4/8 a4/8 b4/8 c5/8 d5/8 c5/8 b4/8 a4/8"
  words = each("strength_", "* * * strength", "strength_ : * * * * of")
  expect narrowest([measure("{notes} : {words}")]) == narrowest([measure(notes)])
}

test "a note isn't spread for one verse if another verse has already made the room" {
  music = [measure("g4/4 g4/4 g4/4 g4/4 : Christ_ * a : * everlasting_ * a")]
  xs = heads(tightest(music)[0].symbols).map(head => head.left)
  expect [xs[1] - xs[0], xs[2] - xs[1], xs[3] - xs[2]] == [240, 575, 575]
}

// The gap between two syllables, on the narrowest page that has them in one system.
fn tightest_gap(text: Str, barline: Barline) -> Int {
  music = text.split(';').map(each => Measure { ..measure(each), barline })
  var width = narrowest(music)
  while systems_of(music, width).size > 1 { width += 1 }
  words = syllables(systems_of(music, width)[0].symbols)
  words[1].left - words[0].right
}

test tightest_gap {
  "g4/8 g4/8 : strength through", :single     => 60
  "g4/8 g4/8 : strength_ through", :single    => 60
  "g4/8 g4/8 : strength- ening", :single      => 100
  "g4/8 : strength; g4/8 : through", :single  => 60
  "g4/8 : strength-; g4/8 : ening", :single   => 100
  // This barline is 77 wide, and each syllable is 8 from it.
  "g4/8 : strength; g4/8 : through", :doubled => 93
}

test "the widest syllable is accepted, and a refusal names the page that it needs" {
  var music = measure("g4/1 : la")
  music.parts[0].voices[0].events[0].syllables[0].width = 10_000_000
  width = narrowest([music])
  expect score_of([music]).layout(plain_font(), 10_500) fails TooNarrow {
    measure: 0,
    needed: width,
  }

  system = systems_of([music], width)[0]
  word = syllables(system.symbols)[0]
  expect word.left == system.measures[0].left + 8
  expect word.right == rects(system.symbols, :barline)[0].left - 8
}
