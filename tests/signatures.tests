import ./pages { heads, line, line_of, middle, reading, rects, systems_of }
import ./shorthand { measure }

test "a piece opens with its clef, key and time" {
  expect reading(line_of([measure("bass d3/4", key: 2, beats: 12, unit: :eighth)]))
    == "f_clef sharp sharp time_1 time_8 time_2 black_head"
}

test "a time in breves is written in wholes" {
  var music = measure("c5/1", beats: 3, unit: :breve)
  music.parts[0].voices[0].events[0].value = :breve
  expect reading(line_of([music])) == "g_clef time_6 time_1 breve_head"
}

fn sharp_positions(clef: Str) -> List<Int> {
  rects(line_of([measure("{clef} s/1", key: 7)]), :glyph(:sharp)).map(rect => -middle(rect) / 50)
}

fn flat_positions(clef: Str) -> List<Int> {
  rects(line_of([measure("{clef} s/1", key: -7)]), :glyph(:flat))
    .map(rect => (70 - rect.bottom) / 50)
}

test sharp_positions {
  "treble" => [4, 1, 5, 2, -1, 3, 0]
  "bass"   => [2, -1, 3, 0, -3, 1, -2]
  "alto"   => [3, 0, 4, 1, -2, 2, -1]
  "tenor"  => [-2, 2, -1, 3, 0, 4, 1]
}

test flat_positions {
  "treble" => [0, 3, -1, 2, -2, 1, -3]
  "bass"   => [-2, 1, -3, 0, -4, -1, -5]
  "alto"   => [-1, 2, -2, 1, -3, 0, -4]
  "tenor"  => [1, 4, 0, 3, -1, 2, -2]
}

test "a new key cancels the signs that it drops, and an old one isn't repeated" {
  music = [2, 2, 1, 0].map(key => measure("d5/1", key: key))
  expect reading(line_of(music))
    == "g_clef sharp sharp time_4 time_4 whole_head whole_head "
      + "natural sharp whole_head natural whole_head"
}

test "a system warns of the next one's clef, key and time, which that one then states" {
  music = [measure("d5/1"), measure("bass d3/2", key: -1, beats: 2)]
  [first, second] = systems_of(music, 2000) else panic("there are two systems")
  expect reading(first.symbols) == "g_clef time_4 time_4 whole_head small_f_clef flat time_2 time_4"
  expect reading(second.symbols) == "f_clef flat time_2 time_4 half_head"
  expect first.symbols.all(symbol => symbol.rect.right <= 2000)
}

test "a change of clef applies to every voice on its staff" {
  symbols = line("b4/2 bass d3/2 & g4/2 b2/2; bass d3/1")
  expect heads(symbols).map(middle) == [0, 0, 100, 100, 0]
  [clef] = rects(symbols, :glyph(:small_f_clef)) else panic("there's one change")
  expect heads(symbols)[0].right < clef.left and clef.right < heads(symbols)[1].left
}
