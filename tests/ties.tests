import /src/geometry { Rect }
import /src/layout { Symbol }
import ./pages { heads, is_accidental, line, rects, systems_of }
import ./shorthand { measure }

fn ties_in(symbols: [Symbol]) -> List<Rect> {
  symbols.filter(symbol => symbol.kind is :tie(_)).map(symbol => symbol.rect)
}

test "a tie runs from one head to the next, within a measure or over its barline" {
  symbols = line(each("g4~/4 g4/4", "g4~/1; g4/1", "g4~/64 g4/64"))
  [tie] = ties_in(symbols) else panic("there's one tie")
  expect (tie.left, tie.right) == (heads(symbols)[0].right + 12, heads(symbols)[1].left - 12)
  expect tie.width() >= 150
}

// The ways that the ties bend, from the top down.
fn bends(text: Str) -> Text {
  line(text)
    .sorted_by(symbol => symbol.rect.top)
    .filter_map(symbol => if symbol.kind is :tie(way) { "{way.name}" } else { none })
    .join(" ")
}

test bends {
  "g4~/4 g4/4"               => "down"
  "e5~/4 e5/4"               => "up"
  "c4~,e4~,g4~/4 c4,e4,g4/4" => "up down down"
  "g4~/4 g4/4 & e4~/4 e4/4"  => "up down"
}

test "a tie starts after its dot, and stops before an accidental" {
  symbols = line("a4~/4. a4,c#5/4")
  [tie] = ties_in(symbols) else panic("there's one tie")
  expect rects(symbols, :glyph(:dot))[0].right < tie.left
  expect tie.right < symbols.filter(is_accidental)[0].rect.left
}

test "a tie over a line break is drawn on both systems" {
  [first, second] =
    systems_of([measure("g4~/1"), measure("g4/1")], 1700) else panic("there are two")
  expect ties_in(first.symbols).map(tie => tie.right) == [1700 - 16 - 12]
  expect ties_in(second.symbols).map(tie => tie.right) == [heads(second.symbols)[0].left - 12]
}

test "a tie with no note to go to is left hanging" {
  text = each("g4~/1", "g4~/4 g#4/4", "g4~/4 r/4 g4/4", "g4~/1;", "g4~/4 | g4/1; g4/1 |")
  expect ties_in(line(text)).map(tie => tie.width()) == [78]
}

test "a tie is drawn in halves on either side of a change of clef" {
  symbols = line("c4~/2 bass c4/2")
  clef = rects(symbols, :glyph(:small_f_clef))[0]
  [leaving, arriving] = ties_in(symbols) else panic("there are two halves")
  expect leaving.right < clef.left and clef.right < arriving.left
}
