import /src/geometry { Rect }
import /src/layout { Source }
import /src/music { Part }
import /src/rests
import ./fonts { plain_font }
import ./pages { heads, line, line_of, middle, reading, rects, systems_of }
import ./shorthand { measure }

test "each value has its own rest, and a skip has none" {
  expect reading(line("r/2 r/4 s/16 r/8 r/32 r/64 r/128")).ends_with(
    "time_4 half_rest quarter_rest "
      + "eighth_rest thirty_second_rest sixty_fourth_rest hundred_twenty_eighth_rest"
  )
}

test "a rest makes way for another voice, by whole spaces" {
  expect rects(line("r/4"), :glyph(:quarter_rest)).map(middle) == [0]
  expect rects(line("down r/4"), :glyph(:quarter_rest)).map(middle) == [0]
  expect rects(line("r/4 & r/4"), :glyph(:quarter_rest)).map(middle) == [-200, 200]
  expect rects(line("r/4 & e5/4"), :glyph(:quarter_rest)).map(middle) == [-400]
}

test "a half rest that's pushed off the staff sits on a ledger line" {
  symbols = line("r/2 & g5/2")
  expect rects(symbols, :glyph(:half_rest)).map(rest => rest.bottom) == [-400]
  expect rects(symbols, :ledger_line).map(middle) == [-400]
}

test "a rest's ledger line clears an accidental that the rest itself just misses" {
  flat = Rect { left: 120, top: -500, right: 210, bottom: -200 }
  rest = rests.place(
    :whole,
    0,
    :up,
    [flat, Rect { ..flat, left: 0, top: -260 }],
    Source { measure: 0, staff: 0 },
    plain_font(),
  )
  expect rest.symbols.size == 2 and not rest.symbols.any(symbol => symbol.rect.overlaps(flat))
}

test "a silent staff has a whole rest in the middle, whatever the time signature" {
  var waltz = measure("c5/4 c5/4 c5/4 | {each("", "r/2.")}", beats: 3)
  if each(false, true) { waltz.parts[1] = Part { clef: :bass, voices: [] } }
  [system] = systems_of([waltz]) else panic("there's one system")
  [rest] = rects(system.symbols, :glyph(:whole_rest)) else panic("there's one rest")
  place = system.measures[0]
  expect (rest.left - place.left - (place.right - rest.right)).abs() <= 20
  expect rest.top == system.staff_middles[1] - 100
}

expect reading(line_of([measure("", unit: :half)])).ends_with("breve_rest")

test "a measure's rest in another staff doesn't make a pickup longer" {
  pickup = measure("e4/8 f4/8 g#4~/8 | r/1", is_pickup: true)
  symbols = line_of([pickup, measure("g#4/1 |")])

  // The tie arrives, so the sharp isn't repeated, and the last two eighths share a beat.
  expect rects(symbols, :glyph(:sharp)).size == 1
  expect rects(symbols, :glyph(:up_flag))[0].left < heads(symbols)[1].left
}

test "a measure's rest clears a change of clef" {
  symbols = line("; bass")
  [rest, _] = rects(symbols, :glyph(:whole_rest)) else panic("there are two rests")
  expect rest.top == -100 and rest.right < rects(symbols, :glyph(:small_f_clef))[0].left
}

// The heights of the dots, from the top down.
fn dot_heights(text: Str) -> List<Int> { rects(line(text), :glyph(:dot)).map(middle).sorted() }

test dot_heights {
  "a4/4."         => [50]
  "g4/4.."        => [50, 50]
  "r/4."          => [-50]
  // A lower voice's dot goes below its line.
  "b4/4. & g4/4." => [-50, 150]
  "g4,a4/4."      => [50, 150]
  "g4,a4,b4/4."   => [-50, 50, 150]
  "a4/4. & a4/4." => [50]
}

test "a dot keeps away from another voice's note that isn't dotted" {
  // The voices cross, by a second and by a third.
  expect dot_heights("g4/4. & a4/4") == [150]
  expect dot_heights("g4/4. & b4/4") == [150]
  expect dot_heights("g4/4 & b4/4.") == [-50]

  // The middle one of three gets its clear side, and the outer one makes way.
  expect dot_heights("g4/4. & d5/4 & b4/4.") == [50, 150]
  expect dot_heights("g4/4 & d5/4. & b4/4.") == [-150, -50]

  // A chord's dots make room for each other on its own side.
  expect dot_heights("a4/4 & f4,g4/4.") == [150, 250]
}

test "dots come after every head, even one that has stepped aside" {
  symbols = line(each("f4,g4/4.", "a4/4. & g4/4", "g4/8. & a4/16."))
  expect rects(symbols, :glyph(:dot)).all(dot => heads(symbols).all(head => head.right < dot.left))
}

test "a whole rest's dot is in the space that it hangs in" {
  expect rects(line_of([measure("r/1.", unit: :half)]), :glyph(:dot)).map(middle) == [-50]
}
