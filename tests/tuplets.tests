import /src/geometry { bounds }
import ./pages { heads, line, reading, rects }

test "a beamed tuplet has just its number, in the middle and beyond the beam" {
  symbols = line("3:2( e4/8 e4/8 e4/8 )")
  [number] = rects(symbols, :glyph(:tuplet_3)) else panic("there's one number")
  all_heads = bounds(heads(symbols))
  expect (number.left - all_heads.left - (all_heads.right - number.right)).abs() <= 1
  expect symbols.all(symbol => symbol.kind is not :beam(_) or number.bottom < symbol.rect.top)
  expect rects(symbols, :tuplet_line) == []
}

test "a tuplet has a bracket unless one beam covers just its notes" {
  text = each("3:2( e5/4 a5/4 e5/4 )", "3:2( r/8 e5/8 e5/8 )", "3:2( e5/16 e5/16 e5/16 ) e5/8")
  symbols = line(text)
  expect rects(symbols, :tuplet_line).size == 4
  expect bounds(rects(symbols, :tuplet_line)).top > bounds(rects(symbols, :stem)[..2]).bottom
}

test "a number can have two digits" {
  shown = line("12:8( {"c5/32 ".repeat(12)})").filter(symbol => symbol.source.note is none)
  expect reading(shown).ends_with("tuplet_1 tuplet_2")
}

expect rects(line("3:2( s/8 s/8 s/8 )"), :glyph(:tuplet_3)) == []
