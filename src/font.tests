import /tests/fonts { plain_font, sizes }

test "a glyph is placed by its left edge and its origin's height" {
  shifted = sizes() + [GlyphSize { glyph: :flat, left: -10, top: -175, right: 80, bottom: 70 }]
  expect Font.new(100, shifted).rect(:flat, 500, plain_font().y(1))
    == Rect { left: 500, top: -225, right: 590, bottom: 20 }
}

test "lines are a staff space apart, even if that's odd" {
  odd = Font.new(17, sizes())
  position = each(-9..9)
  expect odd.y(position) - odd.y(position + 2) == 17
}

test "a font that can't be used is refused" {
  expect Font.new(15, sizes()) fails :staff_too_small
  expect Font.new(100, sizes().filter(size => size.glyph != :dot)) fails :missing(:dot)
  flat = GlyphSize { glyph: :sharp, left: 0, top: 5, right: 80, bottom: 5 }
  expect Font.new(100, sizes() + [flat]) fails :empty(:sharp)
  thin = GlyphSize { glyph: :dot, left: 5, top: 0, right: 5, bottom: 80 }
  expect Font.new(100, sizes() + [thin]) fails :empty(:dot)
  expect describe_font_error(:missing(:dot)) == "the font has no size for dot"
}

test "a line of words is 2.2 spaces high, unless the font gives a height that's in range" {
  var font = plain_font()
  expect font.set_words_height(each(Int.min_value(), 0, 10_000_001)) fails :bad_words_height
  expect font.words_height() == 220

  height = each(1, 10_000_000)
  font.set_words_height(height)
  expect font.words_height() == height
}
