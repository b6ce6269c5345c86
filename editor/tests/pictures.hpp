// Tests how the editor draws a layout.
#pragma once

#include "helpers.hpp"

// The library keeps rectangles apart, so that only helps if the ink stays inside them.
TEST(glyphs_are_drawn_inside_their_rectangles) {
  for (engrave_GlyphSize size : shapes::sizes()) {
    engrave_Symbol symbol = {};
    symbol.kind.glyph = size.glyph;
    symbol.rect = {1000, 2000, 1000 + size.right - size.left, 2000 + size.bottom - size.top};
    for (const shapes::Stroke &stroke : svg::ink_of(symbol)) {
      for (auto [x, y] : stroke.points) {
        CHECK(x - stroke.width / 2 >= symbol.rect.left && x + stroke.width / 2 <= symbol.rect.right);
        CHECK(y - stroke.width / 2 >= symbol.rect.top && y + stroke.width / 2 <= symbol.rect.bottom);
      }
    }
  }
}
