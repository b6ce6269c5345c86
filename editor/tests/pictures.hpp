// Tests how the editor draws a layout.
#pragma once

#include "helpers.hpp"

// The library keeps rectangles apart, so that only helps if the ink stays inside them.
TEST(glyphs_are_drawn_inside_their_rectangles) {
  for (engrave_GlyphSize size : shapes::sizes()) {
    engrave_Symbol symbol = {};
    symbol.kind.glyph = size.glyph;
    symbol.rect = {1000, 2000, 1000 + size.right - size.left, 2000 + size.bottom - size.top};
    for (const shapes::Stroke &stroke : svg::ink_of(symbol)) {
      for (auto [x, y] : stroke.points) {
        CHECK(x - stroke.width / 2 >= symbol.rect.left && x + stroke.width / 2 <= symbol.rect.right);
        CHECK(y - stroke.width / 2 >= symbol.rect.top && y + stroke.width / 2 <= symbol.rect.bottom);
      }
    }
  }
}

// The picture's size, and how many pages it has, with one measure to a system.
std::pair<std::string, size_t> pages_for(int measures) {
  std::string text = "plain 1\n";
  for (int i = 0; i < measures; i++) text += "| g4/4 a4 b4 c5\n";
  std::string picture = picture_of(Song(text).by_count(1));

  const std::string page = "<polygon fill=\"white\"", box = "viewBox=\"0 0 ";
  size_t pages = 0, size = picture.find(box) + box.size();
  for (size_t at = picture.find(page); at != std::string::npos; at = picture.find(page, at + 1)) pages++;
  return {picture.substr(size, picture.find('"', size) - size), pages};
}

TEST(systems_go_on_a_new_page_when_one_is_full) {
  using Pages = std::pair<std::string, size_t>;
  CHECK(pages_for(14) == Pages("11900 16830", 1));
  CHECK(pages_for(15) == Pages("11900 33960", 2));
}

TEST(a_piece_with_no_measures_is_one_blank_page) {
  CHECK(pages_for(0).second == 1);
  CHECK(picture_of(layout_of("plain 1")).find("black") == std::string::npos);
}
