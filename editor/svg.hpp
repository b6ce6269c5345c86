// Stacks a layout's systems on pages, and draws those one below another in an SVG picture.
#pragma once

#include <ostream>

#include "engrave.hpp"
#include "shapes.hpp"
#include "words.hpp"

namespace svg {

constexpr int64_t margin = 700, system_gap = 400, page_gap = 300;

// Returns a symbol's ink, in its system's coordinates. A syllable is drawn as text instead.
inline shapes::Shape ink_of(const engrave_Symbol &symbol) {
  using namespace shapes;
  double left = symbol.rect.left, top = symbol.rect.top, right = symbol.rect.right, bottom = symbol.rect.bottom;
  switch (symbol.kind.kind) {
    case engrave_Kind_glyph: {
      engrave_GlyphSize size = sizes()[symbol.kind.glyph];
      return moved(shape_of(symbol.kind.glyph), left - size.left, top - size.top);
    }
    case engrave_Kind_beam: {
      double thickness = symbol.kind.beam.thickness, start = top, end = bottom - thickness;
      if (symbol.kind.beam.rises) std::swap(start, end);
      return line(0, {{left, start}, {right, end}, {right, end + thickness}, {left, start + thickness}});
    }
    case engrave_Kind_tie: {
      Shape arc = curve(0, {{0, 0}, {0.18, 0.68}, {0.5, 1}, {0.82, 0.68}, {1, 0}, {0.8, 0.42}, {0.5, 0.64}, {0.2, 0.42}, {0, 0}});
      if (symbol.kind.tie == engrave_Direction_up) std::swap(top, bottom);
      return moved(arc, left, top, right - left, bottom - top);
    }
    case engrave_Kind_bracket: {
      Shape hook = line(0, {{0, 80}, {0, 62}, {60, 45}, {right - left, 0}, {85, 60}, {45, 100}});
      return block(left, top + 70, left + 45, bottom - 70) + moved(hook, left, top) + moved(hook, left, bottom, 1, -1);
    }
    case engrave_Kind_brace: {
      Shape half = curve(0, {{0, 0}, {0.38, 0.2}, {0.2, 0.7}, {1, 1}, {0.6, 0.72}, {0.78, 0.22}, {0, 0}});
      double middle = (top + bottom) / 2;
      return moved(half, left, middle, right - left, bottom - middle) + moved(half, left, middle, right - left, top - middle);
    }
    default: return block(left, top, right, bottom);
  }
}

inline void draw(std::ostream &out, const shapes::Shape &shape, const char *color = "black") {
  for (const shapes::Stroke &stroke : shape) {
    if (stroke.width == 0) out << "<polygon fill=\"" << color << '"';
    else out << "<polyline fill=\"none\" stroke=\"" << color << "\" stroke-width=\"" << std::lround(stroke.width) << '"';
    out << " points=\"";
    for (shapes::Point point : stroke.points) out << std::lround(point.x) << ',' << std::lround(point.y) << ' ';
    out << "\"/>\n";
  }
}

// The letters are stretched to the rectangle's width, and leave room inside it for accents and tails.
inline void draw_text(std::ostream &out, const std::string &text, engrave_Rect rect, int64_t dx, int64_t dy) {
  int64_t height = rect.bottom - rect.top;
  out << "<text x=\"" << rect.left + dx << "\" y=\"" << rect.top + dy + height * 4 / 5
      << "\" font-family=\"monospace\" font-size=\"" << height * 3 / 4 << "\" textLength=\"" << rect.right - rect.left
      << "\" lengthAdjust=\"spacingAndGlyphs\">";
  for (char byte : text) {
    if (byte == '&') out << "&amp;";
    else if (byte == '<') out << "&lt;";
    else if (byte == '>') out << "&gt;";
    else out << byte;
  }
  out << "</text>\n";
}

// `texts` has the letters of every syllable. The pages have A4's proportions, unless a system needs them taller.
inline void write(std::ostream &out, const engrave::Layout &layout, int64_t music_width, const words::Texts &texts = {}) {
  int64_t width = music_width + 2 * margin, height = width * 297 / 210;
  for (const auto &system : layout.systems()) height = std::max(height, system.height + 2 * margin);

  std::vector<int64_t> tops;
  int64_t page = 0, y = margin;
  for (const auto &system : layout.systems()) {
    if (y + system.height > height - margin) page++, y = margin;
    tops.push_back(page * (height + page_gap) + y);
    y += system.height + system_gap;
  }

  int64_t total = page * (height + page_gap) + height;
  out << "<svg xmlns=\"http://www.w3.org/2000/svg\" viewBox=\"0 0 " << width << ' ' << total
      << "\" stroke-linecap=\"round\" stroke-linejoin=\"round\">\n";
  draw(out, shapes::block(0, 0, width, total), "gray");
  for (int64_t top = 0; top < total; top += height + page_gap) draw(out, shapes::block(0, top, width, top + height), "white");
  for (size_t i = 0; i < tops.size(); i++) {
    for (const auto &symbol : engrave::items(layout.systems()[i].symbols)) {
      if (symbol.kind.kind == engrave_Kind_syllable) {
        draw_text(out, texts.at(words::place_of(symbol.source)), symbol.rect, margin, tops[i]);
      } else {
        draw(out, shapes::moved(ink_of(symbol), margin, tops[i]));
      }
    }
  }
  out << "</svg>\n";
}

}  // namespace svg
