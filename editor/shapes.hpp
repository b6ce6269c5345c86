// The editor's symbols, made of ellipses and pen strokes. Their sizes are measured from their ink.
#pragma once

#include <algorithm>
#include <cmath>
#include <numbers>
#include <vector>

#include "engrave.h"

namespace shapes {

// Every length in the editor is in hundredths of a staff space.
constexpr int staff_space = 100;

struct Point {
  double x, y;
};
using Points = std::vector<Point>;

// A line of this width through the points, or their filled outline if the width is 0.
struct Stroke {
  double width;
  Points points;
};
using Shape = std::vector<Stroke>;

inline Shape operator+(Shape a, const Shape &b) {
  a.insert(a.end(), b.begin(), b.end());
  return a;
}

inline Shape moved(Shape shape, double dx, double dy, double scale_x = 1, double scale_y = 1) {
  for (Stroke &stroke : shape) {
    stroke.width *= std::abs(scale_x);
    for (Point &point : stroke.points) point = {point.x * scale_x + dx, point.y * scale_y + dy};
  }
  return shape;
}

inline Shape line(double width, Points points) { return {{width, points}}; }

inline Shape block(double left, double top, double right, double bottom) {
  return line(0, {{left, top}, {right, top}, {right, bottom}, {left, bottom}});
}

// A Catmull-Rom spline through the points.
inline Shape curve(double width, const Points &through) {
  Points points;
  int last = int(through.size()) - 1;
  for (int i = 0; i < last; i++) {
    Point a = through[std::max(i - 1, 0)], b = through[i], c = through[i + 1], d = through[std::min(i + 2, last)];
    for (double t = 0; t < 1; t += 0.25) {
      auto mix = [t](double p, double q, double r, double s) {
        return q + t * (r - p + t * (2 * p - 5 * q + 4 * r - s + t * (3 * (q - r) + s - p))) / 2;
      };
      points.push_back({mix(a.x, b.x, c.x, d.x), mix(a.y, b.y, c.y, d.y)});
    }
  }
  points.push_back(through.back());
  return line(width, points);
}

inline Points oval(double radius_x, double radius_y, double tilt = 0) {
  Points points;
  for (int i = 0; i <= 20; i++) {
    double turn = i * std::numbers::pi / 10, x = radius_x * std::cos(turn), y = radius_y * std::sin(turn);
    points.push_back({x * std::cos(tilt) + y * std::sin(tilt), y * std::cos(tilt) - x * std::sin(tilt)});
  }
  return points;
}

inline Shape spot(double x, double y, double radius) { return moved(line(0, oval(radius, radius)), x, y); }

inline Shape ring(Points outside, const Points &hole) {
  outside.insert(outside.end(), hole.rbegin(), hole.rend());
  return line(0, outside);
}

inline Shape digit(int value) {
  constexpr double pen = 34;
  Shape six = curve(pen, {{40, -72}, {0, -80}, {-42, -35}, {-44, 45}, {0, 82}, {46, 40}, {12, -8}, {-42, 20}});
  switch (value) {
    case 0: return line(pen, oval(46, 82));
    case 1: return line(pen, {{-32, -42}, {4, -82}, {4, 82}}) + line(pen, {{-24, 82}, {32, 82}});
    case 2: return curve(pen, {{-44, -50}, {0, -82}, {44, -45}, {5, 15}, {-46, 82}}) + line(pen, {{-46, 82}, {48, 82}});
    case 3: return curve(pen, {{-42, -62}, {4, -82}, {40, -45}, {-6, -4}}) + curve(pen, {{-6, -4}, {46, 38}, {4, 82}, {-46, 60}});
    case 4: return line(pen, {{-4, -82}, {-54, 36}, {56, 36}}) + line(pen, {{26, -20}, {26, 82}});
    case 5: return line(pen, {{42, -82}, {-36, -82}, {-40, -8}}) + curve(pen, {{-40, -8}, {14, -18}, {46, 34}, {4, 82}, {-44, 62}});
    case 6: return six;
    case 7: return line(pen, {{-46, -82}, {46, -82}, {-14, 82}});
    case 8: return moved(line(pen, oval(38, 37)), 0, -45) + moved(line(pen, oval(46, 43)), 0, 39);
    default: return moved(six, 0, 0, -1, -1);
  }
}

inline Shape hooked_rest(int hooks) {
  double top = -50 - 100 * ((hooks - 1) / 2);
  Shape shape = line(13, {{92, top - 10}, {76 - 25.0 * hooks, top + 50 + 100 * hooks}});
  for (int i = 0; i < hooks; i++) {
    shape = shape + moved(spot(22, 0, 24) + curve(12, {{20, 16}, {58, 16}, {92, -10}}), -26 * i, top + 100 * i);
  }
  return shape;
}

inline Shape shape_of(engrave_Glyph glyph) {
  if (glyph >= engrave_Glyph_tuplet_0) return moved(digit(glyph - engrave_Glyph_tuplet_0), 0, 0, 0.6, 0.62);
  if (glyph >= engrave_Glyph_time_0) return digit(glyph - engrave_Glyph_time_0);
  if (glyph >= engrave_Glyph_small_g_clef) {
    return moved(shape_of(glyph - engrave_Glyph_small_g_clef + engrave_Glyph_g_clef), 0, 0, 0.72, 0.72);
  }
  switch (glyph) {
    case engrave_Glyph_breve_head:
      return shape_of(engrave_Glyph_whole_head) + block(-100, -50, -84, 50) + block(84, -50, 100, 50);
    case engrave_Glyph_whole_head: return ring(oval(84, 49), oval(28, 42, 0.6));
    case engrave_Glyph_half_head: return ring(oval(66, 44, 0.45), oval(54, 20, 0.6));
    case engrave_Glyph_black_head: return line(0, oval(66, 44, 0.45));
    case engrave_Glyph_breve_rest: return block(0, -100, 55, 0);
    case engrave_Glyph_whole_rest: return block(0, 0, 120, 50);
    case engrave_Glyph_half_rest: return block(0, -50, 120, 0);
    case engrave_Glyph_quarter_rest:
      return line(14, {{25, -145}, {85, -72}, {35, 0}, {90, 72}}) + line(38, {{72, -64}, {42, -10}}) +
             curve(20, {{88, 72}, {35, 58}, {18, 92}, {50, 140}});
    case engrave_Glyph_natural:
      return line(11, {{0, -128}, {0, 56}}) + line(11, {{56, -56}, {56, 128}}) +
             line(0, {{0, -44}, {56, -62}, {56, -34}, {0, -16}}) + line(0, {{0, 34}, {56, 16}, {56, 44}, {0, 62}});
    case engrave_Glyph_sharp:
      return line(11, {{27, -120}, {27, 132}}) + line(11, {{69, -132}, {69, 120}}) +
             line(0, {{0, -42}, {96, -72}, {96, -44}, {0, -14}}) + line(0, {{0, 44}, {96, 14}, {96, 42}, {0, 72}});
    case engrave_Glyph_flat:
      return line(12, {{0, -168}, {0, 60}}) + curve(17, {{3, -22}, {42, -46}, {68, -16}, {42, 26}, {3, 58}});
    case engrave_Glyph_double_sharp: return line(20, {{0, -38}, {76, 38}}) + line(20, {{0, 38}, {76, -38}});
    case engrave_Glyph_double_flat: return shape_of(engrave_Glyph_flat) + moved(shape_of(engrave_Glyph_flat), 82, 0);
    case engrave_Glyph_up_flag:
      return curve(0, {{0, 0}, {12, 0}, {34, 58}, {92, 140}, {102, 210}, {76, 280}, {86, 205}, {62, 142}, {8, 92}, {0, 88}});
    case engrave_Glyph_down_flag: return moved(shape_of(engrave_Glyph_up_flag), 0, 0, 1.1, -1);
    case engrave_Glyph_dot: return spot(0, 0, 20);
    case engrave_Glyph_g_clef:
      return spot(82, 205, 38) +
             curve(21, {{125, 48}, {92, -5}, {150, -62}, {228, -20}, {218, 68}, {125, 98}, {28, 42}, {18, -70}, {100, -185},
                        {178, -290}, {170, -415}, {118, -345}, {118, -220}, {152, -10}, {182, 180}, {140, 252}, {80, 232}});
    case engrave_Glyph_g_clef_8: return shape_of(engrave_Glyph_g_clef) + moved(digit(8), 135, 315, 0.45, 0.45);
    case engrave_Glyph_f_clef:
      return spot(42, 0, 38) + spot(250, -50, 20) + spot(250, 50, 20) +
             curve(24, {{18, -10}, {45, -75}, {120, -92}, {185, -25}, {160, 95}, {85, 180}, {8, 230}});
    case engrave_Glyph_c_clef: {
      Shape half = spot(140, 150, 30) + curve(22, {{85, 0}, {125, 62}, {165, 35}, {232, 70}, {232, 150}, {180, 188}, {130, 165}});
      return block(0, -200, 45, 200) + block(68, -200, 84, 200) + half + moved(half, 0, 0, 1, -1);
    }
    default: return hooked_rest(glyph - engrave_Glyph_quarter_rest);
  }
}

inline engrave_GlyphSize size_of(engrave_Glyph glyph) {
  double left = INFINITY, top = INFINITY, right = -INFINITY, bottom = -INFINITY;
  for (const Stroke &stroke : shape_of(glyph)) {
    for (Point point : stroke.points) {
      left = std::min(left, point.x - stroke.width / 2);
      top = std::min(top, point.y - stroke.width / 2);
      right = std::max(right, point.x + stroke.width / 2);
      bottom = std::max(bottom, point.y + stroke.width / 2);
    }
  }
  return {.glyph = glyph, .left = int32_t(std::floor(left)), .top = int32_t(std::floor(top)),
          .right = int32_t(std::ceil(right)), .bottom = int32_t(std::ceil(bottom))};
}

inline const std::vector<engrave_GlyphSize> &sizes() {
  static const auto all = [] {
    std::vector<engrave_GlyphSize> measured;
    for (int glyph = 0; glyph <= engrave_Glyph_tuplet_9; glyph++) measured.push_back(size_of(glyph));
    return measured;
  }();
  return all;
}

}  // namespace shapes
