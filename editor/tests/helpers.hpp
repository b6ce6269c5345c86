// What the tests share: checks, scores, and ways to pick things out of a layout.
#pragma once

#include <cstdio>
#include <cstdlib>
#include <fstream>

#include "../engrave.hpp"
#include "../piece.hpp"
#include "../svg.hpp"

using engrave::items;
using Numbers = std::vector<int64_t>;

inline std::vector<void (*)()> all_tests;

// Defines a test, and adds it to those that are run.
#define TEST(name)                                                 \
  void name();                                                     \
  const bool name##_is_listed = (all_tests.push_back(name), true); \
  void name()

#define CHECK(condition)                                                           \
  do {                                                                             \
    if (!(condition)) {                                                            \
      std::fprintf(stderr, "%s:%d: failed: %s\n", __FILE__, __LINE__, #condition); \
      std::exit(1);                                                                \
    }                                                                              \
  } while (false)

template <class Action>
std::string error_of(Action action) {
  try {
    action();
  } catch (const engrave::Error &error) {
    return error.what();
  }
  return "no error";
}

inline const engrave::Font font(shapes::staff_space, shapes::sizes());
constexpr int32_t usual_width = 10500;

inline Piece piece_of(const std::string &text) {
  std::istringstream input(text);
  return PieceReader::read(input);
}

// The text of a file in editor/pieces.
inline std::string sample(const std::string &name) {
  std::ostringstream text;
  text << std::ifstream("editor/pieces/" + name + ".txt").rdbuf();
  return text.str();
}

// One staff, with this many quarter notes on a C.
inline engrave::Measure quarters(size_t count, int octave = 5) {
  engrave_Note note = {};
  note.pitch.octave = octave;
  engrave::Voice voice = {.events = {count, {.notes = {note}}}};
  return {.parts = {{.voices = {voice}}}};
}

// A piece in a score.
struct Song {
  Piece piece;
  engrave::Score score;

  explicit Song(const std::string &text) : piece(piece_of(text)), score(piece.groups) {
    for (const auto &measure : piece.measures) score.append(measure);
  }

  engrave::Layout layout(int32_t width = usual_width) const { return score.layout(font, width); }
  engrave::Layout by_count(int64_t count, int32_t width = usual_width) const { return score.layout(font, width, count); }

  int32_t narrowest() const {
    try {
      layout(0);
    } catch (const engrave::TooNarrow &narrow) {
      return narrow.why.needed;
    }
    std::abort();
  }

  // The syllable that has these letters.
  engrave_Symbol word(const engrave::Layout &layout, const std::string &text) const {
    for (const auto &system : layout.systems()) {
      for (const auto &symbol : items(system.symbols)) {
        if (symbol.kind.kind == engrave_Kind_syllable && piece.texts.at(words::place_of(symbol.source)) == text) return symbol;
      }
    }
    std::abort();
  }
};

inline engrave::Layout layout_of(const std::string &text) { return Song(text).layout(); }

inline std::string picture_of(const engrave::Layout &layout, const words::Texts &texts = {}) {
  std::ostringstream picture;
  svg::write(picture, layout, usual_width, texts);
  return picture.str();
}

inline bool look_alike(const std::string &one, const std::string &other) {
  return picture_of(layout_of(one)) == picture_of(layout_of(other));
}

inline std::vector<engrave_Symbol> symbols_of(const engrave::Layout &layout, engrave_Glyph glyph) {
  std::vector<engrave_Symbol> found;
  for (const auto &system : layout.systems()) {
    for (const auto &symbol : items(system.symbols)) {
      if (symbol.kind.kind == engrave_Kind_glyph && symbol.kind.glyph == glyph) found.push_back(symbol);
    }
  }
  return found;
}

inline size_t count_of(const engrave::Layout &layout, engrave_Glyph glyph) { return symbols_of(layout, glyph).size(); }

inline std::vector<engrave_Rect> rects_of(const engrave::Layout &layout, size_t system, int kind) {
  std::vector<engrave_Rect> found;
  for (const auto &symbol : items(layout.systems()[system].symbols)) {
    if (int(symbol.kind.kind) == kind) found.push_back(symbol.rect);
  }
  return found;
}

// How many measures each system has. It checks that they're in order.
inline Numbers sizes_of(const engrave::Layout &layout) {
  Numbers sizes;
  int64_t next = 0;
  for (const auto &system : layout.systems()) {
    for (const auto &place : items(system.measures)) CHECK(place.measure == next++);
    sizes.push_back(system.measures.size);
  }
  return sizes;
}
