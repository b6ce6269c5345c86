// The letters of a piece's syllables, which the editor keeps, measures and draws.
#pragma once

#include <algorithm>
#include <array>
#include <bit>
#include <map>
#include <string>

#include "engrave.hpp"
#include "shapes.hpp"

namespace words {

// A syllable's measure, staff, voice, event and verse.
using Place = std::array<int64_t, 5>;
using Texts = std::map<Place, std::string>;

inline Place place_of(const engrave_Source &source) {
  return {source.measure, source.staff, source.voice.value, source.event.value, source.verse.value};
}

// Takes the first character off some UTF-8. Returns none if it's malformed.
inline std::optional<char32_t> take_character(std::string_view &text) {
  int ones = std::countl_one(uint8_t(text[0]));
  size_t size = std::max(ones, 1);
  if (ones == 1 || ones > 4 || size > text.size()) return {};

  char32_t code = text[0] & (0x7f >> ones);
  for (uint8_t byte : text.substr(1, size - 1)) {
    if (std::countl_one(byte) != 1) return {};
    code = code << 6 | (byte & 0x3f);
  }
  text.remove_prefix(size);

  constexpr char32_t least_of_size[] = {0, 0, 0x80, 0x800, 0x10000};
  if (code < least_of_size[size] || code > 0x10ffff || (code >= 0xd800 && code <= 0xdfff)) return {};
  return code;
}

// Each character is a staff space wide. One that XML can't hold would spoil the whole picture, so
// it's refused.
inline int64_t width_of(std::string_view text) {
  int64_t count = 0;
  for (; !text.empty(); count++) {
    std::optional<char32_t> code = take_character(text);
    if (!code || *code < ' ' || *code == 0xfffe || *code == 0xffff) throw engrave::Error("a syllable isn't printable UTF-8");
  }
  return count * shapes::staff_space;
}

}  // namespace words
