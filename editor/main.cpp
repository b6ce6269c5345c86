// A very small score editor: it reads a piece, has the library lay it out, and draws it.
#include <charconv>
#include <cstring>
#include <fstream>
#include <iostream>
#include <optional>

#include "piece.hpp"
#include "svg.hpp"

namespace {

void draw_piece(std::istream &file, int32_t width, std::optional<int64_t> per_system) {
  Piece piece = PieceReader::read(file);
  if (file.bad()) throw engrave::Error("can't read the file");

  engrave::Score score(piece.groups);
  for (const engrave::Measure &measure : piece.measures) {
    try {
      score.append(measure);
    } catch (const engrave::Error &error) {
      throw engrave::Error("measure " + std::to_string(score.size() + 1) + ": " + error.what());
    }
  }

  engrave::Font font(shapes::staff_space, shapes::sizes());
  engrave::Layout layout = per_system ? score.layout(font, width, *per_system) : score.layout(font, width);
  svg::write(std::cout, layout, width, piece.texts);
  if (!std::cout.flush()) throw engrave::Error("can't write the picture");
}

template <class Number>
bool read_number(const char *text, Number &number) {
  auto [end, error] = std::from_chars(text, text + std::strlen(text), number);
  return error == std::errc() && *end == 0;
}

}  // namespace

int main(int count, char **arguments) {
  int32_t width = 10500;
  if (count < 2 || count > 4 || (count >= 3 && !read_number(arguments[2], width)) || width <= 0) {
    std::cerr << "usage: editor PIECE [WIDTH [COUNT]] > pages.svg\nWIDTH is in hundredths of a staff space.\n"
                 "COUNT is how many measures go to a system, from 1 to 999.\n";
    return 2;
  }

  std::optional<int64_t> per_system;  // The library checks its range.
  if (count == 4 && !read_number(arguments[3], per_system.emplace())) {
    std::cerr << "the count of measures to a system has to be a whole number from 1 to 999, not '" << arguments[3] << "'\n";
    return 2;
  }

  try {
    std::ifstream file(arguments[1]);
    if (!file) throw engrave::Error("can't open the file");
    draw_piece(file, width, per_system);
  } catch (const engrave::Error &error) {
    std::cerr << arguments[1] << ": " << error.what() << '\n';
    return 1;
  }
}
