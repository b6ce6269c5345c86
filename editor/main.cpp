// A very small score editor: it reads a piece, has the library lay it out, and draws it.
#include <charconv>
#include <cstring>
#include <fstream>
#include <iostream>

#include "piece.hpp"
#include "svg.hpp"

namespace {

void draw_piece(std::istream &file, int32_t width) {
  Piece piece = PieceReader::read(file);
  if (file.bad()) throw engrave::Error("can't read the file");

  engrave::Score score(piece.groups);
  for (const engrave::Measure &measure : piece.measures) {
    try {
      score.append(measure);
    } catch (const engrave::Error &error) {
      throw engrave::Error("measure " + std::to_string(score.size() + 1) + ": " + error.what());
    }
  }

  engrave::Font font(shapes::staff_space, shapes::sizes());
  svg::write(std::cout, score.layout(font, width), width, piece.texts);
  if (!std::cout.flush()) throw engrave::Error("can't write the picture");
}

bool read_width(const char *text, int32_t &width) {
  auto [end, error] = std::from_chars(text, text + std::strlen(text), width);
  return error == std::errc() && *end == 0 && width > 0;
}

}  // namespace

int main(int count, char **arguments) {
  int32_t width = 10500;
  if (count < 2 || count > 3 || (count == 3 && !read_width(arguments[2], width))) {
    std::cerr << "usage: editor PIECE [WIDTH] > pages.svg\nWIDTH is in hundredths of a staff space.\n";
    return 2;
  }

  try {
    std::ifstream file(arguments[1]);
    if (!file) throw engrave::Error("can't open the file");
    draw_piece(file, width);
  } catch (const engrave::Error &error) {
    std::cerr << arguments[1] << ": " << error.what() << '\n';
    return 1;
  }
}
