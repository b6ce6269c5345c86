// Runs the tests of the library as C++ sees it, and of the editor. Each subject has a header in
// tests/. They're built as one file, so that the slow parts of the editor are compiled only once.
#include "tests/counts.hpp"
#include "tests/large.hpp"
#include "tests/lyrics.hpp"
#include "tests/notes.hpp"
#include "tests/pictures.hpp"
#include "tests/reader.hpp"
#include "tests/wrapper.hpp"

int main() {
  for (auto test : all_tests) test();
  std::printf("The %zu C++ tests passed.\n", all_tests.size());
}
