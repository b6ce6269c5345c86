// Tests the C++ classes: what they pass to the library, and what they throw.
#pragma once

#include <functional>
#include <map>
#include <set>

#include "helpers.hpp"

// The wrapper copies a measure field by field, and one that it left out would just be zero.
TEST(all_that_is_typed_reaches_the_page) {
  auto glyphs = [](const std::string &text, engrave_Glyph glyph) { return count_of(layout_of("plain 1\n" + text), glyph); };
  CHECK(glyphs("| c5/2.. r/8", engrave_Glyph_half_head) == 1);
  CHECK(glyphs("| c5/2.. r/8", engrave_Glyph_dot) == 2);
  CHECK(glyphs("| s/4 r/4 & r/4", engrave_Glyph_quarter_rest) == 2);
  CHECK(glyphs("| 3:2( c5/4 c5 c5 )", engrave_Glyph_tuplet_3) == 1);
  CHECK(glyphs("| bass", engrave_Glyph_f_clef) == 1);
  CHECK(glyphs("| bass c3/4", engrave_Glyph_f_clef) == 1);
  CHECK(glyphs("| c5/4 bass c3", engrave_Glyph_small_f_clef) == 1);
  CHECK(glyphs("| down c4/8", engrave_Glyph_down_flag) == 1);
  CHECK(glyphs("| c4/8 split c4", engrave_Glyph_up_flag) == 2);
  CHECK(glyphs("| c4/8 c4/4 c4/8 c4", engrave_Glyph_up_flag) == 3);
  CHECK(glyphs("pickup\n| c4/8 c4/4 c4/8 c4", engrave_Glyph_up_flag) == 1);
  CHECK(glyphs("key -3\n| c5!/4", engrave_Glyph_flat) == 3);
  CHECK(glyphs("key -3\n| c5!/4", engrave_Glyph_natural) == 1);
  CHECK(glyphs("time 7/8\n| c5/4", engrave_Glyph_time_7) == 1);
  CHECK(rects_of(layout_of("plain 1\n| c5~/4 c5"), 0, engrave_Kind_tie).size() == 1);
  CHECK(rects_of(layout_of("plain 1\n| c5/1\nending"), 0, engrave_Kind_barline).size() == 2);
}

TEST(edits_are_laid_out_again) {
  engrave::Score score({{engrave_Joint_plain, 1}});
  for (int i = 0; i < 12; i++) score.append(quarters(4));
  engrave::Layout before = score.layout(font, 6000);

  score.replace(3, quarters(1));
  score.remove(0);
  score.insert(0, quarters(2));
  CHECK(count_of(score.layout(font, 6000), engrave_Glyph_black_head) == 43);
  CHECK(count_of(before, engrave_Glyph_black_head) == 48);
  CHECK(score.layout(font, 30000).systems().size() < before.systems().size());
}

TEST(a_refused_edit_leaves_the_score_usable) {
  engrave::Score score({{engrave_Joint_plain, 1}});
  score.append(quarters(4));
  CHECK(error_of([&] { score.replace(0, quarters(5)); }) == "voice 1 of staff 1 is too long for the time signature");
  CHECK(error_of([&] { score.replace(0, quarters(1, 44)); }) == "voice 1 of staff 1 has a note outside octaves -1 to 9");
  CHECK(error_of([&] { score.remove(1); }) == "there's no measure at index 1");
  CHECK(error_of([&] { score.layout(font, 100); }).starts_with("measure 1 needs a page that's "));
  CHECK(count_of(score.layout(font, 6000), engrave_Glyph_black_head) == 4);
}

TEST(a_bad_syllable_is_refused) {
  Song song("plain 1\n| g4/2 r : la");
  std::string before = picture_of(song.layout(), song.piece.texts);
  auto replace = [&](size_t event, std::vector<engrave_Syllable> syllables) {
    engrave::Measure measure = song.piece.measures[0];
    measure.parts[0].voices[0].events[event].syllables = syllables;
    return error_of([&] { song.score.replace(0, measure); });
  };

  const std::string has = "voice 1 of staff 1 has ";
  CHECK(replace(1, {{1, 100, 0}}) == has + "a syllable on a rest or a skip");
  CHECK(replace(0, {{0, 100, 0}}) == has + "a syllable outside verses 1 to 9");
  CHECK(replace(0, {{10, 100, 0}}) == has + "a syllable outside verses 1 to 9");
  CHECK(replace(0, {{1, 100, 0}, {1, 100, 0}}) == has + "a note with two syllables in one verse");
  CHECK(replace(0, {{1, 0, 0}}) == has + "a syllable that isn't 1 to 10,000,000 units wide");
  CHECK(picture_of(song.layout(), song.piece.texts) == before);

  CHECK(replace(0, {{1, 10'000'000, 0}}) == "no error");
  int32_t width = song.narrowest();
  CHECK(error_of([&] { song.layout(); }) == "measure 1 needs a page that's " + std::to_string(width) + " wide");
  CHECK(width > 10'000'000 && song.layout(width).systems().size() == 1);
}

TEST(a_bad_score_or_font_is_refused) {
  CHECK(error_of([] { engrave::Score({{engrave_Joint_plain, 0}}); }).starts_with("a score needs"));
  CHECK(error_of([] { engrave::Font(100, {}); }) == "the font has no size for breve_head");
  for (int64_t height : {0, 10'000'001}) {
    CHECK(error_of([&] { engrave::Font(100, shapes::sizes(), height); }) == "a line of words has to be 1 to 10,000,000 units high");
  }
}

TEST(a_bad_constant_is_refused) {
  engrave::Score score({{engrave_Joint_plain, 1}});
  score.append(quarters(4));
  std::string before = picture_of(score.layout(font, usual_width));

  engrave::Measure bad_value = quarters(1), bad_clef = quarters(1), bad_letter = quarters(1);
  bad_value.parts[0].voices[0].events[0].value = 16;
  bad_clef.parts[0].clef = 99;
  bad_letter.parts[0].voices[0].events[0].notes[0].pitch.letter = 7;
  CHECK(error_of([&] { score.replace(0, bad_value); }) == "there's no note value with the number 16");
  CHECK(error_of([&] { score.append(bad_clef); }) == "there's no clef with the number 99");
  CHECK(error_of([&] { score.append(bad_letter); }) == "there's no letter with the number 7");
  CHECK(score.size() == 1 && picture_of(score.layout(font, usual_width)) == before);
  score.replace(0, quarters(2));
  CHECK(count_of(score.layout(font, 6000), engrave_Glyph_black_head) == 2);

  std::vector<engrave_GlyphSize> sizes = shapes::sizes();
  sizes.insert(sizes.begin() + 5, {.glyph = 99, .left = 0, .top = 0, .right = 1, .bottom = 1});
  CHECK(error_of([] { engrave::Score({{99, 1}}); }) == "there's no joint with the number 99");
  CHECK(error_of([&] { engrave::Font(100, sizes); }) == "there's no glyph with the number 99");
}

// How many constants each of the library's enumerations has. They're read from its header, so that
// the test below notices a new enumeration or a new constant.
std::map<std::string, int> enumerations() {
  const std::regex start(R"(typedef uint8_t engrave_(\w+);)"), constant(R"(  engrave_([A-Za-z]+)_\w+,.*)");
  std::map<std::string, int> counts;
  std::ifstream header("dist/c/engrave.h");
  std::smatch parts;
  for (std::string line; std::getline(header, line);) {
    if (std::regex_match(line, parts, start)) counts[parts[1]] = 0;
    if (std::regex_match(line, parts, constant) && counts.contains(parts[1])) counts[parts[1]]++;
  }
  return counts;
}

TEST(every_enumeration_takes_just_its_constants) {
  const std::map<std::string, int> counts = enumerations();
  std::set<std::string> tried = {"Direction"};  // That one only comes out of the library.
  auto try_each_number = [&](std::string enumeration, std::string name, std::function<void(uint8_t)> action) {
    tried.insert(enumeration);
    for (int number = 0; number < 256; number++) {
      std::string refusal = "there's no " + name + " with the number " + std::to_string(number);
      CHECK(error_of([&] { action(number); }) == (number < counts.at(enumeration) ? "no error" : refusal));
    }
  };

  // The number goes in the last of each list, after good ones.
  try_each_number("Joint", "joint", [](uint8_t joint) { engrave::Score({{engrave_Joint_plain, 1}, {joint, 1}}); });
  try_each_number("Glyph", "glyph", [](uint8_t glyph) {
    std::vector<engrave_GlyphSize> sizes = shapes::sizes();
    sizes.push_back({.glyph = glyph, .left = 0, .top = 0, .right = 1, .bottom = 1});
    engrave::Font(100, sizes);
  });

  engrave::Voice voice = {.events = {{}, {.notes = {{}, {}}}}};
  engrave::Part part = {.voices = {voice, voice}};
  engrave::Measure measure = {.parts = {part, part}, .time = {999, engrave_NoteValue_quarter}};
  engrave::Voice &last = measure.parts[1].voices[1];
  engrave::Event &rest = last.events[0], &chord = last.events[1];
  chord.syllables = {{1, 100, engrave_Connector_nothing}, {2, 100, engrave_Connector_nothing}};
  const words::Texts texts = {{{0, 1, 1, 1, 1}, "O"}, {{0, 1, 1, 1, 2}, "I"}};
  auto try_in_edits = [&](std::string enumeration, std::string name, uint8_t &field) {
    engrave::Score score({{engrave_Joint_plain, 2}});
    score.append(measure);
    std::string before = picture_of(score.layout(font, usual_width), texts);
    uint8_t good = field;

    // Each edit is undone if it's accepted, so only a refused one could leave a trace.
    try_each_number(enumeration, name, [&](uint8_t number) {
      field = number;
      score.insert(0, measure);
      score.remove(0);
    });
    try_each_number(enumeration, name, [&](uint8_t number) {
      field = number;
      score.replace(0, measure);
      field = good;
      score.replace(0, measure);
    });
    field = good;
    CHECK(score.size() == 1 && picture_of(score.layout(font, usual_width), texts) == before);
  };

  try_in_edits("NoteValue", "note value", measure.time.unit);
  try_in_edits("Barline", "barline", measure.barline);
  try_in_edits("Clef", "clef", measure.parts[1].clef);
  try_in_edits("Stems", "choice of stems", last.stems);
  try_in_edits("NoteValue", "note value", rest.value);
  try_in_edits("NoteValue", "note value", chord.value);
  try_in_edits("Beaming", "beaming", chord.beaming);
  try_in_edits("Clef", "clef", chord.clef.emplace());
  try_in_edits("Letter", "letter", chord.notes[1].pitch.letter);
  try_in_edits("Alteration", "alteration", chord.notes[1].pitch.alteration);
  try_in_edits("Connector", "connector", chord.syllables[1].connector);
  try_in_edits("WordsSide", "side for words", last.words_side);
  CHECK(tried.size() == counts.size());
}
