// Tests the longest pieces and measures.
#pragma once

#include <numeric>

#include "helpers.hpp"

// This is longer than an oratorio.
TEST(a_long_piece_is_laid_out) {
  Song song(sample("evening"));
  size_t heads_in_one = count_of(song.layout(), engrave_Glyph_black_head);

  constexpr int repeats = 400;
  for (int i = 1; i < repeats; i++) {
    for (const auto &measure : song.piece.measures) song.score.append(measure);
  }
  engrave::Layout layout = song.layout();
  CHECK(song.score.size() > 5000 && count_of(layout, engrave_Glyph_black_head) == repeats * heads_in_one);

  Numbers sizes = sizes_of(layout);
  CHECK(std::accumulate(sizes.begin(), sizes.end(), int64_t(0)) == song.score.size());
  for (const auto &system : layout.systems()) CHECK(system.width == usual_width);

  for (int64_t count : {1, 999}) CHECK(count_of(song.by_count(count), engrave_Glyph_black_head) == repeats * heads_in_one);
}

// One verse has a hyphen, and another an extender, from the first measure to the last.
TEST(a_word_is_held_for_thousands_of_measures) {
  Song song("plain 1\n| g4/1 : A- : O_\n| g4/1 : men");
  for (int i = 0; i < 5000; i++) song.score.insert(song.score.size() - 1, quarters(4));
  engrave::Layout layout = song.layout();
  for (size_t i = 0; i < layout.systems().size(); i++) {
    CHECK(!rects_of(layout, i, engrave_Kind_hyphen).empty() && rects_of(layout, i, engrave_Kind_extender).size() == 1);
  }
}

// It has 999 breves' worth of 128ths, in triplets.
TEST(the_longest_measure_is_refused_as_too_wide) {
  constexpr int triplets = 999 * 128;
  engrave::Measure measure = quarters(3 * triplets);
  measure.time = {999, engrave_NoteValue_breve};
  engrave::Voice &voice = measure.parts[0].voices[0];
  for (auto &event : voice.events) event.value = engrave_NoteValue_hundred_twenty_eighth;
  for (int i = 0; i < triplets; i++) voice.tuplets.push_back({.first = 3 * i, .last = 3 * i + 2, .count = 3, .in_time_of = 2});

  engrave::Score score({{engrave_Joint_plain, 1}});
  score.append(measure);
  CHECK(error_of([&] { score.layout(font, usual_width); }).starts_with("measure 1 needs a page that's "));
}
