// Tests where notes, rests and ties go on the page, in the editor's font.
#pragma once

#include "helpers.hpp"

// How far right of the leftmost one each voice's first head is, in a measure on one staff.
Numbers first_offsets(const std::string &voices, const engrave::Font &in_font = font) {
  Song song("plain 1\n| " + voices);
  engrave::Layout layout = song.score.layout(in_font, usual_width);
  Numbers lefts(song.piece.measures[0].parts[0].voices.size());
  for (engrave_Glyph glyph : {engrave_Glyph_whole_head, engrave_Glyph_half_head, engrave_Glyph_black_head}) {
    for (const auto &head : symbols_of(layout, glyph)) {
      if (head.source.event.value == 0) lefts[head.source.voice.value] = head.rect.left;
    }
  }
  int64_t column = std::ranges::min(lefts);
  for (int64_t &left : lefts) left -= column;
  return lefts;
}

// In the editor's font, the first beam here clears the A with almost nothing to spare.
TEST(a_voice_steps_aside_only_for_a_stem_that_reaches) {
  const Numbers lined_up = {0, 0, 0}, last_aside = {0, 0, 52};
  CHECK(first_offsets("a5/2 & c4/2 & e4/8 f4 g4 e4") == lined_up);
  CHECK(first_offsets("c6/4 & c4/1 & e4/8 f4") == lined_up);
  CHECK(first_offsets("g5/2 & a3/2 & down e5/8 d5") == lined_up);
  CHECK(first_offsets("a5/2 & c4/2 & e4/8 f5") == last_aside);
}

TEST(voices_a_third_apart_line_up_with_tall_heads) {
  std::vector<engrave_GlyphSize> sizes = shapes::sizes();
  for (engrave_GlyphSize &size : sizes) {
    if (size.glyph <= engrave_Glyph_black_head) size.top = -55, size.bottom = 55;
  }
  CHECK(first_offsets("g4/4 & e4/4", engrave::Font(100, sizes)) == Numbers(2, 0));
}

// The left edge of a black head, by its place in the score.
int64_t head_left(const engrave::Layout &layout, int64_t measure, int64_t staff, int64_t voice, int64_t event, int64_t note = 0) {
  for (const auto &head : symbols_of(layout, engrave_Glyph_black_head)) {
    const engrave_Source &at = head.source;
    if (at.measure == measure && at.staff == staff && at.voice.value == voice && at.event.value == event && at.note.value == note) {
      return head.rect.left;
    }
  }
  std::abort();
}

TEST(a_voice_that_steps_aside_stays_before_a_later_note) {
  for (int repeats : {1, 8}) {
    std::string text = "bracket 2\ntime 1/4\n";
    for (int i = 0; i < repeats; i++) text += "| c5/16 a4 c5 c5 & e4/16 g4 e4 e4\n| 3:2( c5/8 d5 e5 )\n";
    Song song(text);
    for (int32_t width : {usual_width, song.narrowest()}) {
      engrave::Layout layout = song.layout(width);
      for (int i = 0; i < repeats; i++) {
        CHECK(head_left(layout, i, 1, 0, 1) - head_left(layout, i, 0, 1, 1) >= 25);
        CHECK(head_left(layout, i, 0, 0, 0) == head_left(layout, i, 0, 1, 0));
        CHECK(head_left(layout, i, 0, 0, 0) == head_left(layout, i, 1, 0, 0));
      }
    }
  }
}

TEST(a_head_that_steps_left_stays_after_an_earlier_note) {
  Song song("brace 2\ntime 2/4\n| 3:2( c5/8 d5,e5 c5 ) c5/4\n| bass c3/16 g3 e3 g3 c3/4");
  engrave::Layout layout = song.layout();
  CHECK(head_left(layout, 0, 0, 0, 1) - head_left(layout, 0, 1, 0, 1) >= 25);
}

TEST(a_silent_staff_rests_for_just_its_pickup) {
  auto with_lower = [](const std::string &rest) { return "bracket 2\npickup\n| g4/4\n| " + rest + "\n| g4/1\n| g4/1"; };
  engrave::Layout layout = layout_of(with_lower(""));
  auto rests = symbols_of(layout, engrave_Glyph_quarter_rest);
  CHECK(rests.size() == 1 && rests[0].source.staff == 1 && rests[0].rect.left == 848 && head_left(layout, 0, 0, 0, 0) == 848);
  CHECK(look_alike(with_lower(""), with_lower("r/4")) && look_alike(with_lower(""), with_lower("r/1")));

  const std::string jig = "bracket 2\ntime 6/8\npickup\n| g4/8 a4 b4\n|";
  CHECK(look_alike(jig, jig + " r/4."));
  CHECK(look_alike("plain 1\npickup\n| g4/4 &", "plain 1\npickup\n| g4/4 & r/4"));

  CHECK(count_of(layout_of("bracket 2\n| g4/4\n|\n| g4/1\n| g4/1"), engrave_Glyph_whole_rest) == 1);
  CHECK(count_of(layout_of("bracket 2\npickup\n| g4/8 a4/2\n|"), engrave_Glyph_whole_rest) == 1);
  CHECK(count_of(layout_of("bracket 2\npickup\n|\n|"), engrave_Glyph_whole_rest) == 2);
}

TEST(a_rest_that_doesnt_fill_the_time_is_drawn_as_typed) {
  const std::string pickup = "bracket 2\ntime 3/2\npickup\n| g4/2\n| ";
  for (auto [typed, glyph] : {std::pair{"r/1.", engrave_Glyph_half_rest}, {"r/1", engrave_Glyph_whole_rest}}) {
    engrave::Layout layout = layout_of(pickup + typed);
    auto rests = symbols_of(layout, glyph);
    CHECK(rests.size() == 1 && rests[0].source.staff == 1 && rests[0].rect.left == 832);
    CHECK(symbols_of(layout, engrave_Glyph_half_head).at(0).rect.left == 832);
  }
}

TEST(a_pickup_that_fills_the_time_keeps_a_whole_measure_rest) {
  auto rests = symbols_of(layout_of("bracket 2\ntime 2/4\npickup\n| g4/2\n|"), engrave_Glyph_whole_rest);
  CHECK(rests.size() == 1 && rests[0].source.staff == 1 && rests[0].rect.left == 973 && rests[0].rect.right == 1093);
}

TEST(a_pickup_over_a_rest_needs_no_more_than_its_room) {
  Song song("plain 2\npickup\n| c5/8\n| r/1");
  CHECK(error_of([&] { song.layout(1079); }) == "measure 1 needs a page that's 1080 wide");
  CHECK(song.layout(1080).systems().size() == 1);
}

TEST(a_tie_is_parted_by_a_new_key_or_time) {
  for (std::string text : {"| e5~/1\nkey 4\ntime 3/4\n| e5/2.", "| f#4~/1\ntime 3/4\n| f#4/2."}) {
    engrave::Layout layout = layout_of("plain 1\n" + text);
    auto ties = rects_of(layout, 0, engrave_Kind_tie);
    CHECK(ties.size() == 2 && ties[0].right - ties[0].left >= 50 && ties[1].right - ties[1].left >= 50);
    CHECK(symbols_of(layout, engrave_Glyph_whole_head)[0].rect.right < ties[0].left);
    CHECK(ties[0].right < rects_of(layout, 0, engrave_Kind_barline)[0].left);
    CHECK(symbols_of(layout, engrave_Glyph_time_4).back().rect.right < ties[1].left);
    CHECK(ties[1].right < symbols_of(layout, engrave_Glyph_half_head)[0].rect.left);
  }
  CHECK(count_of(layout_of("plain 1\n| f#4~/1\ntime 3/4\n| f#4/2."), engrave_Glyph_sharp) == 1);
}

// The left and right end of each tie on the first system.
Numbers tie_ends(const engrave::Layout &layout) {
  Numbers ends;
  for (engrave_Rect tie : rects_of(layout, 0, engrave_Kind_tie)) ends.insert(ends.end(), {tie.left, tie.right});
  return ends;
}

TEST(a_tie_that_touches_no_signature_stays_whole) {
  CHECK(tie_ends(layout_of("plain 1\n| c6~/1\ntime 3/4\n| c6/2.")) == Numbers({1068, 1856}));
  CHECK(tie_ends(layout_of("plain 1\n| e5~/1\n| e5/1")) == Numbers({1028, 1642}));
}

TEST(a_new_key_parts_the_tie_of_just_the_staff_where_they_touch) {
  engrave::Layout layout = layout_of("brace 2\n| c6~/1\n| bass f3~/1\nkey 1\n| c6/1\n| f3/1");
  CHECK(tie_ends(layout) == Numbers({1098, 1838, 1068, 1556, 1772, 1868}));
  CHECK(count_of(layout, engrave_Glyph_natural) == 0);
}
