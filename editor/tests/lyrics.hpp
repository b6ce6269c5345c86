// Tests where syllables, hyphens and extenders go on the page, in the editor's font.
#pragma once

#include "helpers.hpp"

TEST(syllables_are_centered_under_their_heads) {
  Song song("plain 1\n| g4/4 a4 b4 c5 : Glo- ry to God");
  engrave::Layout layout = song.layout();
  auto heads = symbols_of(layout, engrave_Glyph_black_head);
  auto words = rects_of(layout, 0, engrave_Kind_syllable), hyphens = rects_of(layout, 0, engrave_Kind_hyphen);
  const int widths[] = {300, 200, 200, 300};
  CHECK(words.size() == 4);
  for (int i = 0; i < 4; i++) {
    CHECK(words[i].right - words[i].left == widths[i] && words[i].bottom - words[i].top == 220);
    CHECK(words[i].left + words[i].right == heads[i].rect.left + heads[i].rect.right);
    CHECK(words[i].top == symbols_of(layout, engrave_Glyph_g_clef)[0].rect.bottom + 50);
  }
  CHECK(hyphens.size() == 1 && hyphens[0].right - hyphens[0].left == 60);
  CHECK(hyphens[0].left == (words[0].right + words[1].left - 60) / 2);
  CHECK(rects_of(layout, 0, engrave_Kind_extender).empty());

  engrave_Rect tall = song.word(song.score.layout(engrave::Font(100, shapes::sizes(), 333), usual_width), "God").rect;
  CHECK(tall.bottom - tall.top == 333);
}

TEST(words_spread_the_notes_of_every_staff) {
  Song song("plain 2\n| g4/8 g4 g4 g4 : strength through Christ brings\n| bass c3/16 c3 c3 c3 c3 c3 c3 c3");
  int32_t width = song.narrowest();
  auto heads = symbols_of(song.layout(width), engrave_Glyph_black_head);
  const int distances[] = {810, 710, 660};
  for (int i = 0; i < 3; i++) CHECK(heads[i + 1].rect.left - heads[i].rect.left == distances[i]);
  for (int i = 0; i < 4; i++) CHECK(heads[i].rect.left == heads[4 + 2 * i].rect.left);
  CHECK(error_of([&] { song.layout(width - 1); }) == "measure 1 needs a page that's " + std::to_string(width) + " wide");
}

TEST(words_keep_their_gap_across_a_barline) {
  const std::string measure = "| g4/4 g4\n| g4/4 g4 : strength strength\n";
  auto words = rects_of(layout_of("plain 2\n" + measure + measure), 0, engrave_Kind_syllable);
  const Numbers lefts = {746, 1606, 2466, 3326};
  CHECK(words.size() == 4);
  for (int i = 0; i < 4; i++) CHECK(words[i].left == lefts[i]);
  for (int i = 1; i < 4; i++) CHECK(words[i].left - words[i - 1].right == 60);
}

TEST(lines_of_words_stack_beside_their_staff) {
  auto with_words = [](const std::string &words) { return "bracket 2\n| above g4/2 a4 : A- men & e4/2 a3 " + words + "\n| bass e4/1"; };
  Song song(with_words(": Ho- ly : Migh- ty")), second_only(with_words(": : Migh- ty"));
  engrave::Layout layout = song.layout();
  auto rect = [&](const char *text) { return song.word(layout, text).rect; };
  int64_t stem_end = std::ranges::max(rects_of(layout, 0, engrave_Kind_stem), {}, &engrave_Rect::bottom).bottom;
  for (auto text : {"A", "men"}) CHECK(rect(text).top >= 0 && rect(text).bottom < rects_of(layout, 0, engrave_Kind_staff_line)[0].top);
  for (auto text : {"Ho", "ly"}) CHECK(rect(text).top == stem_end + 50);
  for (auto text : {"Migh", "ty"}) CHECK(rect(text).top == stem_end + 270);
  for (const auto &symbol : items(layout.systems()[0].symbols)) CHECK(symbol.source.staff == 0 || symbol.rect.top > rect("ty").bottom);

  engrave_Symbol migh = second_only.word(second_only.layout(), "Migh");
  CHECK(migh.source.verse.is_some && migh.source.verse.value == 2 && migh.rect.top == rect("Ho").top);
}

TEST(an_extender_follows_its_notes) {
  Song song("plain 1\n| g4/4 a4 b4 c5 : A- * men_ *\n| d5/2 r/2");
  engrave::Layout wide = song.layout(), narrow = song.layout(song.narrowest());
  auto heads = symbols_of(wide, engrave_Glyph_black_head);
  auto pieces = rects_of(wide, 0, engrave_Kind_extender);
  CHECK(song.word(wide, "A").rect.left == heads[0].rect.left && song.word(wide, "men").rect.left == heads[2].rect.left);
  CHECK(pieces.size() == 1 && pieces[0].left == song.word(wide, "men").rect.right + 8);
  CHECK(pieces[0].right == symbols_of(wide, engrave_Glyph_half_head)[0].rect.right);

  CHECK(narrow.systems().size() == 2 && rects_of(narrow, 0, engrave_Kind_extender).size() == 1);
  pieces = rects_of(narrow, 1, engrave_Kind_extender);
  CHECK(pieces.size() == 1 && pieces[0].right == symbols_of(narrow, engrave_Glyph_half_head)[0].rect.right);

  song.score.replace(1, piece_of("plain 1\n| r/1").measures[0]);
  engrave::Layout edited = song.layout();
  CHECK(rects_of(edited, 0, engrave_Kind_extender).at(0).right == symbols_of(edited, engrave_Glyph_black_head)[3].rect.right);
}

TEST(a_held_word_runs_under_its_notes) {
  const std::string notes = "plain 1\n| g4/8 a4 b4 c5 d5 c5 b4 a4";
  Song song(notes + " : strength_"), cut_short("plain 1\n| g4/8 a4 r/4 r/2 : strength_");
  CHECK(song.narrowest() == Song(notes).narrowest());
  engrave::Layout layout = song.layout(song.narrowest());
  CHECK(rects_of(layout, 0, engrave_Kind_extender).at(0).right == symbols_of(layout, engrave_Glyph_black_head)[7].rect.right);
  CHECK(rects_of(cut_short.layout(cut_short.narrowest()), 0, engrave_Kind_extender).empty());
}

TEST(a_hyphen_clears_a_braces_barline_at_every_width) {
  Song song("brace 2\n| g4/1 : Al-\n| bass c3/1\n| g4/1 : way\n| c3/1");
  for (int32_t width = song.narrowest(); width <= usual_width; width++) {
    engrave::Layout layout = song.layout(width);
    auto hyphens = rects_of(layout, 0, engrave_Kind_hyphen);
    CHECK(!hyphens.empty() && (layout.systems().size() == 1 || rects_of(layout, 1, engrave_Kind_hyphen).empty()));
    for (int kind : {engrave_Kind_barline, engrave_Kind_syllable}) {
      for (engrave_Rect other : rects_of(layout, 0, kind)) {
        for (engrave_Rect hyphen : hyphens) CHECK(hyphen.right < other.left || other.right < hyphen.left);
      }
    }
  }

  Song unfinished("brace 2\n| g4/1 : Al-\n| bass c3/1\n| g4/1\n| c3/1");
  engrave::Layout layout = unfinished.layout();
  CHECK(unfinished.word(layout, "Al").rect.left == symbols_of(layout, engrave_Glyph_whole_head)[0].rect.left);
  CHECK(rects_of(layout, 0, engrave_Kind_hyphen).size() == 1);
}

TEST(words_go_on_across_counted_systems) {
  Song song("plain 1\n| g4/1 : Al-\n| g4/2 a4 : * way_\n| b4/1");
  engrave::Layout layout = song.by_count(1);
  CHECK(sizes_of(layout) == Numbers({1, 1, 1}));
  for (int i = 0; i < 3; i++) {
    CHECK(rects_of(layout, i, engrave_Kind_hyphen).empty() == (i == 2));
    CHECK(rects_of(layout, i, engrave_Kind_extender).size() == (i == 0 ? 0 : 1));
  }
  CHECK(rects_of(layout, 2, engrave_Kind_extender)[0].right == symbols_of(layout, engrave_Glyph_whole_head)[1].rect.right);
}
