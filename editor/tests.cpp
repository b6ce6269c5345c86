// Tests the library as C++ sees it.
#include <functional>
#include <map>
#include <numeric>
#include <set>

#include "tests/reader.hpp"
#include "tests/wrapper.hpp"
#include "tests/helpers.hpp"

// How far right of the leftmost one each voice's first head is, in a measure on one staff.
Numbers first_offsets(const std::string &voices, const engrave::Font &in_font = font) {
  Song song("plain 1\n| " + voices);
  engrave::Layout layout = song.score.layout(in_font, usual_width);
  Numbers lefts(song.piece.measures[0].parts[0].voices.size());
  for (engrave_Glyph glyph : {engrave_Glyph_whole_head, engrave_Glyph_half_head, engrave_Glyph_black_head}) {
    for (const auto &head : symbols_of(layout, glyph)) {
      if (head.source.event.value == 0) lefts[head.source.voice.value] = head.rect.left;
    }
  }
  int64_t column = std::ranges::min(lefts);
  for (int64_t &left : lefts) left -= column;
  return lefts;
}

// In the editor's font, the first beam here clears the A with almost nothing to spare.
TEST(a_voice_steps_aside_only_for_a_stem_that_reaches) {
  const Numbers lined_up = {0, 0, 0}, last_aside = {0, 0, 52};
  CHECK(first_offsets("a5/2 & c4/2 & e4/8 f4 g4 e4") == lined_up);
  CHECK(first_offsets("c6/4 & c4/1 & e4/8 f4") == lined_up);
  CHECK(first_offsets("g5/2 & a3/2 & down e5/8 d5") == lined_up);
  CHECK(first_offsets("a5/2 & c4/2 & e4/8 f5") == last_aside);
}

TEST(voices_a_third_apart_line_up_with_tall_heads) {
  std::vector<engrave_GlyphSize> sizes = shapes::sizes();
  for (engrave_GlyphSize &size : sizes) {
    if (size.glyph <= engrave_Glyph_black_head) size.top = -55, size.bottom = 55;
  }
  CHECK(first_offsets("g4/4 & e4/4", engrave::Font(100, sizes)) == Numbers(2, 0));
}

TEST(a_pickup_over_a_rest_needs_no_more_than_its_room) {
  Song song("plain 2\npickup\n| c5/8\n| r/1");
  CHECK(error_of([&] { song.layout(1079); }) == "measure 1 needs a page that's 1080 wide");
  CHECK(song.layout(1080).systems().size() == 1);
}

TEST(syllables_are_centered_under_their_heads) {
  Song song("plain 1\n| g4/4 a4 b4 c5 : Glo- ry to God");
  engrave::Layout layout = song.layout();
  auto heads = symbols_of(layout, engrave_Glyph_black_head);
  auto words = rects_of(layout, 0, engrave_Kind_syllable), hyphens = rects_of(layout, 0, engrave_Kind_hyphen);
  const int widths[] = {300, 200, 200, 300};
  CHECK(words.size() == 4);
  for (int i = 0; i < 4; i++) {
    CHECK(words[i].right - words[i].left == widths[i] && words[i].bottom - words[i].top == 220);
    CHECK(words[i].left + words[i].right == heads[i].rect.left + heads[i].rect.right);
    CHECK(words[i].top == symbols_of(layout, engrave_Glyph_g_clef)[0].rect.bottom + 50);
  }
  CHECK(hyphens.size() == 1 && hyphens[0].right - hyphens[0].left == 60);
  CHECK(hyphens[0].left == (words[0].right + words[1].left - 60) / 2);
  CHECK(rects_of(layout, 0, engrave_Kind_extender).empty());

  engrave_Rect tall = song.word(song.score.layout(engrave::Font(100, shapes::sizes(), 333), usual_width), "God").rect;
  CHECK(tall.bottom - tall.top == 333);
}

TEST(words_spread_the_notes_of_every_staff) {
  Song song("plain 2\n| g4/8 g4 g4 g4 : strength through Christ brings\n| bass c3/16 c3 c3 c3 c3 c3 c3 c3");
  int32_t width = song.narrowest();
  auto heads = symbols_of(song.layout(width), engrave_Glyph_black_head);
  const int distances[] = {810, 710, 660};
  for (int i = 0; i < 3; i++) CHECK(heads[i + 1].rect.left - heads[i].rect.left == distances[i]);
  for (int i = 0; i < 4; i++) CHECK(heads[i].rect.left == heads[4 + 2 * i].rect.left);
  CHECK(error_of([&] { song.layout(width - 1); }) == "measure 1 needs a page that's " + std::to_string(width) + " wide");
}

TEST(an_extender_follows_its_notes) {
  Song song("plain 1\n| g4/4 a4 b4 c5 : A- * men_ *\n| d5/2 r/2");
  engrave::Layout wide = song.layout(), narrow = song.layout(song.narrowest());
  auto heads = symbols_of(wide, engrave_Glyph_black_head);
  auto pieces = rects_of(wide, 0, engrave_Kind_extender);
  CHECK(song.word(wide, "A").rect.left == heads[0].rect.left && song.word(wide, "men").rect.left == heads[2].rect.left);
  CHECK(pieces.size() == 1 && pieces[0].left == song.word(wide, "men").rect.right + 8);
  CHECK(pieces[0].right == symbols_of(wide, engrave_Glyph_half_head)[0].rect.right);

  CHECK(narrow.systems().size() == 2 && rects_of(narrow, 0, engrave_Kind_extender).size() == 1);
  pieces = rects_of(narrow, 1, engrave_Kind_extender);
  CHECK(pieces.size() == 1 && pieces[0].right == symbols_of(narrow, engrave_Glyph_half_head)[0].rect.right);

  song.score.replace(1, piece_of("plain 1\n| r/1").measures[0]);
  engrave::Layout edited = song.layout();
  CHECK(rects_of(edited, 0, engrave_Kind_extender).at(0).right == symbols_of(edited, engrave_Glyph_black_head)[3].rect.right);
}

TEST(a_held_word_runs_under_its_notes) {
  const std::string notes = "plain 1\n| g4/8 a4 b4 c5 d5 c5 b4 a4";
  Song song(notes + " : strength_"), cut_short("plain 1\n| g4/8 a4 r/4 r/2 : strength_");
  CHECK(song.narrowest() == Song(notes).narrowest());
  engrave::Layout layout = song.layout(song.narrowest());
  CHECK(rects_of(layout, 0, engrave_Kind_extender).at(0).right == symbols_of(layout, engrave_Glyph_black_head)[7].rect.right);
  CHECK(rects_of(cut_short.layout(cut_short.narrowest()), 0, engrave_Kind_extender).empty());
}

TEST(lines_of_words_stack_beside_their_staff) {
  auto with_words = [](const std::string &words) { return "bracket 2\n| above g4/2 a4 : A- men & e4/2 a3 " + words + "\n| bass e4/1"; };
  Song song(with_words(": Ho- ly : Migh- ty")), second_only(with_words(": : Migh- ty"));
  engrave::Layout layout = song.layout();
  auto rect = [&](const char *text) { return song.word(layout, text).rect; };
  int64_t stem_end = std::ranges::max(rects_of(layout, 0, engrave_Kind_stem), {}, &engrave_Rect::bottom).bottom;
  for (auto text : {"A", "men"}) CHECK(rect(text).top >= 0 && rect(text).bottom < rects_of(layout, 0, engrave_Kind_staff_line)[0].top);
  for (auto text : {"Ho", "ly"}) CHECK(rect(text).top == stem_end + 50);
  for (auto text : {"Migh", "ty"}) CHECK(rect(text).top == stem_end + 270);
  for (const auto &symbol : items(layout.systems()[0].symbols)) CHECK(symbol.source.staff == 0 || symbol.rect.top > rect("ty").bottom);

  engrave_Symbol migh = second_only.word(second_only.layout(), "Migh");
  CHECK(migh.source.verse.is_some && migh.source.verse.value == 2 && migh.rect.top == rect("Ho").top);
}

TEST(a_hyphen_clears_a_braces_barline_at_every_width) {
  Song song("brace 2\n| g4/1 : Al-\n| bass c3/1\n| g4/1 : way\n| c3/1");
  for (int32_t width = song.narrowest(); width <= usual_width; width++) {
    engrave::Layout layout = song.layout(width);
    auto hyphens = rects_of(layout, 0, engrave_Kind_hyphen);
    CHECK(!hyphens.empty() && (layout.systems().size() == 1 || rects_of(layout, 1, engrave_Kind_hyphen).empty()));
    for (int kind : {engrave_Kind_barline, engrave_Kind_syllable}) {
      for (engrave_Rect other : rects_of(layout, 0, kind)) {
        for (engrave_Rect hyphen : hyphens) CHECK(hyphen.right < other.left || other.right < hyphen.left);
      }
    }
  }

  Song unfinished("brace 2\n| g4/1 : Al-\n| bass c3/1\n| g4/1\n| c3/1");
  engrave::Layout layout = unfinished.layout();
  CHECK(unfinished.word(layout, "Al").rect.left == symbols_of(layout, engrave_Glyph_whole_head)[0].rect.left);
  CHECK(rects_of(layout, 0, engrave_Kind_hyphen).size() == 1);
}

// Each M is a measure of four quarters, each D one of a dotted half, and each U a pickup.
std::string tune(const std::string &letters) {
  const std::map<char, std::string> lines = {{'M', "| g4/4 a4 b4 c5\n"}, {'D', "| g4/2.\n"}, {'U', "pickup\n| g4/4\n"}};
  std::string text;
  for (char letter : letters) text += lines.at(letter);
  return text;
}

Song song_of(const std::string &letters) { return Song("plain 1\n" + tune(letters)); }

TEST(each_system_takes_the_count) {
  Song ten = song_of("MMMMMMMMMM"), three = song_of("MMM");
  engrave::Layout fours = ten.by_count(4), ones = ten.by_count(1);
  CHECK(sizes_of(fours) == Numbers({4, 4, 2}));
  CHECK(fours.systems()[0].width == usual_width && fours.systems()[1].width == usual_width && fours.systems()[2].width == 3486);
  CHECK(sizes_of(ten.layout()) == Numbers({5, 5}));
  CHECK(sizes_of(ones) == Numbers(10, 1));
  for (const auto &system : ones.systems().first(9)) CHECK(system.width == usual_width);

  engrave::Layout short_one = three.by_count(4);
  CHECK(sizes_of(short_one) == Numbers({3}) && short_one.systems()[0].width == 5196);
  CHECK(picture_of(short_one) == picture_of(three.layout()));
}

TEST(pickups_are_not_counted) {
  Song hymn(sample("lantern"));
  CHECK(sizes_of(hymn.by_count(4)) == Numbers({5, 4, 4}));
  CHECK(sizes_of(hymn.by_count(3)) == Numbers({4, 3, 3, 3}));
  CHECK(sizes_of(song_of("UMDUMD").by_count(2)) == Numbers({3, 3}));
  CHECK(sizes_of(song_of("UMDUMDU").by_count(2)) == Numbers({3, 4}));
  CHECK(sizes_of(song_of("UU").by_count(1)) == Numbers({2}));
}

TEST(a_counted_system_warns_of_a_new_key) {
  engrave::Layout layout = Song("plain 1\n" + tune("MM") + "key 2\n" + tune("MM")).by_count(2);
  auto sharps = symbols_of(layout, engrave_Glyph_sharp);
  CHECK(sizes_of(layout) == Numbers({2, 2}) && sharps.size() == 4);
  for (int i : {0, 1}) CHECK(sharps[i].rect.left > items(layout.systems()[0].measures).back().right);
  for (int i : {2, 3}) CHECK(sharps[i].rect.right < items(layout.systems()[1].measures).front().left);
}

TEST(words_go_on_across_counted_systems) {
  Song song("plain 1\n| g4/1 : Al-\n| g4/2 a4 : * way_\n| b4/1");
  engrave::Layout layout = song.by_count(1);
  CHECK(sizes_of(layout) == Numbers({1, 1, 1}));
  for (int i = 0; i < 3; i++) {
    CHECK(rects_of(layout, i, engrave_Kind_hyphen).empty() == (i == 2));
    CHECK(rects_of(layout, i, engrave_Kind_extender).size() == (i == 0 ? 0 : 1));
  }
  CHECK(rects_of(layout, 2, engrave_Kind_extender)[0].right == symbols_of(layout, engrave_Glyph_whole_head)[1].rect.right);
}

TEST(a_count_belongs_to_one_layout) {
  Song song = song_of("MMMMMMMMMM");
  CHECK(sizes_of(song.by_count(4)) == Numbers({4, 4, 2}));
  song.score.remove(0);
  CHECK(sizes_of(song.by_count(4)) == Numbers({4, 4, 1}));
  CHECK(sizes_of(song.layout()) == Numbers({4, 5}));
}

TEST(a_bad_count_is_refused) {
  Song song = song_of("MMMMMMMMMM");
  std::string before = picture_of(song.layout());
  for (int64_t count : Numbers({0, -1, 1000, (int64_t(1) << 32) + 4})) {
    CHECK(error_of([&] { song.by_count(count); }) ==
          "the count of measures to a system has to be 1 to 999, not " + std::to_string(count));
    CHECK(picture_of(song.layout()) == before);
  }
  CHECK(sizes_of(song_of("M").by_count(999)) == Numbers({1}));
}

TEST(a_count_never_crushes_a_measure) {
  Song song = song_of(std::string(23, 'M'));
  CHECK(sizes_of(song.by_count(10)) == Numbers({5, 5, 5, 5, 3}));
  int32_t width = song.narrowest();
  CHECK(sizes_of(song.by_count(4, width)) == Numbers(23, 1));
  CHECK(error_of([&] { song.by_count(4, width - 1); }) == "measure 1 needs a page that's " + std::to_string(width) + " wide");
}

// The left edge of a black head, by its place in the score.
int64_t head_left(const engrave::Layout &layout, int64_t measure, int64_t staff, int64_t voice, int64_t event, int64_t note = 0) {
  for (const auto &head : symbols_of(layout, engrave_Glyph_black_head)) {
    const engrave_Source &at = head.source;
    if (at.measure == measure && at.staff == staff && at.voice.value == voice && at.event.value == event && at.note.value == note) {
      return head.rect.left;
    }
  }
  std::abort();
}

TEST(a_voice_that_steps_aside_stays_before_a_later_note) {
  for (int repeats : {1, 8}) {
    std::string text = "bracket 2\ntime 1/4\n";
    for (int i = 0; i < repeats; i++) text += "| c5/16 a4 c5 c5 & e4/16 g4 e4 e4\n| 3:2( c5/8 d5 e5 )\n";
    Song song(text);
    for (int32_t width : {usual_width, song.narrowest()}) {
      engrave::Layout layout = song.layout(width);
      for (int i = 0; i < repeats; i++) {
        CHECK(head_left(layout, i, 1, 0, 1) - head_left(layout, i, 0, 1, 1) >= 25);
        CHECK(head_left(layout, i, 0, 0, 0) == head_left(layout, i, 0, 1, 0));
        CHECK(head_left(layout, i, 0, 0, 0) == head_left(layout, i, 1, 0, 0));
      }
    }
  }
}

TEST(a_head_that_steps_left_stays_after_an_earlier_note) {
  Song song("brace 2\ntime 2/4\n| 3:2( c5/8 d5,e5 c5 ) c5/4\n| bass c3/16 g3 e3 g3 c3/4");
  engrave::Layout layout = song.layout();
  CHECK(head_left(layout, 0, 0, 0, 1) - head_left(layout, 0, 1, 0, 1) >= 25);
}

TEST(a_silent_staff_rests_for_just_its_pickup) {
  auto with_lower = [](const std::string &rest) { return "bracket 2\npickup\n| g4/4\n| " + rest + "\n| g4/1\n| g4/1"; };
  engrave::Layout layout = layout_of(with_lower(""));
  auto rests = symbols_of(layout, engrave_Glyph_quarter_rest);
  CHECK(rests.size() == 1 && rests[0].source.staff == 1 && rests[0].rect.left == 848 && head_left(layout, 0, 0, 0, 0) == 848);
  CHECK(look_alike(with_lower(""), with_lower("r/4")) && look_alike(with_lower(""), with_lower("r/1")));

  const std::string jig = "bracket 2\ntime 6/8\npickup\n| g4/8 a4 b4\n|";
  CHECK(look_alike(jig, jig + " r/4."));
  CHECK(look_alike("plain 1\npickup\n| g4/4 &", "plain 1\npickup\n| g4/4 & r/4"));

  CHECK(count_of(layout_of("bracket 2\n| g4/4\n|\n| g4/1\n| g4/1"), engrave_Glyph_whole_rest) == 1);
  CHECK(count_of(layout_of("bracket 2\npickup\n| g4/8 a4/2\n|"), engrave_Glyph_whole_rest) == 1);
  CHECK(count_of(layout_of("bracket 2\npickup\n|\n|"), engrave_Glyph_whole_rest) == 2);
}

TEST(a_tie_is_parted_by_a_new_key_or_time) {
  for (std::string text : {"| e5~/1\nkey 4\ntime 3/4\n| e5/2.", "| f#4~/1\ntime 3/4\n| f#4/2."}) {
    engrave::Layout layout = layout_of("plain 1\n" + text);
    auto ties = rects_of(layout, 0, engrave_Kind_tie);
    CHECK(ties.size() == 2 && ties[0].right - ties[0].left >= 50 && ties[1].right - ties[1].left >= 50);
    CHECK(symbols_of(layout, engrave_Glyph_whole_head)[0].rect.right < ties[0].left);
    CHECK(ties[0].right < rects_of(layout, 0, engrave_Kind_barline)[0].left);
    CHECK(symbols_of(layout, engrave_Glyph_time_4).back().rect.right < ties[1].left);
    CHECK(ties[1].right < symbols_of(layout, engrave_Glyph_half_head)[0].rect.left);
  }
  CHECK(count_of(layout_of("plain 1\n| f#4~/1\ntime 3/4\n| f#4/2."), engrave_Glyph_sharp) == 1);
}

TEST(a_tie_that_touches_no_signature_stays_whole) {
  auto ends = [](const std::string &text) {
    Numbers found;
    for (engrave_Rect tie : rects_of(layout_of("plain 1\n" + text), 0, engrave_Kind_tie)) {
      found.insert(found.end(), {tie.left, tie.right});
    }
    return found;
  };
  CHECK(ends("| c6~/1\ntime 3/4\n| c6/2.") == Numbers({1068, 1856}));
  CHECK(ends("| e5~/1\n| e5/1") == Numbers({1028, 1642}));
}

TEST(as_many_pickups_as_fit_stay_with_their_measure) {
  CHECK(sizes_of(song_of("UUM").by_count(4, 2400)) == Numbers({1, 2}));
  CHECK(sizes_of(song_of("MUU").by_count(4, 2400)) == Numbers({2, 1}));
  CHECK(sizes_of(song_of("UUUM").by_count(4, 2700)) == Numbers({1, 3}));
  CHECK(sizes_of(song_of("MMMUM").by_count(2, 3000)) == Numbers({2, 1, 2}));
}

// One verse has a hyphen, and another an extender, from the first measure to the last.
TEST(a_word_is_held_for_thousands_of_measures) {
  Song song("plain 1\n| g4/1 : A- : O_\n| g4/1 : men");
  for (int i = 0; i < 5000; i++) song.score.insert(song.score.size() - 1, quarters(4));
  engrave::Layout layout = song.layout();
  for (size_t i = 0; i < layout.systems().size(); i++) {
    CHECK(!rects_of(layout, i, engrave_Kind_hyphen).empty() && rects_of(layout, i, engrave_Kind_extender).size() == 1);
  }
}

// This is longer than an oratorio.
TEST(a_long_piece_is_laid_out) {
  Song song(sample("evening"));
  size_t heads_in_one = count_of(song.layout(), engrave_Glyph_black_head);

  constexpr int repeats = 400;
  for (int i = 1; i < repeats; i++) {
    for (const auto &measure : song.piece.measures) song.score.append(measure);
  }
  engrave::Layout layout = song.layout();
  CHECK(song.score.size() > 5000 && count_of(layout, engrave_Glyph_black_head) == repeats * heads_in_one);

  Numbers sizes = sizes_of(layout);
  CHECK(std::accumulate(sizes.begin(), sizes.end(), int64_t(0)) == song.score.size());
  for (const auto &system : layout.systems()) CHECK(system.width == usual_width);

  for (int64_t count : {1, 999}) CHECK(count_of(song.by_count(count), engrave_Glyph_black_head) == repeats * heads_in_one);
}

// It has 999 breves' worth of 128ths, in triplets.
TEST(the_longest_measure_is_refused_as_too_wide) {
  constexpr int triplets = 999 * 128;
  engrave::Measure measure = quarters(3 * triplets);
  measure.time = {999, engrave_NoteValue_breve};
  engrave::Voice &voice = measure.parts[0].voices[0];
  for (auto &event : voice.events) event.value = engrave_NoteValue_hundred_twenty_eighth;
  for (int i = 0; i < triplets; i++) voice.tuplets.push_back({.first = 3 * i, .last = 3 * i + 2, .count = 3, .in_time_of = 2});

  engrave::Score score({{engrave_Joint_plain, 1}});
  score.append(measure);
  CHECK(error_of([&] { score.layout(font, usual_width); }).starts_with("measure 1 needs a page that's "));
}

// The library keeps rectangles apart, so that only helps if the ink stays inside them.
TEST(glyphs_are_drawn_inside_their_rectangles) {
  for (engrave_GlyphSize size : shapes::sizes()) {
    engrave_Symbol symbol = {};
    symbol.kind.glyph = size.glyph;
    symbol.rect = {1000, 2000, 1000 + size.right - size.left, 2000 + size.bottom - size.top};
    for (const shapes::Stroke &stroke : svg::ink_of(symbol)) {
      for (auto [x, y] : stroke.points) {
        CHECK(x - stroke.width / 2 >= symbol.rect.left && x + stroke.width / 2 <= symbol.rect.right);
        CHECK(y - stroke.width / 2 >= symbol.rect.top && y + stroke.width / 2 <= symbol.rect.bottom);
      }
    }
  }
}

int main() {
  for (auto test : all_tests) test();
  std::printf("The %zu C++ tests passed.\n", all_tests.size());
}
