// Tests the line breaks of a layout that's given a count of measures to a system.
#pragma once

#include <map>

#include "helpers.hpp"

// Each M is a measure of four quarters, each D one of a dotted half, and each U a pickup.
std::string tune(const std::string &letters) {
  const std::map<char, std::string> lines = {{'M', "| g4/4 a4 b4 c5\n"}, {'D', "| g4/2.\n"}, {'U', "pickup\n| g4/4\n"}};
  std::string text;
  for (char letter : letters) text += lines.at(letter);
  return text;
}

Song song_of(const std::string &letters) { return Song("plain 1\n" + tune(letters)); }

TEST(each_system_takes_the_count) {
  Song ten = song_of("MMMMMMMMMM"), three = song_of("MMM");
  engrave::Layout fours = ten.by_count(4), ones = ten.by_count(1);
  CHECK(sizes_of(fours) == Numbers({4, 4, 2}));
  CHECK(fours.systems()[0].width == usual_width && fours.systems()[1].width == usual_width && fours.systems()[2].width == 3486);
  CHECK(sizes_of(ten.layout()) == Numbers({5, 5}));
  CHECK(sizes_of(ones) == Numbers(10, 1));
  for (const auto &system : ones.systems().first(9)) CHECK(system.width == usual_width);

  engrave::Layout short_one = three.by_count(4);
  CHECK(sizes_of(short_one) == Numbers({3}) && short_one.systems()[0].width == 5196);
  CHECK(picture_of(short_one) == picture_of(three.layout()));
}

TEST(pickups_are_not_counted) {
  Song hymn(sample("lantern"));
  CHECK(sizes_of(hymn.by_count(4)) == Numbers({5, 4, 4}));
  CHECK(sizes_of(hymn.by_count(3)) == Numbers({4, 3, 3, 3}));
  CHECK(sizes_of(song_of("UMDUMD").by_count(2)) == Numbers({3, 3}));
  CHECK(sizes_of(song_of("UMDUMDU").by_count(2)) == Numbers({3, 4}));
  CHECK(sizes_of(song_of("UU").by_count(1)) == Numbers({2}));
}

TEST(as_many_pickups_as_fit_stay_with_their_measure) {
  CHECK(sizes_of(song_of("UUM").by_count(4, 2400)) == Numbers({1, 2}));
  CHECK(sizes_of(song_of("MUU").by_count(4, 2400)) == Numbers({2, 1}));
  CHECK(sizes_of(song_of("UUUM").by_count(4, 2700)) == Numbers({1, 3}));
  CHECK(sizes_of(song_of("MMMUM").by_count(2, 3000)) == Numbers({2, 1, 2}));
}

TEST(a_counted_system_warns_of_a_new_key) {
  engrave::Layout layout = Song("plain 1\n" + tune("MM") + "key 2\n" + tune("MM")).by_count(2);
  auto sharps = symbols_of(layout, engrave_Glyph_sharp);
  CHECK(sizes_of(layout) == Numbers({2, 2}) && sharps.size() == 4);
  for (int i : {0, 1}) CHECK(sharps[i].rect.left > items(layout.systems()[0].measures).back().right);
  for (int i : {2, 3}) CHECK(sharps[i].rect.right < items(layout.systems()[1].measures).front().left);
}

TEST(a_count_never_crushes_a_measure) {
  Song song = song_of(std::string(23, 'M'));
  CHECK(sizes_of(song.by_count(10)) == Numbers({5, 5, 5, 5, 3}));
  int32_t width = song.narrowest();
  CHECK(sizes_of(song.by_count(4, width)) == Numbers(23, 1));
  CHECK(error_of([&] { song.by_count(4, width - 1); }) == "measure 1 needs a page that's " + std::to_string(width) + " wide");
}

TEST(a_count_belongs_to_one_layout) {
  Song song = song_of("MMMMMMMMMM");
  CHECK(sizes_of(song.by_count(4)) == Numbers({4, 4, 2}));
  song.score.remove(0);
  CHECK(sizes_of(song.by_count(4)) == Numbers({4, 4, 1}));
  CHECK(sizes_of(song.layout()) == Numbers({4, 5}));
}

TEST(a_bad_count_is_refused) {
  Song song = song_of("MMMMMMMMMM");
  std::string before = picture_of(song.layout());
  for (int64_t count : Numbers({0, -1, 1000, (int64_t(1) << 32) + 4})) {
    CHECK(error_of([&] { song.by_count(count); }) ==
          "the count of measures to a system has to be 1 to 999, not " + std::to_string(count));
    CHECK(picture_of(song.layout()) == before);
  }
  CHECK(sizes_of(song_of("M").by_count(999)) == Numbers({1}));
}
