// Tests how the editor reads its files.
#pragma once

#include <map>

#include "helpers.hpp"

std::string reading_error(const std::string &text) {
  return error_of([&] { piece_of(text); });
}

// A voice of these words, with another before the one at `at`, or after the last.
std::string with_word(std::vector<std::string> words, size_t at, const std::string &added) {
  words.insert(words.begin() + at, added);
  std::string text;
  for (const std::string &word : words) text += " " + word;
  return text;
}

TEST(a_file_is_read) {
  Piece piece = piece_of("brace 2\nkey -3\ntime 6/8\n| bb4,f##5!~/8. r & s/4\n| bass 3:2( c3 d3 )\n|\n|\nending\n");
  CHECK(piece.measures.size() == 2 && piece.measures[1].key == -3 && piece.measures[1].time.beats == 6);
  CHECK(piece.measures[1].parts[1].clef == engrave_Clef_bass && piece.measures[1].barline == engrave_Barline_ending);
  CHECK(piece.measures[0].parts[1].voices[0].tuplets[0].last == 1);

  const auto &voices = piece.measures[0].parts[0].voices;
  const auto &notes = voices[0].events[0].notes;
  CHECK(notes[0].pitch.letter == engrave_Letter_b && notes[0].pitch.alteration == engrave_Alteration_flat);
  CHECK(notes[1].pitch.alteration == engrave_Alteration_double_sharp && notes[1].is_tied && notes[1].has_reminder);
  CHECK(voices[0].events[1].value == engrave_NoteValue_eighth && voices[0].events[1].dots == 1);
  CHECK(voices[1].events[0].is_skip);

  CHECK(reading_error("plain 1\n| h4/4") == "line 2: can't read 'h4'");
  CHECK(reading_error("plain 1\n| c4/3") == "line 2: '3' isn't a note value");
  CHECK(reading_error("brace 2\n| c4/4") == "the last measure is missing a staff");
}

TEST(a_value_is_repeated_on_the_next_line) {
  Piece piece = piece_of("plain 1\n| c5/2 d5\n| e5 f5");
  CHECK(piece.measures[1].parts[0].voices[0].events[0].value == engrave_NoteValue_half);
}

TEST(a_value_is_repeated_whatever_comes_between) {
  for (std::string value : {"breve", "1", "2.", "4..", "8", "128..."}) {
    for (std::string between : {" ", " & ", " bass ", " split ", " down ", " 3:2( ", " r s ", "\n| ", "\n|\n| ",
                                "\n# A comment\n| ", "\ndoubled\nkey 2\ntime 3/4\npickup\n| "}) {
      Piece piece = piece_of("plain 1\n| c5/" + value + between + "d5");
      const auto &first = piece.measures.front().parts[0].voices.front().events.front();
      const auto &last = piece.measures.back().parts[0].voices.back().events.back();
      CHECK(last.value == first.value && last.dots == first.dots);
    }
  }
}

TEST(a_clef_takes_effect_where_it_is_written) {
  // The bass clef is the later in time, though it's typed first.
  Piece piece = piece_of("plain 1\n| c5/2. bass c3/4 & c4/4 alto c4/2.\n| c3/1");
  CHECK(piece.measures[1].parts[0].clef == engrave_Clef_bass);

  // One that ends a voice is for the next measure.
  piece = piece_of("plain 1\n| c5/1 bass & e4/1\n| c3/1");
  CHECK(!piece.measures[0].parts[0].voices[1].events[0].clef && piece.measures[1].parts[0].clef == engrave_Clef_bass);
}

// Each voice changes clef at each place in turn, and either may be typed first.
TEST(a_staffs_clefs_are_in_order_of_time) {
  const std::vector<std::string> upper = {"c4/4.", "c4/8", "c4/4", "c4/4"}, lower = {"3:2( c4/4", "c4/2 )", "c4/8", "c4/4."};
  const int upper_times[] = {0, 9, 12, 18, 24}, lower_times[] = {0, 4, 12, 15, 24};
  for (size_t a = 0; a <= upper.size(); a++) {
    for (size_t b = 0; b <= lower.size(); b++) {
      std::string bass = with_word(upper, a, "bass"), alto = with_word(lower, b, "alto");
      for (std::string line : {bass + " &" + alto, alto + " &" + bass}) {
        auto glyphs = [&](engrave_Glyph glyph) { return count_of(layout_of("plain 1\n|" + line + "\n| c4/1"), glyph); };
        if (upper_times[a] == lower_times[b]) {
          CHECK(error_of([&] { glyphs(engrave_Glyph_g_clef); }).find("clef") != std::string::npos);
          continue;
        }

        // Each is drawn once, and only one that comes first of all opens the staff.
        CHECK(glyphs(a == 0 ? engrave_Glyph_f_clef : engrave_Glyph_small_f_clef) == 1);
        CHECK(glyphs(b == 0 ? engrave_Glyph_c_clef : engrave_Glyph_small_c_clef) == 1);
        engrave_Clef next = piece_of("plain 1\n|" + line + "\n|").measures[1].parts[0].clef;
        CHECK(next == (upper_times[a] > lower_times[b] ? engrave_Clef_bass : engrave_Clef_alto));
      }
    }
  }
}

// A voice's syllables, as "event.verse:text/width" and what follows each.
std::string syllables_of(const Piece &piece, int64_t measure, int64_t staff, int64_t voice) {
  std::string found;
  int64_t at = 0;
  for (const auto &event : piece.measures[measure].parts[staff].voices[voice].events) {
    for (engrave_Syllable syllable : event.syllables) {
      found += std::to_string(at) + "." + std::to_string(syllable.verse) + ":" + piece.texts.at({measure, staff, voice, at, syllable.verse}) +
               "/" + std::to_string(syllable.width) + ",-_"[syllable.connector];
    }
    at++;
  }
  return found;
}

TEST(words_go_to_a_voices_notes_in_order) {
  Piece piece = piece_of("plain 2\n|\n|\n|\n| g4/4 r s g4,b4 : A- men_ : : * above & r/2 e4 bass : a-b*\n|\n| c3");
  CHECK(syllables_of(piece, 1, 1, 0) == "0.1:A/100-3.1:men/300_3.3:above/500,");
  CHECK(syllables_of(piece, 1, 1, 1) == "1.1:a-b*/400,");
  CHECK(piece.texts.size() == 4 && piece.measures[1].parts[1].voices.size() == 2);
  CHECK(piece.measures[2].parts[1].clef == engrave_Clef_bass);
  CHECK(syllables_of(piece_of("plain 1\n| g4 g4 g4 : Göt- <&> 歌𝄞"), 0, 0, 0) == "0.1:Göt/300-1.1:<&>/300,2.1:歌𝄞/200,");
}

TEST(a_voice_keeps_its_side_for_words) {
  Piece piece = piece_of("plain 2\n| g4/1 & e4\n| g4 & e4 above\n| g4\n| g4\n| g4 & e4\n| g4 & e4\n| g4 & e4\n| g4 & below e4");
  std::string sides;
  for (const auto &measure : piece.measures) {
    for (const auto &part : measure.parts) {
      for (const auto &voice : part.voices) sides += voice.words_side == engrave_WordsSide_above ? '^' : '.';
    }
    sides += ' ';
  }
  CHECK(sides == "...^ .. ...^ .... ");
}

TEST(bad_words_are_refused_with_their_line) {
  auto error = [](const std::string &line) { return reading_error("plain 1\n| " + line); };
  CHECK(error("g4/4 r/4 a4/2 : Ky- ri- e") == "line 2: verse 1 has no note left for 'e'");
  CHECK(error("g4/1 : la : la *") == "line 2: verse 2 has no note left for '*'");
  CHECK(error("g4/2 a4 : Ky -") == "line 2: '-' needs a syllable just before it");
  for (std::string bytes : {"G\xf6t", "\x80", "\xc3", "\xc3(", "\xc0\xaf", "\xed\xa0\x80", "\xf4\x90\x80\x80", "\xef\xbf\xbf", "a\x01"}) {
    CHECK(error("g4/1 : " + bytes) == "line 2: a syllable isn't printable UTF-8");
  }
}

TEST(the_later_of_two_settings_counts) {
  CHECK(look_alike("plain 1\nkey 1\nkey 2\n| g4/1", "plain 1\nkey 2\n| g4/1"));
  CHECK(look_alike("plain 1\ntime 2/4\ntime 3/4\n| g4/2.", "plain 1\ntime 3/4\n| g4/2."));
  CHECK(look_alike("plain 1\n| g4/1\ndoubled\nending", "plain 1\n| g4/1\nending"));
  CHECK(look_alike("plain 1\n| c5/8 join split c5", "plain 1\n| c5/8 split c5"));
}

TEST(a_pickup_or_a_clef_with_no_measure_after_it_does_nothing) {
  CHECK(look_alike("plain 1\n| g4/1 bass\npickup", "plain 1\n| g4/1"));
}

const std::string two_stems = "two different directions for the stems in one voice",
                  two_sides = "two different sides for the words in one voice",
                  two_clefs = "two different clefs for the same moment";

TEST(a_word_that_would_be_dropped_is_refused) {
  auto error = [](const std::string &line) { return reading_error("plain 1\n| g4/1\n" + line); };
  CHECK(error("doubled pickup") == "line 3: there's a spare word after 'doubled': 'pickup'");
  CHECK(error("pickup now") == "line 3: there's a spare word after 'pickup': 'now'");
  CHECK(error("| up c5/4 c5 down c5 c5") == "line 3: " + two_stems);
  CHECK(error("| above g4/2 below g4 : a b") == "line 3: " + two_sides);
  CHECK(error("| treble g4/1 & bass") == "line 3: " + two_clefs);
  CHECK(error("| treble bass g4/1") == "line 3: " + two_clefs);
  for (std::string line : {"| up c5/4 up c5", "| bass c3/1 & bass", "| bass"}) CHECK(error(line) == "no error");
}

TEST(no_setting_takes_a_spare_word) {
  for (std::string setting : {"plain 1", "bracket 2", "brace 2", "key 2", "time 3/4", "pickup", "single", "doubled", "ending"}) {
    const std::string start = "plain 1\n| g4/1\n" + setting;
    CHECK(reading_error(start + " \r") == "no error");
    for (std::string spare : {"pickup", "single", "doubled", "ending", "key 2", "2", "bass", "| g4/1", "#", "x"}) {
      std::string refusal = "line 3: there's a spare word after '" + setting + "': '" + spare.substr(0, spare.find(' ')) + "'";
      CHECK(reading_error(start + " " + spare) == (spare == setting && setting != "key 2" ? "no error" : refusal));
    }
  }
}

// Each pair of words is put at each pair of places, in one voice, two voices and two measures.
TEST(a_voice_has_one_choice_of_stems_and_one_side) {
  const std::map<std::string, std::string> refusals = {
      {"automatic", two_stems}, {"up", two_stems}, {"down", two_stems}, {"below", two_sides}, {"above", two_sides}};
  const std::vector<std::string> notes = {"c5/4", "3:2( c5/8", "r/4 )"};
  for (auto [first, refusal] : refusals) {
    for (auto [second, other] : refusals) {
      for (size_t a = 0; a <= notes.size(); a++) {
        for (size_t b = 0; b <= notes.size(); b++) {
          std::vector<std::string> both = notes;
          both.insert(both.begin() + a, first);
          bool clashes = first != second && refusal == other;
          CHECK(reading_error("plain 1\n| c4/1 &" + with_word(both, b, second)) == (clashes ? "line 2: " + refusal : "no error"));
          for (std::string between : {" &", " : la &", "\n|"}) {
            CHECK(reading_error("plain 1\n|" + with_word(notes, a, first) + between + with_word(notes, b, second)) == "no error");
          }
        }
      }
    }
  }
}

// Two clefs are put at each pair of the places where one can be typed, on two staves of two measures.
TEST(a_staff_has_one_clef_at_each_moment) {
  struct Place {
    std::string before;
    int line, time;  // The time is in twelfths of a measure.
  };
  const std::vector<Place> places = {
      {"plain 2\n|", 2, 0}, {"c4/4", 2, 3}, {"c4/4", 2, 6}, {"c4/2", 2, 12},
      // These tuplets' lengths don't add up exactly in floating point.
      {"&", 2, 0}, {"7:4( c4/16 c4 c4 c4 c4 c4 c4 )", 2, 3}, {"3:2( c4/8", 2, 4}, {"c4 c4", 2, 6}, {")", 2, 6},
      // A clef after a voice's last note is for the next measure, unless it's all that the voice has.
      {"c4/4", 2, 12}, {"&", 2, 0}, {"&", 2, 0},
      {"\n|", 3, 0}, {"c4/1", 3, 12},
      {"\nkey 1\n|", 5, 12}, {"c4/2", 5, 18}, {"c4/2 &", 5, 12},
      {"\n|", 6, 12}};
  auto staff = [](const Place &place) { return place.line % 3 == 0; };
  for (size_t b = 0; b < places.size(); b++) {
    for (size_t a = 0; a <= b; a++) {
      for (std::string second : {"treble", "bass"}) {
        std::string text;
        for (size_t at = 0; at < places.size(); at++) text += " " + places[at].before + (at == a ? " bass" : "") + (at == b ? " " + second : "");
        bool clashes = second != "bass" && staff(places[a]) == staff(places[b]) && places[a].time == places[b].time;
        CHECK(reading_error(text) == (clashes ? "line " + std::to_string(places[b].line) + ": " + two_clefs : "no error"));
      }
    }
  }
}
