// Wraps the library's C interface in C++ objects that free themselves and throw what goes wrong.
#pragma once

#include <cstdint>
#include <deque>
#include <optional>
#include <span>
#include <stdexcept>
#include <string>
#include <vector>

#include "engrave.h"

namespace engrave {

// The music, in containers that the editor can change. engrave.h explains each field.
struct Event {
  std::vector<engrave_Note> notes;  // With none, it's a rest or a skip.
  engrave_NoteValue value = engrave_NoteValue_quarter;
  int dots = 0;
  bool is_skip = false;
  engrave_Beaming beaming = engrave_Beaming_by_beat;
  std::optional<engrave_Clef> clef = {};
  std::vector<engrave_Syllable> syllables = {};
};

struct Voice {
  std::vector<Event> events;
  std::vector<engrave_Tuplet> tuplets = {};
  engrave_Stems stems = engrave_Stems_automatic;
  engrave_WordsSide words_side = engrave_WordsSide_below;
};

struct Part {
  engrave_Clef clef = engrave_Clef_treble;
  std::vector<Voice> voices;
};

struct Measure {
  std::vector<Part> parts;
  int key = 0;
  engrave_TimeSignature time = {4, engrave_NoteValue_quarter};
  engrave_Barline barline = engrave_Barline_single;
  bool is_pickup = false;
};

struct Error : std::runtime_error {
  using std::runtime_error::runtime_error;
};

struct TooNarrow : Error {
  engrave_TooNarrow why;
  explicit TooNarrow(engrave_TooNarrow failure)
      : Error("measure " + std::to_string(failure.measure + 1) + " needs a page that's " +
              std::to_string(failure.needed) + " wide"),
        why(failure) {}
};

// Lets a range-for loop read one of the library's lists.
template <class List>
auto items(const List &list) {
  return std::span<const std::remove_pointer_t<decltype(list.data)>>(list.data, list.size);
}

namespace detail {

inline Error error_from(engrave_Text text) {
  Error error(std::string(text.data, text.size));
  engrave_drop_Text(&text);
  return error;
}

// The library ends the process if it's given a number that isn't one of an enumeration's constants,
// so each is checked here first. They run from 0 to `last`.
inline void check_constant(uint8_t number, uint8_t last, const char *name) {
  if (number > last) throw Error(std::string("there's no ") + name + " with the number " + std::to_string(number));
}

inline void check_value(engrave_NoteValue value) {
  check_constant(value, engrave_NoteValue_hundred_twenty_eighth, "note value");
}

inline void check_clef(engrave_Clef clef) { check_constant(clef, engrave_Clef_tenor, "clef"); }

inline void check_constants(const Event &event) {
  check_value(event.value);
  check_constant(event.beaming, engrave_Beaming_split, "beaming");
  if (event.clef) check_clef(*event.clef);
  for (const engrave_Note &note : event.notes) {
    check_constant(note.pitch.letter, engrave_Letter_b, "letter");
    check_constant(note.pitch.alteration, engrave_Alteration_double_flat, "alteration");
  }
  for (const engrave_Syllable &syllable : event.syllables) {
    check_constant(syllable.connector, engrave_Connector_extender, "connector");
  }
}

inline void check_constants(const Measure &measure) {
  check_value(measure.time.unit);
  check_constant(measure.barline, engrave_Barline_ending, "barline");
  for (const Part &part : measure.parts) {
    check_clef(part.clef);
    for (const Voice &voice : part.voices) {
      check_constant(voice.stems, engrave_Stems_down, "choice of stems");
      check_constant(voice.words_side, engrave_WordsSide_above, "side for words");
      for (const Event &event : voice.events) check_constants(event);
    }
  }
}

// A Measure as the library reads it. It borrows from the original, which has to outlive it.
class LentMeasure {
 public:
  explicit LentMeasure(const Measure &measure) {
    check_constants(measure);
    for (const Part &part : measure.parts) {
      auto &voices = voices_.emplace_back();
      for (const Voice &voice : part.voices) voices.push_back(lend(voice));
      parts_.push_back({.clef = part.clef, .voices = list<engrave_VoiceList>(voices)});
    }
    measure_ = {.key = measure.key, .time = measure.time, .parts = list<engrave_PartList>(parts_),
                .barline = measure.barline, .is_pickup = measure.is_pickup};
  }
  LentMeasure(const LentMeasure &) = delete;

  const engrave_Measure *get() const { return &measure_; }

 private:
  // A capacity of 0 tells the library that the memory isn't its own to change or free.
  template <class List, class Item>
  static List list(const std::vector<Item> &from) {
    return {const_cast<Item *>(from.data()), from.size(), 0};
  }

  engrave_Voice lend(const Voice &voice) {
    auto &events = events_.emplace_back();
    for (const Event &event : voice.events) {
      engrave_Sound sound = {};
      sound.kind = event.is_skip ? engrave_Sound_skip : engrave_Sound_rest;
      if (!event.notes.empty()) {
        sound.kind = engrave_Sound_chord;
        sound.chord = list<engrave_NoteList>(event.notes);
      }
      events.push_back({.sound = sound, .value = event.value, .dots = event.dots, .beaming = event.beaming,
                        .clef = {event.clef.has_value(), event.clef.value_or(engrave_Clef_treble)},
                        .syllables = list<engrave_SyllableList>(event.syllables)});
    }
    return {.events = list<engrave_EventList>(events), .tuplets = list<engrave_TupletList>(voice.tuplets),
            .stems = voice.stems, .words_side = voice.words_side};
  }

  std::deque<std::vector<engrave_Event>> events_;
  std::deque<std::vector<engrave_Voice>> voices_;
  std::vector<engrave_Part> parts_;
  engrave_Measure measure_;
};

}  // namespace detail

class Font {
 public:
  Font(int32_t staff_space, std::span<const engrave_GlyphSize> sizes) {
    for (const engrave_GlyphSize &size : sizes) detail::check_constant(size.glyph, engrave_Glyph_tuplet_9, "glyph");
    auto made = engrave_Font_new(staff_space, {sizes.data(), sizes.size()});
    if (made.kind != engrave_FontOrFontError_ok) throw detail::error_from(engrave_describe_font_error(&made.failed));
    handle_ = made.ok;
  }
  // `words_height` is the height of a line of words, which is otherwise 2.2 staff spaces.
  Font(int32_t staff_space, std::span<const engrave_GlyphSize> sizes, int64_t words_height) : Font(staff_space, sizes) {
    auto result = engrave_Font_set_words_height(&handle_, words_height);
    if (result.kind != engrave_NothingOrFontError_ok) throw detail::error_from(engrave_describe_font_error(&result.failed));
  }
  Font(const Font &) = delete;
  Font &operator=(const Font &) = delete;
  ~Font() { engrave_drop_Font(&handle_); }

 private:
  friend class Score;
  engrave_Font handle_;
};

// It doesn't refer to its score, so it stays as it is when the score is edited or freed.
class Layout {
 public:
  Layout(const Layout &) = delete;
  Layout &operator=(const Layout &) = delete;
  ~Layout() { engrave_drop_Layout(&value_); }

  std::span<const engrave_System> systems() const { return items(value_.systems); }

 private:
  friend class Score;
  explicit Layout(engrave_Layout value) : value_(value) {}
  engrave_Layout value_;
};

class Score {
 public:
  explicit Score(const std::vector<engrave_StaffGroup> &groups) {
    for (const engrave_StaffGroup &group : groups) detail::check_constant(group.joint, engrave_Joint_brace, "joint");
    auto made = engrave_Score_new({groups.data(), groups.size()});
    if (!made.is_some) throw Error("a score needs a group of staves, and each group needs a staff");
    handle_ = made.value;
  }
  Score(const Score &) = delete;
  Score &operator=(const Score &) = delete;
  ~Score() { engrave_drop_Score(&handle_); }

  int64_t size() const { return engrave_Score_measure_count(&handle_); }

  void insert(int64_t at, const Measure &measure) {
    check(engrave_Score_insert_measure(&handle_, at, detail::LentMeasure(measure).get()));
  }
  void replace(int64_t at, const Measure &measure) {
    check(engrave_Score_replace_measure(&handle_, at, detail::LentMeasure(measure).get()));
  }
  void remove(int64_t at) { check(engrave_Score_remove_measure(&handle_, at)); }
  void append(const Measure &measure) { insert(size(), measure); }

  Layout layout(const Font &font, int32_t page_width) const {
    // A layout only reads the score, so if it runs out of memory the editor can still save.
    engrave_LayoutOrTooNarrow result;
    if (engrave_TRY(nullptr, result = engrave_Score_layout(&handle_, &font.handle_, page_width)) != engrave_RETURNED) {
      throw Error(engrave_stopped());
    }
    if (result.kind != engrave_LayoutOrTooNarrow_ok) throw TooNarrow(result.failed);
    return Layout(result.ok);
  }

  // With `count` measures to a system, from 1 to 999, or fewer where that many would be crushed.
  Layout layout(const Font &font, int32_t page_width, int64_t count) const {
    engrave_LayoutOrBadCountOrTooNarrow result;
    if (engrave_TRY(nullptr, result = engrave_Score_layout_by_count(&handle_, &font.handle_, page_width, count)) != engrave_RETURNED) {
      throw Error(engrave_stopped());
    }
    if (result.kind == engrave_LayoutOrBadCountOrTooNarrow_ok) return Layout(result.ok);
    if (result.failed.kind == engrave_BadCountOrTooNarrow_TooNarrow) throw TooNarrow(result.failed.TooNarrow);
    throw detail::error_from(engrave_describe_bad_count(&result.failed.BadCount));
  }

 private:
  static void check(engrave_NothingOrEditError result) {
    if (result.kind != engrave_NothingOrEditError_ok) throw detail::error_from(engrave_describe_edit_error(&result.failed));
  }

  engrave_Score handle_;
};

}  // namespace engrave
