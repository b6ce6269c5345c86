// Reads the editor's files. README.md describes the format.
#pragma once

#include <algorithm>
#include <istream>
#include <regex>
#include <sstream>
#include <utility>

#include "engrave.hpp"
#include "words.hpp"

struct Piece {
  std::vector<engrave_StaffGroup> groups;
  std::vector<engrave::Measure> measures;
  words::Texts texts;
};

class PieceReader {
 public:
  static Piece read(std::istream &input) {
    PieceReader reader;
    std::string line;
    for (int number = 1; std::getline(input, line); number++) {
      try {
        reader.read_line(line);
      } catch (const engrave::Error &error) {
        throw engrave::Error("line " + std::to_string(number) + ": " + error.what());
      }
    }
    if (!reader.next_.parts.empty()) throw engrave::Error("the last measure is missing a staff");
    return reader.piece_;
  }

 private:
  using Names = std::initializer_list<std::string_view>;

  // Each list of names is in the order of the library's constants.
  static std::optional<uint8_t> find(const std::string &word, Names names) {
    auto found = std::find(names.begin(), names.end(), word);
    if (found == names.end()) return {};
    return found - names.begin();
  }

  static std::smatch parse(const std::string &word, const std::regex &pattern) {
    std::smatch parts;
    // std::regex recurses on each character, so a very long word would overflow the stack.
    if (word.size() > 100 || !std::regex_match(word, parts, pattern)) throw engrave::Error("can't read '" + word + "'");
    return parts;
  }

  static engrave_NoteValue value_of(const std::string &word) {
    auto value = find(word, {"breve", "1", "2", "4", "8", "16", "32", "64", "128"});
    if (!value) throw engrave::Error("'" + word + "' isn't a note value");
    return *value;
  }

  static engrave_Note note_of(const std::string &word) {
    static const std::regex pattern(R"(([a-g])(#{0,2}|b{1,2})(-?\d{1,4})(!?)(~?))");
    auto parts = parse(word, pattern);
    return {.pitch = {.letter = *find(parts[1], {"c", "d", "e", "f", "g", "a", "b"}),
                      .alteration = *find(parts[2], {"", "#", "b", "##", "bb"}),
                      .octave = std::stoi(parts[3])},
            .is_tied = parts[5] == "~",
            .has_reminder = parts[4] == "!"};
  }

  // An event with no value of its own has the last one in the file.
  void read_event(const std::string &word, engrave::Event &event) {
    size_t slash = word.find('/');
    if (slash != std::string::npos) {
      static const std::regex pattern(R"((\w+)(\.*))");
      std::string length = word.substr(slash + 1);
      auto parts = parse(length, pattern);
      value_ = value_of(parts[1]);
      dots_ = parts[2].length();
    }
    event.value = value_;
    event.dots = dots_;
    std::string sound = word.substr(0, slash);
    event.is_skip = sound == "s";
    if (sound == "r" || sound == "s") return;
    std::istringstream notes(sound + ",");
    for (std::string note; std::getline(notes, note, ',');) event.notes.push_back(note_of(note));
  }

  // How long an event is played for. With any dots and tuplet that the library takes, it's a whole
  // number, so two voices' times can be compared exactly.
  static uint64_t length_of(const engrave::Voice &voice, int64_t at) {
    constexpr uint64_t divisible_up_to_24 = 5'354'228'880, breve = 256 * 8 * divisible_up_to_24;
    const engrave::Event &event = voice.events[at];
    uint64_t length = breve >> event.value, dot = length;
    for (int count = 0; count < event.dots; count++) length += dot /= 2;
    for (const engrave_Tuplet &tuplet : voice.tuplets) {
      if (tuplet.first <= at && at <= tuplet.last && tuplet.count > 0) length = length / tuplet.count * tuplet.in_time_of;
    }
    return length;
  }

  // A choice may be made twice, but not in two ways, since one of those would be dropped.
  static void choose(std::optional<uint8_t> &choice, uint8_t chosen, const std::string &what) {
    if (choice && choice != chosen) throw engrave::Error("two different " + what);
    choice = chosen;
  }

  static void choose_clef(std::optional<engrave_Clef> &choice, engrave_Clef clef) {
    choose(choice, clef, "clefs for the same moment");
  }

  // The clefs that were typed for one staff in one measure, by their times.
  using ClefChanges = std::map<uint64_t, std::optional<engrave_Clef>>;

  static void add_clefs(const engrave::Voice &voice, ClefChanges &changes) {
    uint64_t time = 0;
    for (size_t at = 0; at < voice.events.size(); at++) {
      if (voice.events[at].clef) choose_clef(changes[time], *voice.events[at].clef);
      time += length_of(voice, at);
    }
  }

  // What a staff carries on to its next measure: its clef so far, and any that was typed for that one.
  struct StaffClefs {
    engrave_Clef current = engrave_Clef_treble;
    std::optional<engrave_Clef> next = {};
  };

  // A syllable, with what follows it. Its letters are left in `word`.
  static engrave_Syllable take_syllable(std::string &word, int64_t verse) {
    engrave_Connector connector = engrave_Connector_nothing;
    if (word.ends_with("-")) connector = engrave_Connector_hyphen;
    if (word.ends_with("_")) connector = engrave_Connector_extender;
    if (connector != engrave_Connector_nothing) {
      if (word.size() == 1) throw engrave::Error("'" + word + "' needs a syllable just before it");
      word.pop_back();
    }
    return {.verse = verse, .width = words::width_of(word), .connector = connector};
  }

  // Reads the verses of a part's last voice, from after their first `:`. Returns whether they end
  // with an `&`.
  bool read_verses(std::istream &words, engrave::Part &part) {
    std::vector<engrave::Event> &events = part.voices.back().events;
    int64_t measure = piece_.measures.size(), staff = next_.parts.size(), voice = part.voices.size() - 1, verse = 1;
    auto event = events.begin();
    for (std::string word; words >> word;) {
      if (word == "&") return true;
      if (word == ":") {
        verse++;
        event = events.begin();
        continue;
      }

      event = std::find_if(event, events.end(), [](const engrave::Event &each) { return !each.notes.empty(); });
      if (event == events.end()) throw engrave::Error("verse " + std::to_string(verse) + " has no note left for '" + word + "'");
      if (word != "*") {
        event->syllables.push_back(take_syllable(word, verse));
        piece_.texts[{measure, staff, voice, event - events.begin(), verse}] = word;
      }
      ++event;
    }
    return false;
  }

  // The side that a voice of the staff that's being read has its words on, from measure to measure.
  engrave_WordsSide &words_side(size_t voice) { return words_sides_[{next_.parts.size(), voice}]; }

  engrave::Part read_part(std::istream &words, StaffClefs &clefs) {
    engrave::Part part = {.clef = clefs.next.value_or(clefs.current), .voices = {{}}};
    ClefChanges changes = {{0, std::exchange(clefs.next, {})}};
    engrave::Event event;
    std::optional<engrave_Stems> stems;
    std::optional<engrave_WordsSide> side;

    // A clef with no event after it is for the next measure, or for this one if it's all the voice has.
    auto end_voice = [&] {
      engrave::Voice &voice = part.voices.back();
      if (event.clef && voice.events.empty()) {
        choose_clef(changes[0], *event.clef);
        part.clef = *event.clef;
      } else if (event.clef) {
        choose_clef(clefs.next, *event.clef);
      }
      add_clefs(voice, changes);
      voice.stems = stems.value_or(engrave_Stems_automatic);
      if (side) words_side(part.voices.size() - 1) = *side;
      voice.words_side = words_side(part.voices.size() - 1);
      event = {}, stems = {}, side = {};
    };

    for (std::string word; words >> word;) {
      engrave::Voice &voice = part.voices.back();
      int64_t count = voice.events.size();
      if (word == "&" || word == ":") {
        if (word == ":" && !read_verses(words, part)) break;
        end_voice();
        part.voices.emplace_back();
      } else if (auto named = find(word, {"treble", "tenor_treble", "bass", "alto", "tenor"})) {
        choose_clef(event.clef, *named);
      } else if (auto beaming = find(word, {"by_beat", "join", "split"})) {
        event.beaming = *beaming;
      } else if (auto direction = find(word, {"automatic", "up", "down"})) {
        choose(stems, *direction, "directions for the stems in one voice");
      } else if (auto asked = find(word, {"below", "above"})) {
        choose(side, *asked, "sides for the words in one voice");
      } else if (word.ends_with("(")) {
        static const std::regex pattern(R"((\d{1,4}):(\d{1,4})\()");
        auto parts = parse(word, pattern);
        // If it's never closed, the library refuses its `last`.
        voice.tuplets.push_back({.first = count, .last = -1, .count = std::stoi(parts[1]), .in_time_of = std::stoi(parts[2])});
      } else if (word == ")" && !voice.tuplets.empty() && voice.tuplets.back().last < 0) {
        voice.tuplets.back().last = count - 1;
      } else {
        read_event(word, event);
        voice.events.push_back(event);
        event = {};
      }
    }
    end_voice();
    clefs.current = changes.rbegin()->second.value_or(part.clef);
    return part;
  }

  void read_line(const std::string &line) {
    static const std::regex number(R"(-?\d{1,4})"), count(R"(\d{1,4})"), fraction(R"((\d{1,4})/(\w+))");
    std::istringstream words(line);
    std::string first, second;
    if (!(words >> first) || first.starts_with("#")) return;
    if (first == "|") return read_staff(words);

    std::string setting = first;
    auto argument = [&](const std::regex &pattern) {
      words >> second;
      setting += " " + second;
      return parse(second, pattern);
    };

    if (auto joint = find(first, {"plain", "bracket", "brace"})) {
      piece_.groups.push_back({.joint = *joint, .staves = std::stoi(argument(count)[0])});
      clefs_.resize(clefs_.size() + piece_.groups.back().staves);
    } else if (first == "key") {
      next_.key = std::stoi(argument(number)[0]);
    } else if (first == "time") {
      auto parts = argument(fraction);
      next_.time = {.beats = std::stoi(parts[1]), .unit = value_of(parts[2])};
    } else if (first == "pickup") {
      next_.is_pickup = true;
    } else if (auto barline = find(first, {"single", "doubled", "ending"}); barline && !piece_.measures.empty()) {
      piece_.measures.back().barline = *barline;
    } else {
      throw engrave::Error("can't read '" + first + "'");
    }

    for (std::string spare; words >> spare;) {
      if (spare != setting) throw engrave::Error("there's a spare word after '" + setting + "': '" + spare + "'");
    }
  }

  void read_staff(std::istream &words) {
    if (clefs_.empty()) throw engrave::Error("the music comes before any staves");
    next_.parts.push_back(read_part(words, clefs_[next_.parts.size()]));
    if (next_.parts.size() < clefs_.size()) return;
    piece_.measures.push_back(next_);
    next_ = {.parts = {}, .key = next_.key, .time = next_.time};
  }

  Piece piece_;
  engrave::Measure next_;
  std::vector<StaffClefs> clefs_;
  std::map<std::pair<size_t, size_t>, engrave_WordsSide> words_sides_;
  engrave_NoteValue value_ = engrave_NoteValue_quarter;
  int dots_ = 0;
};
