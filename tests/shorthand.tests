// Lets a test write music as text.
//
// A measure's staves are separated by `|`, and a staff's voices by `&`. An event is its sound and
// its value, as in `f#4/8.` for a dotted eighth, `c4,e4/2` for a chord, `r/4` for a rest and `s/4`
// for a skip. After a pitch, `~` is a tie and `!` a reminder. A clef's name sets or changes the
// clef, `join` and `split` apply to the next event, and `3:2( … )` is a tuplet. After a voice's
// notes, each `:` begins a verse, as in the editor's files, and each letter is 100 wide.

import /src/music { Alteration, Beaming, Clef, Event, Letter, Measure, Note, NoteValue, Part }
import /src/music { Pitch, Sound, Stems, Syllable, TimeSignature, Tuplet, Voice, WordsSide }

pub fn measure(
  text: Str,
  key: Int = 0,
  beats: Int = 4,
  unit: NoteValue = :quarter,
  is_pickup: Bool = false,
) -> Measure {
  Measure {
    key,
    time: TimeSignature { beats, unit },
    parts: text.split('|').map(each => part(each)),
    is_pickup,
  }
}

// Measures that differ only in whether they're pickups.
pub fn pickup_run(are_pickups: [Bool], text: Str = "") -> List<Measure> {
  are_pickups.map(is_pickup => measure(text, is_pickup: is_pickup))
}

// The same, where each U is a pickup, and each M any other measure.
pub fn lettered_run(letters: Str, text: Str = "") -> List<Measure> {
  pickup_run(letters.bytes.map(letter => letter == 'U'), text)
}

fn part(text: Str) -> Part {
  (first, rest) = text.trim().cut(' ')
  clef = Clef.from_name(first)
  voices = if clef is none { text } else { rest else "" }
  Part { clef: clef else :treble, voices: voices.split('&').map(each => voice(each)) }
}

pub fn voice(text: Str) -> Voice {
  var built = Voice { events: [] }, clef: Clef? = none, beaming = Beaming.by_beat
  sections = text.words().list().split_where(word => word == ":").list()
  for word in sections[0] {
    if Clef.from_name(word) is some(named) {
      clef = named
    } else if Beaming.from_name(word) is some(named) {
      beaming = named
    } else if Stems.from_name(word) is some(named) {
      built.stems = named
    } else if WordsSide.from_name(word) is some(named) {
      built.words_side = named
    } else if word.strip_suffix("(") is some(ratio) {
      (count, in_time_of) = ratio.cut(':')
      built.tuplets.push(Tuplet {
        first: built.events.size,
        last: built.events.size,
        count: number(count),
        in_time_of: number(in_time_of else ""),
      })
    } else if word == ")" {
      built.tuplets[built.tuplets.size - 1].last = built.events.size - 1
    } else {
      built.events.push(Event { ..event(word), clef: clef.take(), beaming })
      beaming = :by_beat
    }
  }

  for verse in 1..sections.size { add_verse(edit built, verse, sections[verse]) }
  built
}

fn add_verse(edit sung: Voice, verse: Int, words: [Str]) {
  notes =
    List.filled_by(sung.events.size, at => at).filter(at => sung.events[at].sound is :chord(_))
  for at, word in words {
    if word == "*" { continue }
    sung.events[notes[at]].syllables.push(Syllable {
      verse,
      width: 100 * word.trim_chars(ascii_set("-_")).size,
      connector: if word.ends_with("-") {
        :hyphen
      } else if word.ends_with("_") {
        :extender
      } else {
        :nothing
      },
    })
  }
}

fn event(word: Str) -> Event {
  (sound, after) = word.cut('/')
  length = after else panic("an event needs a value")
  per_whole = number(length.trim_chars("."))
  Event {
    sound: match sound {
      "r" => Sound.rest
      "s" => :skip
      else => :chord(sound.split(',').map(each => note(each)))
    },
    value: NoteValue.all.first_where(value => 128 / value.in_128ths == per_whole)
      else panic("no such value"),
    dots: length.count("."),
  }
}

fn note(text: Str) -> Note {
  name = text.trim_chars(ascii_set("~!"))
  alteration = match name[1..name.size - 1] {
    "" => Alteration.natural
    "#" => :sharp
    "b" => :flat
    "##" => :double_sharp
    "bb" => :double_flat
    else => panic("no such alteration")
  }

  letter = Letter.from_name(name[..1]) else panic("no such letter")
  pitch = Pitch { letter, alteration, octave: number(name[name.size - 1..]) }
  Note { pitch, is_tied: text.has('~'), has_reminder: text.has('!') }
}

fn number(text: Str) -> Int { text.to_int() else panic("not a number") }
