// Makes up awkward music, and fonts of odd proportions.

import random { Rng }
import /src/font { Font, GlyphSize }
import /src/music { Alteration, Barline, Beaming, Clef, Event, Letter, Measure, Note, NoteValue }
import /src/music { Joint, Part, Pitch, Sound, StaffGroup, Stems, TimeSignature, Tuplet, Voice }
import /src/music { Connector, Syllable }
import ./fonts { sizes }

// The tests keep time for themselves, in units that suit the tuplets below.
pub const per_128th = 8 * 3 * 5 * 7
const ratios: List<(Int, Int)> = [(3, 2), (3, 2), (5, 4), (7, 4), (2, 3), (10, 8), (12, 8)]

pub fn duration(voice: Voice, at: Int) -> Int {
  event = voice.events[at]
  written = event.value.in_128ths * per_128th * [8, 12, 14, 15][event.dots] / 8
  tuplet = voice.tuplets.first_where(each => each.first <= at <= each.last) else return written
  written * tuplet.in_time_of / tuplet.count
}

pub fn onset(voice: Voice, at: Int) -> Int {
  var time = 0
  for before in 0..at { time += duration(voice, before) }
  time
}

pub fn capacity(time: TimeSignature) -> Int { time.beats * time.unit.in_128ths * per_128th }

fn pick<T: Copy + Owned>(edit rng: Rng, from: [T]) -> T { from[rng.below(from.size)] }

fn one_in(edit rng: Rng, count: Int) -> Bool { rng.below(count) == 0 }

pub fn piece(edit rng: Rng) -> List<Measure> {
  var clefs = List.filled_by(pick(edit rng, [1, 1, 2, 2, 3, 3, 6]), _ => pick(edit rng, Clef.all))
  var music = List<Measure>(), key = 0, time = TimeSignature { beats: 2, unit: :quarter }
  for _ in 0..1 + rng.below(4) {
    if one_in(edit rng, 3) { key = rng.below(15) - 7 }
    if one_in(edit rng, 3) {
      time = TimeSignature {
        beats: 1 + rng.below(if one_in(edit rng, 4) { 16 } else { 5 }),
        unit: pick(
          edit rng,
          if one_in(edit rng, 4) { NoteValue.all[..] } else { NoteValue.all[3..5] },
        ),
      }
    }

    var parts = List<Part>()
    for staff, edit clef in clefs {
      if one_in(edit rng, 5) { clef = pick(edit rng, Clef.all) }
      clef_changer = pick(edit rng, [0, 0, 1, 2])
      voices = List.filled_by(
        pick(edit rng, [0, 1, 1, 2, 2, 2, 3, 4]),
        at => voice(edit rng, time, clef, at == clef_changer, last_notes(music, staff, at)),
      )
      parts.push(Part { clef, voices })
    }

    music.push(Measure {
      key,
      time,
      parts,
      barline: pick(edit rng, Barline.all),
      is_pickup: one_in(edit rng, 8),
    })
  }

  music
}

// Short measures that its voices mostly fill, so that words often run on across barlines and
// systems.
pub fn hymn(edit rng: Rng) -> List<Measure> {
  staves = 1 + rng.below(3)
  List.filled_by(2 + rng.below(7), _ => Measure {
    key: pick(edit rng, [0, 0, 0, 0, 0, 0, 0, 2]),
    time: TimeSignature { beats: 1, unit: :quarter },
    parts: List.filled_by(staves, _ => Part {
      clef: :treble,
      voices: List.filled_by(pick(edit rng, [0, 1, 1, 1, 1, 2, 2, 2]), _ => {
        values: List<NoteValue> = if one_in(edit rng, 2) {
          [:quarter]
        } else {
          List.filled(pick(edit rng, [1, 2, 2, 2]), :eighth)
        }

        Voice { events: values.map(value => Event { sound: sound(edit rng, :treble, []), value }) }
      }),
    }),
    barline: pick(edit rng, [Barline.single, :single, :doubled, :ending]),
  })
}

// One beat, which each staff divides in its own way, so that moments come very close together.
pub fn cross_rhythms(edit rng: Rng) -> List<Measure> {
  parts = List.filled_by(2 + rng.below(2), _ => {
    count = pick(edit rng, [3, 4, 5, 7])
    voices = List.filled_by(1 + rng.below(3), _ => Voice {
      events: List.filled_by(count, _ => Event {
        sound: sound(edit rng, :treble, []),
        value: :sixteenth,
      }),
      tuplets: [Tuplet { first: 0, last: count - 1, count, in_time_of: 4 }],
    })

    Part { clef: :treble, voices }
  })

  [Measure { key: 0, time: TimeSignature { beats: 1, unit: :quarter }, parts }]
}

// The usual music, with half of its measures made pickups and some of their voices cut short.
pub fn pickups(edit rng: Rng) -> List<Measure> {
  var music = piece(edit rng)
  for edit measure in music {
    if one_in(edit rng, 2) { continue }
    measure.is_pickup = true
    for edit part in measure.parts {
      for edit cut in part.voices {
        cut.events.truncate(rng.below(3))
        cut.tuplets.retain(tuplet => tuplet.first < cut.events.size)
        for edit tuplet in cut.tuplets { tuplet.last = min(tuplet.last, cut.events.size - 1) }
      }
    }
  }

  music
}

// Chords that are mostly tied over their barlines, into a new key, time or clef.
pub fn held_chords(edit rng: Rng) -> List<Measure> {
  var held = List.filled_by(1 + rng.below(2), _ => List.filled(1 + rng.below(2), List<Note>()))
  List.filled_by(2 + rng.below(4), _ => {
    var parts = List<Part>()
    for edit staff in held {
      var voices = List<Voice>()
      for edit notes in staff {
        event = Event { sound: sound(edit rng, :treble, notes), value: :quarter }
        notes = event.notes().map(note => Note { ..note, is_tied: not one_in(edit rng, 6) })
        tied = if notes.is_empty() { event } else { Event { ..event, sound: :chord(notes) } }
        voices.push(Voice { events: [tied] })
      }

      parts.push(Part { clef: if one_in(edit rng, 6) { :alto } else { :treble }, voices })
    }

    time = TimeSignature { beats: pick(edit rng, [1, 1, 1, 12]), unit: :quarter }
    Measure { key: pick(edit rng, [0, 0, 0, 1, -1, 7]), time, parts }
  })
}

// A voice of one rest that lasts this long, if there's one with no more dots than this.
pub fn rest_of(length: Int, most_dots: Size) -> Voice? {
  rests = NoteValue.all.flat_map(value => List.filled_by(most_dots + 1, dots => Voice {
    events: [Event { sound: :rest, value, dots }],
  }))

  rests.first_where(each => duration(each, 0) == length)
}

pub fn staff_groups(edit rng: Rng, count: Int) -> List<StaffGroup> {
  var groups = List<StaffGroup>(), left = count
  while left > 0 {
    staves = 1 + rng.below(left)
    groups.push(StaffGroup { joint: pick(edit rng, Joint.all), staves: i32(staves) })
    left -= staves
  }

  groups
}

fn last_notes(music: [Measure], staff: Int, index: Int) -> List<Note> {
  last = (music.last() else return []).parts[staff].voices.get(index) else return []
  (last.events.last() else return []).notes()
}

// `before` is what the voice ended the last measure with.
fn voice(
  edit rng: Rng,
  time: TimeSignature,
  clef: Clef,
  may_change_clef: Bool,
  before: [Note],
) -> Voice {
  stems = if one_in(edit rng, 6) { pick(edit rng, Stems.all) } else { :automatic }
  var built = Voice { events: [], stems }
  for _ in 0..rng.below(12) {
    var longer = built
    value =
      pick(edit rng, if one_in(edit rng, 4) { NoteValue.all[..] } else { NoteValue.all[3..6] })
    (count, in_time_of) = if one_in(edit rng, 6) { pick(edit rng, ratios) } else { (1, 1) }
    first = built.events.size
    end = first
      + if count > 7 or one_in(edit rng, 4) { 1 + rng.below(min(count, 4)) } else { count }
    if count > 1 {
      longer.tuplets.push(Tuplet { first, last: end - 1, count, in_time_of })
    }

    for at in first..end {
      longer.events.push(Event {
        sound: sound(edit rng, clef, if at > 0 { longer.events[at - 1].notes() } else { before }),
        value,
        dots: pick(edit rng, [0, 0, 0, 0, 0, 0, 0, 1, 1, 2, 3]),
        beaming: pick(edit rng, [Beaming.by_beat, :by_beat, :join, :join, :split]),
        clef: if may_change_clef and one_in(edit rng, 20) {
          pick(edit rng, Clef.all)
        } else {
          none
        },
      })
    }

    if onset(longer, longer.events.size) <= capacity(time) { built = longer }
  }

  built
}

// The notes mostly keep to a narrow range, so that they often meet.
fn sound(edit rng: Rng, clef: Clef, previous: [Note]) -> Sound {
  if one_in(edit rng, 6) {
    return if one_in(edit rng, 4) { :skip } else { :rest }
  }

  range = pick(edit rng, [2, 2, 5, 5, 5, 5, 12, 12, 50])
  var notes = List.filled_by(pick(edit rng, [1, 1, 1, 2, 3, 7]), _ => {
    step = (clef.middle.step() + rng.below(2 * range + 1) - range).clamp(-7, 69)
    alteration = pick(edit rng, Alteration.all[..pick(edit rng, [1, 3, 5])])
    Note {
      pitch: Pitch { letter: Letter.all[step.floor_mod(7)], alteration, octave: step.floor_div(7) },
      is_tied: one_in(edit rng, 5),
      has_reminder: one_in(edit rng, 20),
    }
  })

  for at, tied in previous.filter(note => note.is_tied).first_items(notes.size) {
    if not one_in(edit rng, 8) { notes[at].pitch = tied.pitch }
  }

  :chord(notes)
}

// Gives some of the notes syllables, from a sliver to many notes wide, and some voices another
// side.
pub fn add_words(edit rng: Rng, edit music: [Measure], space: Int) {
  verses = pick(edit rng, [1, 1, 2, 3, 9])
  rarity = pick(edit rng, [1, 2, 2, 4, 10])
  for edit measure in music {
    for edit part in measure.parts {
      for edit sung in part.voices {
        if one_in(edit rng, 4) { sung.words_side = :above }
        for edit event in sung.events {
          for verse in 1..=verses {
            if event.sound is not :chord(_) or not one_in(edit rng, rarity) { continue }
            event.syllables.insert(rng.below(event.syllables.size + 1), Syllable {
              verse,
              width: 1 + rng.below(pick(edit rng, [1, 4, 4, 8, 30]) * space),
              connector: pick(edit rng, Connector.all),
            })
          }
        }
      }
    }
  }
}

// Heads are one space high. In half of the fonts, other sizes are from half to twice the usual.
pub fn any_font(edit rng: Rng, space: Int) -> Font {
  is_odd = one_in(edit rng, 2)
  Font.new(
    i32(space),
    sizes().map(size => {
      (wide, tall, overhang) = if is_odd {
        (50 + rng.below(151), 50 + rng.below(151), rng.below(20))
      } else {
        (100, 100, 0)
      }

      is_head = size.glyph.name.ends_with("_head")
      GlyphSize {
        glyph: size.glyph,
        left: i32(-overhang * space / 100),
        right: i32(wide * size.right * space / 10_000),
        top: i32(if is_head { -space / 2 } else { tall * size.top * space / 10_000 }),
        bottom: i32(if is_head { space - space / 2 } else { tall * size.bottom * space / 10_000 }),
      }
    }),
  )
}

// The coarse ones bring out faults in rounding, and the fine ones a length that isn't scaled.
pub fn staff_space(edit rng: Rng) -> Int {
  pick(edit rng, [16, 17 + rng.below(83), 100, 1000, 101 + rng.below(100_000)])
}
