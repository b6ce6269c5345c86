// Decides whether a measure can go into a score.

import ./font { max_words_size }
import ./music { Clef, Event, Measure, Part, TimeSignature, Voice }
import ./rhythm { max_beats, max_dots, max_tuplet_number }

const max_verse = 9

// Staves and voices count from 0.
pub data VoiceAt { staff: Int, voice: Int }

pub type EditError =
  | no_such_measure(Int)
  // The measure needs one part for each of this many staves.
  | wrong_part_count(Int)
  | bad_key
  | bad_time
  | bad_octave(VoiceAt)
  | bad_dots(VoiceAt)
  | too_long(VoiceAt)
  | empty_chord(VoiceAt)
  | bad_tuplet(VoiceAt)
  // Two voices change the staff to different clefs at the same time.
  | clefs_disagree(VoiceAt)
  | syllable_without_note(VoiceAt)
  | bad_verse(VoiceAt)
  | repeated_verse(VoiceAt)
  | bad_syllable_width(VoiceAt)

EditError is Shown {
  fn text(self) -> Text {
    match self {
      :no_such_measure(at) => "there's no measure at index {at}"
      :wrong_part_count(staves) => "a measure needs a part for each of the {staves} staves"
      :bad_key => "a key has at most 7 sharps or flats"
      :bad_time => "a time signature has from 1 to {max_beats} beats"
      :bad_octave(at) => "{at.name()} has a note outside octaves -1 to 9"
      :bad_dots(at) => "{at.name()} has a note or a rest that doesn't have 0 to {max_dots} dots"
      :too_long(at) => "{at.name()} is too long for the time signature"
      :empty_chord(at) => "{at.name()} has a chord with no notes"
      :bad_tuplet(at) => "{at.name()} has a tuplet that's out of place, or has a number outside 1 to {max_tuplet_number}"
      :clefs_disagree(at) => "{at.name()} changes clef as another voice changes to a different one"
      :syllable_without_note(at) => "{at.name()} has a syllable on a rest or a skip"
      :bad_verse(at) => "{at.name()} has a syllable outside verses 1 to {max_verse}"
      :repeated_verse(at) => "{at.name()} has a note with two syllables in one verse"
      :bad_syllable_width(at) =>
        "{at.name()} has a syllable that isn't 1 to {max_words_size.with_commas()} units wide"
    }
  }
}

fn VoiceAt.name(self) -> Text { "voice {i128(@voice) + 1} of staff {i128(@staff) + 1}" }

// The limits that music.stet gives, apart from those on a voice's length and its clefs.
pub spec fn is_in_range(measure: Measure, staff_count: Int) -> Bool {
  measure.parts.size == staff_count
    and -7 <= measure.key <= 7
    and 1 <= measure.time.beats <= 999
    and every part in measure.parts {
      every voice in part.voices { is_voice_in_range(voice) }
    }
}

spec fn is_voice_in_range(voice: Voice) -> Bool {
  has_orderly_tuplets(voice) and every event in voice.events {
    0 <= event.dots <= 3
      and has_singable_syllables(event)
      and if event.sound is :chord(notes) {
        notes.size > 0 and every note in notes { -1 <= note.pitch.octave <= 9 }
      }
  }
}

spec fn has_singable_syllables(event: Event) -> Bool {
  every at, syllable in event.syllables {
    event.sound is :chord(_)
      and 1 <= syllable.verse <= 9
      and 1 <= syllable.width <= 10_000_000
      and every before in 0..at { event.syllables[before].verse != syllable.verse }
  }
}

spec fn has_orderly_tuplets(voice: Voice) -> Bool {
  every at, tuplet in voice.tuplets {
    0 <= tuplet.first <= tuplet.last < voice.events.size
      and (at == 0 or voice.tuplets[at - 1].last < tuplet.first)
      and 1 <= tuplet.count <= 24
      and 1 <= tuplet.in_time_of <= 24
  }
}

pub fn first_error(measure: Measure, staff_count: Int) -> EditError? {
  claim if result is none { is_in_range(measure, staff_count) }
  claim if is_in_range(measure, staff_count) {
    result is none | some(:too_long(_) | :clefs_disagree(_))
  }

  if measure.parts.size != staff_count { return :wrong_part_count(staff_count) }
  if not -7 <= measure.key <= 7 { return :bad_key }
  if not 1 <= measure.time.beats <= max_beats { return :bad_time }
  for staff, part in measure.parts {
    if part_error(part, staff, measure.time) is some(error) { return error }
  }

  none
}

fn part_error(part: Part, staff: Int, time: TimeSignature) -> EditError? {
  spec is_allowed = every voice in part.voices { is_voice_in_range(voice) }

  claim if result is none { is_allowed }
  claim if is_allowed { result is none | some(:too_long(_) | :clefs_disagree(_)) }

  var clef_changes = Map<Int, Clef>()
  for index, voice in part.voices {
    at = VoiceAt { staff, voice: index }
    for event in voice.events {
      if event.sound is :chord([]) { return :empty_chord(at) }
      if not event.notes().all(note => -1 <= note.pitch.octave <= 9) { return :bad_octave(at) }
      if not 0 <= event.dots <= max_dots { return :bad_dots(at) }
      if syllable_error(event, at) is some(error) { return error }
    }

    if not are_tuplets_valid(voice) { return :bad_tuplet(at) }
    if not rhythm.fits(voice, time) { return :too_long(at) }

    for event, span in rhythm.spans(voice) {
      clef = voice.events[event].clef else continue
      if clef_changes.get_or_insert(span.start, clef) != clef { return :clefs_disagree(at) }
    }
  }

  none
}

fn syllable_error(event: Event, at: VoiceAt) -> EditError? {
  claim (result is none) == has_singable_syllables(event)

  for index, syllable in event.syllables {
    if event.sound is not :chord(_) { return :syllable_without_note(at) }
    if not 1 <= syllable.verse <= max_verse { return :bad_verse(at) }
    if not 1 <= syllable.width <= max_words_size { return :bad_syllable_width(at) }
    if event.syllables[..index].any(other => other.verse == syllable.verse) {
      return :repeated_verse(at)
    }
  }

  none
}

fn are_tuplets_valid(voice: Voice) -> Bool {
  claim result == has_orderly_tuplets(voice)

  var next_free = 0
  for tuplet in voice.tuplets {
    if not next_free <= tuplet.first <= tuplet.last < voice.events.size { return false }
    if not [tuplet.count, tuplet.in_time_of].all(n => 1 <= n <= max_tuplet_number) { return false }
    next_free = tuplet.last + 1
  }

  true
}
