// Decides whether a measure can go into a score.

import ./music { Clef, Measure, Part, TimeSignature, Voice }
import ./rhythm

// Staves and voices count from 0.
pub data VoiceAt { staff: Int, voice: Int }

pub type EditError =
  | no_such_measure(Int)
  // The measure needs one part for each of this many staves.
  | wrong_part_count(Int)
  | too_long(VoiceAt)
  | empty_chord(VoiceAt)
  | bad_tuplet(VoiceAt)
  // Two voices change the staff to different clefs at the same time.
  | clefs_disagree(VoiceAt)

EditError is Shown {
  fn text(self) -> Text {
    match self {
      :no_such_measure(at) => "there's no measure at index {at}"
      :wrong_part_count(staves) => "a measure needs a part for each of the {staves} staves"
      :too_long(at) => "{at.name()} is too long for the time signature"
      :empty_chord(at) => "{at.name()} has a chord with no notes"
      :bad_tuplet(at) => "{at.name()} has a tuplet that's out of range or out of order"
      :clefs_disagree(at) => "{at.name()} changes clef as another voice changes to a different one"
    }
  }
}

fn VoiceAt.name(self) -> Text { "voice {i128(@voice) + 1} of staff {i128(@staff) + 1}" }

pub fn first_error(measure: Measure, staff_count: Int) -> EditError? {
  if measure.parts.size != staff_count { return :wrong_part_count(staff_count) }
  for staff, part in measure.parts {
    if part_error(part, staff, measure.time) is some(error) { return error }
  }

  none
}

fn part_error(part: Part, staff: Int, time: TimeSignature) -> EditError? {
  var clef_changes = Map<Int, Clef>()
  for index, voice in part.voices {
    at = VoiceAt { staff, voice: index }
    if voice.events.any(event => event.sound is :chord([])) { return :empty_chord(at) }
    if not are_tuplets_in_order(voice) { return :bad_tuplet(at) }
    if not rhythm.fits(voice, time) { return :too_long(at) }

    for event, span in rhythm.spans(voice) {
      clef = voice.events[event].clef else continue
      if clef_changes.get_or_insert(span.start, clef) != clef { return :clefs_disagree(at) }
    }
  }

  none
}

fn are_tuplets_in_order(voice: Voice) -> Bool {
  var next_free = 0
  for tuplet in voice.tuplets {
    if not next_free <= tuplet.first <= tuplet.last < voice.events.size { return false }
    next_free = tuplet.last + 1
  }

  true
}
