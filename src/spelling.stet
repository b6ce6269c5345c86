// Decides which notes need an accidental. One lasts to the barline, on its own line or space, for
// every voice of its staff.

import ./music { Alteration, Pitch, key_alteration }
import ./timeline { Entry }

// What a singer remembers of the measure so far. Where that could be in doubt, a step's alteration
// is none, and its next note gets an accidental whatever it is.
type Memory { key: Int, by_step: Map<Int, Alteration?> = Map() }

fn Memory.expects(self, pitch: Pitch) -> Bool {
  if @by_step.get(pitch.step()) is some(remembered) { return remembered == pitch.alteration }
  key_alteration(@key, pitch.letter) == pitch.alteration
}

// Sets each entry's `accidentals`. The entries are one staff's, in order of time.
pub fn mark_accidentals(edit entries: [Entry], key: Int) {
  var memory = Memory { key }, first = 0
  while first < entries.size {
    time = entries[first].span.start
    end = entries.partition_point(entry => entry.span.start <= time)

    // A new clef moves each accidental's line, so nobody can be sure that it still applies.
    if first > 0 and entries[first].clef != entries[first - 1].clef {
      for step in memory.by_step.keys() { memory.by_step[step] = none }
    }

    memory.read_together(edit entries[first..end])
    first = end
  }
}

fn Memory.read_together(edit self, edit entries: [Entry]) {
  pitches = entries.flat_map(entry => entry.event.notes().map(note => note.pitch))
  var shown = List<Pitch>(), held_over = List<Pitch>()
  for edit entry in entries {
    for at, note in entry.event.notes() {
      is_news = not @expects(note.pitch)
      if note.has_reminder
          or is_contested(note.pitch, pitches)
          or (is_news and not entry.links[at].is_held) {
        entry.accidentals.push(at)
        shown.push(note.pitch)
      } else if is_news {
        held_over.push(note.pitch)
      }
    }
  }

  // A tie carries its accidental over the barline, but only for its own note.
  for pitch in held_over { @by_step[pitch.step()] = none }
  for pitch in shown {
    @by_step[pitch.step()] = if is_contested(pitch, pitches) { none } else { pitch.alteration }
  }
}

// Whether the same line or space is also sounding with another alteration, as F with F sharp.
fn is_contested(pitch: Pitch, sounding: [Pitch]) -> Bool {
  sounding.any(other => other.step() == pitch.step() and other.alteration != pitch.alteration)
}
