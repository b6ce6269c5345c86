// Says which of a measure's voices and staves are silent, and which rest they get.

import ./font { Font }
import ./geometry { Direction }
import ./layout { Source, Symbol }
import ./music { Event, Measure, NoteValue, TimeSignature, Voice }
import ./rests
import ./rhythm
import ./timeline { side_of }

pub type SilentRest =
  // It stands in the middle of its measure, in no column.
  | whole_measure(NoteValue)
  // It's as long as its pickup, and is laid out as if it had been typed.
  | pickup(Event)

// A silent voice, or a staff that has no voices. `side` is as in an Entry.
pub data Silence { source: Source, side: Direction?, rest: SilentRest }

// Returns a measure's silences, in order of staff and then voice. `at` is its index.
pub fn find(measure: Measure, at: Int) -> List<Silence> {
  rest = silent_rest(measure)
  var found = List<Silence>()
  for staff, part in measure.parts {
    if part.voices.is_empty() {
      found.push(Silence { source: Source { measure: at, staff }, side: none, rest })
    }

    for index, voice in part.voices {
      if not is_silent(voice, measure.time) { continue }
      event: Int? = if voice.events.is_empty() { none } else { 0 }
      source = Source { measure: at, staff, voice: index, event }
      found.push(Silence { source, side: side_of(part, index), rest })
    }
  }

  found
}

pub fn on_staff(all: [Silence], staff: Int) -> [Silence] {
  first = all.partition_point(silence => silence.source.staff < staff)
  all[first..all.partition_point(silence => silence.source.staff <= staff)]
}

// Such a voice rests for the whole measure, however long the other voices make that.
fn is_silent(voice: Voice, time: TimeSignature) -> Bool {
  [only] = voice.events else return voice.events.is_empty()
  only.sound is :rest
    and voice.tuplets.is_empty()
    and rhythm.written_ticks(only) == rhythm.measure_ticks(time)
}

// How long the measure really lasts, which may be less than its time signature says.
pub fn longest_voice(measure: Measure) -> Int {
  voices =
    measure.parts.flat_map(part => part.voices).filter(voice => not is_silent(voice, measure.time))
  voices.filter_map(voice => rhythm.spans(voice).last()?.end).max() else 0
}

fn silent_rest(measure: Measure) -> SilentRest {
  if pickup_rest(measure) is some(rest) { return :pickup(rest) }
  is_long = rhythm.measure_ticks(measure.time) >= rhythm.value_ticks(:breve)
  :whole_measure(if is_long { :breve } else { :whole })
}

// The plain or dotted rest that's just as long as a short pickup, if there is one.
fn pickup_rest(measure: Measure) -> Event? {
  if not measure.is_pickup { return none }
  length = longest_voice(measure)
  if length == rhythm.measure_ticks(measure.time) { return none }
  for value in NoteValue.all {
    for dots in 0..=1 {
      rest = Event { sound: :rest, value, dots }
      if rhythm.written_ticks(rest) == length { return rest }
    }
  }

  none
}

// How wide a measure has to be for its whole-measure rest, which keeps a space clear on each side.
// To stay in the middle, it leaves a closing clef's room at both ends.
pub fn Silence.least_width(self, clef_reach: Int, font: Font) -> Int {
  :whole_measure(value) = @rest else return 0
  font.width(rests.rest_glyph(value)) + 2 * (clef_reach + font.space())
}

// Draws a whole-measure rest, clear of the staff's other symbols. A pickup's is drawn in its slice.
pub fn Silence.draw(self, middle: Int, others: [Symbol], font: Font) -> List<Symbol> {
  :whole_measure(value) = @rest else return []
  left = middle - font.width(rests.rest_glyph(value)) / 2
  rests.place(value, left, @side, others.map(symbol => symbol.rect), @source, font).symbols
}
