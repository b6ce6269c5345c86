// Works out when each event sounds. Times are whole numbers of ticks, so that two notes that sound
// together have exactly the same time, whatever dots and tuplets came before them.

import ./music { Event, NoteValue, TimeSignature, Tuplet, Voice }

// Within these limits, every time is a whole number of ticks, and fits in an Int.
pub const max_dots = 3
pub const max_tuplet_number = 24
pub const max_beats = 999

// A 128th note can take three dots, and then be divided by any number up to 24.
const ticks_per_128th = 8 * 5_354_228_880

// A stretch of time, in ticks from the start of the measure.
pub data Span { start: Int, end: Int }

pub fn Span.length(self) -> Int { @end - @start }

pub fn value_ticks(value: NoteValue) -> Int { value.in_128ths * ticks_per_128th }

pub fn measure_ticks(time: TimeSignature) -> Int { time.beats * value_ticks(time.unit) }

// How long an event lasts outside a tuplet. Each dot adds half of what the last one did.
pub fn written_ticks(event: Event) -> Int {
  plain = value_ticks(event.value)
  2 * plain - (plain >> event.dots)
}

fn played_ticks(event: Event, tuplet: Tuplet?) -> Int {
  require 0 <= event.dots <= max_dots
  require if tuplet is some(ratio) { 1 <= ratio.count <= max_tuplet_number }

  // Nothing is lost to rounding.
  claim if tuplet is some(ratio) {
    result * ratio.count == written_ticks(event) * ratio.in_time_of
  } else {
    result == written_ticks(event)
  }

  ratio = tuplet else return written_ticks(event)
  written_ticks(event) / ratio.count * ratio.in_time_of
}

// The voice's tuplets have to be in order.
pub fn tuplet_at(voice: Voice, event: Int) -> Tuplet? {
  tuplet = try voice.tuplets.get(voice.tuplets.partition_point(each => each.last < event))
  if tuplet.first <= event { tuplet } else { none }
}

// Stops counting at the barline, so that no number of events can overflow.
pub fn fits(voice: Voice, time: TimeSignature) -> Bool {
  var left = measure_ticks(time)
  for at, event in voice.events {
    left -= played_ticks(event, tuplet_at(voice, at))
    if left < 0 { return false }
  }

  true
}

// Returns when each event of a voice sounds. The voice has to fit its measure.
pub fn spans(voice: Voice) -> List<Span> {
  var found = List<Span>(), start = 0
  for at, event in voice.events {
    end = start + played_ticks(event, tuplet_at(voice, at))
    found.push(Span { start, end })
    start = end
  }

  found
}
