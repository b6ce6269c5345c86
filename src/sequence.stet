// Follows a voice from one event to the next, across barlines.

import ./layout { Source }
import ./music { Event, Measure, Note, Voice }
import ./rhythm
import ./silences { longest_voice }

pub fn voice_of(music: [Measure], source: Source) -> read Voice? {
  (try music.get(source.measure)).parts[source.staff].voices.get(try source.voice)
}

pub fn event_of(music: [Measure], source: Source) -> read Event? {
  (try voice_of(music, source)).events.get(try source.event)
}

pub fn notes_of(music: [Measure], event: Source) -> [Note] {
  (event_of(music, event) else return []).notes()
}

pub fn previous_event(music: [Measure], event: Source) -> Source? {
  at = try event.event
  if at > 0 { return Source { ..event, event: at - 1 } }
  before = Source { ..event, measure: event.measure - 1 }
  Source { ..before, event: (try voice_of(music, before)).events.size - 1 }
}

// A voice that stops short of the barline has a gap before its next note, so nothing follows on.
pub fn next_event(music: [Measure], event: Source) -> Source? {
  voice = try voice_of(music, event)
  at = try event.event
  if at + 1 < voice.events.size { return Source { ..event, event: at + 1 } }
  if rhythm.spans(voice)[at].end < longest_voice(music[event.measure]) { return none }
  Source { ..event, measure: event.measure + 1, event: 0 }
}
