// Merges the voices of one staff in one measure into a single list, in order of time.

import ./beams
import ./geometry { Direction, endless }
import ./layout { Source }
import ./music { Clef, Event, Measure, Note, Part }
import ./rhythm { Span }
import ./silences { Silence }
import ./spelling
import ./ties { Links }

// An event, with what its surroundings decide about it.
pub data Entry {
  source: Source,
  voice: Int,
  event: Event,
  span: Span,
  // The clef that it's read in.
  clef: Clef,
  // Which way its stem points, or would if it had one.
  direction: Direction = :up,
  // Its voice's side of a staff that has several, or none if it's alone.
  side: Direction?,
  // The index of the first event under its beam, if it has one.
  beam: Int?,
  // If it's beamed, how far past the middle line its stem has room to go.
  reach: Int = endless,
  // One for each note.
  links: List<Links>,
  // The indexes of the notes that have an accidental printed.
  accidentals: List<Int> = [],
}

// The line or space of a note, counted up from the middle line.
pub fn Entry.position(self, note: Note) -> Int { note.pitch.step() - @clef.middle.step() }

pub fn Entry.positions(self) -> List<Int> { @event.notes().map(note => @position(note)) }

pub fn Entry.note_source(self, note: Int) -> Source { Source { ..@source, note } }

// A change of clef on a voice's first event replaces the part's own.
pub fn opening_clef(part: Part) -> Clef {
  part.voices.filter_map(voice => voice.events.first()?.clef).first() else part.clef
}

// Entries that start together are in the order of their voices. `silences` are the staff's own.
pub fn entries(measures: [Measure], at: Int, staff: Int, silences: [Silence]) -> List<Entry> {
  part = measures[at].parts[staff]
  var found = silences.filter_map(silence => silent_entry(silence, part))
  for index, voice in part.voices {
    if silences.any(silence => silence.source.voice == index) { continue }

    beam_firsts = beams.groups(voice, measures[at])
    for event, span in rhythm.spans(voice) {
      source = Source { measure: at, staff, voice: index, event }
      found.push(Entry {
        source,
        voice: index,
        event: voice.events[event],
        span,
        clef: part.clef,
        side: side_of(part, index),
        beam: beam_firsts[event],
        links: voice.events[event].notes().map(note => ties.links(measures, source, note)),
      })
    }
  }

  found.sort_by(entry => (entry.span.start, entry.voice))
  set_clefs(edit found, opening_clef(part))
  spelling.mark_accidentals(edit found, measures[at].key)
  set_directions(edit found, part)
  found
}

// A whole-measure rest has no entry, since it's in no column.
fn silent_entry(silence: Silence, part: Part) -> Entry? {
  :pickup(rest) = silence.rest else return none
  Entry {
    source: silence.source,
    voice: silence.source.voice else 0,
    event: rest,
    span: Span { start: 0, end: rhythm.written_ticks(rest) },
    clef: part.clef,
    side: silence.side,
    beam: none,
    links: [],
  }
}

// All the stems under one beam go the same way.
fn set_directions(edit all: [Entry], part: Part) {
  var under_beam = Map<(Int, Int), List<Int>>()
  for entry in all {
    if entry.beam is some(first) {
      under_beam.get_or_insert((entry.voice, first), []).append(entry.positions())
    }
  }

  for edit entry in all {
    positions = if entry.beam is some(first) {
      under_beam[(entry.voice, first)]
    } else {
      entry.positions()
    }

    entry.direction = voice_direction(part, entry.voice) else natural_direction(positions)
  }
}

pub fn side_of(part: Part, voice: Int) -> Direction? {
  if part.voices.size > 1 { voice_direction(part, voice) } else { none }
}

// Returns none if each stem is free to follow its notes, or the staff has no voices.
fn voice_direction(part: Part, voice: Int) -> Direction? {
  if part.voices.is_empty() { return none }
  match part.voices[voice].stems {
    :up => :up
    :down => :down
    :automatic if part.voices.size == 1 => none
    :automatic => if voice % 2 == 0 { :up } else { :down }
  }
}

// The note that's furthest from the middle line has its stem point back across the staff.
fn natural_direction(positions: [Int]) -> Direction {
  highest = positions.max() else return :up
  lowest = positions.min() else return :up
  if highest + lowest < 0 { :up } else { :down }
}

fn set_clefs(edit sorted: [Entry], opening: Clef) {
  var changes = Map<Int, Clef>()
  for entry in sorted {
    if entry.event.clef is some(change) { changes[entry.span.start] = change }
  }

  var clef = opening
  for edit entry in sorted {
    clef = changes.get(entry.span.start) else clef
    entry.clef = clef
  }
}
