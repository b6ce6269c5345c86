// Works out how much room the beamed stems of one staff need, before their measure is spaced.
// Heights are as in beams.stet.

import ./beams
import ./chords { Chord }
import ./font { Font }
import ./geometry { Direction, Rect, bounds, endless }
import ./layout { Source }
import ./slices { Slice }
import ./timeline { Entry }

// Gives each beamed stem that points at another voice the least room that it could need. The rest
// stay endless, which is in nobody's way.
pub fn shorten(edit entries: [Entry], font: Font) {
  var shortest = Map<Source, Int>()
  for together in entries.chunks_by(entry => entry.span.start) {
    for entry in together {
      if entry.beam is none or together.size == 1 { continue }
      outer = outer_height(entry, entry.direction, font) else panic("a beam only has chords")
      if together.any(other => is_beyond(other, outer, entry.direction, font)) {
        shortest[entry.source] = beams.least_height(outer, entry.event.value, font)
      }
    }
  }

  for edit entry in entries { entry.reach = shortest.get(entry.source) else endless }
}

fn outer_height(entry: Entry, direction: Direction, font: Font) -> Int? {
  entry.event.notes().map(note => direction.dy * font.y(entry.position(note))).max()
}

fn is_beyond(entry: Entry, height: Int, direction: Direction, font: Font) -> Bool {
  if entry.event.sound is :rest { return entry.side == direction }
  outer_height(entry, direction, font) is some(outer) and outer > height
}

// Gives more room to each stem that could need it, with the entries arranged as `slices`. Returns
// whether there were any.
pub fn lengthen(edit entries: [Entry], slices: [Slice], font: Font) -> Bool {
  if entries.all(entry => entry.reach == endless) { return false }

  needed = estimate(slices, font)
  var has_grown = false
  for edit entry in entries {
    if needed.get(entry.source) is some(reach) and reach > entry.reach {
      entry.reach = reach
      has_grown = true
    }
  }

  has_grown
}

// Returns the furthest that each beamed stem could go.
fn estimate(slices: [Slice], font: Font) -> Map<Source, Int> {
  // The beams are in the order that they're drawn in, since each makes way for those before it.
  var groups = Map<(Int, Int?), List<(Int, Chord)>>()
  for at, slice in slices {
    for chord in slice.beamed {
      groups.get_or_insert((chord.entry.voice, chord.entry.beam), []).push((at, chord))
    }
  }

  var found = Map<Source, Int>(), taken = slices.map(slice => slice.rects())
  for _, group in groups {
    (first, _) = group[0]
    (last, closing) = group[group.size - 1]

    // What's in a later slice could be anywhere along the beam.
    later = taken[first + 1..last].flat_map(rects => rects)
      + taken[last].filter(rect => rect.left < closing.stem(0, font).right)
    obstacles = taken[first] + later.map(rect => rect.padded(endless, 0))
    heights = beams.reaches(group.map(((_, chord)) => chord), obstacles, font)

    var stems = List<Rect>()
    for at, (_, chord) in group {
      found[chord.entry.source] = heights[at]
      stems.push(chord.stem(chord.entry.direction.dy * heights[at], font))
    }

    room = bounds(stems).padded(endless, 0)
    for at in first..=last { taken[at].push(room) }
  }

  found
}
