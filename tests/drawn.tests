// Reads the chords back from a made-up page, and finds the columns that they stand in.

import /src/geometry { Rect, bounds }
import /src/layout { Source, System }
import ./pages { is_flag, is_head, is_rest, points_up }
import ./reader { Page, beams_on, symbols_of }

pub data DrawnChord {
  source: Source,
  is_up: Bool,
  heads: List<Rect>,
  // The head that the stem begins at, or would if there were one.
  root: Rect,
  // A beamed stem's room is an estimate, so here it may be any length. reaches.tests checks that.
  stem_room: Rect?,
  flags: List<Rect>,
  is_beamed: Bool,
}

// Returns none if the voice's stems are free to follow its notes.
pub fn must_point_up(page: Page, source: Source) -> Bool? {
  match page.voice(source).stems {
    :up => true
    :down => false
    :automatic if page.music[source.measure].parts[source.staff].voices.size == 1 => none
    :automatic => (source.voice else 0) % 2 == 0
  }
}

pub fn drawn_chord(page: Page, source: Source, system: System) -> DrawnChord? {
  own = symbols_of(source, system)
  heads = own.filter(is_head)
  positions = heads.map(head => page.position(page.origin(head), source, system))
  is_low = (try positions.min()) + (try positions.max()) < 0
  all = heads.map(head => head.rect)
  stem = own.first_where(symbol => symbol.kind is :stem)
  is_up = if stem is some(drawn) {
    points_up(drawn.rect, own)
  } else {
    must_point_up(page, source) else is_low
  }

  is_beamed = stem is some(drawn) and beams_on(drawn, system).size > 0
  expect is_up == (must_point_up(page, source) else if is_beamed { is_up } else { is_low })

  DrawnChord {
    source,
    is_up,
    heads: all,
    root: try all.max_by(rect => if is_up {
      (rect.top, -rect.left)
    } else {
      (-rect.top, rect.left)
    }),
    stem_room: stem.map(drawn => {
      rect = drawn.rect.padded(page.length(20), 0)
      if not is_beamed {
        rect
      } else if is_up {
        Rect { ..rect, top: 0 }
      } else {
        Rect { ..rect, bottom: system.height }
      }
    }),
    flags: own.filter(is_flag).map(flag => flag.rect),
    is_beamed,
  }
}

// A system's chords, in groups that start together on one staff.
pub fn chord_groups(page: Page, system: System) -> List<List<DrawnChord>> {
  page.events(system)
    .filter_map(source => drawn_chord(page, source, system))
    .group_by(chord => (chord.source.measure, chord.source.staff, page.time(chord.source)))
    .values()
}

// The x of each measure and time at which something is drawn. However crowded a staff is, its
// leftmost chord is there.
pub fn columns_of(page: Page, system: System) -> Map<(Int, Int), Int> {
  var found = Map<(Int, Int), Int>()
  for group in chord_groups(page, system) {
    x = bounds(group.map(chord => chord.root)).left
    expect found.get_or_insert((group[0].source.measure, page.time(group[0].source)), x) == x
  }

  for source in page.events(system) {
    rest = symbols_of(source, system).first_where(is_rest) else continue
    _ = found.get_or_insert((source.measure, page.time(source)), rest.rect.left)
  }

  found
}
