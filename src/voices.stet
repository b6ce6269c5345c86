// Fits the chords of several voices into one column of one staff.

import ./chords { Chord, head_glyph }
import ./geometry { clearance }
import ./layout { has_no_accidental }

// Leaves each chord in the column if it can be, and otherwise moves it just far enough right.
pub fn side_by_side(take chords: List<Chord>) -> List<Chord> {
  claim if every chord in chords { has_no_accidental(chord.symbols) } {
    every chord in result { has_no_accidental(chord.symbols) }
  }

  if chords.size <= 1 { return chords }

  // Dots follow the last head of a unison, so that has to be the one that they belong to.
  if chords.any(
    a => chords.any(b => a.entry.event.dots < b.entry.event.dots and has_unison(a, b))
  ) {
    return place_in_turn(chords.sorted_by(chord => chord.entry.event.dots))
  }

  // An up stem usually goes on the left. Crossed voices need less room the other way round.
  usual = chords.sorted_by(chord => chord.entry.direction.dy)
  forward = place_in_turn(usual)
  backward = place_in_turn(usual.reversed())
  if total_offset(backward) < total_offset(forward) { backward } else { forward }
}

fn total_offset(chords: [Chord]) -> Int { chords.sum(chord => chord.heads[0].rect.left) }

fn has_unison(a: Chord, b: Chord) -> Bool {
  a.heads.any(head => b.heads.any(other => other.position == head.position))
}

fn place_in_turn(chords: [Chord]) -> List<Chord> {
  var placed = List<Chord>()
  for chord in chords {
    offset = if placed.all(other => fits_beside(chord, other)) {
      0
    } else {
      clearance(chord.solids, placed.flat_map(other => other.solids), :right)
    }

    placed.push(chord.moved(offset))
  }

  placed
}

fn fits_beside(a: Chord, b: Chord) -> Bool {
  from = if shares_head(a, b) { 1 } else { 0 }
  not a.solids[from..].any(solid => b.solids[from..].any(other => solid.overlaps(other)))
}

// Two stems can go opposite ways from one head, if it means the same for both.
pub fn shares_head(a: Chord, b: Chord) -> Bool {
  first = a.entry.event
  second = b.entry.event
  a.entry.direction != b.entry.direction
    and a.heads[0].rect == b.heads[0].rect
    and first.notes()[a.heads[0].note].pitch == second.notes()[b.heads[0].note].pitch
    and first.value.has_stem
    and head_glyph(first.value) == head_glyph(second.value)
    and first.dots == second.dots
}
