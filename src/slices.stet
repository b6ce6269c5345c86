// Arranges everything that starts at one time on one staff.

import ./accidentals
import ./chords { Chord }
import ./dots { Dotted }
import ./font { Font }
import ./geometry { Direction, Rect, bounds, is_clear }
import ./layout { Source, Symbol, has_no_accidental }
import ./music { Clef }
import ./rests { Rest }
import ./signatures
import ./ties { Anchor, tie_room }
import ./timeline { Entry }
import ./voices

// In its symbols, x is measured from the column that the heads line up on, and y from the middle
// line.
pub data Slice {
  time: Int,
  symbols: List<Symbol>,
  // The chords whose stems have yet to be drawn.
  beamed: List<Chord> = [],
  anchors: List<Anchor> = [],
  // Each event that has syllables, with the head where its stem begins, or would.
  sung_heads: List<(Source, Rect)> = [],
}

// Whether each accidental is clear of every other symbol in the slice.
pub spec fn Slice.has_clear_accidentals(self) -> Bool {
  every at, symbol in @symbols {
    every other_at, other in @symbols {
      if symbol.is_accidental() and other_at != at { is_clear(symbol.rect, 0, 0, other.rect) }
    }
  }
}

pub fn Slice.rects(self) -> List<Rect> { @symbols.map(symbol => symbol.rect) }

// How far the slice reaches to the left and to the right of its column, or none if it's blank.
pub fn Slice.reach(self, font: Font) -> (Int, Int)? {
  claim if result is some((left, right)) {
    left >= 0
      and right >= 0
      and every symbol in @symbols { -left <= symbol.rect.left and symbol.rect.right <= right }
  } else {
    @symbols.is_empty()
  }

  if @symbols.is_empty() { return none }
  all = bounds(@rects())

  // A tie that arrives at the start of a measure has the room after the barline.
  arriving = if @time > 0 and @anchors.any(anchor => anchor.links.is_held) {
    font.length(tie_room)
  } else {
    0
  }

  leaving = if @anchors.any(anchor => anchor.is_tied) { font.length(tie_room) } else { 0 }
  (max(-all.left, 0) + arriving, max(all.right, 0) + leaving)
}

// Puts a change of clef before all that's in the slice.
pub fn Slice.add_clef(edit self, clef: Clef, source: Source, font: Font) {
  claim if (old self).has_clear_accidentals() { @has_clear_accidentals() }

  (left, _) = @reach(font) else (0, 0)
  @symbols.push(signatures.clef_change(clef, -left, source, font))
}

pub fn arrange(entries: [Entry], font: Font) -> Slice {
  claim result.has_clear_accidentals()

  placed = voices.side_by_side(entries.filter_map(entry => if entry.event.sound is :chord(_) {
    chords.build(entry, font)
  } else {
    none
  }))

  var slice = Slice {
    time: entries[0].span.start,
    symbols: placed.flat_map(chord => chord.symbols),
    beamed: placed.filter(chord => chord.entry.beam is not none),
    sung_heads: placed
      .filter(chord => not chord.entry.event.syllables.is_empty())
      .map(chord => (chord.entry.source, chord.heads[0].rect)),
  }

  var dotted = dotted_notes(placed)
  var right = placed.flat_map(chord => chord.heads.map(head => head.rect.right)).max() else 0

  for entry in entries.filter(entry => entry.event.sound is :rest) {
    invariant has_no_accidental(slice.symbols)

    rest = place_rest(entry, slice, font)
    slice.symbols.extend(rest.symbols)
    right = max(right, rest.symbols[0].rect.right)
    if entry.event.dots > 0 {
      // A whole rest hangs below its line.
      side: Direction = if entry.event.value is :whole { :down } else { :up }
      dotted.push(Dotted {
        position: rest.position,
        count: entry.event.dots,
        side,
        source: entry.source,
      })
    }
  }

  slice.symbols.append(dots.place(dotted, right, slice.rects(), font))
  prove has_no_accidental(slice.symbols)
  slice.symbols.append(accidentals.place(placed, slice.rects(), font))
  slice.anchors = placed.flat_map(chord => ties.anchors(chord, slice.rects(), font))
  slice
}

// A rest can't get past a beamed stem by going the same way, so it stands beside one that could
// reach it.
fn place_rest(entry: Entry, slice: Slice, font: Font) -> Rest {
  claim has_no_accidental(result.symbols)

  var obstacles = slice.rects(), its_way = List<Rect>()
  for chord in slice.beamed {
    stem = chord.open_stem(font) else panic("the chord is beamed")
    if entry.side == chord.entry.direction { its_way.push(stem) } else { obstacles.push(stem) }
  }

  var left = 0
  loop {
    rest = rests.place(entry.event.value, left, entry.side, obstacles, entry.source, font)
    stem = its_way.first_where(each => each.overlaps(rest.symbols[0].rect)) else return rest
    left = stem.right
  }
}

// A head that two voices share is dotted once.
fn dotted_notes(placed: [Chord]) -> List<Dotted> {
  var found = List<Dotted>()
  for at, chord in placed {
    entry = chord.entry
    first = if placed[..at].any(other => voices.shares_head(chord, other)) { 1 } else { 0 }
    for head in chord.heads[first..] {
      found.push(Dotted {
        position: head.position,
        count: entry.event.dots,
        side: entry.side else :up,
        source: entry.note_source(head.note),
      })
    }
  }

  found
}
