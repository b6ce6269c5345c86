// Stacks the accidentals of one slice to the left of its heads.

import ./chords { Chord }
import ./font { Font, Glyph, accidental_glyph }
import ./geometry { Rect, clearance, is_clear }
import ./layout { Source, Symbol, glyph_symbol }

// In hundredths of a staff space.
const around_accidental = 18

data Wanted { glyph: Glyph, position: Int, head_left: Int, source: Source }

// `obstacles` has all else that's in the slice.
pub fn place(chords: [Chord], obstacles: [Rect], font: Font) -> List<Symbol> {
  gap = font.length(around_accidental)
  in_turn = outermost_first(without_repeats(wanted(chords)))
  symbols = in_turn.map(each => {
    glyph_symbol(
      each.glyph,
      -gap - font.width(each.glyph),
      font.y(each.position),
      each.source,
      font,
    )
  })

  stack(symbols, in_turn.map(each => each.position), obstacles, gap)
}

fn wanted(chords: [Chord]) -> List<Wanted> {
  var found = List<Wanted>()
  for chord in chords {
    for head in chord.heads {
      if not chord.entry.accidentals.has(head.note) { continue }
      glyph = accidental_glyph(chord.entry.event.notes()[head.note].pitch.alteration)
      source = chord.entry.note_source(head.note)
      found.push(Wanted { glyph, position: head.position, head_left: head.rect.left, source })
    }
  }

  found
}

// The heads on a line share its accidental. If they differ, each has its own, so that a reader can
// pair them off.
fn without_repeats(all: [Wanted]) -> List<Wanted> {
  var kept = List<Wanted>()
  for each in all {
    is_agreed = all.all(other => other.position != each.position or other.glyph == each.glyph)
    is_repeat = kept.any(
      other => other.position == each.position and (is_agreed or other.head_left == each.head_left)
    )
    if not is_repeat { kept.push(each) }
  }

  kept
}

// The engraver's order is highest, lowest, next highest and so on. Those on the same line go right
// to left, so that they end up in the order of their heads.
fn outermost_first(all: [Wanted]) -> List<Wanted> {
  rows = all
    .sorted_by(each => (-each.position, -each.head_left))
    .chunks_by(each => each.position)
    .map(row => copy row)
  List
    .filled_by(rows.size, turn => if turn % 2 == 0 { turn / 2 } else { rows.size - 1 - turn / 2 })
    .flat_map(row => rows[row])
}

// Slides each symbol left, in turn, into the first place where it has `gap` on both sides.
// `lines` has the line or space of each.
fn stack(symbols: [Symbol], lines: [Int], obstacles: [Rect], gap: Size) -> List<Symbol> {
  require lines.size == symbols.size

  // None is lost, or leaves its line.
  claim result.size == symbols.size
  claim every at, symbol in symbols { is_moved_left(result[at], symbol) }

  // None collides with a note, or with another.
  claim every placed in result {
    every obstacle in obstacles { is_clear(placed.rect, 0, 0, obstacle) }
  }

  claim every a in 0..result.size {
    every b in 0..a { is_clear(result[a].rect, 0, 0, result[b].rect) }
  }

  // One that follows another on its line goes beyond it, even if it would fit nearer.
  claim every at in 1..result.size {
    if lines[at] == lines[at - 1] { result[at].rect.right <= result[at - 1].rect.left }
  }

  var stacked = List<Symbol>(), taken = copy obstacles
  for at, symbol in symbols {
    invariant taken == obstacles + stacked.map(each => each.rect)

    follows = at > 0 and lines[at] == lines[at - 1]
    head_start = if follows { max(symbol.rect.right - stacked[at - 1].rect.left, 0) } else { 0 }
    start = symbol.moved(-head_start, 0)
    placed = start.moved(-clearance([start.rect.padded(gap, 0)], taken, :left), 0)
    stacked.push(placed)
    taken.push(placed.rect)
  }

  stacked
}

spec fn is_moved_left(after: Symbol, before: Symbol) -> Bool {
  after.kind == before.kind
    and after.source == before.source
    and after.rect.top == before.rect.top
    and after.rect.bottom == before.rect.bottom
    and after.rect.left <= before.rect.left
    and after.rect.right - after.rect.left == before.rect.right - before.rect.left
}
