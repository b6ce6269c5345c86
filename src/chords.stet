// Draws one voice's chord: its heads, ledger lines, stem and flags.

import ./font { Font, Glyph }
import ./geometry { Rect, bounds }
import ./layout { Source, Symbol, glyph_symbol, has_no_accidental }
import ./music { NoteValue }
import ./timeline { Entry }

// These are in hundredths of a staff space.
const stem_length = 350
const flag_distance = 75
pub const ledger_overhang = 30
const beside_stem = 20

// `note` is the head's index in its event.
pub data Head { note: Int, position: Int, rect: Rect }

pub data Chord {
  entry: Entry,
  // In order toward the stem's tip. The first always lines up with the chord's column.
  heads: List<Head>,
  symbols: List<Symbol>,
  // What another voice has to keep out of, beginning with the room of each head.
  solids: List<Rect>,
}

pub fn Chord.moved(self, dx: Int) -> Chord {
  Chord {
    entry: @entry,
    heads: @heads.map(head => Head { ..head, rect: head.rect.moved(dx, 0) }),
    symbols: @symbols.map(symbol => symbol.moved(dx, 0)),
    solids: @solids.map(rect => rect.moved(dx, 0)),
  }
}

pub table head_glyph(value: NoteValue) -> Glyph {
  :breve => :breve_head
  :whole => :whole_head
  :half  => :half_head
  else   => :black_head
}

pub fn build(entry: Entry, font: Font) -> Chord {
  claim has_no_accidental(result.symbols)

  glyph = head_glyph(entry.event.value)
  heads = place_heads(entry, font)
  var chord = Chord {
    entry,
    heads,
    symbols: heads.map(head => Symbol {
      kind: :glyph(glyph),
      rect: head.rect,
      source: entry.note_source(head.note),
    }),
    solids: heads.map(head => room(head, font)),
  }

  chord.add_ledger_lines(font)
  if chord.open_stem(font) is some(stem) {
    chord.solids.push(stem)
  } else if entry.event.value.has_stem {
    chord.add_stem(font)
  }

  chord
}

// A head's room is one space high, so that thirds stack even in a font whose heads are taller.
fn room(head: Head, font: Font) -> Rect {
  Rect { ..head.rect, top: font.y(head.position + 1), bottom: font.y(head.position - 1) }
}

// A head that has to step aside crosses the stem.
fn place_heads(entry: Entry, font: Font) -> List<Head> {
  glyph = head_glyph(entry.event.value)
  notes = entry.event.notes()
  outward = -entry.direction.dy
  order = List
    .filled_by(notes.size, note => note)
    .sorted_by(note => outward * entry.position(notes[note]))
  positions = order.map(note => entry.position(notes[note]))
  var heads = List<Head>()
  for at, lane in lanes(positions) {
    rect = font.rect(glyph, outward * lane * font.width(glyph), font.y(positions[at]))
    heads.push(Head { note: order[at], position: positions[at], rect })
  }

  heads
}

// Heads a second or a unison apart would overlap, one above the other.
fn are_neighbors(a: Int, b: Int) -> Bool { -1 <= a - b <= 1 }

// Gives each head the first lane in which it has no neighbor. Lane 0 is the chord's column.
fn lanes(positions: [Int]) -> List<Int> {
  claim result.size == positions.size

  // No head hides another.
  claim every a in 0..positions.size {
    every b in 0..a {
      if result[a] == result[b] { (positions[a] - positions[b]).abs() >= 2 }
    }
  }

  // A head only steps aside for a neighbor that's in the column.
  claim every a in 0..positions.size {
    result[a] == 0 or any b in 0..a { result[b] == 0 and (positions[a] - positions[b]).abs() <= 1 }
  }

  var found = List<Int>()
  for position in positions {
    found.push(free_lane(position, positions[..found.size], found))
  }

  found
}

fn free_lane(position: Int, earlier: [Int], their_lanes: [Int]) -> Int {
  require earlier.size == their_lanes.size
  claim every at, other in earlier {
    if their_lanes[at] == result { (position - other).abs() >= 2 }
  }

  claim result == 0
    or any at, other in earlier { their_lanes[at] == 0 and (position - other).abs() <= 1 }

  var lane = 0
  while has_neighbor(position, lane, earlier, their_lanes) { lane += 1 }
  lane
}

fn has_neighbor(position: Int, lane: Int, earlier: [Int], their_lanes: [Int]) -> Bool {
  for at, other in earlier {
    if their_lanes[at] == lane and are_neighbors(position, other) { return true }
  }

  false
}

fn Chord.add_ledger_lines(edit self, font: Font) {
  for side in [1, -1] {
    var line = 6
    loop {
      beyond = @heads.filter(head => side * head.position >= line).map(head => head.rect)
      if beyond.is_empty() { break }
      @symbols.push(ledger_line(bounds(beyond), side * line, @entry.source, font))
      line += 2
    }
  }
}

pub fn ledger_line(under: Rect, position: Int, source: Source, font: Font) -> Symbol {
  rect =
    font.line(under.left, under.right, font.y(position)).padded(font.length(ledger_overhang), 0)
  Symbol { kind: :ledger_line, rect, source }
}

// The stem, from the head at its far end to the height `tip`.
pub fn Chord.stem(self, tip: Int, font: Font) -> Rect {
  root = @heads[0]
  y = font.y(root.position)
  match @entry.direction {
    :up => Rect { left: root.rect.right - font.thin(), top: tip, right: root.rect.right, bottom: y }
    :down => Rect { left: root.rect.left, top: y, right: root.rect.left + font.thin(), bottom: tip }
  }
}

// A beamed stem is drawn later, with its beam. Until then it has the room that it could need.
pub fn Chord.open_stem(self, font: Font) -> Rect? {
  if @entry.beam is none { return none }
  @stem(@entry.direction.dy * @entry.reach, font).padded(font.length(beside_stem), 0)
}

// The height of the head that's nearest to the stem's tip.
pub fn Chord.outer_y(self, font: Font) -> Int { font.y(@heads[@heads.size - 1].position) }

fn Chord.add_stem(edit self, font: Font) {
  dy = @entry.direction.dy
  flags = @entry.event.value.flags
  flag: Glyph = if @entry.direction is :up { :up_flag } else { :down_flag }

  // A stem is long enough for its flags to clear the heads, and reaches at least the middle line.
  var length = font.length(stem_length)
  if flags > 0 {
    ink = font.rect(flag, 0, 0)
    hang = max(ink.bottom, -ink.top) + (flags - 1) * font.length(flag_distance)
    length = max(length, hang + font.length(60))
  }

  tip = dy * max(dy * @outer_y(font) + length, 0)
  stem = @stem(tip, font)
  @symbols.push(Symbol { kind: :stem, rect: stem, source: @entry.source })
  @solids.push(stem.padded(font.length(beside_stem), 0))
  for count in 0..flags {
    y = tip - dy * count * font.length(flag_distance)
    symbol = glyph_symbol(flag, stem.left, y, @entry.source, font)
    @symbols.push(symbol)
    @solids.push(symbol.rect)
  }
}
