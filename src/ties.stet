// Finds which notes are tied together, and draws the ties once a system's notes have their places.

import ./chords { Chord, Head }
import ./font { Font }
import ./geometry { Direction, Rect, bounds }
import ./layout { Source, Symbol }
import ./music { Measure, Note }
import ./sequence { next_event, notes_of, previous_event }

// In hundredths of a staff space. Each end of a tie gets this much room beside its slice.
pub const tie_room = 90
const beside_head = 12

// How far a tie's ends are from the middle of their heads, and how much further it bends.
const end_offset = 20
const least_bend = 35
const most_bend = 70

// What ties a note to its neighbors in time.
pub data Links {
  // Whether it continues an earlier note.
  is_held: Bool,
  // The note that continues it.
  next: Source?,
}

// `event` is the note's event in the score.
pub fn links(music: [Measure], event: Source, note: Note) -> Links {
  Links {
    is_held: previous_event(music, event) is some(before)
      and notes_of(music, before).any(each => each.is_tied and each.pitch == note.pitch)
      and next_event(music, before) == event,
    next: if note.is_tied { continuation(music, event, note) } else { none },
  }
}

fn continuation(music: [Measure], event: Source, note: Note) -> Source? {
  after = try next_event(music, event)
  Source { ..after, note: try notes_of(music, after).find_where(each => each.pitch == note.pitch) }
}

// A note that has a tie.
pub data Anchor {
  source: Source,
  is_tied: Bool,
  links: Links,
  bends: Direction,
  y: Int,
  // Where a tie that arrives ends. Which way that one bends is up to the note that it left.
  left_above: Int,
  left_below: Int,
  // Where a tie that leaves begins.
  right: Int,
}

pub fn Anchor.moved(self, dx: Int) -> Anchor {
  Anchor { ..self, left_above: @left_above + dx, left_below: @left_below + dx, right: @right + dx }
}

fn Anchor.left(self, bends: Direction) -> Int {
  if bends is :up { @left_above } else { @left_below }
}

// A tie stops short of whatever is in its way in `slice`, such as a dot or an accidental.
pub fn anchors(chord: Chord, slice: [Rect], font: Font) -> List<Anchor> {
  var found = List<Anchor>()
  for rank, head in chord.heads {
    is_tied = chord.entry.event.notes()[head.note].is_tied
    note_links = chord.entry.links[head.note]
    if not is_tied and not note_links.is_held { continue }

    bends = bend(chord, rank)
    found.push(Anchor {
      source: chord.entry.note_source(head.note),
      is_tied,
      links: note_links,
      bends,
      y: font.y(head.position),
      left_above: in_the_way(head, :up, slice, font).left,
      left_below: in_the_way(head, :down, slice, font).left,
      right: in_the_way(head, bends, slice, font).right,
    })
  }

  found
}

// The room around all that's level with a head, or with any part of a tie's arc from it.
fn in_the_way(head: Head, bends: Direction, slice: [Rect], font: Font) -> Rect {
  crown = font.y(head.position) + bends.dy * (font.length(end_offset) + font.length(most_bend))
  top = min(head.rect.top, crown)
  bottom = max(head.rect.bottom, crown)
  bounds(slice.filter(rect => rect.top < bottom and top < rect.bottom))
    .padded(font.length(beside_head), 0)
}

// Ties bend away from another voice, or else away from the middle of their chord, or from its stem.
fn bend(chord: Chord, rank: Int) -> Direction {
  if chord.entry.side is some(side) { return side }
  stem = chord.entry.direction
  if 2 * rank >= chord.heads.size { stem } else if stem is :up { :down } else { :up }
}

// One staff of a measure, as its ties see it. A piece of tie comes in at `left`, or goes out at
// `right`. `signs` are the signatures that stand just before it.
pub data Frame { left: Int, right: Int, signs: List<Rect> }

fn Frame.is_touched_by(self, tie: Symbol) -> Bool {
  @signs.any(sign => sign.padded(1, 1).overlaps(tie.rect))
}

// How a tie gets from one note to the next.
type Course =
  // One arc, which ends at this x.
  | whole(Int)
  // One piece goes out to the end of its frame, and another comes in from the start of the next.
  | two_pieces
  // Each note has just a short piece beside it.
  | stub

// One staff of a system, as its ties see it.
data Staff {
  anchors: [Anchor],
  index_of: Map<Source, Int>,
  first_measure: Int,
  frames: [Frame],
  font: read Font,
}

// Draws the ties of one staff in one system, given a frame for each of its measures.
pub fn draw(all: [Anchor], first_measure: Int, frames: [Frame], font: Font) -> List<Symbol> {
  var index_of = Map<Source, Int>()
  for at, anchor in all { index_of[anchor.source] = at }
  staff = Staff { anchors: all, index_of, first_measure, frames, font }
  leaving = all.map(anchor => staff.course_from(anchor))
  arriving = staff.by_next_note(leaving)

  var symbols = List<Symbol>()
  for at, anchor in all {
    if anchor.links.is_held {
      course = arriving[at] else staff.course_from_elsewhere(anchor)
      if staff.arriving_piece(anchor, course) is some(piece) { symbols.push(piece) }
    }

    if leaving[at] is some(course) { symbols.push(staff.leaving_piece(anchor, course)) }
  }

  symbols
}

// The course of the tie that leaves a note, or none if the note isn't tied.
fn Staff.course_from(self, anchor: Anchor) -> Course? {
  if not anchor.is_tied { return none }

  // It may have no note to go to, or that note may be on the next system.
  next = anchor.links.next else return :stub
  target = @anchors[@index_of.get(next) else return :two_pieces]

  // A change of clef has moved the note.
  if target.y != anchor.y { return :stub }

  end = target.left(anchor.bends)
  is_parted = @frame(target).is_touched_by(tie(anchor, anchor.right, end, @font))
  if is_parted { :two_pieces } else { :whole(end) }
}

// The course into a held note that no tie on this system leads to. Its tie left the last system,
// or else its chord has the pitch twice, and the tie went to the other note.
fn Staff.course_from_elsewhere(self, anchor: Anchor) -> Course {
  opens_system = anchor.source.measure == @first_measure and anchor.source.event == 0
  if opens_system { :two_pieces } else { :stub }
}

// Moves each course to the index of the note that it leads to. A chord that has a pitch twice sends
// two ties to one note, and if either is whole, that note needs no piece of its own.
fn Staff.by_next_note(self, leaving: [Course?]) -> List<Course?> {
  var found = List<Course?>.filled(@anchors.size, none)
  for at, anchor in @anchors {
    next = anchor.links.next else continue
    target = @index_of.get(next) else continue
    if found[target] is not some(:whole(_)) { found[target] = leaving[at] }
  }

  found
}

fn Staff.leaving_piece(self, anchor: Anchor, course: Course) -> Symbol {
  end = match course {
    :whole(arrival) => arrival
    :two_pieces => @frame(anchor).right
    :stub => anchor.right + stub_length(@font)
  }

  tie(anchor, anchor.right, end, @font)
}

// A whole tie has none, since it's drawn from the note that it leaves.
fn Staff.arriving_piece(self, anchor: Anchor, course: Course) -> Symbol? {
  end = anchor.left(anchor.bends)
  frame = @frame(anchor)
  match course {
    :whole(_) => none
    :two_pieces => tie(anchor, frame.left, end, @font)
    :stub => {
      // It's cut short if it would touch a signature.
      stub = tie(anchor, end - stub_length(@font), end, @font)
      if frame.is_touched_by(stub) { tie(anchor, frame.left, end, @font) } else { stub }
    }
  }
}

fn Staff.frame(self, anchor: Anchor) -> read Frame {
  @frames[anchor.source.measure - @first_measure]
}

fn stub_length(font: Font) -> Int { font.length(tie_room) - font.length(beside_head) }

// A longer tie bends further.
fn tie(anchor: Anchor, left: Int, right: Int, font: Font) -> Symbol {
  ends = anchor.y + anchor.bends.dy * font.length(end_offset)
  crown = ends
    + anchor.bends.dy * ((right - left) / 6).clamp(font.length(least_bend), font.length(most_bend))
  rect = Rect { left, top: min(ends, crown), right, bottom: max(ends, crown) }
  Symbol { kind: :tie(anchor.bends), rect, source: anchor.source }
}
