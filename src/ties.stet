// Finds which notes are tied together, and draws the ties once a system's notes have their places.

import ./chords { Chord, Head }
import ./font { Font }
import ./geometry { Direction, Rect, bounds }
import ./layout { Source, Symbol }
import ./music { Measure, Note }
import ./sequence { next_event, notes_of, previous_event }

// In hundredths of a staff space. Each end of a tie gets this much room beside its slice.
pub const tie_room = 90
const beside_head = 12

// How far a tie's ends are from the middle of their heads, and how much further it bends.
const end_offset = 20
const least_bend = 35
const most_bend = 70

// What ties a note to its neighbors in time.
pub data Links {
  // Whether it continues an earlier note.
  is_held: Bool,
  // The note that continues it.
  next: Source?,
}

// `event` is the note's event in the score.
pub fn links(music: [Measure], event: Source, note: Note) -> Links {
  Links {
    is_held: previous_event(music, event) is some(before)
      and notes_of(music, before).any(each => each.is_tied and each.pitch == note.pitch)
      and next_event(music, before) == event,
    next: if note.is_tied { continuation(music, event, note) } else { none },
  }
}

fn continuation(music: [Measure], event: Source, note: Note) -> Source? {
  after = try next_event(music, event)
  Source { ..after, note: try notes_of(music, after).find_where(each => each.pitch == note.pitch) }
}

// A note that has a tie.
pub data Anchor {
  source: Source,
  is_tied: Bool,
  links: Links,
  bends: Direction,
  y: Int,
  // Where a tie that arrives ends. Which way that one bends is up to the note that it left.
  left_above: Int,
  left_below: Int,
  // Where a tie that leaves begins.
  right: Int,
}

pub fn Anchor.moved(self, dx: Int) -> Anchor {
  Anchor { ..self, left_above: @left_above + dx, left_below: @left_below + dx, right: @right + dx }
}

fn Anchor.left(self, bends: Direction) -> Int {
  if bends is :up { @left_above } else { @left_below }
}

// A tie stops short of whatever is in its way in `slice`, such as a dot or an accidental.
pub fn anchors(chord: Chord, slice: [Rect], font: Font) -> List<Anchor> {
  var found = List<Anchor>()
  for rank, head in chord.heads {
    is_tied = chord.entry.event.notes()[head.note].is_tied
    note_links = chord.entry.links[head.note]
    if not is_tied and not note_links.is_held { continue }

    bends = bend(chord, rank)
    found.push(Anchor {
      source: chord.entry.note_source(head.note),
      is_tied,
      links: note_links,
      bends,
      y: font.y(head.position),
      left_above: in_the_way(head, :up, slice, font).left,
      left_below: in_the_way(head, :down, slice, font).left,
      right: in_the_way(head, bends, slice, font).right,
    })
  }

  found
}

// The room around all that's level with a head, or with any part of a tie's arc from it.
fn in_the_way(head: Head, bends: Direction, slice: [Rect], font: Font) -> Rect {
  crown = font.y(head.position) + bends.dy * (font.length(end_offset) + font.length(most_bend))
  top = min(head.rect.top, crown)
  bottom = max(head.rect.bottom, crown)
  bounds(slice.filter(rect => rect.top < bottom and top < rect.bottom))
    .padded(font.length(beside_head), 0)
}

// Ties bend away from another voice, or else away from the middle of their chord, or from its stem.
fn bend(chord: Chord, rank: Int) -> Direction {
  if chord.entry.side is some(side) { return side }
  stem = chord.entry.direction
  if 2 * rank >= chord.heads.size { stem } else if stem is :up { :down } else { :up }
}

// One staff of a measure, as its ties see it. A piece of tie comes in at `left`, or goes out at
// `right`. `signs` are the signatures that stand just before it.
pub data Frame { left: Int, right: Int, signs: List<Rect> }

fn Frame.is_touched_by(self, tie: Symbol) -> Bool {
  @signs.any(sign => sign.padded(1, 1).overlaps(tie.rect))
}

// Draws the ties of one staff in one system, given a frame for each of its measures. A tie is in
// two pieces at a line break, and where it would touch a signature.
pub fn draw(all: [Anchor], first_measure: Int, frames: [Frame], font: Font) -> List<Symbol> {
  by_source = Map.of(all, anchor => (anchor.source, anchor))
  stub = font.length(tie_room) - font.length(beside_head)
  var symbols = List<Symbol>(), reached = Set<Source>(), parted = Set<Source>()
  for anchor in all {
    frame = frames[anchor.source.measure - first_measure]
    if anchor.links.is_held and not reached.has(anchor.source) {
      opens_system = anchor.source.measure == first_measure and anchor.source.event == 0
      arrival = anchor.left(anchor.bends)
      short = tie(anchor, arrival - stub, arrival, font)
      comes_in = opens_system or parted.has(anchor.source) or frame.is_touched_by(short)
      symbols.push(if comes_in { tie(anchor, frame.left, arrival, font) } else { short })
    }

    if not anchor.is_tied { continue }

    // A tie is just a stub if it has no note to go to, or a change of clef has moved that note.
    var end = anchor.right + stub
    if anchor.links.next is some(next) {
      match by_source.get(next) {
        none => end = frame.right
        some(target) if target.y == anchor.y => {
          whole = tie(anchor, anchor.right, target.left(anchor.bends), font)
          if frames[next.measure - first_measure].is_touched_by(whole) {
            end = frame.right
            parted.add(next)
          } else {
            end = whole.rect.right
            reached.add(next)
          }
        }
        some(_) => {}
      }
    }

    symbols.push(tie(anchor, anchor.right, end, font))
  }

  symbols
}

// A longer tie bends further.
fn tie(anchor: Anchor, left: Int, right: Int, font: Font) -> Symbol {
  ends = anchor.y + anchor.bends.dy * font.length(end_offset)
  crown = ends
    + anchor.bends.dy * ((right - left) / 6).clamp(font.length(least_bend), font.length(most_bend))
  rect = Rect { left, top: min(ends, crown), right, bottom: max(ends, crown) }
  Symbol { kind: :tie(anchor.bends), rect, source: anchor.source }
}
