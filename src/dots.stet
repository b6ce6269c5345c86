// Places the dots of one slice. They line up after its heads, each note's in a space of its own.

import ./font { Font }
import ./geometry { Direction, Rect, clearance }
import ./layout { Source, Symbol, glyph_symbol, has_no_accidental }

// These are in hundredths of a staff space.
const before_dots = 35
const between_dots = 25

// A note or a rest, and how many dots it has, which may be none. If it's on a line, they go to its
// `side` unless the other side is clearer.
pub data Dotted { position: Int, count: Int, side: Direction, source: Source }

// `after` is the right edge of the heads and rests.
pub fn place(all: [Dotted], after: Int, obstacles: [Rect], font: Font) -> List<Symbol> {
  claim has_no_accidental(result)

  dotted = all.filter(each => each.count > 0)
  var symbols = List<Symbol>(), taken = Set<Int>()
  for each in dotted.sorted_by(each => (turn(each, all), each.side.dy * -each.position)) {
    invariant has_no_accidental(symbols)

    space = nearest_free_space(each, all, taken)
    taken.add(space)
    for count in 0..each.count {
      left =
        after + font.length(before_dots) + count * (font.width(:dot) + font.length(between_dots))
      symbols.push(glyph_symbol(:dot, left, font.y(space), each.source, font))
    }
  }

  rects = symbols.map(symbol => symbol.rect.padded(font.length(between_dots), 0))
  past_flags = clearance(rects, obstacles, :right)
  symbols.map(symbol => symbol.moved(past_flags, 0))
}

fn is_line(position: Int) -> Bool { position % 2 == 0 }

// A note that's in a space has the first claim to it. Next is one that's a third from a note with
// different dots, since a dot between those two could be either's, and so it needs its other side.
fn turn(dotted: Dotted, all: [Dotted]) -> Int {
  if not is_line(dotted.position) { return 0 }
  has_rival =
    all.any(other => other.count != dotted.count and (other.position - dotted.position).abs() == 2)
  if has_rival { 1 } else { 2 }
}

// A reader gives a dot to the note in its space, or else to one on a line beside it. So another
// note's space isn't free, even if that note has no dots.
fn nearest_free_space(dotted: Dotted, all: [Dotted], taken: Set<Int>) -> Int {
  var distance = if is_line(dotted.position) { 1 } else { 0 }
  loop {
    step = dotted.side.dy * distance
    free = [dotted.position - step, dotted.position + step].filter(
      space => not taken.has(space) and (distance == 0 or all.all(other => other.position != space))
    )
    clearest = free.min_by(
      space => all.any(other => other.count != dotted.count and (other.position - space).abs() == 1)
    )
    if clearest is some(space) { return space }

    distance += 2
  }
}
