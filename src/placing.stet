// Stretches the measures of one system to fill it, and gives each column its place.

part lemmas/placing

import ./font { Font }
import ./layout { MeasurePlace, Symbol }
import ./lyrics { Lyric }
import ./measures { Prepared, closing_clef_reach }
import ./signatures { Block }
import ./spacing { ideal_length }
import ./springs { Spring, is_uncrushed, stretch }
import ./ties { Anchor, Frame }

// In hundredths of a staff space. A tie from the last system begins this far into the room that
// follows the opening signatures.
const tie_lead_in = 30

// A measure, with what doesn't stretch: the signatures before it, and the width of its barline.
pub data Slot { measure: read Prepared, signs: Block, barline: Size }

fn Slot.fixed_width(self) -> Int { @signs.width + @barline }

pub spec fn Slot.at_rest(self) -> Int { @fixed_width() + @measure.spacing.at_rest() }

// A slot on its system, with the x of each of its columns.
pub type Placed { slot: read Slot, columns: List<Int>, pub readonly place: MeasurePlace }
  claim is_uncrushed(@columns, @slot.measure.spacing.springs)

// Whether a place is for this slot's measure, and is wide enough for it and its barline.
pub spec fn Slot.fits_in(self, place: MeasurePlace) -> Bool {
  place.measure == @measure.index
    and place.right - place.left >= @measure.spacing.at_rest() + @barline
}

// Puts the slots side by side, from `left` to `right`. `is_last` is whether they end the piece.
pub fn place(slots: [Slot], left: Int, right: Int, is_last: Bool, font: Font) -> List<Placed> {
  proved require left + slots.sum(slot => slot.at_rest()) <= right
  claim result.size == slots.size
  claim every at, each in result { slots[at].fits_in(each.place) }
  claim every each in result { left <= each.place.left and each.place.right <= right }
  claim every at in 1..result.size { result[at - 1].place.right <= result[at].place.left }

  row = slots.flat_map(slot => slot.measure.spacing.springs)
  room = right - left - slots.sum(slot => slot.fixed_width())
  proof rest_is_springs(slots, slots.size)
  lengths = stretch(row, springs_length(row, room, is_last, font))

  var placed = List<Placed>(), x = left, done = 0
  for at, slot in slots {
    invariant done == slots[..at].flat_map(each => each.measure.spacing.springs).size
    invariant x == left + slots[..at].sum(each => each.fixed_width()) + lengths[..done].sum()
    invariant every k, each in placed {
      slots[k].fits_in(each.place) and left <= each.place.left and each.place.right <= x
    }

    proof springs_of(slots, at)
    count = slot.measure.spacing.springs.size
    next = slot.placed_at(x, lengths[done..done + count])
    x = next.place.right
    done += count
    placed.push(next)
  }

  placed
}

// A system fills the page, unless it's the last and would have to be pulled far out of shape.
fn springs_length(row: [Spring], room: Int, is_last: Bool, font: Font) -> Int {
  claim result <= room and (result == room or result >= row.sum(spring => spring.shortest))

  ideal = ideal_length(row, font)
  if is_last and room > 2 * ideal { ideal } else { room }
}

// Begins the slot's signatures at `x`, and gives its springs these lengths.
fn Slot.placed_at(self, x: Int, lengths: [Int]) -> Placed {
  proved require lengths.size == @measure.spacing.springs.size
  proved require every at, spring in @measure.spacing.springs { lengths[at] >= spring.shortest }
  claim @fits_in(result.place)
  claim x <= result.place.left and result.place.right == x + @fixed_width() + lengths.sum()

  columns = positions(x + @signs.width, lengths)
  right = columns[lengths.size] + @barline
  Placed {
    slot: self,
    place: MeasurePlace { measure: @measure.index, left: columns[0], right },
    columns,
  }
}

fn positions(start: Int, gaps: [Int]) -> List<Int> {
  claim result.size == gaps.size + 1 and result[0] == start
  claim every at, gap in gaps { result[at + 1] == result[at] + gap }
  claim result[gaps.size] == start + gaps.sum()

  var found = List.filled(gaps.size + 1, start)
  for at, gap in gaps { found[at + 1] = found[at] + gap }
  found
}

// Adds the measure's signatures, and all of its music that doesn't depend on another measure.
pub fn Placed.draw(self, edit symbols: List<Symbol>, font: Font) {
  for sign in @slot.signs.symbols { symbols.push(sign.moved(@signs_left(), 0)) }
  for staff in 0..@slot.measure.staves.size {
    symbols.append(@slot.measure.draw(staff, @columns, font))
  }
}

fn Placed.signs_left(self) -> Int { @place.left - @slot.signs.width }

pub fn Placed.lyrics(self) -> List<Lyric> { @slot.measure.lyrics(@columns) }

pub fn Placed.anchors(self, staff: Int) -> List<Anchor> { @slot.measure.anchors(staff, @columns) }

// A system's opening signatures have room after them for a tie, and a change has none.
pub fn Placed.tie_frame(self, staff: Int, opens_system: Bool, font: Font) -> Frame {
  barline = @place.right - @slot.barline
  Frame {
    left: @place.left + if opens_system { -font.length(tie_lead_in) } else { font.thin() },
    right: barline - closing_clef_reach(@slot.measure.staves[staff], font) - font.thin(),
    signs: @slot.signs.symbols
      .filter(sign => sign.source.staff == staff)
      .map(sign => sign.rect.moved(@signs_left(), 0)),
  }
}
