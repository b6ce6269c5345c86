// Checks on made-up pages that what sounds together lines up, that a head only steps aside as far
// as it has to, and that no note is squeezed.

import /src/geometry { Rect, bounds }
import /src/layout { System }
import ./composer { duration, per_128th }
import ./drawn { DrawnChord, chord_groups, columns_of, drawn_chord, must_point_up }
import ./pages { is_flag, is_head, is_rest, rects }
import ./reader { Page, event_of, page_for, symbols_of, touches }

test "chords that sound together line up on every staff, and later ones are further right" (
  seed: u64,
) {
  page = page_for(seed, has_words: each(false, true))
  for system in page.systems {
    xs = columns_of(page, system)
      .entry_list()
      .sorted_by(entry => entry.key)
      .map(entry => entry.value)
    for at in 1..xs.size { expect xs[at - 1] < xs[at] }
  }
}

test "a head steps across its stem just far enough to pass its neighbors" (seed: u64) {
  page = page_for(seed)
  for system in page.systems {
    for chord in chord_groups(page, system).flat_map(group => group) {
      step = if chord.is_up { chord.root.width() } else { -chord.root.width() }
      for head in chord.heads {
        steps = (head.left - chord.root.left) / step
        expect steps >= 0 and head.left == chord.root.left + steps * step
        for nearer in 0..steps {
          expect chord.heads.any(
            other => other.left == chord.root.left + nearer * step
              and page.steps(other.top, head.top).abs() <= 1
          )
        }
      }
    }
  }
}

// A head's room reaches from the line or space above it to the one below.
fn Page.solids(self, chord: DrawnChord, system: System) -> List<Rect> {
  middle = system.staff_middles[chord.source.staff]
  rooms = chord.heads.map(head => {
    position = @steps(head.top + @space / 2, middle)
    top = middle + (-(position + 1) * @space).floor_div(2)
    Rect { ..head, top, bottom: top + @space }
  })

  rooms + chord.flags + [chord.stem_room].filter_map(room => room)
}

test "a voice steps aside only if it would run into another, and just far enough" (seed: u64) {
  page = page_for(seed)
  for system in page.systems {
    for group in chord_groups(page, system) {
      column = bounds(group.map(chord => chord.root)).left
      for chord in group {
        others = group.filter(other => other != chord).flat_map(other => page.solids(other, system))
        own = page.solids(chord, system).map(solid => solid.moved(column - chord.root.left, 0))

        // The first place that's free is the column, or else just past something.
        offsets = [0] + own.flat_map(solid => others.map(other => other.right - solid.left))
        for offset in offsets.filter(each => 0 <= each < chord.root.left - column) {
          expect own.any(solid => others.any(other => solid.moved(offset, 0).overlaps(other)))
        }
      }
    }
  }
}

test "no stem or flag runs into another voice's head, unless they share that head" (seed: u64) {
  page = page_for(seed)
  for system in page.systems {
    heads = system.symbols.filter(is_head)
    for symbol in system.symbols.filter(each => each.kind is :stem or is_flag(each)) {
      own = symbols_of(symbol.source, system).filter(is_head).map(head => head.rect)
      expect heads.all(head => own.has(head.rect) or not touches(symbol, head.rect))
    }
  }
}

test "a rest lines up too, unless it has to stand beside a beamed stem" (seed: u64) {
  page = page_for(seed)
  for system in page.systems {
    columns = columns_of(page, system)
    for source in page.events(system) {
      rest = symbols_of(source, system).first_where(is_rest) else continue
      in_its_way = page.slice(source, system)
        .filter(symbol => symbol.kind is :stem)
        .filter_map(stem => drawn_chord(page, stem.source, system))
        .filter(chord => chord.is_beamed and chord.is_up == must_point_up(page, source))
      expect rest.rect.left == columns[(source.measure, page.time(source))]
        or in_its_way.any(chord => chord.stem_room?.right == rest.rect.left)
      expect not rects(page.slice(source, system), :stem).any(stem => stem.overlaps(rest.rect))
    }
  }
}

test "no note or rest is squeezed below the room that its duration calls for" (seed: u64) {
  page = page_for(seed, has_words: each(false, true))
  for system in page.systems {
    columns = columns_of(page, system)
    for source in page.events(system) {
      start = page.time(source)
      length = duration(page.voice(source), event_of(source))
      left = columns.get((source.measure, start)) else continue
      later = columns.filter_map(
        ((measure, time), x) => if measure == source.measure and time >= start + length {
          x
        } else {
          none
        }
      )
      barlines = rects(system.symbols, :barline).map(rect => rect.left).filter(x => x > left)
      room = ((later + barlines).min() else left) - left

      // A quarter gets 2.4 spaces, and the rest go by the square root.
      expect i128(room) * room * 100 * 32 * per_128th
        >= i128(page.space) * page.space * 24 * 24 * length
    }
  }
}

test "all that starts at one time on a staff is to the left of all that starts later" (seed: u64) {
  page = page_for(seed, has_words: each(false, true))
  for system in page.systems {
    var slices = Map<(Int, Int, Int), Rect>()
    for source in page.events(system) {
      all = page.slice(source, system).map(symbol => symbol.rect)
      if all.size > 0 {
        slices[(source.staff, source.measure, page.time(source))] = bounds(all)
      }
    }

    sorted = slices.entry_list().sorted_by(entry => entry.key)
    for at in 1..sorted.size {
      if sorted[at].key.0 != sorted[at - 1].key.0 { continue }
      expect sorted[at].value.left - sorted[at - 1].value.right >= page.length(40)
    }
  }
}
