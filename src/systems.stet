// Breaks a score into systems, and draws each one.

part lemmas/systems

import ./breaks { MeasureWidths, Width }
import ./connectors { Trail }
import ./font { Font }
import ./layout { Layout, Symbol, System }
import ./lyrics
import ./measures { Prepared, prepare }
import ./music { Measure, StaffGroup }
import ./phrases { Count, count_off }
import ./pickups
import ./placing { Placed, Slot }
import ./signatures
import ./spacing { ideal_length }
import ./springs { shortest_length }
import ./staves
import ./ties

// The width of the narrowest page that a measure fits on, with its signatures and no other measure.
pub spec fn width_alone(music: [Measure], at: Int, font: Font) -> Int {
  alone = widths(prepare(music, at, font), music, font)
  alone.leading.shortest + alone.courtesy
}

// The width of a measure with every spring at its shortest, up to the far side of its barline.
pub spec fn width_at_rest(music: [Measure], at: Int, font: Font) -> Int {
  prepare(music, at, font).spacing.at_rest() + staves.barline_width(music[at].barline, font)
}

// Whether a system's measures are side by side within its width, and each has its width at rest.
pub spec fn has_room(system: System, music: [Measure], font: Font) -> Bool {
  every at, place in system.measures {
    place.left >= (if at == 0 { 0 } else { system.measures[at - 1].right })
      and place.right <= system.width
      and place.right - place.left >= width_at_rest(music, place.measure, font)
  }
}

pub spec fn measure_order(systems: [System]) -> [Int] {
  systems.flat_map(system => system.measures.map(place => place.measure))
}

pub fn lay_out(
  groups: [StaffGroup],
  music: [Measure],
  font: Font,
  page_width: Int,
  count: Count?,
) -> Layout {
  claim succeeds == every at in 0..music.size { width_alone(music, at, font) <= page_width }
  claim if fails narrow {
    narrow.names_widest(music.size, at => width_alone(music, at, font))
  }

  claim if succeeds { measure_order(result.systems) == range_list(0, music.size) }
  claim if succeeds {
    every system in result.systems { system.width <= page_width and has_room(system, music, font) }
  }

  prepared = List.filled_by(music.size, index => prepare(music, index, font))
  all_widths = prepared.map(measure => widths(measure, music, font))
  prove every at in 0..music.size {
    breaks.needed(all_widths, at, at + 1) == width_alone(music, at, font)
  }

  runs = match count {
    some(asked) =>
      breaks.by_phrase(all_widths, count_off(music, asked), pickups.groups(music), page_width)
    none => breaks.choose(all_widths, page_width)
  }

  prove every run in runs { breaks.fits(all_widths, run.first, run.end, page_width) }

  var systems = List<System>(), open_trails = List<Trail>()
  for at, run in runs {
    // The systems so far have every measure before this run.
    invariant measure_order(systems) == range_list(0, if at == 0 { 0 } else { runs[at - 1].end })

    prove run.first < run.end <= music.size
    next = system(prepared[run.first..run.end], groups, music, font, page_width, edit open_trails)
    proof order_goes_on(systems, next, run.first, run.end)
    systems.push(next)
  }

  Layout { systems }
}

fn widths(measure: Prepared, music: [Measure], font: Font) -> MeasureWidths {
  at = measure.index
  row = measure.spacing.springs
  barline = staves.barline_width(music[at].barline, font)
  body = Width {
    shortest: shortest_length(row) + barline,
    ideal: ideal_length(row, font) + barline,
  }

  MeasureWidths {
    leading: body.plus(staves.indent(font) + signatures.opening(music, at, font).width),
    following: body.plus(signatures.change(music, at, font).width),
    courtesy: signatures.courtesy(music, at, font).width,
  }
}

// Places and draws the measures of one system. `open_trails` has the hyphens and extenders that
// come in from the last system, and is left with those that go on to the next.
fn system(
  run: [Prepared],
  groups: [StaffGroup],
  music: [Measure],
  font: Font,
  page_width: Int,
  edit open_trails: List<Trail>,
) -> System {
  // The measures were chosen to share a system by their widths.
  proved require every measure in run { widths(measure, music, font) returns _ }
  proved require breaks.fits(run_widths(run, music, font), 0, run.size, page_width)
  claim result.width <= page_width
  claim result.measures.size == run.size
  claim every at, place in result.measures { place.measure == run[at].index }
  claim every at, place in result.measures {
    place.right - place.left
      >= run[at].spacing.at_rest() + staves.barline_width(music[run[at].index].barline, font)
  }

  claim every place in result.measures { 0 <= place.left and place.right <= result.width }
  claim every at in 1..run.size { result.measures[at - 1].right <= result.measures[at].left }

  last = run[run.size - 1].index
  courtesy = signatures.courtesy(music, last, font)
  slots = slots_of(run, music, font)
  right = page_width - courtesy.width
  placed = placing.place(slots, staves.indent(font), right, last == music.size - 1, font)
  places = placed.map(measure => measure.place)
  end = places[places.size - 1].right

  var symbols = List<Symbol>()
  for measure in placed { measure.draw(edit symbols, font) }
  for staff in 0..run[0].staves.size { symbols.append(staff_ties(placed, staff, font)) }
  symbols.append(courtesy.symbols.map(symbol => symbol.moved(end, 0)))
  symbols.append(words(placed, edit open_trails, symbols, groups, music, font))
  staves.stack(symbols, places, end + courtesy.width, groups, music, font)
}

spec fn run_widths(run: [Prepared], music: [Measure], font: Font) -> [MeasureWidths] {
  run.map(measure => widths(measure, music, font))
}

// The first measure has the system's opening signatures, and each other has what's new in it.
fn slots_of(run: [Prepared], music: [Measure], font: Font) -> List<Slot> {
  spec all = run_widths(run, music, font)

  proved require run.size > 0 and every measure in run { widths(measure, music, font) returns _ }
  claim result.size == run.size
  claim every at, slot in result {
    slot.measure.index == run[at].index
      and slot.measure.spacing.at_rest() == run[at].spacing.at_rest()
      and slot.barline == staves.barline_width(music[run[at].index].barline, font)
  }

  // They need just the width that the line breaks allowed for.
  claim staves.indent(font) + result.sum(slot => slot.at_rest())
    == all[0].leading.shortest + all[1..].sum(measure => measure.following.shortest)

  slots = List.filled_by(run.size, at => {
    index = run[at].index
    Slot {
      measure: run[at],
      signs: if at == 0 {
        signatures.opening(music, index, font)
      } else {
        signatures.change(music, index, font)
      },
      barline: staves.barline_width(music[index].barline, font),
    }
  })

  proof spends_its_widths(all, slots, staves.indent(font), run.size)
  slots
}

fn staff_ties(placed: [Placed], staff: Int, font: Font) -> List<Symbol> {
  anchors = placed.flat_map(measure => measure.anchors(staff))
  if anchors.is_empty() { return [] }

  frames = List.filled_by(placed.size, at => placed[at].tie_frame(staff, at == 0, font))
  ties.draw(anchors, placed[0].place.measure, frames, font)
}

// Draws a system's syllables, hyphens and extenders, clear of its `others`.
fn words(
  placed: [Placed],
  edit open_trails: List<Trail>,
  others: [Symbol],
  groups: [StaffGroup],
  music: [Measure],
  font: Font,
) -> List<Symbol> {
  sung = placed.flat_map(measure => measure.lyrics())
  places = placed.map(measure => measure.place)
  unstacked = sung.map(lyric => lyric.symbol(font))
    + connectors.draw(sung, edit open_trails, others, places, groups, music, font)
  lyrics.stack(unstacked, others, music, font)
}
