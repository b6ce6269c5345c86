// Breaks a score into systems, and stretches each to the page's width.

part lemmas/systems

import ./breaks { MeasureWidths, Width }
import ./connectors { Trail }
import ./font { Font }
import ./layout { Layout, MeasurePlace, Symbol, System }
import ./lyrics { Lyric }
import ./measures { Prepared, closing_clef_reach, prepare }
import ./music { Measure, StaffGroup }
import ./phrases { Count, count_off, owners }
import ./signatures { Block }
import ./spacing { ideal_length }
import ./springs { Spring, is_uncrushed, rods_hold, shortest_length, stretch }
import ./staves
import ./ties { Frame }

// The width of the narrowest page that a measure fits on, with its signatures and no other measure.
pub spec fn width_alone(music: [Measure], at: Int, font: Font) -> Int {
  alone = widths(prepare(music, at, font), music, font)
  alone.leading.shortest + alone.courtesy
}

// The width of a measure with every spring at its shortest, up to the far side of its barline.
pub spec fn width_at_rest(music: [Measure], at: Int, font: Font) -> Int {
  prepare(music, at, font).spacing.at_rest() + staves.barline_width(music[at].barline, font)
}

// Whether a system's measures are side by side within its width, and each has its width at rest.
pub spec fn has_room(system: System, music: [Measure], font: Font) -> Bool {
  every at, place in system.measures {
    place.left >= (if at == 0 { 0 } else { system.measures[at - 1].right })
      and place.right <= system.width
      and place.right - place.left >= width_at_rest(music, place.measure, font)
  }
}

pub spec fn measure_order(systems: [System]) -> [Int] {
  systems.flat_map(system => system.measures.map(place => place.measure))
}

pub fn lay_out(
  groups: [StaffGroup],
  music: [Measure],
  font: Font,
  page_width: Int,
  count: Count?,
) -> Layout {
  claim succeeds == every at in 0..music.size { width_alone(music, at, font) <= page_width }
  claim if fails narrow {
    0 <= narrow.measure < music.size
      and narrow.needed == width_alone(music, narrow.measure, font)
      and every at in 0..music.size { width_alone(music, at, font) <= narrow.needed }
  }

  claim if succeeds { measure_order(result.systems) == range_list(0, music.size) }
  claim if succeeds {
    every system in result.systems { system.width <= page_width and has_room(system, music, font) }
  }

  prepared = List.filled_by(music.size, index => prepare(music, index, font))
  all_widths = prepared.map(measure => widths(measure, music, font))
  prove every at in 0..music.size {
    breaks.needed(all_widths, at, at + 1) == width_alone(music, at, font)
  }

  runs = match count {
    some(asked) => breaks.by_phrase(all_widths, count_off(music, asked), owners(music), page_width)
    none => breaks.choose(all_widths, page_width)
  }

  prove every run in runs { breaks.fits(all_widths, run.first, run.end, page_width) }

  var systems = List<System>(), open_trails = List<Trail>()
  for at, run in runs {
    // The systems so far have every measure before this run.
    invariant measure_order(systems) == range_list(0, if at == 0 { 0 } else { runs[at - 1].end })

    prove run.first < run.end <= music.size
    next = system(prepared[run.first..run.end], groups, music, font, page_width, edit open_trails)
    proof order_goes_on(systems, next, run.first, run.end)
    systems.push(next)
  }

  Layout { systems }
}

fn widths(measure: Prepared, music: [Measure], font: Font) -> MeasureWidths {
  at = measure.index
  row = measure.spacing.springs
  barline = staves.barline_width(music[at].barline, font)
  body = Width {
    shortest: shortest_length(row) + barline,
    ideal: ideal_length(row, font) + barline,
  }

  MeasureWidths {
    leading: body.plus(staves.indent(font) + signatures.opening(music, at, font).width),
    following: body.plus(signatures.change(music, at, font).width),
    courtesy: signatures.courtesy(music, at, font).width,
  }
}

fn system(
  run: [Prepared],
  groups: [StaffGroup],
  music: [Measure],
  font: Font,
  page_width: Int,
  edit open_trails: List<Trail>,
) -> System {
  spec run_widths = run.map(measure => widths(measure, music, font))

  // The measures were chosen to share a system by these widths.
  proved require every measure in run { widths(measure, music, font) returns _ }
  proved require breaks.fits(run_widths, 0, run.size, page_width)
  claim result.width <= page_width
  claim result.measures.size == run.size
  claim every at, place in result.measures { place.measure == run[at].index }
  claim every at, place in result.measures {
    place.right - place.left
      >= run[at].spacing.at_rest() + staves.barline_width(music[run[at].index].barline, font)
  }

  claim every place in result.measures { 0 <= place.left and place.right <= result.width }
  claim every at in 1..run.size { result.measures[at - 1].right <= result.measures[at].left }

  last = run[run.size - 1].index
  blocks = List.filled_by(run.size, at => {
    if at == 0 {
      signatures.opening(music, run[at].index, font)
    } else {
      signatures.change(music, run[at].index, font)
    }
  })

  barlines = run.map(measure => staves.barline_width(music[measure.index].barline, font))
  courtesy = signatures.courtesy(music, last, font)
  fixed = staves.indent(font) + blocks.sum(block => block.width) + barlines.sum() + courtesy.width
  row = run.flat_map(measure => measure.spacing.springs)

  // Those widths are what's spent here, so what's left is enough for the springs.
  prove run_widths[0].leading.shortest
    == staves.indent(font) + blocks[0].width + barlines[0] + run[0].spacing.at_rest()
  prove every at in 1..run.size {
    run_widths[at].following.shortest == blocks[at].width + barlines[at] + run[at].spacing.at_rest()
  }

  proof spends_its_widths(run, run_widths, blocks, barlines, staves.indent(font), run.size)
  lengths = stretch(row, springs_length(row, page_width - fixed, last == music.size - 1, font))

  var symbols = List<Symbol>(), places = List<MeasurePlace>(), run_columns = List<List<Int>>()
  var x = staves.indent(font), springs_done = 0
  for at, measure in run {
    invariant springs_done == run[..at].flat_map(each => each.spacing.springs).size
    invariant x
      == staves.indent(font)
        + blocks[..at].sum(block => block.width)
        + barlines[..at].sum()
        + lengths[..springs_done].sum()
    invariant every k, place in places {
      place.measure == run[k].index and 0 <= place.left and place.right <= x
    }

    invariant every k, place in places {
      place.right - place.left >= run[k].spacing.at_rest() + barlines[k]
    }

    symbols.append(blocks[at].symbols.map(symbol => symbol.moved(x, 0)))
    count = measure.spacing.springs.size
    proof springs_of(run, at)
    columns = positions(x + blocks[at].width, lengths[springs_done..springs_done + count])
    proof rods_hold(columns, measure.spacing.springs, 0, count)
    springs_done += count
    for staff in 0..measure.staves.size { symbols.append(measure.draw(staff, columns, font)) }

    x = columns[count] + barlines[at]
    places.push(MeasurePlace { measure: measure.index, left: columns[0], right: x })
    run_columns.push(columns)
  }

  for staff in 0..run[0].staves.size {
    symbols.append(staff_ties(run, blocks, run_columns, staff, font))
  }

  symbols.append(courtesy.symbols.map(symbol => symbol.moved(x, 0)))
  sung = run_lyrics(run, run_columns)
  words = sung.map(lyric => lyric.symbol(font))
    + connectors.draw(sung, edit open_trails, symbols, places, groups, music, font)
  symbols.append(lyrics.stack(words, symbols, music, font))
  staves.stack(symbols, places, x + courtesy.width, groups, music, font)
}

fn staff_ties(
  run: [Prepared],
  blocks: [Block],
  columns: [List<Int>],
  staff: Int,
  font: Font,
) -> List<Symbol> {
  anchors =
    List.filled_by(run.size, at => run[at].anchors(staff, columns[at])).flat_map(each => each)
  if anchors.is_empty() { return [] }

  frames = List.filled_by(run.size, at => {
    edge = columns[at][0]
    barline = columns[at][columns[at].size - 1]
    Frame {
      // A system's opening signatures have room after them, and a change has none.
      left: if at == 0 { edge - font.length(30) } else { edge + font.thin() },
      right: barline - closing_clef_reach(run[at].staves[staff], font) - font.thin(),
      signs: blocks[at].symbols
        .filter(sign => sign.source.staff == staff)
        .map(sign => sign.rect.moved(edge - blocks[at].width, 0)),
    }
  })

  ties.draw(anchors, run[0].index, frames, font)
}

fn run_lyrics(run: [Prepared], columns: [List<Int>]) -> List<Lyric> {
  List.filled_by(run.size, at => run[at].lyrics(columns[at])).flat_map(each => each)
}

// A system fills the page, unless it's the last and would have to be pulled far out of shape.
fn springs_length(row: [Spring], room: Int, is_last: Bool, font: Font) -> Int {
  claim result <= room and (result == room or result >= row.sum(spring => spring.shortest))

  ideal = ideal_length(row, font)
  if is_last and room > 2 * ideal { ideal } else { room }
}

fn positions(start: Int, gaps: [Int]) -> List<Int> {
  claim result.size == gaps.size + 1 and result[0] == start
  claim every at, gap in gaps { result[at + 1] == result[at] + gap }
  claim result[gaps.size] == start + gaps.sum()

  var found: List<Int> = [start]
  for at, gap in gaps { found.push(found[at] + gap) }
  found
}
