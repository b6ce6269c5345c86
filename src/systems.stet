// Breaks a score into systems, and stretches each to the page's width.

import ./breaks { MeasureWidths, Width }
import ./font { Font }
import ./layout { Layout, MeasurePlace, Symbol, System }
import ./measures { Prepared, closing_clef_reach, prepare }
import ./music { Measure, StaffGroup }
import ./signatures
import ./spacing { ideal_length }
import ./springs { Spring, shortest_length, stretch }
import ./staves
import ./ties

// The width of the narrowest page that a measure fits on, with its signatures and no other measure.
pub spec fn width_alone(music: [Measure], at: Int, font: Font) -> Int {
  alone = widths(prepare(music, at, font), music, font)
  alone.leading.shortest + alone.courtesy
}

pub fn lay_out(groups: [StaffGroup], music: [Measure], font: Font, page_width: Int) -> Layout {
  claim succeeds == every at in 0..music.size { width_alone(music, at, font) <= page_width }
  claim if fails narrow {
    0 <= narrow.measure < music.size
      and narrow.needed == width_alone(music, narrow.measure, font)
      and every at in 0..music.size { width_alone(music, at, font) <= narrow.needed }
  }

  prepared = List.filled_by(music.size, index => prepare(music, index, font))
  all_widths = prepared.map(measure => widths(measure, music, font))
  prove every at in 0..music.size {
    breaks.needed(all_widths, at, at + 1) == width_alone(music, at, font)
  }

  runs = breaks.choose(all_widths, page_width)
  Layout {
    systems: runs.map(run => system(prepared[run.first..run.end], groups, music, font, page_width)),
  }
}

fn widths(measure: Prepared, music: [Measure], font: Font) -> MeasureWidths {
  at = measure.index
  row = measure.spacing.springs
  barline = staves.barline_width(music[at].barline, font)
  body = Width {
    shortest: shortest_length(row) + barline,
    ideal: ideal_length(row, font) + barline,
  }

  MeasureWidths {
    leading: body.plus(staves.indent(font) + signatures.opening(music, at, font).width),
    following: body.plus(signatures.change(music, at, font).width),
    courtesy: signatures.courtesy(music, at, font).width,
  }
}

fn system(
  run: [Prepared],
  groups: [StaffGroup],
  music: [Measure],
  font: Font,
  page_width: Int,
) -> System {
  first = run[0].index
  last = run[run.size - 1].index
  blocks = [signatures.opening(music, first, font)]
    + run[1..].map(measure => signatures.change(music, measure.index, font))
  courtesy = signatures.courtesy(music, last, font)
  fixed = staves.indent(font)
    + blocks.sum(block => block.width)
    + courtesy.width
    + music[first..last + 1].sum(measure => staves.barline_width(measure.barline, font))
  row = run.flat_map(measure => measure.spacing.springs)
  lengths = stretch(row, springs_length(row, page_width - fixed, last == music.size - 1, font))

  var symbols = List<Symbol>(), places = List<MeasurePlace>(), run_columns = List<List<Int>>()
  var x = staves.indent(font), springs_done = 0
  for at, measure in run {
    symbols.append(blocks[at].symbols.map(symbol => symbol.moved(x, 0)))
    count = measure.spacing.springs.size
    columns = positions(x + blocks[at].width, lengths[springs_done..springs_done + count])
    springs_done += count
    for staff in 0..measure.staves.size {
      symbols.append(measure.draw(music[measure.index], staff, columns, font))
    }

    x = columns[count] + staves.barline_width(music[measure.index].barline, font)
    places.push(MeasurePlace { measure: measure.index, left: columns[0], right: x })
    run_columns.push(columns)
  }

  for staff in 0..run[0].staves.size { symbols.append(staff_ties(run, run_columns, staff, font)) }
  symbols.append(courtesy.symbols.map(symbol => symbol.moved(x, 0)))
  staves.stack(symbols, places, x + courtesy.width, groups, music, font)
}

fn staff_ties(run: [Prepared], columns: [List<Int>], staff: Int, font: Font) -> List<Symbol> {
  anchors =
    List.filled_by(run.size, at => run[at].anchors(staff, columns[at])).flat_map(each => each)
  last = run.size - 1
  barline = columns[last][columns[last].size - 1]
  right = barline - closing_clef_reach(run[last].staves[staff], font) - font.thin()
  ties.draw(anchors, run[0].index, columns[0][0] - font.length(30), right, font)
}

// A system fills the page, unless it's the last and would have to be pulled far out of shape.
fn springs_length(row: [Spring], room: Int, is_last: Bool, font: Font) -> Int {
  ideal = ideal_length(row, font)
  if is_last and room > 2 * ideal { ideal } else { room }
}

fn positions(start: Int, gaps: [Int]) -> List<Int> {
  claim result.size == gaps.size + 1 and result[0] == start
  claim every at, gap in gaps { result[at + 1] == result[at] + gap }

  var found: List<Int> = [start]
  for at, gap in gaps { found.push(found[at] + gap) }
  found
}
