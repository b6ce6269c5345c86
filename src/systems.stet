// Breaks a score into systems, and stretches each to the page's width.

import ./breaks { MeasureWidths, Width }
import ./font { Font }
import ./layout { Layout, MeasurePlace, Source, Symbol, System }
import ./measures { Prepared, prepare }
import ./music { Measure, StaffGroup }
import ./spacing { ideal_length }
import ./springs { Spring, shortest_length, stretch }
import ./staves

pub fn lay_out(groups: [StaffGroup], music: [Measure], font: Font, page_width: Int) -> Layout {
  prepared = List.filled_by(music.size, index => prepare(music, index, font))
  runs = breaks.choose(prepared.map(measure => widths(measure, music, font)), page_width)
  Layout {
    systems: runs.map(run => system(prepared[run.first..run.end], groups, music, font, page_width)),
  }
}

fn widths(measure: Prepared, music: [Measure], font: Font) -> MeasureWidths {
  fixed = staves.barline_width(music[measure.index].barline, font)
  row = measure.spacing.springs
  width = Width { shortest: fixed + shortest_length(row), ideal: fixed + ideal_length(row, font) }
  leading = Width {
    shortest: staves.indent(font) + width.shortest,
    ideal: staves.indent(font) + width.ideal,
  }

  MeasureWidths { leading, following: width, courtesy: 0 }
}

fn system(
  run: [Prepared],
  groups: [StaffGroup],
  music: [Measure],
  font: Font,
  page_width: Int,
) -> System {
  fixed = staves.indent(font)
    + run.sum(measure => staves.barline_width(music[measure.index].barline, font))
  row = run.flat_map(measure => measure.spacing.springs)
  is_last = run[run.size - 1].index == music.size - 1
  lengths = stretch(row, springs_length(row, page_width - fixed, is_last, font))

  var symbols = List<Symbol>(), places = List<MeasurePlace>()
  var x = staves.indent(font), springs_done = 0
  for measure in run {
    count = measure.spacing.springs.size
    columns = positions(x, lengths[springs_done..springs_done + count])
    springs_done += count
    for staff in 0..measure.staves.size { symbols.append(measure.draw(staff, columns)) }

    x = columns[count] + staves.barline_width(music[measure.index].barline, font)
    places.push(MeasurePlace { measure: measure.index, left: columns[0], right: x })
  }

  staves.stack(symbols, places, x, groups, music, font)
}

// A system fills the page, unless it's the last and would have to be pulled far out of shape.
fn springs_length(row: [Spring], room: Int, is_last: Bool, font: Font) -> Int {
  ideal = ideal_length(row, font)
  if is_last and room > 2 * ideal { ideal } else { room }
}

fn positions(start: Int, gaps: [Int]) -> List<Int> {
  claim result.size == gaps.size + 1 and result[0] == start
  claim every at, gap in gaps { result[at + 1] == result[at] + gap }

  var found: List<Int> = [start]
  for at, gap in gaps { found.push(found[at] + gap) }
  found
}
