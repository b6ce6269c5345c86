// Lays out sheet music for a score editor.

import ./src/breaks { TooNarrow }
import ./src/font { Font }
import ./src/layout { Layout }
import ./src/music { Measure, StaffGroup }
import ./src/phrases { BadCount, Count }
import ./src/systems { has_room, measure_order, width_alone }
import ./src/validation { EditError, first_error, is_in_range }

// A piece of music. Measures count from 0.
pub type Score { groups: List<StaffGroup>, measures: List<Measure> }
  claim every measure in @measures {
    is_in_range(measure, @groups.sum(group => Int(group.staves)))
  }

// Begins a score with no measures. The groups go from the top of a system down. Returns none if
// there are no groups, or one has no staves.
export fn Score.new(groups: [StaffGroup]) -> Score? {
  if groups.is_empty() or groups.any(group => group.staves < 1) { return none }
  Score { groups, measures: [] }
}

export fn Score.staff_count(self) -> Int { @groups.sum(group => Int(group.staves)) }

export fn Score.measure_count(self) -> Int { @measures.size }

// Puts a measure before the one at `at`, or at the end if `at` is the number of measures.
export fn Score.insert_measure(edit self, at: Int, measure: Measure) fails EditError {
  spec before = old @measures

  claim succeeds == (0 <= at <= before.size and first_error(measure, old @staff_count()) is none)
  claim @measures == if succeeds { before[..at] + [measure] + before[at..] } else { before }
  claim @groups == old @groups

  if not 0 <= at <= @measures.size { fail :no_such_measure(at) }
  if first_error(measure, @staff_count()) is some(error) { fail error }
  @measures.insert(at, measure)
}

export fn Score.replace_measure(edit self, at: Int, measure: Measure) fails EditError {
  spec before = old @measures

  claim succeeds == (0 <= at < before.size and first_error(measure, old @staff_count()) is none)
  claim @measures == if succeeds { before[..at] + [measure] + before[at + 1..] } else { before }
  claim @groups == old @groups

  if not 0 <= at < @measures.size { fail :no_such_measure(at) }
  if first_error(measure, @staff_count()) is some(error) { fail error }
  @measures[at] = measure
}

export fn Score.remove_measure(edit self, at: Int) fails EditError {
  spec before = old @measures

  claim succeeds == (0 <= at < before.size)
  claim @measures == if succeeds { before[..at] + before[at + 1..] } else { before }
  claim @groups == old @groups

  if not 0 <= at < @measures.size { fail :no_such_measure(at) }
  @measures.remove(at)
}

// Breaks the score into systems no wider than `page_width`, and places every symbol. It fails if a
// measure can't fit on a system of its own without being crushed.
export fn Score.layout(self, font: Font, page_width: i32) -> Layout fails TooNarrow {
  claim succeeds == every at in 0..@measures.size { width_alone(@measures, at, font) <= page_width }

  // A refusal names the measure that needs the most room.
  claim if fails narrow {
    narrow.names_widest(@measures.size, at => width_alone(@measures, at, font))
  }

  // Every measure appears once, in order, and none is crushed or runs off the page.
  claim if succeeds {
    measure_order(result.systems) == range_list(0, @measures.size)
  }

  claim if succeeds {
    every system in result.systems {
      system.width <= page_width and has_room(system, @measures, font)
    }
  }

  systems.lay_out(@groups, @measures, font, page_width, none)
}

// Lays the score out with `count` measures to a system, from 1 to 999. A pickup isn't counted, and
// goes with the measure after it. Where that many would be crushed, they're divided among more
// systems, so a page is too narrow only if it would be with no count.
export fn Score.layout_by_count(self, font: Font, page_width: i32, count: Int) -> Layout
    fails BadCount | TooNarrow {
  claim (fails BadCount) == not 1 <= count <= 999
  claim succeeds
    == (1 <= count <= 999
      and every at in 0..@measures.size { width_alone(@measures, at, font) <= page_width })
  claim if fails TooNarrow(narrow) {
    narrow.names_widest(@measures.size, at => width_alone(@measures, at, font))
  }

  // Whatever the count, every measure appears once, in order, and none is crushed or runs off the
  // page.
  claim if succeeds {
    measure_order(result.systems) == range_list(0, @measures.size)
  }

  claim if succeeds {
    every system in result.systems {
      system.width <= page_width and has_room(system, @measures, font)
    }
  }

  checked = Count.of(count) else fail BadCount { count }
  systems.lay_out(@groups, @measures, font, page_width, checked)
}

// The width that a refusal names will do, and so will any greater one, but no lesser.
pub proof fn named_width_is_just_enough(score: Score, font: Font, refused: i32, tried: i32) {
  claim if score.layout(font, refused) fails narrow {
    if score.layout(font, tried) succeeds { tried >= narrow.needed }
  }

  claim if score.layout(font, refused) fails narrow {
    if score.layout(font, tried) fails _ { tried < narrow.needed }
  }
}

// Says what's wrong, in words for the editor's user.
export fn describe_edit_error(error: EditError) -> Text { "{error}" }

export fn describe_bad_count(error: BadCount) -> Text { "{error}" }
