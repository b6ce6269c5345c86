// Chooses where the systems end. Unless it's given phrases, it weighs the whole piece at once, so
// that the systems are evenly filled. It never considers one that would crush a measure.

import ./pickups { Group, Parting }

// How wide a measure is with its springs at rest, and how wide it reads best.
pub data Width { shortest: Size, ideal: Size }

pub fn Width.plus(self, fixed: Size) -> Width {
  Width { shortest: @shortest + fixed, ideal: @ideal + fixed }
}

pub data MeasureWidths {
  // When it begins a system, with the clefs and signatures before it.
  leading: Width,
  // When it follows another measure.
  following: Width,
  // What it needs after it when it ends a system, to warn of a new key or time.
  courtesy: Size,
}

// The measures of one system, from `first` up to, but not including, `end`.
pub data Run { first: Size, end: Size }

// The measure that needs the most room on a system of its own, and how much that is.
pub data TooNarrow { measure: Int, needed: Int }

// Whether a refusal names the one of `count` measures that needs most, and says what it needs.
pub spec fn TooNarrow.names_widest(self, count: Int, need: fn(Int) -> Int) -> Bool {
  0 <= @measure < count
    and @needed == need(@measure)
    and every at in 0..count { need(at) <= @needed }
}

pub spec fn needed(measures: [MeasureWidths], first: Int, end: Int) -> Int {
  measures[first].leading.shortest
    + measures[first + 1..end].sum(measure => measure.following.shortest)
    + measures[end - 1].courtesy
}

pub spec fn fits(measures: [MeasureWidths], first: Int, end: Int, width: Int) -> Bool {
  0 <= first < end <= measures.size and needed(measures, first, end) <= width
}

// Whether the runs have each of the first `count` measures once, in order.
pub spec fn covers(runs: [Run], count: Int) -> Bool {
  if runs.size == 0 { return count == 0 }
  runs[0].first == 0
    and runs[runs.size - 1].end == count
    and every at in 1..runs.size { runs[at].first == runs[at - 1].end }
}

spec fn is_kept(phrase: Run, runs: [Run], measures: [MeasureWidths], width: Int) -> Bool {
  any run in runs {
    run.end == phrase.end
      and (run.first == phrase.first or not fits(measures, phrase.first, phrase.end, width))
  }
}

// Breaks a piece that has no count. Pickups are then measures like any other.
pub fn choose(measures: [MeasureWidths], width: Int) -> List<Run> fails TooNarrow {
  claim succeeds == every at in 0..measures.size { needed(measures, at, at + 1) <= width }
  claim if fails narrow {
    narrow.names_widest(measures.size, at => needed(measures, at, at + 1))
  }

  claim if succeeds { covers(result, measures.size) }
  claim if succeeds {
    every run in result { fits(measures, run.first, run.end, width) }
  }

  check_width(measures, width)
  best_runs(measures, width, (_, _) => Parting {})
}

// Gives each phrase a system. One that would be crushed there is divided among several, in a way
// that parts the fewest pickups from their measures. `groups` has each measure's group.
pub fn by_phrase(
  measures: [MeasureWidths],
  phrases: [Run],
  groups: [Group],
  width: Int,
) -> List<Run> fails TooNarrow {
  proved require covers(phrases, measures.size)
  proved require every phrase in phrases { phrase.first < phrase.end <= measures.size }
  claim succeeds == every at in 0..measures.size { needed(measures, at, at + 1) <= width }
  claim if fails narrow {
    narrow.names_widest(measures.size, at => needed(measures, at, at + 1))
  }

  claim if succeeds { covers(result, measures.size) }
  claim if succeeds {
    every run in result { fits(measures, run.first, run.end, width) }
  }

  // Every phrase ends a system, and one that fits is a whole system.
  claim if succeeds {
    every phrase in phrases { is_kept(phrase, result, measures, width) }
  }

  check_width(measures, width)
  var runs = List<Run>()
  for at, phrase in phrases {
    invariant covers(runs, if at == 0 { 0 } else { phrases[at - 1].end })

    runs.append(phrase_runs(measures, phrase, groups, width))
  }

  runs
}

fn phrase_runs(measures: [MeasureWidths], phrase: Run, groups: [Group], width: Int) -> List<Run> {
  proved require phrase.first < phrase.end <= measures.size
  claim result.size > 0
    and result[0].first == phrase.first
    and result[result.size - 1].end == phrase.end
  claim every at in 1..result.size { result[at].first == result[at - 1].end }
  claim every run in result { fits(measures, run.first, run.end, width) }
  claim if fits(measures, phrase.first, phrase.end, width) { result.size == 1 }

  own = measures[phrase.first..phrase.end]
  if needed_together(own) <= width { return [phrase] }
  start = phrase.first
  best_runs(own, width, (first, end) => pickups.parting(groups, start + first, start + end))
    .map(run => Run { first: start + run.first, end: start + run.end })
}

fn check_width(measures: [MeasureWidths], width: Int) fails TooNarrow {
  if measures.find_max_by(needed_alone) is some(widest) and needed_alone(measures[widest]) > width {
    fail TooNarrow { measure: widest, needed: needed_alone(measures[widest]) }
  }
}

fn needed_alone(measure: MeasureWidths) -> Int { measure.leading.shortest + measure.courtesy }

fn needed_together(measures: [MeasureWidths]) -> Int {
  measures[0].leading.shortest
    + measures[1..].sum(measure => measure.following.shortest)
    + measures[measures.size - 1].courtesy
}

// What some systems cost, in pickups that are parted and in being too loose or too tight.
data Cost { parting: Parting = Parting {}, badness: F64 = 0.0 }

// Returns the systems that cost least in all. `parting` is given one system's first and end.
fn best_runs(measures: [MeasureWidths], width: Int, parting: fn(Int, Int) -> Parting) -> List<Run> {
  claim covers(result, measures.size)
  claim every run in result { fits(measures, run.first, run.end, width) }

  // For each measure that a system might begin with: where it should end, and the cost from there
  // on.
  var ends = List.filled(measures.size, 0), costs = List.filled(measures.size + 1, Cost {})
  for first in reverse 0..measures.size {
    invariant every at in first..measures.size { fits(measures, at, ends[at], width) }

    (end, cost) = best_end(measures, first, width, costs, parting)
    ends[first] = end
    costs[first] = cost
  }

  var runs = List<Run>(), first = 0
  while first < measures.size {
    runs.push(Run { first, end: ends[first] })
    first = ends[first]
  }

  runs
}

// Tries each end for a system that begins at `first`, given what it costs to go on from each.
fn best_end(
  measures: [MeasureWidths],
  first: Size,
  width: Int,
  costs: [Cost],
  parting: fn(Int, Int) -> Parting,
) -> (Int, Cost) {
  require first < measures.size and needed_alone(measures[first]) <= width
  claim fits(measures, first, result.0, width)

  var best = first + 1, least_cost = Cost {}
  var shortest: Int = measures[first].leading.shortest, ideal: Int = measures[first].leading.ideal
  for last in first..measures.size {
    invariant shortest
      == measures[first].leading.shortest
        + measures[first + 1..max(last, first + 1)].sum(measure => measure.following.shortest)

    if last > first {
      shortest += measures[last].following.shortest
      ideal += measures[last].following.ideal
    }

    if shortest > width { break }

    // A longer system may still fit, since it needn't end with the same warning.
    room = width - measures[last].courtesy
    if shortest > room { continue }

    // The pickups decide first, and evenness only if they're no better or worse off.
    after = costs[last + 1]
    parted = parting(first, last + 1).plus(after.parting)
    if last > first and parted.is_worse(least_cost.parting) { continue }

    cost = Cost { parting: parted, badness: badness(ideal, room) + after.badness }
    if last == first or least_cost.parting.is_worse(parted) or cost.badness <= least_cost.badness {
      best = last + 1
      least_cost = cost
    }
  }

  (best, least_cost)
}

// Twice the ideal width is as bad as half. Squaring favors several slight faults over one bad one.
fn badness(ideal: Int, room: Int) -> F64 { (F64(room + 1) / F64(ideal + 1)).ln().powi(2) }
