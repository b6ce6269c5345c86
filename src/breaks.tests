import /tests/shorthand { pickup_run }

// A measure that reads best at a third more than it needs, with no signatures.
fn plain(shortest: Size, courtesy: Size = 0) -> MeasureWidths {
  width = Width { shortest, ideal: shortest * 4 / 3 }
  MeasureWidths { leading: width, following: width, courtesy }
}

fn sizes(runs: [Run]) -> List<Int> { runs.map(run => run.end - run.first) }

test "measures are spread evenly, and none is left alone on the last system" {
  expect sizes(choose(List.filled(6, plain(20)), 100)) == [3, 3]
}

test "a busy measure gets more of its system" {
  expect sizes(choose([20, 20, 20, 80, 20, 20, 20].map(size => plain(size)), 95)) == [3, 1, 3]
}

test "a system leaves room to warn of the next signature" {
  expect sizes(choose([plain(30), plain(30), plain(90)], 100)) == [2, 1]
  expect sizes(choose([plain(30), plain(30, courtesy: 41), plain(90)], 100)) == [1, 1, 1]
}

test "a measure that can't fit alone is refused, with the width that would do" {
  measures = [plain(101), plain(100, courtesy: 20), plain(50)]
  expect choose(measures, 100) fails TooNarrow { measure: 1, needed: 120 }
  expect sizes(choose(measures, 120)) == [1, 1, 1]
}

expect choose([], 0) == []

// What a system costs, or infinity if it doesn't fit.
fn system_cost(measures: [MeasureWidths], width: Int) -> F64 {
  room = width - measures[measures.size - 1].courtesy
  if measures.sum(measure => measure.following.shortest) > room { return F64.infinity() }
  badness(measures.sum(measure => measure.following.ideal), room)
}

fn cheapest_of_all(measures: [MeasureWidths], width: Int) -> F64 {
  var cheapest = if measures.is_empty() { 0.0 } else { F64.infinity() }
  for end in 1..=measures.size {
    cheapest =
      min(cheapest, system_cost(measures[..end], width) + cheapest_of_all(measures[end..], width))
  }

  cheapest
}

type FewMeasures = List<(u8, u8)> where it.size <= 9

test "no other breaks cost less" (drawn: FewMeasures) {
  measures = drawn.map(((size, courtesy)) => plain(Int(size) + 1, courtesy / 4))
  cost = choose(measures, 400).sum(run => system_cost(measures[run.first..run.end], 400))
  expect (cost - cheapest_of_all(measures, 400)).abs() < 1e-9
}

// The sizes of the systems on a page 100 wide, where the first four measures are one phrase and the
// rest are another.
fn phrased(measures: [MeasureWidths]) -> List<Int> {
  phrases = [Run { first: 0, end: 4 }, Run { first: 4, end: measures.size }]
  groups = pickups.groups(pickup_run(List.filled(measures.size, false)))
  sizes(by_phrase(measures, phrases, groups, 100))
}

test "a phrase that fits is one system, however loose or tight" {
  expect phrased(List.filled(5, plain(each(1, 25)))) == [4, 1]
}

test "a phrase that doesn't fit is divided evenly, and the next is left whole" {
  expect phrased([25, 25, 25, 26, 5, 5, 5, 5].map(size => plain(size))) == [2, 2, 4]
  expect phrased([5, 5, 5, 5, 25, 25, 25, 26].map(size => plain(size))) == [4, 2, 2]
}

test "a phrase has to fit with its warning of the next signature" {
  expect phrased([plain(25), plain(25), plain(25), plain(25, courtesy: 1), plain(5)]) == [2, 2, 1]
}

// How many pickups are parted from their owners, and how far in all the others are from theirs.
fn partings(runs: [Run], owners: [Int]) -> (Int, Int) {
  var parted = 0, distance = 0
  for run in runs {
    for at in run.first..run.end {
      if run.first <= owners[at] < run.end {
        distance += (owners[at] - at).abs()
      } else {
        parted += 1
      }
    }
  }

  (parted, distance)
}

// Every way to break the measures from `first` on that fits a page 400 wide.
fn all_breaks(measures: [MeasureWidths], first: Size) -> List<List<Run>> {
  if first == measures.size { return [[]] }
  var found = List<List<Run>>()
  for end in first + 1..=measures.size {
    if not system_cost(measures[first..end], 400).is_finite() { continue }
    for others in all_breaks(measures, end) { found.push([Run { first, end }] + others) }
  }

  found
}

// Divides one phrase on a page 400 wide. Returns its systems, and each measure's owner. With no
// owner, that's one past the end, which is on no system.
fn divide(measures: [MeasureWidths], are_pickups: [Bool]) -> (List<Run>, List<Int>) {
  groups = pickups.groups(pickup_run(are_pickups))
  runs = by_phrase(measures, [Run { first: 0, end: measures.size }], groups, 400)
  (runs, groups.map(group => group.owner else measures.size))
}

type FewPickups = List<(u8, u8, Bool)> where 1 <= it.size <= 9

test "no other breaks keep more pickups with their measures, or as many that are nearer" (
  drawn: FewPickups,
) {
  measures = drawn.map(((size, courtesy, _)) => plain(Int(size) + 1, courtesy / 4))
  (chosen, owners) = divide(measures, drawn.map(((_, _, is_pickup)) => is_pickup))
  expect all_breaks(measures, 0).all(other => partings(chosen, owners) <= partings(other, owners))
}

test "a measure and its pickups are divided only if they can't all share a system" (
  drawn: List<(u8, Bool)>,
) {
  measures = drawn.map(((size, _)) => plain(Int(size) + 1)) + [plain(100)]
  (chosen, owners) = divide(measures, drawn.map(((_, is_pickup)) => is_pickup) + [false])
  for run in chosen {
    owner = owners[run.end - 1]
    if owner < run.end { continue }
    first = owners.find(owner) else panic("it's there")
    expect measures[first..owner + 1].sum(measure => measure.following.shortest) > 400
  }
}
