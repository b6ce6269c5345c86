fn row(pairs: [(Int, Int)]) -> List<Spring> {
  pairs.map(((weight, shortest)) => Spring { weight, shortest })
}

test "springs stretch in proportion to their weights" {
  expect stretch(row([(1, 10), (2, 20), (3, 30)]), 600) == [100, 200, 300]
}

test "a spring that's held open waits for the others to catch up" {
  springs = row([(1, 10), (1, 50), (1, 10)])
  expect stretch(springs, 70) == [10, 50, 10]
  expect stretch(springs, 110) == [30, 50, 30]
  expect stretch(springs, 300) == [100, 100, 100]
}

test "a rod across several springs is shared by their weights" {
  var springs = row([(1, 10), (1, 10), (3, 30), (1, 10)])
  brace(edit springs, [Rod { first: 1, end: 3, length: 80 }])
  expect springs.map(spring => spring.shortest) == [10, 20, 60, 10]
}

test "a rod that already holds changes nothing" {
  var springs = row([(1, 10), (3, 10)])
  brace(edit springs, [Rod { first: 0, end: 2, length: 20 }])
  expect springs == row([(1, 10), (3, 10)])
}

test "of two rods that cross, the weaker only adds what the stronger leaves it short of" {
  var springs = row([(1, 10), (1, 10), (1, 10)])
  brace_strongest_first(edit springs, [
    Rod { first: 0, end: 2, length: 70 },
    Rod { first: 1, end: 3, length: 100 },
  ])
  expect springs.map(spring => spring.shortest) == [20, 50, 50]
}

test "a spring is only widened under a rod that's left with no slack, but for rounding" (
  pairs: List<(u8, u8)>,
  drawn: List<(u8, u8, u16)>,
) {
  before = row([(1, 1)] + pairs.map(((weight, shortest)) => (Int(weight) + 1, Int(shortest) + 1)))
  rods = drawn.map(((start, span, length)) => {
    first = Int(start) % before.size
    Rod { first, end: first + 1 + Int(span) % (before.size - first), length }
  })

  var springs = copy before
  brace_strongest_first(edit springs, rods)
  for at, spring in springs {
    expect spring == before[at]
      or rods.any(
        rod => rod.first <= at < rod.end
          and shortest_length(springs[rod.first..rod.end]) - rod.length <= rod.end - rod.first
      )
  }
}

// Finds the force by halving the interval that it's in.
fn lengths_by_search(springs: [Spring], length: Int) -> List<F64> {
  var low = 0.0, high = F64(length)
  for _ in 0..60 {
    middle = (low + high) / 2.0
    total = springs.sum(spring => max(F64(spring.shortest), F64(spring.weight) * middle))
    if total > F64(length) { high = middle } else { low = middle }
  }

  springs.map(spring => max(F64(spring.shortest), F64(spring.weight) * low))
}

test "every spring feels the same force, but for rounding" (pairs: List<(u8, u16)>, extra: u16) {
  springs = row([(1, 1)] + pairs.map(((weight, shortest)) => (Int(weight) + 1, Int(shortest) + 1)))
  length = shortest_length(springs) + extra
  exact = lengths_by_search(springs, length)
  for at, found in stretch(springs, length) {
    expect (F64(found) - exact[at]).abs() <= F64(springs.size)
  }
}
