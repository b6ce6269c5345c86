import /tests/shorthand { lettered_run, pickup_run }

fn sizes(letters: Str, count: Count) -> List<Int> {
  count_off(lettered_run(letters), count).map(run => run.end - run.first)
}

test sizes {
  "", 1           => []
  "M", 999        => [1]
  "MMM", 1        => [1, 1, 1]
  "MMMMMMMM", 4   => [4, 4]
  "MMMMMMMMMM", 4 => [4, 4, 2]
  "UMMUMM", 2     => [3, 3]
  "UMMUMMU", 2    => [3, 4]
  "MUUMUUMUU", 2  => [4, 5]
  "MUU", 1        => [3]
  "UU", 1         => [2]
}

type SmallCount = Int where 1 <= it <= 5

test "a measure's phrase follows from how many were counted before it" (
  pickups: List<Bool>,
  count: SmallCount,
) {
  total = pickups.count(is_pickup => not is_pickup)
  expected = List.filled_by(pickups.size, at => {
    before = pickups[..at].count(is_pickup => not is_pickup)
    if before < total { before / count } else { max(total - 1, 0) / count }
  })

  var found = List<Int>()
  for number, phrase in count_off(pickup_run(pickups), count) {
    expect found.size == phrase.first < phrase.end
    found.grow_to(phrase.end, number)
  }

  expect found == expected
}
