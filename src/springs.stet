// Spaces a row of columns. A spring lies between each column and the next, and a rod keeps two
// columns, which needn't be neighbors, at least some distance apart.

// Under a force, a spring's length is its weight times that force, but never less than `shortest`.
pub data Spring { weight: Int, shortest: Int } where weight >= 1 and shortest >= 1

// Spans the springs from `first` up to, but not including, `end`.
pub data Rod { first: Int, end: Int, length: Int } where 0 <= first < end

pub fn shortest_length(springs: [Spring]) -> Int { springs.sum(spring => spring.shortest) }

// Returns each spring's length when the row is pulled out to `length`.
pub fn stretch(springs: [Spring], length: Int) -> List<Int> {
  require not springs.is_empty() and length >= shortest_length(springs)
  proved require length >= springs.sum(spring => spring.shortest)
  claim result.size == springs.size and result.sum() == length
  claim every at, spring in springs { result[at] >= spring.shortest }

  var lengths = share_out(length - shortest_length(springs), appetites(springs, length))
  for at, spring in springs { lengths[at] += spring.shortest }
  lengths
}

// Returns how much each spring would grow if they all felt the same force, rounded up. A spring
// that a rod holds open doesn't grow until the others have caught up with it.
fn appetites(springs: [Spring], length: Int) -> List<Size> {
  claim result.size == springs.size

  (free_length, free_weight) = free_share(springs, length)
  springs.map(spring => {
    pulled = Int((i128(free_length) * spring.weight + free_weight - 1) / free_weight)
    max(pulled - spring.shortest, 0)
  })
}

// The length and the weight of the springs that move when the row is pulled out to `length`. The
// force is the one divided by the other.
fn free_share(springs: [Spring], length: Int) -> (Int, Int) {
  // Each spring that's held lowers the force, so the ones that need the most to move are tried
  // first.
  var free_length = length, free_weight = springs.sum(spring => spring.weight)
  var by_force = copy springs
  by_force.sort_with((a, b) => i128(a.shortest) * b.weight > i128(b.shortest) * a.weight)
  for spring in by_force {
    if i128(spring.shortest) * free_weight <= i128(free_length) * spring.weight { break }
    free_length -= spring.shortest
    free_weight -= spring.weight
  }

  (free_length, free_weight)
}

// Divides `amount` in proportion to `shares`, and loses nothing to rounding.
fn share_out(amount: Size, shares: [Size]) -> List<Int> {
  require amount == 0 or shares.sum() > 0
  claim result.size == shares.size and result.sum() == amount
  claim every part in result { part >= 0 }

  if amount == 0 { return List.filled(shares.size, 0) }

  whole: Int = shares.sum()
  var parts = List<Int>(), carry: i128 = 0
  for at, share in shares {
    invariant 0 <= carry < whole and parts.sum() * whole + carry == amount * shares[..at].sum()

    due = i128(amount) * share + carry
    parts.push(Int(due / whole))
    carry = due % whole
  }

  parts
}

// Whether the columns are at least as far apart as the springs between them are at their shortest.
pub spec fn is_uncrushed(columns: [Int], springs: [Spring]) -> Bool {
  columns.size == springs.size + 1
    and every at, spring in springs { columns[at + 1] - columns[at] >= spring.shortest }
}

pub spec fn holds(rod: Rod, springs: [Spring]) -> Bool {
  rod.end <= springs.size
    and springs[rod.first..rod.end].sum(spring => spring.shortest) >= rod.length
}

// However a row is stretched, two columns are as far apart as the springs between them add up to.
pub proof fn rods_hold(columns: [Int], springs: [Spring], first: Int, end: Int) {
  require is_uncrushed(columns, springs) and 0 <= first <= end <= springs.size
  claim columns[end] - columns[first] >= springs[first..end].sum(spring => spring.shortest)

  if end > first { rods_hold(columns, springs, first, end - 1) }
}

spec fn none_shorter(springs: [Spring], before: [Spring]) -> Bool {
  springs.size == before.size and every at, spring in springs {
    spring.shortest >= before[at].shortest and spring.weight == before[at].weight
  }
}

// Raises the springs' shortest lengths until the rods hold, however the row is stretched later. The
// row is tightest if the rods that span the fewest springs come first.
pub fn brace(edit springs: [Spring], rods: [Rod]) {
  require rods.all(rod => rod.end <= springs.size)
  claim every rod in rods { holds(rod, springs) }
  claim none_shorter(springs, old springs)

  // No spring gets shorter, so each rod that holds goes on holding.
  for rod in rods { widen(edit springs[rod.first..rod.end], rod.length) }
}

// The same, for rods that overlap in any way. The one that needs the most force goes first, so no
// spring is widened for a rod that a later one would have made hold.
pub fn brace_strongest_first(edit springs: [Spring], rods: [Rod]) {
  require rods.all(rod => rod.end <= springs.size)
  claim every rod in rods { holds(rod, springs) }
  claim none_shorter(springs, old springs)

  var waiting =
    Heap.of(rods.map(rod => Pull { rod, force: force_needed(rod, springs) }), is_stronger)
  while waiting.pop(is_stronger) is some(pull) {
    invariant every rod in rods {
      holds(rod, springs) or any each in waiting.items() { each.rod == rod }
    }

    // The rods that went before may have done some of this one's work.
    rod = pull.rod
    force = force_needed(rod, springs)
    if force < pull.force {
      waiting.push(Pull { rod, force }, is_stronger)
    } else {
      widen(edit springs[rod.first..rod.end], rod.length)
    }
  }
}

data Pull { rod: Rod, force: F64 }

fn is_stronger(a: Pull, b: Pull) -> Bool { a.force > b.force }

fn force_needed(rod: Rod, springs: [Spring]) -> F64 {
  spanned = springs[rod.first..rod.end]
  if shortest_length(spanned) >= rod.length { return 0.0 }
  (length, weight) = free_share(spanned, rod.length)
  F64(length) / F64(weight)
}

fn widen(edit springs: [Spring], length: Int) {
  claim springs.sum(spring => spring.shortest) >= length
  claim none_shorter(springs, old springs)

  if shortest_length(springs) >= length { return }
  for at, stretched in stretch(springs, length) { springs[at].shortest = stretched }
}
