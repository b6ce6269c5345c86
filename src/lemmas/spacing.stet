// A lemma about the rods in spacing.stet.

part of spacing

// A rod that holds at rest still holds when its row is stretched.
proof fn all_rods_hold(row: [Spring], rods: [Rod]) {
  require every rod in rods { springs.holds(rod, row) }
  claim every columns: [Int] {
    if is_uncrushed(columns, row) {
      every rod in rods { spans_apart(rod, columns) }
    }
  } by {
    prove every rod in rods { spans_apart(rod, columns) } by {
      rods_hold(columns, row, rod.first, rod.end)
    }
  }
}
