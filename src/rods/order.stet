// Keeps what sounds later further right, on all the staves, whatever steps aside.

part of spacing

// In hundredths of a staff space.
const past_stepped = 25

// Whether each head or rest is past those of every earlier column, whatever their staves.
pub spec fn Spacing.keeps_order(self, staves: [List<Slice>], columns: [Int], font: Font) -> Bool {
  every one in staves {
    every other in staves {
      every earlier in one {
        every later in other { @follows(earlier, later, columns, font) }
      }
    }
  }
}

spec fn Spacing.follows(self, earlier: Slice, later: Slice, columns: [Int], font: Font) -> Bool {
  gap = @x(later.time, columns) - @x(earlier.time, columns)
  @column(earlier.time) >= @column(later.time) or every a in earlier.symbols {
    every b in later.symbols {
      if a.is_head_or_rest() and b.is_head_or_rest() {
        is_past(a.rect.left, gap, b.rect.left, font)
      }
    }
  }
}

// Whether `later` is right of `earlier`, and by a quarter of a space if either has stepped aside.
// Each is measured from its own column, and those are `gap` apart.
spec fn is_past(earlier: Int, gap: Int, later: Int, font: Font) -> Bool {
  lead = gap + later - earlier
  if earlier == 0 and later == 0 { lead > 0 } else { 4 * lead >= font.space() }
}

// Joins each column that has heads or rests to the last one that has any.
fn order_rods(staves: [List<Slice>], spacing: Spacing, font: Font) -> List<Rod> {
  claim every columns: [Int] {
    if result.all(rod => spans_apart(rod, columns)) { spacing.keeps_order(staves, columns, font) }
  }

  lefts = lefts_by_column(staves, spacing)
  var rods = List<Rod>(), last = 0
  for column in 1..lefts.size {
    invariant 0 <= last < column and (last == 0 or lefts[last].size > 0)
    invariant every between in last + 1..column { lefts[between].size == 0 }
    invariant every columns: [Int] {
      if rods.all(rod => spans_apart(rod, columns)) { are_in_order(lefts, column, columns, font) }
    }

    if lefts[column].is_empty() { continue }
    rods.push(Rod { first: last, end: column, length: least_gap(lefts[last], lefts[column], font) })
    last = column
  }

  rods
}

spec fn are_in_order(lefts: [List<Int>], end: Int, columns: [Int], font: Font) -> Bool {
  every second in 0..end {
    every first in 0..second {
      are_past(
        lefts[first],
        (columns.get(second) else 0) - (columns.get(first) else 0),
        lefts[second],
        font,
      )
    }
  }
}

spec fn are_past(earlier: [Int], gap: Int, later: [Int], font: Font) -> Bool {
  every a in earlier {
    every b in later { is_past(a, gap, b, font) }
  }
}

// How far apart two columns have to be, given where the heads and rests of each begin.
fn least_gap(earlier: [Int], later: [Int], font: Font) -> Int {
  claim are_past(earlier, result, later, font)

  var gap = 1
  for at, a in earlier {
    invariant gap >= 1 and are_past(earlier[..at], gap, later, font)

    for b in later {
      if a != 0 or b != 0 { gap = max(gap, a + font.at_least(past_stepped) - b) }
    }
  }

  gap
}

// Where each column's heads and rests begin, on all the staves. It's 0 unless one steps aside.
fn lefts_by_column(staves: [List<Slice>], spacing: Spacing) -> List<List<Int>> {
  claim result.size == spacing.times.size + 2
  claim every slices in staves {
    every slice in slices {
      every symbol in slice.symbols {
        if symbol.is_head_or_rest() { result[spacing.column(slice.time)].has(symbol.rect.left) }
      }
    }
  }

  var found = List.filled(spacing.times.size + 2, List<Int>())
  for slices in staves {
    for slice in slices {
      column = spacing.column(slice.time)
      for symbol in slice.symbols {
        if symbol.is_head_or_rest() { found[column].push_unique(symbol.rect.left) }
      }
    }
  }

  found
}
