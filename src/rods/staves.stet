// Keeps the symbols of each staff apart, and inside their measure.

part of spacing

// These are in hundredths of a staff space.
const before_barline = 90
const between_slices = 40

// Whether, at these columns, each of a staff's symbols is after the measure's left edge, and to the
// right of every symbol that starts earlier.
pub spec fn Spacing.keeps_apart(self, slices: [Slice], columns: [Int]) -> Bool {
  every at, slice in slices {
    every symbol in slice.symbols {
      (columns.first() else 0) < @x(slice.time, columns) + symbol.rect.left
        and every before in 0..at {
          @ends_by(slices[before], columns, @x(slice.time, columns) + symbol.rect.left - 1)
        }
    }
  }
}

// Whether each symbol ends before the barline, but for a clef that's put in the barline's column.
pub spec fn Spacing.clears_barline(self, slices: [Slice], columns: [Int]) -> Bool {
  every slice in slices {
    @column(slice.time) == @springs.size
      or @ends_by(slice, columns, (columns.get(@springs.size) else 0) - 1)
  }
}

spec fn Spacing.ends_by(self, slice: Slice, columns: [Int], limit: Int) -> Bool {
  every symbol in slice.symbols { @x(slice.time, columns) + symbol.rect.right <= limit }
}

// The rods of all the staves, and one for the whole measure's `least_width`. The shortest spans
// come first, which makes the row tightest.
fn symbol_rods(staves: [List<Slice>], least_width: Int, spacing: Spacing, font: Font) -> List<Rod> {
  claim every columns: [Int] {
    if result.all(rod => spans_apart(rod, columns)) {
      every slices in staves {
        spacing.keeps_apart(slices, columns) and spacing.clears_barline(slices, columns)
      }
    }
  }

  var rods = staves.flat_map(slices => staff_rods(slices, spacing, font))
  rods.push(Rod { first: 0, end: spacing.springs.size, length: least_width })
  rods.sort_by_int(rod => rod.end - rod.first)
  rods
}

// Keeps each slice of a staff clear of the one before it, and of both barlines.
fn staff_rods(slices: [Slice], spacing: Spacing, font: Font) -> List<Rod> {
  claim every columns: [Int] {
    if result.all(rod => spans_apart(rod, columns)) {
      spacing.keeps_apart(slices, columns) and spacing.clears_barline(slices, columns)
    }
  }

  var rods = List<Rod>(), last_column = 0, last_reach = 0
  for at, slice in slices {
    invariant last_reach >= 0 and last_column >= 0
    invariant every columns: [Int] {
      if rods.all(rod => spans_apart(rod, columns)) {
        spacing.keeps_apart(slices[..at], columns)
          and (columns.first() else 0) <= (columns.get(last_column) else 0)
          and every before in 0..at {
            spacing.column(slices[before].time) == last_column
              or spacing.ends_by(slices[before], columns, (columns.get(last_column) else 0) - 1)
          }
          and every before in 0..at {
            spacing.ends_by(slices[before], columns, (columns.get(last_column) else 0) + last_reach)
          }
      }
    }

    (left, right) = slice.reach(font) else continue
    column = spacing.column(slice.time)
    gap = font.length(if last_column == 0 { before_barline } else { between_slices })
    rods.push(Rod { first: last_column, end: column, length: last_reach + gap + left })
    last_column = column
    last_reach = right
  }

  if last_column == spacing.springs.size { return rods }
  length = last_reach + font.length(before_barline)
  rods + [Rod { first: last_column, end: spacing.springs.size, length }]
}
