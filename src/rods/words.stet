// Keeps the syllables of each line apart, and inside their measure.

part of spacing

// Whether each syllable of a line is between the measure's left edge and its barline, and is 0.6
// staff spaces past the one before it, or a whole space if a hyphen joins them.
pub spec fn Spacing.fits_words(self, line: [Lyric], columns: [Int], font: Font) -> Bool {
  @spreads_words(line, columns, font) and every lyric in line {
    @x(lyric.time, columns) + lyric.right < (columns.get(@springs.size) else 0)
  }
}

spec fn Spacing.spreads_words(self, line: [Lyric], columns: [Int], font: Font) -> Bool {
  every at, lyric in line {
    (columns.first() else 0) < @x(lyric.time, columns) + lyric.left
      and (at == 0 or @are_apart(line[at - 1], lyric, columns, font))
  }
}

spec fn Spacing.are_apart(self, first: Lyric, second: Lyric, columns: [Int], font: Font) -> Bool {
  gap = @x(second.time, columns) + second.left - (@x(first.time, columns) + first.right)
  10 * gap >= (if first.connector is :hyphen { 10 } else { 6 }) * font.space()
}

fn word_rods(lines: [Line], spacing: Spacing, font: Font) -> List<Rod> {
  claim every columns: [Int] {
    if result.all(rod => spans_apart(rod, columns)) {
      every line in lines { spacing.fits_words(line.lyrics, columns, font) }
    }
  }

  lines.flat_map(line => line_rods(line, spacing, font))
}

// Keeps each syllable of a line clear of the one before it, and inside the measure. A rod passes
// over the notes that have no syllable in the line.
fn line_rods(line: Line, spacing: Spacing, font: Font) -> List<Rod> {
  claim every columns: [Int] {
    if result.all(rod => spans_apart(rod, columns)) {
      spacing.fits_words(line.lyrics, columns, font)
    }
  }

  var rods = List<Rod>(), last_column = 0, last_right = 0, gap = font.length(beside_syllable)
  for at, lyric in line.lyrics {
    invariant gap > 0 and last_column >= 0
    invariant if at > 0 {
      last_column == spacing.column(line.lyrics[at - 1].time)
        and last_right == line.lyrics[at - 1].right
        and gap == line.lyrics[at - 1].gap(font)
    }

    invariant every columns: [Int] {
      if rods.all(rod => spans_apart(rod, columns)) {
        spacing.spreads_words(line.lyrics[..at], columns, font)
          and (columns.first() else 0) <= (columns.get(last_column) else 0) + last_right
          and every before in line.lyrics[..at] {
            spacing.x(before.time, columns) + before.right
              <= (columns.get(last_column) else 0) + last_right
          }
      }
    }

    column = spacing.column(lyric.time)
    rods.push(Rod { first: last_column, end: column, length: last_right + gap - lyric.left })
    last_column = column
    last_right = lyric.right
    gap = lyric.gap(font)
  }

  length = last_right + line.before_barline
  rods + [Rod { first: last_column, end: spacing.springs.size, length }]
}
