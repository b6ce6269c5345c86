// Lemmas about the sums and lists in systems.stet.

part of systems

// Each measure's springs are a stretch of its system's row.
proof fn springs_of(run: [Prepared], at: Int) {
  require 0 <= at < run.size

  spec row = run.flat_map(measure => measure.spacing.springs)
  spec first = run[..at].flat_map(measure => measure.spacing.springs).size
  spec end = run[..at + 1].flat_map(measure => measure.spacing.springs).size
  claim end == first + run[at].spacing.springs.size and end <= row.size
  claim row[first..end] == run[at].spacing.springs
}

// The widths that the line breaks go by add up to what a system spends on signs, barlines and
// springs.
proof fn spends_its_widths(
  run: [Prepared],
  all: [MeasureWidths],
  blocks: [Block],
  barlines: [Int],
  indent: Int,
  end: Int,
) {
  require 1 <= end <= run.size and run.size == all.size == blocks.size == barlines.size
  require all[0].leading.shortest
    == indent + blocks[0].width + barlines[0] + run[0].spacing.at_rest()
  require every at in 1..run.size {
    all[at].following.shortest == blocks[at].width + barlines[at] + run[at].spacing.at_rest()
  }

  claim all[0].leading.shortest + all[1..end].sum(measure => measure.following.shortest)
    == indent
      + blocks[..end].sum(block => block.width)
      + barlines[..end].sum()
      + run[..end].flat_map(measure => measure.spacing.springs).sum(spring => spring.shortest)

  if end > 1 {
    spends_its_widths(run, all, blocks, barlines, indent, end - 1)
  }
}

// A system that takes up where the others stopped keeps the measures in order.
proof fn order_goes_on(systems: [System], next: System, first: Int, end: Int) {
  require 0 <= first and measure_order(systems) == range_list(0, first)
  require next.measures.size == end - first
  require every at, place in next.measures { place.measure == first + at }
  claim measure_order(systems + [next]) == range_list(0, end)
}
