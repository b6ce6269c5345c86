// Lemmas about the sums and lists in systems.stet.

part of systems

// The widths that the line breaks go by add up to what a system's slots need.
proof fn spends_its_widths(all: [MeasureWidths], slots: [Slot], indent: Int, end: Int) {
  require 1 <= end <= slots.size == all.size
  require all[0].leading.shortest == indent + slots[0].at_rest()
  require every at in 1..slots.size { all[at].following.shortest == slots[at].at_rest() }
  claim all[0].leading.shortest + all[1..end].sum(measure => measure.following.shortest)
    == indent + slots[..end].sum(slot => slot.at_rest())

  if end > 1 { spends_its_widths(all, slots, indent, end - 1) }
}

// A system that takes up where the others stopped keeps the measures in order.
proof fn order_goes_on(systems: [System], next: System, first: Int, end: Int) {
  require 0 <= first and measure_order(systems) == range_list(0, first)
  require next.measures.size == end - first
  require every at, place in next.measures { place.measure == first + at }
  claim measure_order(systems + [next]) == range_list(0, end)
}
