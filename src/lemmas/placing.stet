// Lemmas about the sums and lists in placing.stet.

part of placing

// Each measure's springs are a stretch of its system's row.
proof fn springs_of(slots: [Slot], at: Int) {
  require 0 <= at < slots.size

  spec row = slots.flat_map(slot => slot.measure.spacing.springs)
  spec first = slots[..at].flat_map(slot => slot.measure.spacing.springs).size
  spec end = slots[..at + 1].flat_map(slot => slot.measure.spacing.springs).size
  claim end == first + slots[at].measure.spacing.springs.size and end <= row.size
  claim row[first..end] == slots[at].measure.spacing.springs
}

// What the slots need, besides their fixed widths, is what their springs need.
proof fn rest_is_springs(slots: [Slot], end: Int) {
  require 0 <= end <= slots.size
  claim slots[..end].sum(slot => slot.at_rest())
    == slots[..end].sum(slot => slot.fixed_width())
      + slots[..end].flat_map(slot => slot.measure.spacing.springs).sum(spring => spring.shortest)

  if end > 0 { rest_is_springs(slots, end - 1) }
}
