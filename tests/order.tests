// Checks that what sounds later is further right, on all the staves, whatever steps aside.

import /src/layout { System }
import ./columns { columns_of }
import ./composer { cross_rhythms }
import ./pages { is_head, is_rest }
import ./reader { Page, page_for, page_of }

fn Page.check_order(self, system: System) {
  columns = columns_of(self, system)
  placed = system.symbols
    .filter(symbol => is_head(symbol) or is_rest(symbol))
    .filter(symbol => symbol.source.event is not none and not @is_silent(symbol.source))
    .map(symbol => ((symbol.source.measure, @time(symbol.source)), symbol.rect.left))
  for (earlier, left) in placed {
    for (later, right) in placed {
      if earlier >= later { continue }
      expect left < right
      if left != columns[earlier] or right != columns[later] { expect 4 * (right - left) >= @space }
    }
  }
}

test "a later head or rest is further right, by a quarter of a space if either has stepped aside" (
  seed: u64,
) {
  page = page_for(seed, has_words: each(false, true))
  for system in page.systems { page.check_order(system) }
}

test "the same holds where one staff's notes come just after another's" (seed: u64) {
  page = page_of(seed, cross_rhythms)
  for system in page.systems { page.check_order(system) }
}
