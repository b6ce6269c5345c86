// Checks that what sounds later is further right, on all the staves, whatever steps aside.

import /src/layout { System }
import ./composer { cross_rhythms }
import ./drawn { columns_of }
import ./pages { heads, is_head, is_rest, tightest }
import ./reader { Page, page_for, page_of }
import ./shorthand { measure }

fn Page.check_order(self, system: System) {
  columns = columns_of(self, system)
  placed = system.symbols
    .filter(symbol => is_head(symbol) or is_rest(symbol))
    .filter(symbol => symbol.source.event is not none and not @is_silent(symbol.source))
    .map(symbol => ((symbol.source.measure, @time(symbol.source)), symbol.rect.left))
  for (earlier, left) in placed {
    for (later, right) in placed {
      if earlier >= later { continue }
      expect left < right
      if left != columns[earlier] or right != columns[later] { expect 4 * (right - left) >= @space }
    }
  }
}

test "a later head or rest is further right, by a quarter of a space if either has stepped aside" (
  seed: u64,
) {
  page = page_for(seed, has_words: each(false, true))
  for system in page.systems { page.check_order(system) }
}

test "the same holds where one staff's notes come just after another's" (seed: u64) {
  page = page_of(seed, cross_rhythms)
  for system in page.systems { page.check_order(system) }
}

test "two columns move apart no further than a head that steps aside needs" {
  // The head steps right, then left, and then right again with a skip between the two columns.
  text = each(
    "g4/16 g4,a4/16 g4/16 | 3:2( c5/8 c5/8 )",
    "g4/16 g4/16 g4/16 | 3:2( c5/8 d5,e5/8 )",
    "g4/16 g4,a4/16 g4/16 | 7:4( s/8 s/8 ) | 3:2( c5/8 c5/8 )",
  )
  music = [measure(text)]
  [system] = tightest(music) else panic("there's one measure")
  lefts = heads(system.symbols.filter(each => each.source.event == 1)).map(head => head.left)
  expect lefts.size == 3 and lefts[2] - lefts[0] == 120 + 25
}
