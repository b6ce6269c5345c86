// Checks the staff lines, ledger lines and barlines of made-up pages.

import /src/geometry { bounds }
import /src/layout { Source, Symbol, System }
import ./pages { is_head, line, middle, rects }
import ./reader { Page, page_for }

fn Page.line_position(self, drawn: Symbol, system: System) -> Int {
  @position(middle(drawn.rect), drawn.source, system)
}

test "each staff has five lines, which reach from its clef to the end of the system" (seed: u64) {
  page = page_for(seed)
  for system in page.systems {
    expect system.staff_middles.size == page.music[0].parts.size
    for staff in 0..system.staff_middles.size {
      own = system.symbols.filter(symbol => symbol.source.staff == staff)
      lines = own.filter(symbol => symbol.kind is :staff_line)
      expect lines.map(each => page.line_position(each, system)).sorted() == [-4, -2, 0, 2, 4]

      first = own.filter(symbol => symbol.kind is :glyph(_)).map(symbol => symbol.rect.left).min()
      expect lines.all(each => each.rect.left < (first else 0) and each.rect.right == system.width)
    }
  }
}

// The positions at which a glyph needs a ledger line. A rest only needs the one that it touches.
fn Page.lines_needed(self, symbol: Symbol, system: System) -> List<Int> {
  is_rest = symbol.kind is :glyph(:breve_rest | :whole_rest | :half_rest)
  if not is_rest and not is_head(symbol) { return [] }

  position = @position(@origin(symbol), symbol.source, system)
  expect not is_rest or position % 2 == 0
  all = List.filled_by(max(position.abs() / 2 - 2, 0), at => position.sign() * (6 + 2 * at))
  if is_rest { all.last_items(1) } else { all }
}

test "ledger lines lead out to every note, and there are no others" (seed: u64) {
  page = page_for(seed)
  for system in page.systems {
    var drawn = Map<(Source, Int), Symbol>(), needed = Set<(Source, Int)>()
    for ledger in system.symbols.filter(symbol => symbol.kind is :ledger_line) {
      drawn[(ledger.source, page.line_position(ledger, system))] = ledger
    }

    for symbol in system.symbols {
      for position in page.lines_needed(symbol, system) {
        key = (Source { ..symbol.source, note: none }, position)
        needed.add(key)
        expect drawn.get(key) is some(ledger)
          and ledger.rect.left < symbol.rect.left
          and symbol.rect.right < ledger.rect.right
      }
    }

    expect rects(system.symbols, :ledger_line).size == needed.size
  }
}

test "the highest note has all its ledger lines" {
  expect rects(line("bass b9/4"), :ledger_line).map(middle)
    == List.filled_by(21, at => -300 - 100 * at)
}

test "each measure ends with its barline on every staff, which only joins a brace's staves" (
  seed: u64,
) {
  page = page_for(seed)
  for system in page.systems {
    var first = 0
    for group in page.groups {
      middles = system.staff_middles[first..first + group.staves]
      first += group.staves
      for place in system.measures {
        for y in middles {
          strokes = rects(system.symbols, :barline).filter(
            rect => place.left < rect.left
              and rect.right <= place.right
              and rect.top < y < rect.bottom
          )
          expect bounds(strokes).right == place.right
          expect strokes.map(rect => rect.width() > page.space / 4)
            == match page.music[place.measure].barline {
              :single => [false]
              :doubled => [false, false]
              :ending => [false, true]
            }

          crossed = if group.joint is :brace { middles } else { [y] }
          for rect in strokes {
            expect page.steps(rect.top + page.font.thin() / 2, crossed[0]) == 4
            expect 0 <= rect.bottom - crossed[crossed.size - 1] - 2 * page.space < page.space / 4
          }
        }
      }
    }
  }
}

test "all that's on one staff is above all that's on the next" (seed: u64) {
  for system in page_for(seed, has_words: each(false, true)).systems {
    music = system.symbols.filter(symbol => symbol.kind is not (:barline | :bracket | :brace))
    reaches = List.filled_by(
      system.staff_middles.size,
      staff => bounds(music.filter(each => each.source.staff == staff).map(each => each.rect)),
    )
    for at in 1..reaches.size { expect reaches[at - 1].bottom < reaches[at].top }
  }
}
