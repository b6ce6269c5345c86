// Checks that a reader of a made-up page can count lines all the way out to each note.

import /src/layout { Source, Symbol, System }
import ./pages { is_head, line, middle, rects }
import ./reader { Page, page_for }

fn Page.line_position(self, drawn: Symbol, system: System) -> Int {
  @position(middle(drawn.rect), drawn.source, system)
}

test "each staff has five lines, which reach from its clef to the end of the system" (seed: u64) {
  page = page_for(seed)
  for system in page.systems {
    expect system.staff_middles.size == page.music[0].parts.size
    for staff in 0..system.staff_middles.size {
      own = system.symbols.filter(symbol => symbol.source.staff == staff)
      lines = own.filter(symbol => symbol.kind is :staff_line)
      expect lines.map(each => page.line_position(each, system)).sorted() == [-4, -2, 0, 2, 4]

      first = own.filter(symbol => symbol.kind is :glyph(_)).map(symbol => symbol.rect.left).min()
      expect lines.all(each => each.rect.left < (first else 0) and each.rect.right == system.width)
    }
  }
}

// The positions at which a glyph needs a ledger line. A rest only needs the one that it touches.
fn Page.lines_needed(self, symbol: Symbol, system: System) -> List<Int> {
  is_rest = symbol.kind is :glyph(:breve_rest | :whole_rest | :half_rest)
  if not is_rest and not is_head(symbol) { return [] }

  position = @position(@origin(symbol), symbol.source, system)
  expect not is_rest or position % 2 == 0
  all = List.filled_by(max(position.abs() / 2 - 2, 0), at => position.sign() * (6 + 2 * at))
  if is_rest { all.last_items(1) } else { all }
}

test "ledger lines lead out to every note, and there are no others" (seed: u64) {
  page = page_for(seed)
  for system in page.systems {
    var drawn = Map<(Source, Int), Symbol>(), needed = Set<(Source, Int)>()
    for ledger in system.symbols.filter(symbol => symbol.kind is :ledger_line) {
      drawn[(ledger.source, page.line_position(ledger, system))] = ledger
    }

    for symbol in system.symbols {
      for position in page.lines_needed(symbol, system) {
        key = (Source { ..symbol.source, note: none }, position)
        needed.add(key)
        expect drawn.get(key) is some(ledger)
          and ledger.rect.left < symbol.rect.left
          and symbol.rect.right < ledger.rect.right
      }
    }

    expect rects(system.symbols, :ledger_line).size == needed.size
  }
}

test "the highest note has all its ledger lines" {
  expect rects(line("bass b9/4"), :ledger_line).map(middle)
    == List.filled_by(21, at => -300 - 100 * at)
}
