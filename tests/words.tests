// Checks where the syllables go on made-up pages that have words.

import /src/geometry { Rect, bounds }
import /src/layout { Source, Symbol, System }
import ./pages { is_head, is_words, points_up, rects }
import ./reader { Page, barline_left, page_for, symbols_of, touches }

// The head at the far end of the stem. Without a stem it may be the lowest or the highest.
fn root_heads(source: Source, system: System) -> List<Rect> {
  own = symbols_of(Source { ..source, verse: none }, system)
  heads = own.filter(is_head).map(head => head.rect)
  lowest = heads.max_by(rect => (rect.top, -rect.left)) else panic("a syllable has a note")
  highest = heads.max_by(rect => (-rect.top, rect.left)) else panic("a syllable has a note")
  stem = own.first_where(symbol => symbol.kind is :stem) else return [lowest, highest]
  if points_up(stem.rect, own) { [lowest] } else { [highest] }
}

fn Page.is_held(self, source: Source) -> Bool {
  connector = @syllable(source)?.connector
  connector == :extender
    or (connector == :hyphen
      and @next_event(source) is some(next)
      and @event(next).sound is :chord(_)
      and @syllable(next) is none)
}

test "every syllable appears once, at its own note, and touches no other symbol" (seed: u64) {
  page = page_for(seed, has_words: true)
  for system in page.systems {
    drawn = system.symbols.filter(symbol => symbol.kind is :syllable)
    typed = page.syllables(system)
    expect drawn.size == typed.size and Set.of(drawn.map(each => each.source)) == Set.of(typed)

    for word in drawn {
      rect = word.rect
      expect rect.width() == page.syllable(word.source)?.width
      expect rect.height() == page.font.words_height()
      expect root_heads(word.source, system).any(head => if page.is_held(word.source) {
        rect.left == head.left
      } else {
        (rect.left + rect.right - head.left - head.right).abs() <= 1
      })

      expect system.symbols.filter(other => touches(other, rect.padded(1, 0))) == [word]
    }
  }
}

test "a syllable is inside its measure, and far enough from its neighbor" (seed: u64) {
  page = page_for(seed, has_words: true)
  for system in page.systems {
    drawn = system.symbols.filter(symbol => symbol.kind is :syllable)
    for word in drawn {
      place = system.measures[word.source.measure - system.measures[0].measure]
      expect place.left < word.rect.left and word.rect.right < barline_left(place, system)
    }

    for _, line in drawn.group_by(word => page.line_of(word.source)) {
      words = line.sorted_by(word => (word.source.measure, word.source.event else 0))
      for at in 1..words.size {
        tenths = if page.syllable(words[at - 1].source)?.connector == :hyphen { 10 } else { 6 }
        expect 10 * (words[at].rect.left - words[at - 1].rect.right) >= tenths * page.space
      }
    }
  }
}

test "lines are level, and stack with no gap from half a space beyond their staff" (seed: u64) {
  page = page_for(seed, has_words: true)
  height = page.font.words_height()
  for system in page.systems {
    for staff in 0..system.staff_middles.size {
      own = system.symbols.filter(
        each => each.source.staff == staff and each.kind is not (:barline | :bracket | :brace)
      )
      music = bounds(own.filter(each => not is_words(each)).map(each => each.rect))
      lines = own.filter(is_words).group_by(each => page.line_of(each.source))
      above = lines.keys().filter(line => line.is_above).sorted()
      below = lines.keys().filter(line => not line.is_above).sorted()
      for at, line in above + below {
        top = (at - above.size) * height
          + if line.is_above { music.top - page.space / 2 } else { music.bottom + page.space / 2 }
        expect lines[line].all(each => top <= each.rect.top and each.rect.bottom <= top + height)
        expect rects(lines[line], :extender).all(rect => rect.bottom == top + height)
      }
    }
  }
}
