// Marks each tuplet with its number, and with a bracket unless a beam already shows its extent.

import ./chords { head_glyph }
import ./font { Font }
import ./geometry { Direction, Rect, bounds }
import ./layout { Source, Symbol, number_symbols }
import ./music { Part }
import ./timeline { Entry }

// These are in hundredths of a staff space.
const around_mark = 45
const hook_length = 60
const staff_edge = 200

// A tuplet's mark, before its columns have their places. `number` begins at an x of 0.
pub data Mark {
  source: Source,
  number: List<Symbol>,
  first_time: Int,
  last_time: Int,
  last_width: Int,
  side: Direction,
  has_bracket: Bool,
}

pub fn Mark.number_rect(self) -> Rect { bounds(@number.map(digit => digit.rect)) }

// A tuplet that has only skips isn't marked.
pub fn marks(part: Part, entries: [Entry], font: Font) -> List<Mark> {
  var found = List<Mark>()
  for index, voice in part.voices {
    own = entries.filter(entry => entry.voice == index)
    for tuplet in voice.tuplets {
      members = own[tuplet.first..tuplet.last + 1]
      if members.all(entry => entry.event.sound is :skip) { continue }

      first = members[0]
      last = members[members.size - 1]
      is_one_beam = members.all(entry => entry.beam == tuplet.first)
        and own.get(tuplet.last + 1)?.beam != tuplet.first
      first_chord = members.first_where(entry => entry.event.sound is :chord(_)) else first
      found.push(Mark {
        source: first.source,
        number: number_symbols(tuplet.count, :tuplet_0, 0, first.source, font),
        first_time: first.span.start,
        last_time: last.span.start,
        last_width: font.width(head_glyph(last.event.value)),
        side: first_chord.direction,
        has_bracket: not is_one_beam,
      })
    }
  }

  found
}

// Draws the mark outside the staff, beyond every obstacle that's between the columns `first` and
// `last`. It stays inside its measure, which is from `left` to `right`.
pub fn Mark.draw(
  self,
  first: Int,
  last: Int,
  left: Int,
  right: Int,
  obstacles: [Rect],
  font: Font,
) -> List<Symbol> {
  end = min(last + @last_width, right)
  ink = @number_rect()
  number = ink.moved(((first + end - ink.width()) / 2).clamp(left, right - ink.width()), 0)
  gap = font.length(around_mark)
  has_bracket = @has_bracket and first + gap < number.left and number.right + gap < end
  (from, to) = if has_bracket { (first, end) } else { (number.left, number.right) }

  dy = @side.dy
  var furthest = font.length(staff_edge)
  for rect in obstacles {
    if rect.left < to and from < rect.right {
      furthest = max(furthest, max(dy * rect.top, dy * rect.bottom))
    }
  }

  depth = max(font.length(hook_length), max(-dy * ink.top, -dy * ink.bottom))
  y = dy * (furthest + gap + depth)
  digits = @number.map(digit => digit.moved(number.left, y))
  if not has_bracket { return digits }

  line = font.line(first, end, y)
  hook_end = y - dy * font.length(hook_length)
  hooks = Rect { ..line, top: min(line.top, hook_end), bottom: max(line.bottom, hook_end) }
  digits
    + [
      Rect { ..hooks, right: first + font.thin() },
      Rect { ..line, right: number.left - gap },
      Rect { ..line, left: number.right + gap },
      Rect { ..hooks, left: end - font.thin() },
    ].map(rect => Symbol { kind: :tuplet_line, rect, source: @source })
}
