import /src/geometry { bounds }
import /src/layout { Source, Symbol, System }
import /src/music { Tuplet }
import ./drawn { columns_of }
import ./pages { heads, line, points_up, reading, rects }
import ./reader { Page, beams_on, is_tuplet_mark, page_for, symbols_of }

test "a beamed tuplet has just its number, in the middle and beyond the beam" {
  symbols = line("3:2( e4/8 e4/8 e4/8 )")
  [number] = rects(symbols, :glyph(:tuplet_3)) else panic("there's one number")
  all_heads = bounds(heads(symbols))
  expect (number.left - all_heads.left - (all_heads.right - number.right)).abs() <= 1
  expect symbols.all(symbol => symbol.kind is not :beam(_) or number.bottom < symbol.rect.top)
  expect rects(symbols, :tuplet_line) == []
}

test "a tuplet has a bracket unless one beam covers just its notes" {
  text = each("3:2( e5/4 a5/4 e5/4 )", "3:2( r/8 e5/8 e5/8 )", "3:2( e5/16 e5/16 e5/16 ) e5/8")
  symbols = line(text)
  expect rects(symbols, :tuplet_line).size == 4
  expect bounds(rects(symbols, :tuplet_line)).top > bounds(rects(symbols, :stem)[..2]).bottom
}

test "a number can have two digits" {
  shown = line("12:8( {"c5/32 ".repeat(12)})").filter(symbol => symbol.source.note is none)
  expect reading(shown).ends_with("tuplet_1 tuplet_2")
}

expect rects(line("3:2( s/8 s/8 s/8 )"), :glyph(:tuplet_3)) == []

test "every staff has its tuplets marked" {
  triplet = "3:2( c5/4 c5/4 c5/4 )"
  expect rects(line("{triplet} | {triplet} | {triplet}"), :glyph(:tuplet_3)).size == 3
}

// Whether one beam joins all of these events, and no others.
fn is_one_beam(members: [Source], system: System) -> Bool {
  stems = system.symbols.filter(symbol => symbol.kind is :stem)
  first = stems.first_where(stem => stem.source == members[0]) else return false
  beam = beams_on(first, system).max_by(each => each.rect.width()) else return false
  stems.filter(stem => beams_on(stem, system).has(beam)).map(stem => stem.source) == members
}

fn Page.check_mark(self, mark: [Symbol], tuplet: Tuplet, members: [Source], system: System) {
  digits = mark.filter(symbol => symbol.kind is :glyph(_))
  expect reading(digits) == "{tuplet.count}".chars.map(digit => "tuplet_{digit}").join(" ")

  // It's outside the staff, and on the side of its first chord's stem.
  all = bounds(mark.map(symbol => symbol.rect))
  middle = system.staff_middles[members[0].staff]
  is_above = all.bottom < middle - 2 * @space
  expect is_above or all.top > middle + 2 * @space
  if members.first_where(member => @event(member).sound is :chord(_)) is some(chord) {
    own = symbols_of(chord, system)
    for stem in rects(own, :stem) { expect is_above == points_up(stem, own) }
  }

  // A skip may have nothing in its column to measure from.
  columns = columns_of(self, system)
  last = members[members.size - 1]
  left = columns.get((last.measure, @time(members[0]))) else return
  right = columns.get((last.measure, @time(last))) else return
  number = bounds(digits.map(digit => digit.rect))
  widest_head = @font.width(:breve_head) + @font.width(:whole_head)
  expect left < number.right and number.left < right + widest_head

  bracket = rects(mark, :tuplet_line)
  if bracket.is_empty() {
    expect is_one_beam(members, system) or right - left <= number.width() + @space
  } else {
    expect bracket.size == 4 and not is_one_beam(members, system)
    expect not bracket.any(rect => rect.overlaps(number))

    // Its ends turn in toward the notes.
    level = (bracket.max_by(rect => -rect.height()) else panic("it has four lines"))
    expect bracket.all(rect => if is_above {
      rect.top == level.top
    } else {
      rect.bottom == level.bottom
    })

    expect all.left == left and right < all.right <= right + widest_head
  }
}

test "each tuplet shows its count, and a beam or a bracket shows which notes are in it" (
  seed: u64,
) {
  page = page_for(seed)
  for system in page.systems {
    marks = system.symbols.filter(is_tuplet_mark)
    var found = 0
    for voice in page.voices(system) {
      for tuplet in page.voice(voice).tuplets {
        members = List.filled_by(tuplet.last + 1 - tuplet.first, at => Source {
          ..voice,
          event: tuplet.first + at,
        })

        if members.all(member => page.event(member).sound is :skip) { continue }
        mark = marks.filter(symbol => symbol.source == members[0])
        page.check_mark(mark, tuplet, members, system)
        found += mark.size
      }
    }

    expect marks.size == found
  }
}
