// Stacks a system's staves, and draws what frames the music: staff lines, barlines and brackets.

import ./font { Font }
import ./geometry { Rect }
import ./layout { Kind, MeasurePlace, Source, Symbol, System }
import ./music { Barline, Measure, StaffGroup }

// These are in hundredths of a staff space.
const joint_width = 110
const joint_gap = 30
const least_staff_distance = 950
const staff_clearance = 100

// Where the staff lines begin, after a bracket or a brace.
pub fn indent(font: Font) -> Int { font.length(joint_width) + font.length(joint_gap) }

// The left and right edge of each of a barline's strokes.
fn strokes(barline: Barline, font: Font) -> List<(Int, Int)> {
  thin = font.length(16)
  second = thin + font.length(45)
  match barline {
    :single => [(0, thin)]
    :doubled => [(0, thin), (second, second + thin)]
    :ending => [(0, thin), (second, second + font.length(50))]
  }
}

pub fn barline_width(barline: Barline, font: Font) -> Size {
  all = strokes(barline, font)
  all[all.size - 1].1
}

pub fn barline_left(place: MeasurePlace, music: [Measure], font: Font) -> Int {
  place.right - barline_width(music[place.measure].barline, font)
}

// Whether barlines run on from this staff to the next.
pub fn has_barlines_below(groups: [StaffGroup], staff: Int) -> Bool {
  var first = 0
  for group in groups {
    if first <= staff < first + group.staves - 1 { return group.joint is :brace }
    first += group.staves
  }

  false
}

// Finishes a system. In `music_symbols`, y is measured from the middle line of each one's own
// staff.
pub fn stack(
  music_symbols: [Symbol],
  places: [MeasurePlace],
  width: Int,
  groups: [StaffGroup],
  music: [Measure],
  font: Font,
) -> System {
  claim result.width == width and result.measures == places

  // A staff is given room for a bracket's hooks, whatever is on it.
  count = groups.sum(group => Int(group.staves))
  var above = List.filled(count, 3 * font.space()), below = List.filled(count, 3 * font.space())
  for symbol in music_symbols {
    staff = symbol.source.staff
    above[staff] = max(above[staff], -symbol.rect.top)
    below[staff] = max(below[staff], symbol.rect.bottom)
  }

  middles = middle_lines(above, below, font)
  System {
    width,
    height: middles[count - 1] + below[count - 1],
    symbols: frame(middles, places, width, groups, music, font)
      + music_symbols.map(symbol => symbol.moved(0, middles[symbol.source.staff])),
    staff_middles: middles,
    measures: places,
  }
}

// Spaces the staves, given how far each one's symbols reach from its middle line.
fn middle_lines(above: [Int], below: [Int], font: Font) -> List<Int> {
  require above.size == below.size and above.size > 0
  claim result.size == above.size

  // Nothing on one staff reaches down to anything on the next.
  claim every at in 1..above.size { result[at - 1] + below[at - 1] < result[at] - above[at] }

  var middles: List<Int> = [above[0]]
  for at in 1..above.size {
    needed = below[at - 1] + font.length(staff_clearance) + above[at]
    middles.push(middles[at - 1] + max(needed, font.length(least_staff_distance)))
  }

  middles
}

fn frame(
  middles: [Int],
  places: [MeasurePlace],
  width: Int,
  groups: [StaffGroup],
  music: [Measure],
  font: Font,
) -> List<Symbol> {
  measure = places[0].measure
  var symbols = List<Symbol>()
  for staff, middle in middles {
    for line in -2..=2 {
      rect = font.line(indent(font), width, middle + line * font.space())
      symbols.push(Symbol { kind: :staff_line, rect, source: Source { measure, staff } })
    }
  }

  if middles.size > 1 {
    rect = upright(indent(font), indent(font) + barline_width(:single, font), middles, font)
    symbols.push(Symbol { kind: :barline, rect, source: Source { measure, staff: 0 } })
  }

  var first = 0
  for group in groups {
    end = first + group.staves
    joint = upright(0, font.length(joint_width), middles[first..end], font)
    source = Source { measure, staff: first }
    match group.joint {
      :plain => {}
      :bracket =>
        symbols.push(Symbol { kind: :bracket, rect: joint.padded(0, font.length(80)), source })
      :brace => symbols.push(Symbol { kind: :brace, rect: joint, source })
    }

    crossed = if group.joint is :brace { group.staves } else { 1 }
    for staff in first..end by crossed {
      symbols.append(barlines(middles[staff..staff + crossed], staff, places, music, font))
    }

    first = end
  }

  symbols
}

// Draws each measure's barline through the staves that have these middle lines.
fn barlines(
  middles: [Int],
  staff: Int,
  places: [MeasurePlace],
  music: [Measure],
  font: Font,
) -> List<Symbol> {
  places.flat_map(place => {
    x = barline_left(place, music, font)
    strokes(music[place.measure].barline, font).map(((left, right)) => Symbol {
      kind: :barline,
      rect: upright(x + left, x + right, middles, font),
      source: Source { measure: place.measure, staff },
    })
  })
}

// Reaches from the top line of the first of these staves to the bottom line of the last.
fn upright(left: Int, right: Int, middles: [Int], font: Font) -> Rect {
  top = font.line(left, right, middles[0] - 2 * font.space()).top
  bottom = font.line(left, right, middles[middles.size - 1] + 2 * font.space()).bottom
  Rect { left, top, right, bottom }
}
