// Checks that a voice steps aside for a beamed stem if it could be reached, and not otherwise.

import /src/geometry { Direction, Rect, bounds }
import /src/layout { Symbol }
import /src/measures { prepare }
import /src/music { Clef, Letter }
import ./pages { is_head, is_rest, line }
import ./reader { page_for, touches }

// The treble note that's this many steps from the middle line, in a direction.
fn note(steps: Int, direction: Direction) -> Text {
  step = Clef.treble.middle.step() - direction.dy * steps
  "{Letter.all[step % 7].name}{step / 7}"
}

fn of_voice(symbols: [Symbol], voice: Int) -> List<Symbol> {
  symbols.filter(symbol => symbol.source.staff == 0 and symbol.source.voice == voice)
}

// How near and how far a voice's symbols go, in a direction from the middle line.
fn extent(text: Str, voice: Int, direction: Direction) -> (Int, Int) {
  all = bounds(of_voice(line(text), voice).map(symbol => symbol.rect))
  if direction is :up { (-all.bottom, -all.top) } else { (all.top, all.bottom) }
}

// Whether all that starts together has the same left edge as the notes on a second staff.
fn is_lined_up(symbols: [Symbol]) -> Bool {
  columns = symbols.filter(symbol => is_head(symbol) and symbol.source.staff == 1)
  symbols
    .filter(symbol => is_head(symbol) or is_rest(symbol))
    .all(symbol => columns.any(column => column.rect.left == symbol.rect.left))
}

// Whether a stem or a beam touches any glyph of another voice.
fn is_run_through(symbols: [Symbol]) -> Bool {
  symbols
    .filter(symbol => symbol.kind is :stem | :beam(_))
    .any(
      stem => symbols.any(
        other => other.kind is :glyph(_)
          and other.source.voice != stem.source.voice
          and touches(stem, other.rect)
      )
    )
}

test "a note or a rest lines up with a beamed note if the beam keeps well short of it" {
  direction = each(Direction.all)
  value = each(8, 32)
  first = each(-9..=-1)
  for second in first - 5..=first + 5 {
    moving = "{direction.name} {note(first, direction)}/{value} {note(second, direction)}/{value}"
    (_, beam) = extent("s/1 & {moving}", 1, direction)

    // A beam keeps a quarter of a space clear. README.md gives what a slope may add to that.
    slope = min(25 * (second - first).abs(), 100)
    margin = 25 + if slope > 0 { slope + 50 } else { 0 }
    for sound in ["r"] + List.filled_by(8, steps => note(2 + steps, direction)) {
      for wait in ["", "s/{value}"] {
        held = "{direction.name} {wait} {sound}/4"
        (near, _) = extent("{held} & s/1", 0, direction)
        symbols = line("{held} & {moving} | b4/{value} b4/{value}")
        expect is_lined_up(symbols) or near < beam + margin
        expect not is_run_through(symbols)
      }
    }
  }
}

test "a voice steps aside if a beam's later note, or what's under the beam, takes a stem to it" {
  symbols = line(
    each(
      "a5/2 & c4/2 & e4/8 f5/8",
      "a5/8 d5/4. & c4/2 & e4/8 f4/8",
      "a5/8 a#5/8 & c4/2 & e4/8 f4/8",
      "a5/16 r/16 & c4/2 & e4/8 f4/8",
      "s/8 a5/4 & up g4/16 c5/16 & up s/16 c4/16 c4/16",
    ) + " | b4/16 b4/16 b4/16"
  )
  expect not is_lined_up(symbols)
  expect not is_run_through(symbols)
}

test "a voice lines up though its accidental is level with the beam, or a note after it is" {
  expect is_lined_up(line("a#5/2 & c4/2 & e4/8 f4/8 | b4/8 b4/8"))
  expect is_lined_up(line("a5/4 d5/4 & c4/2 & e4/8 f4/8 | b4/8 b4/8 b4/8"))
}

test "a beamed stem ends within the room that was kept for it" (seed: u64) {
  page = page_for(seed)
  for system in page.systems {
    for place in system.measures {
      for staff, slices in prepare(page.music, place.measure, page.font).staves {
        for chord in slices.flat_map(slice => slice.beamed) {
          room = chord.open_stem(page.font) else panic("the chord is beamed")
          stem = system.symbols.first_where(
            symbol => symbol.kind is :stem and symbol.source == chord.entry.source
          ) else panic("the chord has a stem")
          drawn = stem.rect.moved(0, -system.staff_middles[staff])
          expect room.top <= drawn.top and drawn.bottom <= room.bottom
        }
      }
    }
  }
}
