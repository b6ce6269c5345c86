import /src/geometry { Rect }
import /src/layout { Source, Symbol }
import /src/music { Measure }
import ./composer { capacity, per_128th }
import ./pages { is_accidental, line, line_of, rects }
import ./reader { Page, beams_on, event_of, page_for }
import ./shorthand { measure }

fn beams_in(symbols: [Symbol]) -> List<Symbol> { symbols.filter(symbol => symbol.kind is :beam(_)) }

// How many stems each beam or hook touches.
fn stems_under(music: Measure) -> List<Int> {
  symbols = line_of([music])
  beams_in(symbols).map(beam => rects(symbols, :stem).count(stem => stem.overlaps(beam.rect)))
}

test "short notes are beamed by the beat" {
  expect stems_under(measure("e4/8 ".repeat(8))) == [2, 2, 2, 2]
  expect stems_under(measure("e4/8 ".repeat(8), beats: 2, unit: :half)) == [4, 4]
  expect stems_under(measure("e4/8 ".repeat(6), beats: 6, unit: :eighth)) == [3, 3]
  expect stems_under(measure("e4/8 ".repeat(7), beats: 7, unit: :eighth)) == [2, 2, 3]
  expect stems_under(measure("e4/8 e4/8 e4/16 e4/16", is_pickup: true)) == [3, 2]
}

test "a rest ends a beam, a tuplet keeps one, and the editor has the last word" {
  expect stems_under(measure("e4/16 r/16 e4/16 e4/16")) == [2, 2]
  expect stems_under(measure("e4/8 3:2( e4/8 e4/8 e4/8 ) r/8")) == [4]
  expect stems_under(measure("e4/8 split e4/8 join e4/8 e4/8")) == [3]
  expect rects(line("e4/8 e4/8 e4/8"), :glyph(:up_flag)).size == 1
}

// How much higher the first beam's right end is than its left.
fn slope(text: Str) -> Int {
  beam = beams_in(line(text))[0]
  :beam(shape) = beam.kind else panic("it's a beam")
  (beam.rect.height() - shape.thickness) * if shape.rises { 1 } else { -1 }
}

test slope {
  "e4/8 e4/8"               => 0
  "e4/8 f4/8"               => 25
  "g5/8 e5/8"               => -50
  "c4/16 e4/16 g4/16 c5/16" => 100
  // It's level when a note in the middle is nearest to it.
  "e4/16 a4/16 g4/16 f4/16" => 0
}

test "the stems under a beam all follow the note that's furthest out" {
  symbols = line("a4/8 a5/8")
  expect rects(symbols, :stem).map(stem => stem.top) == [50, -300]
}

fn hook_side(text: Str) -> Text {
  symbols = line(text)
  hook = beams_in(symbols)[1].rect
  if rects(symbols, :stem).any(stem => stem.left == hook.left) { "right" } else { "left" }
}

test hook_side {
  "e4/8. e4/16"      => "left"
  "e4/16 e4/8."      => "right"
  "e4/8 e4/16 e4/8." => "right"
}

test "a beam makes way for another voice's note and its accidental" {
  symbols = line("e4/8 e4/8 & s/16 bb5/4")
  flat = symbols.filter(is_accidental)[0].rect
  expect beams_in(symbols)[0].rect.bottom <= flat.top
}

test "a rest stays off a stem that's drawn later" {
  symbols = line(each("e4/8 e4/8 & s/4 & r/4", "r/4 & c7/8 c7/8"))
  rest: Rect = rects(symbols, :glyph(:quarter_rest))[0]
  expect not rects(symbols, :stem).any(stem => stem.overlaps(rest))
}

// Whether two times in a measure are in the same beat, as NOTES.md counts them.
fn Page.is_one_beat(self, at: Int, earlier: Int, later: Int) -> Bool {
  music = @music[at]
  lead_in = if music.is_pickup { capacity(music.time) - @measure_length(at) } else { 0 }
  unit = music.time.unit.in_128ths * per_128th
  beats = music.time.beats
  size = if unit >= 32 * per_128th { 1 } else if beats % 3 == 0 { 3 } else { 2 }
  for start in size..=beats - size by size {
    if lead_in + earlier < start * unit <= lead_in + later { return false }
  }

  true
}

fn Page.should_join(self, before: Source, source: Source) -> Bool {
  if [before, source].any(each => @event(each).value.in_128ths > 16) { return false }
  match @event(source).beaming {
    :join => true
    :split => false
    :by_beat => @is_one_beat(source.measure, @time(before), @time(source))
      or @voice(source).tuplets.any(tuplet => tuplet.first < event_of(source) <= tuplet.last)
  }
}

test "a beam joins the short notes of one beat or tuplet, unless the editor says otherwise" (
  seed: u64,
) {
  page = page_for(seed)
  for system in page.systems {
    stems = system.symbols.filter(symbol => symbol.kind is :stem)
    for stem in stems {
      before = Source { ..stem.source, event: event_of(stem.source) - 1 }
      reaches_back = beams_on(stem, system).filter(beam => beam.rect.left < stem.rect.left)
      previous = stems.first_where(each => each.source == before) else {
        expect reaches_back == []
        continue
      }

      // Two notes share all the beams that both of them have.
      shared = min(page.event(before).value.flags, page.event(stem.source).value.flags)
      expect reaches_back.count(beam => beams_on(previous, system).has(beam))
        == if page.should_join(before, stem.source) { shared } else { 0 }
    }
  }
}

test "no beam is steeper than one in four, and a hook reaches at most halfway to the next stem" (
  seed: u64,
) {
  page = page_for(seed)
  for system in page.systems {
    for beam in beams_in(system.symbols) {
      :beam(shape) = beam.kind else panic("it's a beam")
      rect = beam.rect

      // Each end of an inner beam is rounded to a whole unit.
      expect 4 * (rect.height() - shape.thickness - 1) <= rect.width()

      stems = system.symbols.filter(
        each => each.kind is :stem
          and Source { ..each.source, event: beam.source.event } == beam.source
      )
      [own] = stems.filter(stem => beams_on(stem, system).has(beam)) else continue
      step = if rect.left == own.rect.left { 1 } else { -1 }
      next = stems.first_where(stem => stem.source.event == event_of(own.source) + step)
        else panic("a hook points into its group")
      gap = (next.rect.left - own.rect.left).abs() - own.rect.width()
      expect rect.width() - own.rect.width() == min(page.length(110), gap / 2)
    }
  }
}
