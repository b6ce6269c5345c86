// Reads the length of each note and rest back from a made-up page.

import /src/geometry { Rect }
import /src/layout { Source, Symbol, System }
import /src/music { NoteValue }
import ./composer { capacity, per_128th }
import ./pages { is_flag, is_head, is_rest, line, points_up, rects }
import ./reader { Page, beams_on, page_for, symbols_of }

// Each flag or beam halves a black head's quarter.
fn note_value(head: Symbol, stems: Int, halvings: Int) -> NoteValue? {
  match (head.kind, stems, halvings) {
    (:glyph(:breve_head), 0, 0) => :breve
    (:glyph(:whole_head), 0, 0) => :whole
    (:glyph(:half_head), 1, 0) => :half
    (:glyph(:black_head), 1, _) =>
      NoteValue.all.first_where(value => value.in_128ths << halvings == 32)
    else => none
  }
}

fn rest_value(rest: Symbol) -> NoteValue? {
  :glyph(glyph) = rest.kind else return none
  NoteValue.from_name(try glyph.name.strip_suffix("_rest"))
}

test "each note and rest reads back as the value that was typed" (seed: u64) {
  page = page_for(seed)
  for system in page.systems {
    for source in page.events(system) {
      event = page.event(source)
      own = symbols_of(source, system)
      stems = own.filter(symbol => symbol.kind is :stem)
      halvings = own.count(is_flag) + stems.sum(stem => beams_on(stem, system).size)
      for head in own.filter(is_head) {
        expect note_value(head, stems.size, halvings) == event.value
      }

      if event.sound is not :chord(_) { expect stems.size + halvings == 0 }
      expect own.count(is_rest) == if event.sound is :rest { 1 } else { 0 }
      expect own.filter(is_rest).all(rest => rest_value(rest) == event.value)
    }
  }
}

test "a stem runs from one end of its chord past the other, and its flags are on it" (seed: u64) {
  page = page_for(seed)
  for system in page.systems {
    for stem in system.symbols.filter(symbol => symbol.kind is :stem) {
      own = symbols_of(stem.source, system)
      heads = own.filter(is_head)
      is_up = points_up(stem.rect, own)
      (root, tip) = if is_up {
        (stem.rect.bottom, stem.rect.top)
      } else {
        (stem.rect.top, stem.rect.bottom)
      }

      expect heads.any(
        head => page.origin(head) == root
          and if is_up {
            head.rect.right == stem.rect.right
          } else {
            head.rect.left == stem.rect.left
          }
      )
      for head in heads {
        expect stem.rect.top <= page.origin(head) <= stem.rect.bottom
        expect (page.origin(head) - tip).abs() >= 3 * page.space
      }

      flags = own.filter(is_flag)
      expect Set.of(flags).size == flags.size
      for flag in flags {
        expect flag.kind == :glyph(if is_up { :up_flag } else { :down_flag })
        expect flag.rect.left == stem.rect.left
        expect stem.rect.top <= page.origin(flag) <= stem.rect.bottom
      }
    }
  }
}

// A note's dots are in its own space or the next, or else the nearest that has no other note or
// dots in it.
fn Page.check_dots(self, dots: [Symbol], owner: Symbol, system: System) {
  slice = @slice(owner.source, system)
  taken = slice
    .filter(symbol => symbol.kind is :glyph(:dot))
    .map(dot => @position(@origin(dot), dot.source, system))
  heads = slice.filter(is_head).map(head => @position(@origin(head), head.source, system))
  home = @position(@origin(owner), owner.source, system)
  for dot in dots {
    position = @position(@origin(dot), dot.source, system)
    distance = (position - home).abs()
    expect position % 2 != 0 and dot.rect.top == dots[0].rect.top
    expect taken.count(each => each == position) == dots.size
    for nearer in home - distance + 1..home + distance {
      expect nearer % 2 == 0 or taken.has(nearer) or (nearer != home and heads.has(nearer))
    }

    expect slice.all(
      each => not (is_head(each) or is_rest(each)) or each.rect.right < dot.rect.left
    )
  }
}

test "each note and rest has the dots that were typed" (seed: u64) {
  page = page_for(seed)
  for system in page.systems {
    all_dots = system.symbols.filter(symbol => symbol.kind is :glyph(:dot))
    var found = Set<Symbol>()
    for source in page.events(system) {
      for owner in symbols_of(source, system).filter(each => is_head(each) or is_rest(each)) {
        // A head that two voices share has one set of dots.
        sharers = system.symbols.filter(each => each.rect == owner.rect).map(each => each.source)
        dots = all_dots.filter(dot => sharers.has(dot.source))
        expect dots.size == page.event(source).dots
        page.check_dots(dots, owner, system)
        found.extend(dots)
      }
    }

    for rest in system.symbols.filter(is_rest) {
      if rest.source.voice is not none and not page.is_silent(rest.source) { continue }
      dots = all_dots.filter(dot => dot.source == rest.source)
      expect dots.size == (page.pickup_rest(rest.source.measure)?.dots else 0)
      found.extend(dots)
    }

    expect found.size == all_dots.size
  }
}

test "no dot is in a space with another note, unless its own note is there too" (seed: u64) {
  page = page_for(seed)
  for system in page.systems {
    for dot in system.symbols.filter(symbol => symbol.kind is :glyph(:dot)) {
      level = page.slice(dot.source, system)
        .filter(symbol => is_head(symbol) and page.origin(symbol) == page.origin(dot))
      expect level.is_empty() or level.any(head => head.source == dot.source)
    }
  }
}

// Each note from E to C, and each pair of them.
fn small_chords() -> List<Text> {
  names = ["e4", "f4", "g4", "a4", "b4", "c5"]
  var all = List<Text>()
  for at, high in names {
    all.push(high)
    for low in names[..at] { all.push("{low},{high}") }
  }

  all
}

// The rectangles that a line of music covers.
fn outline(text: Str) -> Set<Rect> { Set.of(line(text).map(symbol => symbol.rect)) }

test "two voices never look the same with one set of dots as with another" {
  upper = each(small_chords())
  for lower in small_chords() {
    var seen = List<Set<Rect>>()
    for (first, second) in [("", "."), (".", ""), (".", "."), (".", ".."), ("..", ".")] {
      // The whole note keeps the measure's width the same.
      picture = outline("{upper}/4{first} & {lower}/4{second} & s/1")
      expect not seen.has(picture)
      seen.push(picture)
    }
  }
}

test "three voices a third apart look different with each way of dotting them" {
  (first, second, third) = each(("g4", "d5", "b4"), ("b4", "f5", "d5"))
  var seen = List<Set<Rect>>()
  for dotted in 0..8 {
    dots = List.filled_by(3, voice => ".".repeat((dotted >> voice) & 1))

    // The second staff keeps the measure's width the same.
    picture = outline("{first}/4{dots[0]} & {second}/4{dots[1]} & {third}/4{dots[2]} | s/1")
    expect not seen.has(picture)
    seen.push(picture)
  }
}

// A whole note has no stem to show its voice, so the dots have to be enough by themselves.
test "the heights of three notes' dots say which are dotted, whatever their voices and stems" {
  names = ["e4", "f4", "g4", "a4", "b4", "c5", "d5", "e5"]
  high = each(2..names.size)
  between = each(1..high)
  notes = [names[each(0..between)], names[between], names[high]]
  var meanings = Map<List<Int>, Int>()
  for order in [[0, 1, 2], [0, 2, 1], [1, 0, 2], [1, 2, 0], [2, 0, 1], [2, 1, 0]] {
    for stems in 0..8 {
      // Each of these two numbers has a bit for each note.
      for dotted in 0..8 {
        voices = order.map(note => {
          direction = ["up", "down"][(stems >> note) & 1]
          "{direction} {notes[note]}/4{".".repeat((dotted >> note) & 1)}"
        })

        heights = rects(line(voices.join(" & ")), :glyph(:dot)).map(dot => dot.top).sorted()
        expect meanings.get_or_insert(heights, dotted) == dotted
      }
    }
  }
}

test "every note of a thick chord is dotted" {
  expect rects(line("c4,e4,g4,b4,d5,f5,a5,c6,e6/4.."), :glyph(:dot)).size == 18
}

test "a silent voice, or a staff with no voice, has just one rest for its measure" (seed: u64) {
  page = page_for(seed)
  for system in page.systems {
    var silent = page.voices(system).filter(voice => page.is_silent(voice))
    for place in system.measures {
      for staff, part in page.music[place.measure].parts {
        if part.voices.is_empty() { silent.push(Source { measure: place.measure, staff }) }
      }
    }

    rests = system.symbols.filter(is_rest)
    for source in silent {
      is_long = capacity(page.music[source.measure].time) >= 256 * per_128th
      own = rests.filter(rest => Source { ..rest.source, event: none } == source)
      usual: NoteValue = if is_long { :breve } else { :whole }
      expect own.filter_map(rest_value) == [page.pickup_rest(source.measure)?.value else usual]

      // A click on it mustn't be sent to an event that isn't there.
      is_typed = source.voice is not none and page.voice(source).events.size == 1
      expect own[0].source.event == if is_typed { 0 } else { none }
    }

    expect rests.size
      == silent.size + page.events(system).count(each => page.event(each).sound is :rest)
  }
}
