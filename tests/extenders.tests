import /src/geometry { Rect, bounds }
import /src/layout { Source, System }
import ./pages { heads, is_head, line, measures, rects, systems_of, tightest }
import ./reader { Page, barline_left, page_for, symbols_of }

const amen = "g4/4 a4/4 b4/4 c5/4 : A- * men_ *"

test "an extender runs along the bottom of its line, over a barline to the last head" {
  symbols = systems_of(measures("{amen}; d5/2 r/2"), 10_500)[0].symbols
  [a, men] = rects(symbols, :syllable) else panic("there are two syllables")
  [g, _, b, _, d] = heads(symbols) else panic("there are five notes")
  expect a.left == g.left and men.left == b.left
  expect rects(symbols, :extender)
    == [Rect { left: men.right + 8, top: men.bottom - 12, right: d.right, bottom: men.bottom }]
}

test "an extender has a piece on each side of a line break" {
  music = measures("{amen}; d5/2 r/2")
  [first, second] = tightest(music) else panic("there are two systems")
  expect rects(first.symbols, :extender).map(piece => piece.right)
    == [rects(first.symbols, :barline)[0].left]
  expect rects(second.symbols, :extender).map(piece => (piece.left, piece.right))
    == [(second.measures[0].left, heads(second.symbols)[0].right)]
}

// The index of the head that the one extender ends at.
fn last_head(text: Str) -> Int? {
  symbols = line(text)
  [extender] = rects(symbols, :extender) else panic("there's one extender")
  heads(symbols).find_where(head => head.right == extender.right)
}

test last_head {
  "g4/2 a4/2 : O_; r/1; b4/1"                => 1
  "g4/2 a4/2 : O_; ; b4/1"                   => 1
  "g4/2 a4/2 : O_; s/2 b4/2"                 => 1
  "g4/2 a4/2 : O_; b4/1 : my"                => 1
  "g4/2 a4/2 : O_; b4/1 : : my"              => 2
  "g4/2 a4/2 : O_; above b4/1"               => 2
  "g4/4 a4/4 : O_; b4/1"                     => 2
  "g4/4 a4/4 : O_ | c5/1; b4/1 | c5/1"       => 1
  "g4/1 & e4/2 e4/2 : O_; g4/1; g4/1 & e4/1" => 2
  "g4/2 f4,g4/2 : O_"                        => 2
}

test "an extender takes no room, and is left out if its word has passed its last note" {
  eighths = measures("g4/8 a4/8 b4/8 c5/8 d5/8 c5/8 b4/8 a4/8 : strength_")
  long = tightest(eighths)[0].symbols
  expect rects(long, :extender).map(piece => piece.right) == [heads(long)[7].right]

  short = measures("g4/8 a4/8 r/4 r/2 : strength_")
  expect rects(tightest(short)[0].symbols, :extender).is_empty()
}

test "a piece that's under half a space long is left out" {
  var music = measures("g4/1 : O_")
  (width, pieces) = each((112, [50]), (113, []))
  music[0].parts[0].voices[0].events[0].syllables[0].width = width
  expect rects(systems_of(music)[0].symbols, :extender).map(piece => piece.width()) == pieces
}

// The notes that are sung to a syllable.
fn Page.melisma(self, syllable: Source) -> List<Source> {
  var notes: List<Source> = [syllable]
  while @next_event(notes[notes.size - 1]) is some(next)
      and @event(next).sound is :chord(_)
      and @syllable(next) is none {
    notes.push(next)
  }

  notes.map(note => Source { ..note, verse: none })
}

// The ends of an extender's piece on a system, however short it is.
fn Page.extender_ends(self, syllable: Source, system: System) -> (Int, Int)? {
  notes = @melisma(syllable)
  heads = notes.flat_map(note => symbols_of(note, system)).filter(is_head)
  if heads.is_empty() { return none }

  last_place = system.measures[system.measures.size - 1]
  var right = if notes.any(note => note.measure > last_place.measure) {
    barline_left(last_place, system)
  } else {
    bounds(heads.map(head => head.rect)).right
  }

  if @next_syllable(syllable) is some(next) {
    for word in rects(symbols_of(next, system), :syllable) {
      right = min(right, word.left - (6 * @space).ceil_div(10))
    }
  }

  own = rects(symbols_of(syllable, system), :syllable).first()
  (own.map(word => word.right + @length(8)) else system.measures[0].left, right)
}

test "an extender is under all the notes of its syllable, and no others" (seed: u64) {
  page = page_for(seed, has_words: true)
  typed = page.systems.flat_map(system => page.syllables(system))
  for system in page.systems {
    var expected = 0
    for syllable in typed.filter(each => page.syllable(each)?.connector == :extender) {
      (left, right) = page.extender_ends(syllable, system) else continue
      if 2 * (right - left) < page.space { continue }
      expected += 1
      expect rects(symbols_of(syllable, system), :extender).map(piece => (piece.left, piece.right))
        == [(left, right)]
    }

    expect rects(system.symbols, :extender).size == expected
  }
}
