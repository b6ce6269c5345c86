import /src/geometry { Rect }
import /src/layout { Source, Symbol, System }
import /src/music { Barline, Joint, StaffGroup, WordsSide }
import ./fonts { plain_font }
import ./pages { grouped_score, line, measures, middle, narrowest, rects, systems_of, tightest }
import ./reader { Page, barline_left, order, page_for, symbols_of, touches }

test "a hyphen is midway between its syllables, and halfway up their line" {
  symbols = line("g4/4 a4/4 b4/4 c5/4 : Glo- ry to God")
  words = rects(symbols, :syllable)
  [hyphen] = rects(symbols, :hyphen) else panic("there's one hyphen")
  expect hyphen.width() == 60 and middle(hyphen) == middle(words[0])
  expect (hyphen.left - words[0].right - (words[1].left - hyphen.right)).abs() <= 1
}

// The number of hyphens in a gap of this width, which is held open by a second verse.
fn hyphens_in(gap: Int) -> Int {
  var music = measures("g4/4 g4/4 : a- b_ : c_ d_")
  music[0].parts[0].voices[0].events[0].syllables[1].width = gap + 50
  symbols = tightest(music)[0].symbols
  words = rects(symbols, :syllable)
  expect words[1].left - words[0].right == gap
  rects(symbols, :hyphen).size
}

test hyphens_in {
  1200 => 1
  1201 => 2
  2400 => 2
  2401 => 3
}

test "a word that crosses a brace's barline has a hyphen at every width, which touches nothing" {
  music = measures("g4/1 : Al- | bass c3/1; g4/1 : way | bass c3/1")
  for width in Int(narrowest(music))..=10_500 {
    systems = systems_of(music, i32(width))
    symbols = systems[0].symbols
    expect rects(symbols, :hyphen).size >= 1
    expect systems[1..].all(system => rects(system.symbols, :hyphen).is_empty())
    for hyphen in rects(symbols, :hyphen) {
      expect symbols.count(symbol => touches(symbol, hyphen.padded(1, 0))) == 1
    }
  }
}

// How far a hyphen is from midway, where its two syllables are as near to a barline as they can be.
fn shift(joint: Joint, staff: Int, side: WordsSide) -> Int {
  var music = measures("g4/8 : strength- | ; g4/8 : ening | ")
  for edit measure in music {
    measure.parts[0].voices[0].words_side = side
    measure.parts.swap(0, staff)
  }

  score = grouped_score([StaffGroup { joint, staves: 2 }], music)
  symbols = score.layout(plain_font(), 100_000).systems[0].symbols
  words = rects(symbols, :syllable)
  expect words[1].left - words[0].right == 100
  rects(symbols, :hyphen)[0].left - words[0].right - 20
}

// It only moves for a barline that runs through its line.
test shift {
  :brace, 0, :below   => -5
  :brace, 1, :above   => -5
  :brace, 0, :above   => 0
  :brace, 1, :below   => 0
  :bracket, 0, :below => 0
}

test "as its gap's middle passes over a barline, a hyphen takes the nearest place that's clear" {
  var music = measures("g4/8 : strength- | ; g4/4 g4/4 : * ly | ")
  music[0].barline = each(Barline.all)
  for width in 1..1000 {
    music[1].parts[0].voices[0].events[1].syllables[0].width = width
    system = systems_of(music)[0]
    [first, second] = rects(system.symbols, :syllable) else panic("there are two syllables")
    [hyphen] = rects(system.symbols, :hyphen) else panic("there's one hyphen")
    barline = barline_left(system.measures[0], system)
    midway = (first.right + second.left - 60) / 2
    clear = List
      .filled_by(second.left - first.right - 61, at => first.right + 1 + at)
      .filter(x => x + 60 < barline or x > system.measures[0].right)
    expect clear.has(hyphen.left)
    expect clear.all(x => (x - midway).abs() >= (hyphen.left - midway).abs())
  }
}

test "with no next syllable, one hyphen follows closely" {
  symbols = line("g4/1 : Al- | bass c3/1; g4/1 | bass c3/1")
  [hyphen] = rects(symbols, :hyphen) else panic("there's one hyphen")
  expect hyphen.left == rects(symbols, :syllable)[0].right + 20
}

// How many hyphens each system has, on the narrowest page.
fn hyphens_by_system(text: Str) -> List<Int> {
  music = measures(text)
  tightest(music).map(system => rects(system.symbols, :hyphen).size)
}

test hyphens_by_system {
  "g4/1 : Al-; g4/1; g4/1 : way"             => [1, 1, 0]
  "g4/1 : Al-; r/1; g4/2 g4/2 : * way"       => [1, 0, 1]
  "g4/1 : Al-; r/1 & g4/1; r/2 g4/2 : way"   => [1, 0, 0]
  "g4/1 : Al-; g4/1; g4/1"                   => [1, 0, 0]
  "g4/1 : Al-; g4/8 g4/8 : * together; g4/1" => [1, 1, 0]
}

test "hyphens keep to their syllable's line when the words change sides" {
  music = measures("g4/1 : Al-; above g4/2 g4/2 : * way")
  symbols = tightest(music)[1].symbols
  expect rects(symbols, :syllable)[0].bottom < rects(symbols, :staff_line)[0].top
  expect middle(rects(symbols, :hyphen)[0]) == rects(symbols, :glyph(:g_clef))[0].bottom + 50 + 110
}

// Where a syllable's hyphens belong on a system: the gap that they divide, if it has any.
fn Page.hyphen_gap(self, syllable: Source, system: System) -> (Int, Int)? {
  own = symbols_of(syllable, system).first_where(symbol => symbol.kind is :syllable)
  first = system.measures[0]
  next = @next_syllable(syllable) else {
    right = (try own).rect.right
    place = system.measures[syllable.measure - first.measure]
    return (right, min(right + @space, barline_left(place, system)))
  }

  end = symbols_of(next, system).first_where(symbol => symbol.kind is :syllable)?.rect.left
    else barline_left(system.measures[system.measures.size - 1], system)
  if own is some(word) { return (word.rect.right, end) }

  has_notes = @events(system).any(
    each => (each.staff, each.voice) == (syllable.staff, syllable.voice)
      and @event(each).sound is :chord(_)
      and order(syllable) < order(each) < order(next)
  )
  if has_notes { (min(first.left, end - @space), end) } else { none }
}

test "hyphens divide their gap, as evenly as they can without touching anything" (seed: u64) {
  page = page_for(seed, has_words: true)
  length = page.length(60)
  typed = page.systems.flat_map(system => page.syllables(system))
  for system in page.systems {
    var expected = 0
    for syllable in typed.filter(each => page.syllable(each)?.connector == :hyphen) {
      (left, right) = page.hyphen_gap(syllable, system) else continue
      hyphens = rects(symbols_of(syllable, system), :hyphen)
      expected += hyphens.size
      expect 12 * page.space * (hyphens.size - 1) < right - left <= 12 * page.space * hyphens.size
      for at, hyphen in hyphens {
        expect hyphen.width() == length and left < hyphen.left and hyphen.right < right
        expect system.symbols.count(symbol => touches(symbol, hyphen.padded(1, 0))) == 1

        // A place that's any nearer, but for rounding, is on a barline or outside the gap.
        even = left + (right - left) * (at + 1) / (hyphens.size + 1) - length / 2
        distance = (hyphen.left - even).abs()
        if distance <= 1 { continue }
        for x in [even, even - distance + 2, even + distance - 2] {
          moved = hyphen.moved(x - hyphen.left, 0).padded(2, 0)
          expect moved.right > right
            or rects(system.symbols, :barline).any(barline => barline.overlaps(moved))
        }
      }
    }

    expect rects(system.symbols, :hyphen).size == expected
  }
}
