import /src/layout { Symbol, System }
import /src/music { Alteration, Letter }
import ./pages { heads, line, line_of, middle, reading, rects, systems_of }
import ./reader { Page, alteration_of, page_for }
import ./shorthand { measure }

test "a piece opens with its clef, key and time" {
  expect reading(line_of([measure("bass d3/4", key: 2, beats: 12, unit: :eighth)]))
    == "f_clef sharp sharp time_1 time_8 time_2 black_head"
}

test "a time in breves is written in wholes" {
  var music = measure("c5/1", beats: 3, unit: :breve)
  music.parts[0].voices[0].events[0].value = :breve
  expect reading(line_of([music])) == "g_clef time_6 time_1 breve_head"
}

fn sharp_positions(clef: Str) -> List<Int> {
  rects(line_of([measure("{clef} s/1", key: 7)]), :glyph(:sharp)).map(rect => -middle(rect) / 50)
}

fn flat_positions(clef: Str) -> List<Int> {
  rects(line_of([measure("{clef} s/1", key: -7)]), :glyph(:flat))
    .map(rect => (70 - rect.bottom) / 50)
}

test sharp_positions {
  "treble" => [4, 1, 5, 2, -1, 3, 0]
  "bass"   => [2, -1, 3, 0, -3, 1, -2]
  "alto"   => [3, 0, 4, 1, -2, 2, -1]
  "tenor"  => [-2, 2, -1, 3, 0, 4, 1]
}

test flat_positions {
  "treble" => [0, 3, -1, 2, -2, 1, -3]
  "bass"   => [-2, 1, -3, 0, -4, -1, -5]
  "alto"   => [-1, 2, -2, 1, -3, 0, -4]
  "tenor"  => [1, 4, 0, 3, -1, 2, -2]
}

test "a new key cancels the signs that it drops, and an old one isn't repeated" {
  music = [2, 2, 1, 0].map(key => measure("d5/1", key: key))
  expect reading(line_of(music))
    == "g_clef sharp sharp time_4 time_4 whole_head whole_head "
      + "natural sharp whole_head natural whole_head"
}

test "a system warns of the next one's clef, key and time, which that one then states" {
  music = [measure("d5/1"), measure("bass d3/2", key: -1, beats: 2)]
  [first, second] = systems_of(music, 2000) else panic("there are two systems")
  expect reading(first.symbols) == "g_clef time_4 time_4 whole_head small_f_clef flat time_2 time_4"
  expect reading(second.symbols) == "f_clef flat time_2 time_4 half_head"
  expect first.symbols.all(symbol => symbol.rect.right <= 2000)
}

test "a change of clef applies to every voice on its staff" {
  symbols = line("b4/2 bass d3/2 & g4/2 b2/2; bass d3/1")
  expect heads(symbols).map(middle) == [0, 0, 100, 100, 0]
  [clef] = rects(symbols, :glyph(:small_f_clef)) else panic("there's one change")
  expect heads(symbols)[0].right < clef.left and clef.right < heads(symbols)[1].left
}

fn key_signs(key: Int) -> List<(Letter, Alteration)> {
  sharps: List<Letter> = [:f, :c, :g, :d, :a, :e, :b]
  flats: List<Letter> = [:b, :e, :a, :d, :g, :c, :f]
  if key > 0 {
    sharps[..key].map(letter => (letter, Alteration.sharp))
  } else {
    flats[..-key].map(letter => (letter, Alteration.flat))
  }
}

// The naturals that cancel the old key's signs, and then the new one's.
fn key_change(before: Int, key: Int) -> List<(Letter, Alteration)> {
  if before == key { return [] }
  dropped = key_signs(before).filter(sign => not key_signs(key).any(each => each.0 == sign.0))
  dropped.map(sign => (sign.0, Alteration.natural)) + key_signs(key)
}

// Checks the signs of the measure `at` that are between `left` and `right`, on every staff.
fn Page.check_signs(self, at: Int, is_opening: Bool, left: Int, right: Int, system: System) {
  music = @music[at]
  for index in 0..music.parts.size {
    staff = system.symbols.filter(symbol => symbol.source.staff == index)
    signs = staff
      .filter(
        each => each.kind is :glyph(_) and left <= each.rect.left and each.rect.right <= right
      )
      .sorted_by(each => each.rect.left)
    expect signs.all(sign => sign.source.measure == at)

    key = signs.filter_map(sign => {
      alteration = try alteration_of(sign)
      (Letter.all[@read_step(sign, staff) % 7], alteration)
    })

    expect key
      == if is_opening { key_signs(music.key) } else { key_change(@music[at - 1].key, music.key) }

    beats = @read_number(signs, 2, system)
    unit = @read_number(signs, -2, system)
    if at == 0 or @music[at - 1].time != music.time {
      expect unit == max(128 / music.time.unit.in_128ths, 1)
      expect beats * 128 == music.time.beats * music.time.unit.in_128ths * unit
    } else {
      expect (beats, unit) == (0, 0)
    }
  }
}

// Returns 0 if there are no digits at this position.
fn Page.read_number(self, signs: [Symbol], position: Int, system: System) -> Int {
  var number = 0
  for sign in signs {
    :glyph(glyph) = sign.kind else continue
    digit = glyph.name.strip_prefix("time_")?.to_int() else continue
    if @position(@origin(sign), sign.source, system) == position { number = 10 * number + digit }
  }

  number
}

test "each measure's key and time can be read before it, and are warned of before a break" (
  seed: u64,
) {
  page = page_for(seed)
  for system in page.systems {
    var left = 0
    for place in system.measures {
      page.check_signs(place.measure, left == 0, left, place.left, system)
      left = place.right
    }

    next = system.measures[system.measures.size - 1].measure + 1
    if next < page.music.size { page.check_signs(next, false, left, system.width, system) }
  }
}
