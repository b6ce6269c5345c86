import /engrave { describe_bad_count }
import /src/breaks { TooNarrow }
import /src/layout { System }
import /src/music { Measure }
import /src/phrases { BadCount }
import ./fonts { plain_font }
import ./pages { grouped_score, heads, measures, narrowest, score_of, systems_of }
import ./reader { Page, page_for }
import ./shorthand { lettered_run, measure }

const scale = "g4/4 a4/4 b4/4 c5/4"

fn scales(count: Size) -> List<Measure> { List.filled(count, measure(scale)) }

fn counted(music: [Measure], count: Int, width: i32 = 10_500) -> List<System> {
  score_of(music).layout_by_count(plain_font(), width, count).systems
}

fn sizes(systems: [System]) -> List<Int> { systems.map(system => system.measures.size) }

test "each system takes the count and fills the page, but for a short last one" {
  systems = counted(scales(10), 4)
  expect sizes(systems) == [4, 4, 2]
  expect systems.map(system => system.width == 10_500) == [true, true, false]
}

test "a count that's too many for the page divides its phrases, and crushes nothing" {
  expect sizes(counted(scales(23), 10)) == [5, 5, 5, 5, 3]
}

// The measures are all one phrase, and equally wide, on a page that has room for three.
fn divided(letters: Str) -> List<Int> { sizes(counted(lettered_run(letters, scale), 999, 4500)) }

test divided {
  "MMM"   => [3]
  "MMMM"  => [2, 2]
  "MUMUM" => [3, 2]
  "UMUMM" => [2, 3]
  "MUUM"  => [1, 3]
  "UUMM"  => [3, 1]
  "MMUU"  => [1, 3]
  // These pickups can't all stay with their measure.
  "UUUM"  => [1, 3]
  "MUUU"  => [3, 1]
  "UUMUU" => [1, 3, 1]
  // These have no measure to stay with.
  "UUUU"  => [2, 2]
}

test "one phrase that's short, or far too long, is laid out as with no count" {
  music = scales(each(1, 3, 40))
  expect counted(music, 999) == systems_of(music, 10_500)
}

test "a score with no measures has no systems, whatever the count" {
  var score = score_of(scales(1))
  score.remove_measure(0)
  expect score.layout_by_count(plain_font(), 100, each(1, 999)).systems == []
  expect score.layout_by_count(plain_font(), 100, 0) fails BadCount { count: 0 }
}

test "a count outside 1 to 999 is refused, on any page" {
  bad = each(0, -1, 1000, Int.min_value(), Int.max_value())
  expect counted(scales(1), bad, each(0, 10_500)) fails BadCount { count } and count == bad
}

expect describe_bad_count(BadCount { count: -1 })
  == "the count of measures to a system has to be 1 to 999, not -1"

test "a count doesn't change which pages are too narrow" {
  music = measures("c5/1; {"c5/16 ".repeat(16)}; c5/1")
  width = narrowest(music)
  count = each(1, 2, 3)
  expect sizes(counted(music, count, width)) == [1, 1, 1]
  expect counted(music, count, width - 1) fails TooNarrow { measure: 1, needed } and needed == width
}

test "a phrase is whole on a page that just holds it, with its signatures and its warning" {
  music = [0, 2, -3].map(key => measure(scale, key))
  var width = narrowest(music)
  while sizes(counted(music, 2, width)) == [1, 1, 1] { width += 1 }

  // The first measure has no accidentals, so its quarters are as close as quarters may be.
  systems = counted(music, 2, width)
  lefts = heads(systems[0].symbols).map(head => head.left)
  expect sizes(systems) == [2, 1] and systems[0].width == width
  expect lefts[3] - lefts[0] == 3 * 240
}

test "a system begins wherever the count is reached, and on a wide page nowhere else" (seed: u64) {
  page = page_for(seed, has_words: each(false, true))
  count = page.count else return
  expected = List
    .filled_by(page.music.size, at => at)
    .filter(
      at => at == 0
        or (not page.music[at - 1].is_pickup
          and page.music[..at].count(each => not each.is_pickup) % count == 0
          and page.music[at..].any(each => not each.is_pickup))
    )

  wide = Page { ..page, width: page.width * page.music.size }
  expect expected.all(at => starts(page.systems).has(at))
  expect starts(wide.lay_out(grouped_score(page.groups, page.music))) == expected
}

fn starts(systems: [System]) -> List<Int> { systems.map(system => system.measures[0].measure) }

// The measure that a pickup leads into, or else the last one before it.
fn measure_of(pickup: Int, music: [Measure]) -> Int? {
  ahead = music[pickup..].find_where(each => not each.is_pickup)
  ahead.map(steps => pickup + steps) else music.find_last_where(each => not each.is_pickup)
}

type Bars = List<(Bool, u8)> where 1 <= it.size <= 9

test "no pickup is parted from its measure if it would fit there, with those between them" (
  drawn: Bars,
  extra: u8,
) {
  music =
    drawn.map(((is_pickup, notes)) => measure("g4/4 ".repeat(1 + notes % 4), is_pickup: is_pickup))
  width = narrowest(music) + 8 * i32(extra)
  systems = counted(music, 999, width)
  for pickup in 0..music.size {
    own = measure_of(pickup, music) else continue
    system = systems.first_where(each => each.measures.any(place => place.measure == own))
      else panic("every measure is on a system")
    kept = system.measures.map(place => place.measure).filter(at => measure_of(at, music) == own)
    if kept.has(pickup) { continue }

    first = min(pickup, kept[0])
    expect not shares_a_system(music, first, max(pickup, kept[kept.size - 1]) + 1, width)
  }
}

// Whether these measures fit one system, when they're made a phrase of their own. Being a pickup
// changes no measure's width here, since they have no beams and no rests.
fn shares_a_system(music: [Measure], first: Int, end: Int, width: i32) -> Bool {
  phrased =
    List.filled_by(end, at => Measure { ..music[at], is_pickup: at != first - 1 and at != end - 1 })

  starts(counted(phrased, 1, width)).last() == first
}
