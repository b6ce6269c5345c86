// Sets each syllable at its note, and stacks the lines of words beside their staves.

import ./font { Font }
import ./geometry { Rect }
import ./layout { Source, Symbol }
import ./music { Connector, Event, Measure, WordsSide }
import ./sequence { event_of, next_event, voice_of }
import ./slices { Slice }
import ./staves { barline_width }

// These are in hundredths of a staff space.
const beyond_staff = 50
pub const between_words = 60
pub const within_word = 100
pub const hyphen_length = 60

// From a measure's edge. With this much on each side of it, a hyphen fits beside a single barline
// in the least gap within a word.
pub const beside_syllable = 8

// One verse of one voice.
pub data Verse { staff: Int, voice: Int?, number: Int? }

pub fn verse_of(source: Source) -> Verse {
  Verse { staff: source.staff, voice: source.voice, number: source.verse }
}

pub fn side_of(music: [Measure], source: Source) -> WordsSide {
  (voice_of(music, source) else panic("a syllable is in a voice")).words_side
}

// A syllable at its note. Its edges are measured from the column of its `time`, until it's moved.
pub data Lyric { source: Source, connector: Connector, time: Int, left: Int, right: Int }
  where left < right

pub fn Lyric.moved(self, dx: Int) -> Lyric {
  Lyric { ..self, left: @left + dx, right: @right + dx }
}

// The least distance to the next syllable.
pub fn Lyric.gap(self, font: Font) -> Int {
  font.at_least(if @connector is :hyphen { within_word } else { between_words })
}

// In the symbols of a line, y is measured from that line's top until it's stacked.
pub fn Lyric.symbol(self, font: Font) -> Symbol {
  rect = Rect { left: @left, top: 0, right: @right, bottom: font.words_height() }
  Symbol { kind: :syllable, rect, source: @source }
}

// One measure's share of a line of words, and the room that it needs after its last syllable.
pub data Line { lyrics: List<Lyric>, before_barline: Int } where before_barline > 0

// Returns the lines of one staff in one measure, given its slices.
pub fn lines(slices: [Slice], music: [Measure], font: Font) -> List<Line> {
  var found = Map<Verse, List<Lyric>>()
  for slice in slices {
    for (event, head) in slice.sung_heads {
      for syllable in (event_of(music, event) else panic("it was drawn")).syllables {
        source = Source { ..event, verse: syllable.verse }
        left = if is_held(music, source, syllable.connector) {
          head.left
        } else {
          head.left + (head.width() - syllable.width).floor_div(2)
        }

        found.get_or_insert(verse_of(source), []).push(Lyric {
          source,
          connector: syllable.connector,
          time: slice.time,
          left,
          right: left + syllable.width,
        })
      }
    }
  }

  found.map((_, lyrics) => Line {
    lyrics,
    before_barline: before_barline(lyrics[lyrics.size - 1], music, font),
  })
}

// A measure is spaced without knowing its system. So it has room for a hyphen, in case it ends one,
// and for the gap to a neighbor at the very start of the next measure, in case it doesn't.
fn before_barline(last: Lyric, music: [Measure], font: Font) -> Int {
  margin = font.length(beside_syllable)
  at_an_end = if last.connector is :hyphen {
    2 * margin + font.length(hyphen_length)
  } else {
    margin
  }

  if not line_goes_on(music, last.source) { return at_an_end }
  max(at_an_end, last.gap(font) - barline_width(music[last.source.measure].barline, font) - margin)
}

// Whether the next measure has a syllable in the same line as this one.
fn line_goes_on(music: [Measure], source: Source) -> Bool {
  voice_of(music, Source { ..source, measure: source.measure + 1 }) is some(next)
    and next.words_side == side_of(music, source)
    and next.events.any(event => has_syllable(event, source.verse))
}

fn is_held(music: [Measure], source: Source, connector: Connector) -> Bool {
  match connector {
    :nothing => false
    :hyphen => next_wordless_note(music, source) is not none
    :extender => true
  }
}

// The event that follows on from this one, if it's a note with no syllable in the source's verse.
pub fn next_wordless_note(music: [Measure], source: Source) -> Source? {
  next = try next_event(music, source)
  event = try event_of(music, next)
  if event.sound is :chord(_) and not has_syllable(event, source.verse) { next } else { none }
}

pub fn has_syllable(event: Event, verse: Int?) -> Bool {
  event.syllables.any(syllable => syllable.verse == verse)
}

// Moves each line of a system's `words` to its height. In the result, as in the system's `others`,
// y is measured from the middle line of each symbol's own staff.
pub fn stack(words: [Symbol], others: [Symbol], music: [Measure], font: Font) -> List<Symbol> {
  if words.is_empty() { return [] }

  reaches = staff_reaches(others, music[0].parts.size, font)
  height = font.words_height()
  var stacked = List<Symbol>()
  for (staff, side), beside in words.group_by(
    each => (each.source.staff, side_of(music, each.source))
  ) {
    by_line = beside.group_by(each => (each.source.voice else 0, each.source.verse else 0))
    (highest, lowest) = reaches[staff]
    top = match side {
      :below => lowest + font.length(beyond_staff)
      :above => highest - font.length(beyond_staff) - by_line.size * height
    }

    for at, line in by_line.keys().sorted() {
      for symbol in by_line[line] { stacked.push(symbol.moved(0, top + at * height)) }
    }
  }

  stacked
}

// The top and the bottom of all that's on each staff, with its own lines, which are drawn later.
fn staff_reaches(symbols: [Symbol], staff_count: Int, font: Font) -> List<(Int, Int)> {
  bare = (font.line(0, 0, font.y(4)).top, font.line(0, 0, font.y(-4)).bottom)
  var reaches = List.filled(staff_count, bare)
  for symbol in symbols {
    (top, bottom) = reaches[symbol.source.staff]
    reaches[symbol.source.staff] = (min(top, symbol.rect.top), max(bottom, symbol.rect.bottom))
  }

  reaches
}
