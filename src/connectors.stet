// Draws the hyphens and extenders that follow syllables, once a system's syllables have their
// places. As in lyrics.stet, y is measured from the top of each one's line.

import ./font { Font }
import ./geometry { Rect }
import ./layout { MeasurePlace, Source, Symbol }
import ./lyrics { Lyric, beside_syllable, between_words, has_syllable, hyphen_length }
import ./lyrics { next_wordless_note, side_of, verse_of, within_word }
import ./music { Measure, StaffGroup }
import ./sequence { voice_of }
import ./staves { barline_left, has_barlines_below }

// These are in hundredths of a staff space.
const gap_per_hyphen = 1200
const shortest_extender = 50

// What follows a syllable.
type Course =
  | last_hyphen
  // They lead to this syllable.
  | hyphens(Source)
  // It leads to this event.
  | extender(Source)

pub type Trail { syllable: Source, course: Course }

// What's known of a system before its words are drawn.
data Setting {
  places: [MeasurePlace],
  // The right edge of each event's heads.
  head_ends: Map<Source, Int>,
  groups: [StaffGroup],
  music: [Measure],
  font: read Font,
}

fn head_ends(symbols: [Symbol]) -> Map<Source, Int> {
  var ends = Map<Source, Int>()
  for symbol in symbols {
    if symbol.kind is not :glyph(:breve_head | :whole_head | :half_head | :black_head) { continue }
    edit end = ends.get_or_insert(Source { ..symbol.source, note: none }, symbol.rect.right)
    end = max(end, symbol.rect.right)
  }

  ends
}

// Draws what follows the syllables in `sung`, given the system's other symbols. `open` has the
// trails that come in from earlier systems, and is left with those that go on to later ones.
pub fn draw(
  sung: [Lyric],
  edit open: List<Trail>,
  others: [Symbol],
  places: [MeasurePlace],
  groups: [StaffGroup],
  music: [Measure],
  font: Font,
) -> List<Symbol> {
  if sung.is_empty() and open.is_empty() { return [] }

  setting = Setting { places, head_ends: head_ends(others), groups, music, font }
  verses = sung.group_by(lyric => verse_of(lyric.source))
  var symbols = List<Symbol>()
  for trail in open {
    next = verses.get(verse_of(trail.syllable))?.first()
    symbols.append(setting.piece(trail, none, next?.left))
  }

  for _, verse in verses {
    for at, lyric in verse {
      trail = trail_of(lyric, music) else continue
      symbols.append(setting.piece(trail, lyric.right, verse.get(at + 1)?.left))
      open.push(trail)
    }
  }

  open.retain(trail => trail.last_measure() > setting.last_place().measure)
  symbols
}

fn trail_of(lyric: Lyric, music: [Measure]) -> Trail? {
  course: Course = match lyric.connector {
    :nothing => return none
    :extender => :extender(last_note(music, lyric.source))
    :hyphen => if next_syllable(music, lyric.source) is some(next) {
      :hyphens(next)
    } else {
      :last_hyphen
    }
  }

  Trail { syllable: lyric.source, course }
}

fn Trail.last_measure(self) -> Int {
  match @course {
    :last_hyphen => @syllable.measure
    :hyphens(end) | :extender(end) => end.measure
  }
}

// The next syllable of a verse, whatever comes between.
fn next_syllable(music: [Measure], syllable: Source) -> Source? {
  for measure in syllable.measure..music.size {
    voice = voice_of(music, Source { ..syllable, measure }) else continue
    first = if measure == syllable.measure { (try syllable.event) + 1 } else { 0 }
    if voice.events[first..].find_where(event => has_syllable(event, syllable.verse)) is some(at) {
      return Source { ..syllable, measure, event: first + at }
    }
  }

  none
}

// The last event that's sung to a syllable, before its verse's next one or any silence.
fn last_note(music: [Measure], syllable: Source) -> Source {
  var last = syllable
  while next_wordless_note(music, last) is some(next) { last = next }
  Source { ..last, verse: none }
}

fn Setting.last_place(self) -> MeasurePlace { @places[@places.size - 1] }

// Draws this system's part of a trail. `after` is its syllable's right edge, and `before` is the
// next one's left edge, if they're on this system.
fn Setting.piece(self, trail: Trail, after: Int?, before: Int?) -> List<Symbol> {
  syllable = trail.syllable
  left = after else @places[0].left
  right = before else barline_left(@last_place(), @music, @font)
  least_gap = @font.length(within_word)
  match trail.course {
    :last_hyphen => {
      own_place = @places[syllable.measure - @places[0].measure]
      @hyphens(syllable, left, min(left + least_gap, barline_left(own_place, @music, @font)))
    }
    :hyphens(_) if after is not none => @hyphens(syllable, left, right)
    // If the next syllable is near the measure's edge, there's room under the opening signatures.
    :hyphens(next) if @has_note_before(next) =>
      @hyphens(syllable, min(left, right - least_gap), right)
    :hyphens(_) => []
    :extender(last) => {
      start = if after is none { left } else { left + @font.length(beside_syllable) }
      end = if last.measure > @last_place().measure { right } else { @head_ends[last] }
      limit = if before is none { right } else { right - @font.at_least(between_words) }
      extender(syllable, start, min(end, limit), @font)
    }
  }
}

fn extender(syllable: Source, left: Int, right: Int, font: Font) -> List<Symbol> {
  if right - left < font.at_least(shortest_extender) { return [] }
  bottom = font.words_height()
  rect = Rect { left, top: bottom - line_thickness(font), right, bottom }
  [Symbol { kind: :extender, rect, source: syllable }]
}

// Whether an event's voice has an earlier note on this system.
fn Setting.has_note_before(self, end: Source) -> Bool {
  for measure in @places[0].measure..=min(end.measure, @last_place().measure) {
    voice = voice_of(@music, Source { ..end, measure }) else continue
    count = if measure == end.measure {
      end.event else panic("it's an event")
    } else {
      voice.events.size
    }

    if voice.events[..count].any(event => event.sound is :chord(_)) { return true }
  }

  false
}

// Divides a gap equally with hyphens.
fn Setting.hyphens(self, syllable: Source, left: Int, right: Int) -> List<Symbol> {
  length = @font.length(hyphen_length)
  thickness = line_thickness(@font)
  top = (@font.words_height() - thickness) / 2
  is_crossed = match side_of(@music, syllable) {
    :below => has_barlines_below(@groups, syllable.staff)
    :above => has_barlines_below(@groups, syllable.staff - 1)
  }

  count = (right - left).ceil_div(@font.length(gap_per_hyphen))
  List.filled_by(count, at => {
    even = left + (2 * (right - left) * (at + 1) / (count + 1) - length) / 2
    x = if is_crossed { @off_barlines(even, length, right) } else { even }
    rect = Rect { left: x, top, right: x + length, bottom: top + thickness }
    Symbol { kind: :hyphen, rect, source: syllable }
  })
}

// The nearest place to `x` where a hyphen touches no barline, and ends before `limit`. There's
// always one before a barline, since a measure keeps that room after a syllable with a hyphen.
fn Setting.off_barlines(self, x: Int, length: Int, limit: Int) -> Int {
  place = @places[@places.partition_point(each => each.right < x)]
  before = barline_left(place, @music, @font) - length - 1
  after = place.right + 1
  if after - x < x - before and after + length < limit { after } else { min(x, before) }
}

// It's no thicker than its line of words is high.
fn line_thickness(font: Font) -> Int { min(font.thin(), font.words_height()) }
