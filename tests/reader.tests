// Lays out a made-up piece, and finds what each symbol on its page stands for.

import random { Rng }
import /engrave { Score }
import /src/font { Font }
import /src/geometry { Rect, bounds }
import /src/layout { MeasurePlace, Source, Symbol, System }
import /src/music { Alteration, Event, Measure, Note, StaffGroup, Syllable, Voice }
import ./composer {
  add_words, any_font, capacity, duration, hymn, onset, piece, rest_of, staff_groups, staff_space,
}
import ./pages { grouped_score, is_words, narrowest_for }

pub data Page {
  groups: List<StaffGroup>,
  music: List<Measure>,
  space: Int,
  font: Font,
  width: Int,
  count: Int?,
  systems: List<System>,
}

pub fn page_for(seed: u64, has_words: Bool = false) -> Page {
  page_of(
    seed,
    (edit rng) => if has_words and rng.below(2) == 0 { hymn(edit rng) } else { piece(edit rng) },
    has_words,
  )
}

// Half of the pages are as narrow as their music allows. A third are given a count of measures to a
// system, and up to that many times the width.
pub fn page_of(seed: u64, compose: fn(edit Rng) -> List<Measure>, has_words: Bool = false) -> Page {
  var rng = random.new(seed)
  var music = compose(edit rng)
  space = staff_space(edit rng)
  var font = any_font(edit rng, space)
  groups = staff_groups(edit rng, music[0].parts.size)
  if has_words {
    add_words(edit rng, edit music, space)
    if rng.below(3) == 0 {
      font.set_words_height(1 + rng.below(2) * rng.below(5 * space))
    }
  }

  score = grouped_score(groups, music)
  width = Int(narrowest_for(score, font)) + rng.below(2) * rng.below(90 * space)
  var page = Page { systems: [], count: none, groups, music, space, font, width }
  if rng.below(3) == 0 {
    count = 1 + rng.below(4)
    page.count = count
    page.width *= 1 + rng.below(count)
  }

  page.systems = page.lay_out(score)
  page
}

// Lays a score out with this page's font, width and count.
pub fn Page.lay_out(self, score: Score) -> List<System> {
  count = @count else return score.layout(@font, i32(@width)).systems
  score.layout_by_count(@font, i32(@width), count).systems
}

pub fn Page.voice(self, source: Source) -> read Voice {
  @music[source.measure].parts[source.staff].voices[source.voice else panic("it's in a voice")]
}

pub fn event_of(source: Source) -> Int { source.event else panic("it's an event's") }

pub fn Page.time(self, source: Source) -> Int { onset(@voice(source), event_of(source)) }

pub fn Page.note(self, source: Source) -> Note {
  @event(source).notes()[source.note else panic("it's a note's")]
}

pub fn Page.origin(self, symbol: Symbol) -> Int {
  :glyph(glyph) = symbol.kind else panic("it's a glyph")
  symbol.rect.top - @font.rect(glyph, 0, 0).top
}

// A length that's given in hundredths of a staff space.
pub fn Page.length(self, hundredths: Int) -> Int { @space * hundredths / 100 }

// The heads, accidentals and all else that start with this event on its staff, apart from what
// joins them to other events.
pub fn Page.slice(self, source: Source, system: System) -> List<Symbol> {
  time = @start(source) else panic("it's in a column")
  system.symbols.filter(
    symbol => symbol.source.measure == source.measure
      and symbol.source.staff == source.staff
      and symbol.source.voice is not none
      and symbol.kind is not (:tie(_) | :beam(_))
      and not is_tuplet_mark(symbol)
      and not is_words(symbol)
      and @start(symbol.source) == time
  )
}

// When a note or a rest starts, or none for a whole-measure rest, which is in no column.
pub fn Page.start(self, source: Source) -> Int? {
  if source.voice is not none and not @is_silent(source) { return @time(source) }
  if @pickup_rest(source.measure) is none { none } else { 0 }
}

pub fn is_tuplet_mark(symbol: Symbol) -> Bool {
  symbol.kind is :tuplet_line or (symbol.kind is :glyph(glyph) and glyph.name.starts_with("tuplet"))
}

// Whether a voice is empty, or has just one rest that fills the measure.
pub fn Page.is_silent(self, source: Source) -> Bool {
  voice = @voice(source)
  voice.tuplets.is_empty()
    and voice.events.size <= 1
    and voice.events.all(
      event => event.sound is :rest and duration(voice, 0) == capacity(@music[source.measure].time)
    )
}

// How long a measure's longest voice is, of those that aren't silent.
pub fn Page.measure_length(self, measure: Int) -> Int {
  var longest = 0
  for staff, part in @music[measure].parts {
    for index, voice in part.voices {
      if @is_silent(Source { measure, staff, voice: index }) { continue }
      longest = max(longest, onset(voice, voice.events.size))
    }
  }

  longest
}

// The rest that a silent voice should seem to have, if its measure is a pickup that calls for one.
pub fn Page.pickup_rest(self, measure: Int) -> Event? {
  length = @measure_length(measure)
  if not @music[measure].is_pickup or length == capacity(@music[measure].time) { return none }
  (try rest_of(length, 1)).events[0]
}

// How many lines and spaces `high` is above `low`. Half of an odd staff space is rounded.
pub fn Page.steps(self, high: Int, low: Int) -> Int {
  steps = (4 * (low - high) + @space).floor_div(2 * @space)
  expect (2 * (low - high) - steps * @space).abs() <= 1
  steps
}

// The line or space that a height is on, counted up from the middle line of a symbol's staff.
pub fn Page.position(self, y: Int, source: Source, system: System) -> Int {
  @steps(y, system.staff_middles[source.staff])
}

// Whether a symbol's ink reaches into the rectangle. A beam doesn't fill its own.
pub fn touches(symbol: Symbol, rect: Rect) -> Bool {
  own = symbol.rect
  if own.right <= rect.left or rect.right <= own.left { return false }
  :beam(beam) = symbol.kind else return own.top < rect.bottom and rect.top < own.bottom
  tops = [max(own.left, rect.left), min(own.right, rect.right)].map(x => {
    along = if beam.rises { own.right - x } else { x - own.left }
    own.top + (own.height() - beam.thickness) * along / own.width()
  })

  min(tops[0], tops[1]) < rect.bottom and rect.top < max(tops[0], tops[1]) + beam.thickness
}

// The event that follows on from this one in its voice, with no gap between them.
pub fn Page.next_event(self, source: Source) -> Source? {
  voice = @voice(source)
  if event_of(source) + 1 < voice.events.size {
    return Source { ..source, event: event_of(source) + 1, note: none }
  }

  if onset(voice, voice.events.size) < @measure_length(source.measure) { return none }

  next = try (try @music.get(source.measure + 1)).parts[source.staff].voices.get(try source.voice)
  if next.events.is_empty() { return none }
  Source { ..source, measure: source.measure + 1, event: 0, note: none }
}

// The note that was typed with a tie to this one.
pub fn Page.tied_from(self, source: Source) -> Source? {
  var before = Source { ..source, event: event_of(source) - 1 }
  if source.event == 0 {
    voice =
      try (try @music.get(source.measure - 1)).parts[source.staff].voices.get(try source.voice)
    before = Source { ..source, measure: source.measure - 1, event: voice.events.size - 1 }
  }

  notes = (try @voice(before).events.get(event_of(before))).notes()
  if @next_event(before) != Source { ..source, note: none } { return none }
  Source {
    ..before,
    note: try notes.find_where(note => note.is_tied and note.pitch == @note(source).pitch),
  }
}

// Whether a tie's ends are on the same line or space as a head.
pub fn Page.is_level(self, tie: Symbol, head: Symbol) -> Bool {
  ends = if tie.kind is :tie(:up) { tie.rect.bottom } else { tie.rect.top }
  4 * (ends - @origin(head)).abs() < @space
}

// The ties of a head's voice that end at it, or at what's in front of it.
pub fn Page.ties_into(self, head: Symbol, system: System) -> List<Symbol> {
  front = bounds(@slice(head.source, system).map(symbol => symbol.rect)).left - @length(12)
  system.symbols.filter(
    symbol => symbol.kind is :tie(_)
      and symbol.source.staff == head.source.staff
      and symbol.source.voice == head.source.voice
      and @is_level(symbol, head)
      and front <= symbol.rect.right < head.rect.left
  )
}

// Every voice of a system's measures.
pub fn Page.voices(self, system: System) -> List<Source> {
  var found = List<Source>()
  for place in system.measures {
    for staff, part in @music[place.measure].parts {
      for voice in 0..part.voices.size {
        found.push(Source { measure: place.measure, staff, voice })
      }
    }
  }

  found
}

// Every event of a system, but for the rests of silent voices.
pub fn Page.events(self, system: System) -> List<Source> {
  @voices(system)
    .filter(voice => not @is_silent(voice))
    .flat_map(voice => List.filled_by(@voice(voice).events.size, event => Source {
      ..voice,
      event,
    }))
}

pub fn Page.event(self, source: Source) -> read Event { @voice(source).events[event_of(source)] }

pub fn Page.syllable(self, source: Source) -> Syllable? {
  @event(source).syllables.first_where(syllable => syllable.verse == source.verse)
}

// Every syllable that was typed in a system's measures.
pub fn Page.syllables(self, system: System) -> List<Source> {
  @events(system)
    .flat_map(event => @event(event).syllables.map(each => Source { ..event, verse: each.verse }))
}

// Compares the events of one voice.
pub fn order(source: Source) -> (Int, Int) { (source.measure, event_of(source)) }

pub fn Page.next_syllable(self, syllable: Source) -> Source? {
  @systems
    .flat_map(system => @syllables(system))
    .first_where(
      each => (each.staff, each.voice, each.verse)
          == (syllable.staff, syllable.voice, syllable.verse)
        and order(each) > order(syllable)
    )
}

pub data WordsLine { staff: Int, is_above: Bool, voice: Int, verse: Int }

pub WordsLine is Ordered

pub fn Page.line_of(self, syllable: Source) -> WordsLine {
  WordsLine {
    staff: syllable.staff,
    is_above: @voice(syllable).words_side is :above,
    voice: syllable.voice else panic("it's in a voice"),
    verse: syllable.verse else panic("it's in a verse"),
  }
}

// Where a measure's barline begins.
pub fn barline_left(place: MeasurePlace, system: System) -> Int {
  strokes =
    system.symbols.filter(symbol => symbol.kind is :barline and symbol.rect.left > place.left)
  bounds(strokes.map(stroke => stroke.rect)).left
}

// An event's symbols, with those of its notes.
pub fn symbols_of(event: Source, system: System) -> List<Symbol> {
  system.symbols.filter(symbol => Source { ..symbol.source, note: none } == event)
}

// The beams of a stem's own voice that it touches.
pub fn beams_on(stem: Symbol, system: System) -> List<Symbol> {
  system.symbols.filter(
    symbol => symbol.kind is :beam(_)
      and symbol.source.staff == stem.source.staff
      and symbol.source.voice == stem.source.voice
      and touches(symbol, stem.rect)
  )
}

pub fn alteration_of(symbol: Symbol) -> Alteration? {
  if symbol.kind is :glyph(glyph) { Alteration.from_name(glyph.name) } else { none }
}

// The step that a glyph stands on, counted from the last clef before it.
pub fn Page.read_step(self, symbol: Symbol, staff: [Symbol]) -> Int {
  clefs = staff.filter(
    each => each.rect.left < symbol.rect.left
      and each.kind is :glyph(glyph)
      and glyph.name.contains("clef")
  )
  clef = clefs.max_by(each => each.rect.left) else panic("a staff begins with a clef")
  named = match clef.kind {
    :glyph(:g_clef | :small_g_clef) => 4 * 7 + 4
    :glyph(:g_clef_8 | :small_g_clef_8) => 3 * 7 + 4
    :glyph(:f_clef | :small_f_clef) => 3 * 7 + 3
    else => 4 * 7
  }

  named + @steps(@origin(symbol), @origin(clef))
}
