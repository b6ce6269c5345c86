import /src/geometry { Rect, bounds }
import /src/layout { Source, Symbol, System }
import ./composer { held_chords, piece }
import ./pages { heads, is_accidental, is_head, line, line_of, rects, systems_of }
import ./reader { Page, alteration_of, event_of, page_of }
import ./shorthand { measure }

fn ties_in(symbols: [Symbol]) -> List<Rect> {
  symbols.filter(symbol => symbol.kind is :tie(_)).map(symbol => symbol.rect)
}

test "a tie runs from one head to the next, within a measure or over its barline" {
  symbols = line(each("g4~/4 g4/4", "g4~/1; g4/1", "g4~/64 g4/64"))
  [tie] = ties_in(symbols) else panic("there's one tie")
  expect (tie.left, tie.right) == (heads(symbols)[0].right + 12, heads(symbols)[1].left - 12)
  expect tie.width() >= 150
}

// The ways that the ties bend, from the top down.
fn bends(text: Str) -> Text {
  line(text)
    .sorted_by(symbol => symbol.rect.top)
    .filter_map(symbol => if symbol.kind is :tie(way) { "{way.name}" } else { none })
    .join(" ")
}

test bends {
  "g4~/4 g4/4"               => "down"
  "e5~/4 e5/4"               => "up"
  "c4~,e4~/4 c4,e4/4"        => "up down"
  "c4~,e4~,g4~/4 c4,e4,g4/4" => "up down down"
  "g4~/4 g4/4 & e4~/4 e4/4"  => "up down"
}

test "a tie starts after its dot, and stops before an accidental" {
  symbols = line("a4~/4. a4,c#5/4")
  [tie] = ties_in(symbols) else panic("there's one tie")
  expect rects(symbols, :glyph(:dot))[0].right < tie.left
  expect tie.right < symbols.filter(is_accidental)[0].rect.left
}

test "a tie stops before an accidental that its arc would run into" {
  // In the last, a tie that left the second B would bend the other way.
  symbols = line(each("g4~/2 c#4,g4/2", "c5~/2 c5,g#5/2", "b4~/2 b4,f#5,g5/2"))
  [tie] = ties_in(symbols) else panic("there's one tie")
  expect tie.right < symbols.filter(is_accidental)[0].rect.left
}

test "a tie passes an accidental that isn't level with it" {
  symbols = line("e4~/4 e4,f#5/4")
  expect ties_in(symbols).map(tie => tie.right) == [heads(symbols)[1].left - 12]
}

test "a tie over a line break is drawn on both systems" {
  [first, second] =
    systems_of([measure("g4~/1"), measure("g4/1")], 1700) else panic("there are two")
  expect ties_in(first.symbols).map(tie => tie.right) == [1700 - 16 - 12]
  expect ties_in(second.symbols).map(tie => tie.right) == [heads(second.symbols)[0].left - 12]
}

test "a tie with no note to go to is left hanging" {
  text = each("g4~/1", "g4~/4 g#4/4", "g4~/4 r/4 g4/4", "g4~/1;", "g4~/4 | g4/1; g4/1 |")
  expect ties_in(line(text)).map(tie => tie.width()) == [78]
}

test "a tie is drawn in halves on either side of a change of clef" {
  symbols = line("c4~/2 bass c4/2")
  clef = rects(symbols, :glyph(:small_f_clef))[0]
  [leaving, arriving] = ties_in(symbols) else panic("there are two halves")
  expect leaving.right < clef.left and clef.right < arriving.left
}

test "half a tie keeps off a new time, though a change of clef and a reminder leave it little room" {
  symbols = line_of([measure("c4~/1"), measure("alto c4!/2", beats: 2)])
  digit = rects(symbols, :glyph(:time_2))[0]
  expect ties_in(symbols).map(tie => tie.width()) == [78, 66]
  expect ties_in(symbols)[1].left == digit.right + 12
}

test "a new key parts just the ties of a chord that would touch it" {
  symbols = line_of([measure("c4~,f5~/1"), measure("c4,f5/1", key: 1)])
  ties = symbols.filter(symbol => symbol.kind is :tie(_))
  expect ties.filter_map(tie => tie.source.note).sorted() == [0, 1, 1]
}

test "every staff has its ties" {
  expect ties_in(line("g#4~/1 | g#4~/1 | g#4~/1; g#4/1 | g#4/1 | g#4/1")).size == 3
}

fn tied_page(seed: u64) -> Page {
  if each(false, true) { page_of(seed, held_chords) } else { page_of(seed, piece) }
}

// Whether a rectangle overlaps any sign of a key or a time, or shares an edge with one.
fn touches_signature(rect: Rect, system: System) -> Bool {
  system.symbols.any(
    symbol => symbol.source.voice is none
      and symbol.kind is :glyph(glyph)
      and (alteration_of(symbol) is not none or glyph.name.starts_with("time"))
      and symbol.rect.padded(1, 1).overlaps(rect)
  )
}

test "no tie touches a key or time signature, or is under half a space long" (seed: u64) {
  page = tied_page(seed)
  for system in page.systems {
    for tie in ties_in(system.symbols) {
      expect not touches_signature(tie, system)
      expect 2 * tie.width() >= page.space
    }
  }
}

// The room that a tie would take if it went on to `right`. A longer one bends further.
fn Page.drawn_out(self, tie: Symbol, right: Int) -> Rect {
  rect = Rect { ..tie.rect, right }
  bend = (rect.width() / 6).clamp(@length(35), @length(70))
  if tie.kind is :tie(:up) {
    Rect { ..rect, top: rect.bottom - bend }
  } else {
    Rect { ..rect, bottom: rect.top + bend }
  }
}

// Checks that a piece of tie runs to the next barline, or to a clef that's before that.
fn Page.check_going_out(self, tie: Rect, source: Source, system: System) {
  stops = system.symbols.filter(
    each => each.rect.left > tie.left
      and (each.kind is :barline
        or (each.source.staff == source.staff and each.source.measure > source.measure))
  )
  expect stops.map(each => each.rect.left).min() is some(stop)
    and 0 < stop - tie.right <= @length(12)
}

// Checks the one tie that leaves a tied note.
fn Page.check_leaving(self, leaving: Symbol, head: Symbol, system: System) {
  tie = leaving.rect
  expect head.rect.right < tie.left
  expect tie.left <= bounds(@slice(head.source, system).map(each => each.rect)).right + @length(12)

  next = @next_event(head.source)
  pitch = @note(head.source).pitch
  is_continued = next is some(event)
    and @voice(event).events[event_of(event)].notes().any(note => note.pitch == pitch)
  target = system.symbols.first_where(
    each => is_head(each)
      and Source { ..each.source, note: none } == next
      and @note(each.source).pitch == pitch
  )
  if is_continued and target is none {
    @check_going_out(tie, head.source, system)
  } else if target is some(to) and to.rect.top == head.rect.top {
    arriving = @ties_into(to, system).map(each => each.rect)
    if arriving.has(tie) { return }

    // Only a signature parts it. If the chord has that note twice, the other's tie may be whole.
    expect touches_signature(@drawn_out(leaving, to.rect.left), system)
    @check_going_out(tie, head.source, system)
    edge = system.measures[to.source.measure - system.measures[0].measure].left
    expect arriving.any(each => each.left == edge + @length(12))
      or @event(head.source).notes().count(note => note.pitch == pitch) > 1
  } else {
    expect tie.width() < @space
  }
}

test "a tie leaves each tied note and arrives at each held one, and there are no others" (
  seed: u64,
) {
  page = tied_page(seed)
  for system in page.systems {
    ties = system.symbols.filter(symbol => symbol.kind is :tie(_))
    all_heads = system.symbols.filter(is_head)
    var found = 0
    for head in all_heads {
      own = ties.filter(tie => tie.source == head.source and page.is_level(tie, head))
      leaving = own.filter(tie => tie.rect.left > head.rect.left)
      expect leaving.size == if page.note(head.source).is_tied { 1 } else { 0 }
      for tie in leaving { page.check_leaving(tie, head, system) }

      // A chord may have two notes on one line, and a tie into either is level with both.
      on_its_line = all_heads.filter(
        other => Source { ..other.source, note: head.source.note } == head.source
          and other.rect.top == head.rect.top
      )
      arriving = page.ties_into(head, system)
      expect arriving.is_empty() == on_its_line.all(other => page.tied_from(other.source) is none)

      // Half a tie comes in from another system, or from before a signature or a change of clef.
      halves = arriving.count(tie => tie.source == head.source)
      expect halves <= if page.tied_from(head.source) is none { 0 } else { 1 }
      expect on_its_line.size > 1 or halves == 0 or arriving.size == 1
      found += leaving.size + halves
    }

    expect ties.size == found
  }
}

test "a tie touches no head, accidental, dot, flag or rest at either of its ends" (seed: u64) {
  page = tied_page(seed)
  for system in page.systems {
    for head in system.symbols.filter(is_head) {
      own = system.symbols.filter(symbol => symbol.kind is :tie(_) and symbol.source == head.source)
      glyphs = page.slice(head.source, system).filter(symbol => symbol.kind is :glyph(_))
      for tie in own + page.ties_into(head, system) {
        expect glyphs.filter(glyph => glyph.rect.overlaps(tie.rect)) == []
      }
    }
  }
}
