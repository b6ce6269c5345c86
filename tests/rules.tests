// Checks the rules in NOTES.md on made-up pieces, by looking at the finished page as a reader
// would. The other files that import reader.tests check the rest of them.

import random
import /src/font { Font, GlyphSize }
import /src/geometry { Rect }
import /src/layout { Kind, Source, Symbol, System }
import /src/music { Alteration, Event, Measure, Note, NoteValue, TimeSignature, Voice }
import ./composer { capacity, piece, rest_of }
import ./fonts { sizes }
import ./pages { grouped_score, ink, is_accidental, is_head, score_of }
import ./reader { Page, alteration_of, event_of, page_for, touches }

test "an accidental touches nothing but staff lines and ties" (seed: u64) {
  for system in page_for(seed).systems {
    solid = system.symbols.filter(symbol => symbol.kind is not (:staff_line | :tie(_)))
    for accidental in solid.filter(is_accidental) {
      expect solid.filter(other => touches(other, accidental.rect)) == [accidental]
    }
  }
}

test "every measure appears once, inside the page, with its notes between its barlines" (
  seed: u64,
) {
  page = page_for(seed, has_words: each(false, true))
  expect page.systems.flat_map(system => system.measures.map(place => place.measure))
    == List.filled_by(page.music.size, at => at)
  for at, system in page.systems {
    expect system.width == page.width or (at == page.systems.size - 1 and system.width < page.width)
    for symbol in system.symbols {
      rect = symbol.rect
      expect 0 <= rect.left < rect.right <= system.width
        and 0 <= rect.top < rect.bottom <= system.height
      if symbol.source.voice is none or symbol.kind is :tie(_) | :hyphen | :extender { continue }
      place = system.measures[symbol.source.measure - system.measures[0].measure]
      expect place.left <= rect.left and rect.right < place.right
    }
  }
}

// A head is read with the latest accidental on its step in its measure, or else the key signature.
// Several that stand together go with the heads of their line, in order. Returns none if it's in
// doubt.
fn Page.read_alteration(self, head: Symbol, staff: [Symbol]) -> Alteration? {
  step = @read_step(head, staff)
  earlier = staff.filter(
    each => (is_accidental(each) or is_head(each))
      and each.source.measure == head.source.measure
      and @time(each.source) <= @time(head.source)
      and @read_step(each, staff) == step
  )
  if earlier.filter(is_accidental).map(each => @time(each.source)).max() is some(latest) {
    together =
      earlier.filter(each => @time(each.source) == latest).sorted_by(each => each.rect.left)
    choices = together.filter_map(alteration_of)
    if choices.size == 1 { return choices[0] }

    var lefts = together.filter(is_head).map(each => each.rect.left)
    lefts.dedup()
    if lefts.size != choices.size { return none }
    return choices[try lefts.find(head.rect.left)]
  }

  signs = staff.filter(
    each => each.source.voice is none
      and alteration_of(each) is not none
      and each.rect.left < head.rect.left
  )
  in_key =
    signs.filter(each => (@read_step(each, staff) - step) % 7 == 0).max_by(each => each.rect.left)
  if in_key is some(sign) { alteration_of(sign) } else { :natural }
}

test "each note is drawn once, and reads back as the pitch that was typed" (seed: u64) {
  page = page_for(seed)
  drawn = page.systems.flat_map(system => system.symbols.filter(is_head).map(head => head.source))
  voices = page.music.flat_map(measure => measure.parts.flat_map(part => part.voices))
  expect drawn.size == voices.sum(voice => voice.events.sum(event => event.notes().size))
  expect Set.of(drawn).size == drawn.size

  for system in page.systems {
    for index in 0..system.staff_middles.size {
      staff =
        system.symbols.filter(symbol => symbol.source.staff == index and symbol.kind is :glyph(_))
      for head in staff.filter(is_head) {
        pitch = page.note(head.source).pitch
        expect page.read_step(head, staff) == pitch.octave * 7 + Int(pitch.letter)

        // A note that a tie arrives at is read as the note before it, unless it has its own sign.
        has_sign = page.slice(head.source, system)
          .any(each => is_accidental(each) and page.origin(each) == page.origin(head))
        expect has_sign or not page.note(head.source).has_reminder
        if not has_sign and page.ties_into(head, system).size > 0 {
          expect page.tied_from(head.source) is not none
          continue
        }

        expect page.read_alteration(head, staff) == pitch.alteration
      }
    }
  }
}

test "no head, rest or dot hides another, apart from a shared unison" (seed: u64) {
  page = page_for(seed)
  for system in page.systems {
    glyphs = system.symbols.filter(
      symbol => symbol.kind is :glyph(glyph)
        and not glyph.name.ends_with("_flag")
        and not glyph.name.starts_with("time")
    )
    for at, a in glyphs {
      for b in glyphs[..at] {
        if not touches(a, b.rect) { continue }
        expect is_head(a)
          and a.kind == b.kind
          and a.rect == b.rect
          and a.source.voice != b.source.voice
        expect page.note(a.source).pitch == page.note(b.source).pitch
      }
    }
  }
}

test "a short note has its flags or its beams, and no beam runs through a note" (seed: u64) {
  page = page_for(seed)
  for system in page.systems {
    beams = system.symbols.filter(symbol => symbol.kind is :beam(_))
    for symbol in system.symbols {
      if symbol.kind is :glyph(_) { expect not beams.any(beam => touches(beam, symbol.rect)) }
      if symbol.kind is not :stem { continue }

      source = symbol.source
      flags = system.symbols.count(
        each => each.source == source and each.kind is :glyph(:up_flag | :down_flag)
      )
      crossed = beams.count(
        beam => beam.source.staff == source.staff
          and beam.source.voice == source.voice
          and touches(beam, symbol.rect)
      )
      expect flags + crossed == page.voice(source).events[event_of(source)].value.flags
    }
  }
}

test "a score that was edited is laid out as if it had been typed that way" (seed: u64) {
  page = page_for(seed, has_words: each(false, true))
  var score = grouped_score(page.groups, page.music.reversed())
  score.insert_measure(0, page.music[0])
  _ = score.layout(page.font, i32.max_value())
  for at, measure in page.music { score.replace_measure(at, measure) }
  score.remove_measure(page.music.size)
  expect page.lay_out(score) == page.systems
}

test "the page is the same whether a silent voice is left empty or typed as a rest" (seed: u64) {
  page = page_for(seed)
  var music = copy page.music
  for edit measure in music {
    rest = rest_of(capacity(measure.time), 3) else continue
    for edit part in measure.parts {
      if part.voices.is_empty() { part.voices.push(rest) }
      for edit voice in part.voices {
        if voice.events.is_empty() { voice.events = rest.events }
      }
    }
  }

  typed = page.lay_out(grouped_score(page.groups, music))
  expect ink(typed) == ink(page.systems)
}

// Each glyph has whichever sizes are drawn for it, however absurd.
test "any font gives a layout inside the page, or says that it's too narrow" (
  seed: u64,
  space: i32,
  drawn: List<GlyphSize>,
) {
  var rng = random.new(seed)
  usable = drawn.filter(size => size.left < size.right and size.top < size.bottom)
  font = Font.new(max(space, 16), sizes() + usable)
  score = score_of(piece(edit rng))
  layout = score.layout(font, i32.max_value()) catch narrow {
    expect narrow.needed > i32.max_value()
    return
  }

  for system in layout.systems {
    expect system.symbols.all(symbol => 0 <= symbol.rect.left <= symbol.rect.right <= system.width)
  }
}

// Only a count can stretch one measure so far.
test "a measure stays inside the widest page, when it has a system to itself" (seed: u64) {
  page = Page { ..page_for(seed), width: i32.max_value(), count: 1 }
  for system in page.lay_out(grouped_score(page.groups, page.music)) {
    for symbol in system.symbols {
      rect = symbol.rect
      expect 0 <= rect.left < rect.right <= system.width <= page.width
        and 0 <= rect.top < rect.bottom <= system.height
    }
  }
}
