// Groups short notes under beams, and slopes each beam once its chords have their places.
//
// To treat both directions alike, a *height* is a distance from the middle line in the direction of
// the stems.

import ./chords { Chord }
import ./font { Font }
import ./geometry { Rect }
import ./layout { Beam, Symbol }
import ./music { Measure, NoteValue, TimeSignature, Voice }
import ./rhythm
import ./silences { longest_voice }

// These are in hundredths of a staff space.
const beam_thickness = 50
const beam_distance = 75
const stem_length = 325
const bare_stem = 200
const steepest_rise = 100
const hook_length = 110
const around_beam = 25

// For each of a voice's events, returns the index of the first event under its beam, if it has one.
pub fn groups(voice: Voice, measure: Measure) -> List<Int?> {
  lead_in = if measure.is_pickup {
    rhythm.measure_ticks(measure.time) - longest_voice(measure)
  } else {
    0
  }

  beats = rhythm.spans(voice).map(span => beat_of(lead_in + span.start, measure.time))
  var firsts = List<Int?>.filled(voice.events.size, none)
  for at in 1..voice.events.size {
    if not joins_previous(voice, at, beats) { continue }
    first = firsts[at - 1] else (at - 1)
    firsts[at - 1] = first
    firsts[at] = first
  }

  firsts
}

// Eighths and shorter units are counted in threes if they divide that way. Otherwise they're in
// twos, and the last beat takes any that's left, so 7/8 is 2 + 2 + 3.
fn beat_of(time: Int, signature: TimeSignature) -> Int {
  units = time / rhythm.value_ticks(signature.unit)
  if signature.unit.flags == 0 { return units }
  if signature.beats % 3 == 0 { units / 3 } else { min(units / 2, signature.beats / 2 - 1) }
}

fn joins_previous(voice: Voice, at: Int, beats: [Int]) -> Bool {
  if not voice.events[at - 1..at + 1].all(
    event => event.value.flags > 0 and event.sound is :chord(_)
  ) {
    return false
  }

  match voice.events[at].beaming {
    :join => true
    :split => false
    :by_beat => beats[at] == beats[at - 1]
      or (rhythm.tuplet_at(voice, at) is some(tuplet) and tuplet.first < at)
  }
}

// The far edge of the outermost beam.
data Edge { left: Int, right: Int, height: Int, rise: Int }

fn Edge.height_at(self, x: Int) -> Int { @height + @rise * (x - @left) / (@right - @left) }

// Returns the stems and beams for a group of chords, clear of `obstacles`.
pub fn draw(chords: [Chord], obstacles: [Rect], font: Font) -> List<Symbol> {
  require chords.size >= 2

  dy = chords[0].entry.direction.dy
  stems = chords.map(chord => chord.stem(0, font))
  heights = chords.map(chord => dy * chord.outer_y(font))
  left = stems[0].left
  right = stems[stems.size - 1].right
  var edge = Edge { left, right, height: 0, rise: rise(heights, right - left, font) }

  // The beam is as near as it can be with every stem long enough.
  var levels = 1, least = Int.min_value()
  for at, chord in chords {
    value = chord.entry.event.value
    levels = max(levels, value.flags)
    least = max(least, least_height(heights[at], value, font) - edge.height_at(stems[at].left))
  }

  edge.height = on_a_line(least, font)
  edge.move_clear(depth(levels, font), dy, obstacles, font)

  var symbols = List<Symbol>()
  for at, chord in chords {
    // The tip is inside the beam, so that its corner doesn't show on a slope.
    tip = dy * (edge.height_at(stems[at].left) - font.length(beam_thickness) / 4)
    symbols.push(Symbol { kind: :stem, rect: chord.stem(tip, font), source: chord.entry.source })
  }

  for level in 0..levels { symbols.append(beams_at(level, chords, stems, edge, font)) }
  symbols
}

// Returns a height for each chord that `draw` won't take its stem past, however far apart the
// chords end up. Across the page, `obstacles` are measured from the first chord's column.
pub fn reaches(chords: [Chord], obstacles: [Rect], font: Font) -> List<Int> {
  require chords.size >= 2

  dy = chords[0].entry.direction.dy
  left = chords[0].stem(0, font).left
  heights = chords.map(chord => dy * chord.outer_y(font))
  steepest = rise(heights, 4 * font.length(steepest_rise), font)
  climb = max(steepest, 0)
  fall = max(-steepest, 0)

  // A beam begins furthest out if it has made all of its fall, or none of its climb, when it comes
  // to what it has to clear.
  var levels = 1, start = Int.min_value()
  for at, chord in chords {
    value = chord.entry.event.value
    levels = max(levels, value.flags)
    fallen = if at > 0 { fall } else { 0 }
    start = max(start, on_a_line(least_height(heights[at], value, font) + fallen, font))
  }

  // It's taken to go past all that it could touch if it climbed as early as it can.
  under = obstacles.filter(obstacle => obstacle.right > left).map(obstacle => {
    (near, far) = keep_out(obstacle, dy, font)
    (near - min(climb, (obstacle.right - left) / 4), far)
  })

  for (near, far) in under.sorted() {
    if near >= start { break }
    start = max(start, on_a_line(far + depth(levels, font) + fall, font))
  }

  List.filled_by(chords.size, at => if at > 0 { start + climb } else { start })
}

// A stem has room for its beams beyond its outer head, and reaches at least the middle line.
pub fn least_height(outer: Int, value: NoteValue, font: Font) -> Int {
  length = max(font.length(stem_length), font.length(bare_stem) + depth(value.flags, font))
  max(outer + length, 0)
}

// A beam follows its end notes at half their slope. It's level if a note between them is nearer.
fn rise(heights: [Int], width: Size, font: Font) -> Int {
  require heights.size >= 2
  spec interval = heights[heights.size - 1] - heights[0]

  // It never slopes against the melody, or more steeply than one in four.
  claim if interval >= 0 { 0 <= result <= interval } else { interval <= result <= 0 }
  claim 4 * result.abs() <= width

  first = heights[0]
  last = heights[heights.size - 1]
  if heights.any(height => height > max(first, last)) { return 0 }
  (last - first).sign() * min((last - first).abs() / 2, min(font.length(steepest_rise), width / 4))
}

// From the far edge of the outermost of this many beams to the near edge of the innermost.
fn depth(levels: Int, font: Font) -> Int {
  font.length(beam_thickness) + (levels - 1) * font.length(beam_distance)
}

// The next height at which a beam hangs from a staff line, straddles one or sits on one.
fn on_a_line(height: Int, font: Font) -> Int {
  line = height.floor_div(font.space()) * font.space()
  thickness = font.length(beam_thickness)
  line
    + ([0, thickness / 2, thickness].first_where(step => line + step >= height) else font.space())
}

// Whether beams that reach this far in from the edge miss the obstacle, all along their slope.
spec fn Edge.misses(self, beams_depth: Int, dy: Int, obstacle: Rect) -> Bool {
  every x in max(obstacle.left, @left)..min(obstacle.right, @right) {
    @exact_height(x) <= min(dy * obstacle.top, dy * obstacle.bottom)
      or max(dy * obstacle.top, dy * obstacle.bottom) <= @exact_height(x) - beams_depth
  }
}

spec fn Edge.exact_height(self, x: Int) -> Int {
  if @left < @right { @height + @rise * (x - @left) / (@right - @left) } else { @height }
}

fn Edge.move_clear(edit self, beams_depth: Int, dy: Int, obstacles: [Rect], font: Font) {
  claim every obstacle in obstacles { @misses(beams_depth, dy, obstacle) }

  // It only moves outward, so no stem gets shorter.
  claim self == Edge { ..old self, height: @height } and @height >= old @height

  while obstacles.filter_map(obstacle => overlap(self, beams_depth, dy, obstacle, font)).max()
      is some(push) {
    @height = on_a_line(@height + push, font)
  }
}

// If the beams are too near the obstacle, returns how much further out they'd have to be.
fn overlap(edge: Edge, beams_depth: Int, dy: Int, obstacle: Rect, font: Font) -> Int? {
  claim if result is some(push) { push > 0 } else { edge.misses(beams_depth, dy, obstacle) }

  if obstacle.right <= edge.left or edge.right <= obstacle.left { return none }
  a = edge.height_at(max(obstacle.left, edge.left))
  b = edge.height_at(min(obstacle.right, edge.right))
  (near, far) = keep_out(obstacle, dy, font)
  inner = min(a, b) - beams_depth
  if near < max(a, b) and inner < far { far - inner } else { none }
}

// The heights between which an obstacle allows no beam.
fn keep_out(obstacle: Rect, dy: Int, font: Font) -> (Int, Int) {
  near = min(dy * obstacle.top, dy * obstacle.bottom) - font.length(around_beam)
  far = max(dy * obstacle.top, dy * obstacle.bottom) + font.length(around_beam)
  (near, far)
}

// Level 0 is the eighths' beam. A note that's alone at its level gets a hook.
fn beams_at(level: Int, chords: [Chord], stems: [Rect], edge: Edge, font: Font) -> List<Symbol> {
  var symbols = List<Symbol>()
  indexes = List.filled_by(chords.size, at => at)
  for run in indexes.chunks_by(at => chords[at].entry.event.value.flags > level) {
    first = run[0]
    if chords[first].entry.event.value.flags <= level { continue }
    (left, right) = if run.size > 1 {
      (stems[first].left, stems[run[run.size - 1]].right)
    } else {
      hook(first, chords, stems, font)
    }

    dy = chords[first].entry.direction.dy
    inward = level * font.length(beam_distance)
    thickness = font.length(beam_thickness)
    left_y = dy * (edge.height_at(left) - inward)
    right_y = dy * (edge.height_at(right) - inward)
    top = min(left_y, right_y) - if dy > 0 { thickness } else { 0 }
    symbols.push(Symbol {
      kind: :beam(Beam { thickness, rises: right_y < left_y }),
      rect: Rect { left, top, right, bottom: top + (right_y - left_y).abs() + thickness },
      source: chords[first].entry.source,
    })
  }

  symbols
}

// A hook stays inside its group, and points at the dotted note that it completes.
fn hook(at: Int, chords: [Chord], stems: [Rect], font: Font) -> (Int, Int) {
  points_right = at == 0
    or (at + 1 < chords.size and chords[at + 1].entry.event.dots > chords[at - 1].entry.event.dots)
  stem = stems[at]
  if points_right {
    (stem.left, stem.right + min(font.length(hook_length), (stems[at + 1].left - stem.right) / 2))
  } else {
    (stem.left - min(font.length(hook_length), (stem.left - stems[at - 1].right) / 2), stem.right)
  }
}
