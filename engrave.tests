import random
import ./src/music { Clef, Note, Part, Pitch, Syllable, Tuplet }
import ./src/validation { VoiceAt }
import ./tests/composer { capacity, onset, piece }
import ./tests/pages { empty_score, score_of }
import ./tests/shorthand { measure }

fn piano() -> Score { empty_score([StaffGroup { joint: :brace, staves: 2 }]) }

expect Score.new([]) is none
expect Score.new([StaffGroup { joint: :plain, staves: 0 }]) is none

test "measures are inserted, replaced and removed by index" {
  var score = piano()
  score.insert_measure(0, measure("c4/1 |"))
  score.insert_measure(1, measure("e4/1 |"))
  score.insert_measure(1, measure("d4/1 |"))
  score.replace_measure(2, measure("f4/1 |"))
  score.remove_measure(0)
  expect score.measures == [measure("d4/1 |"), measure("f4/1 |")]
  expect score.measure_count() == 2
}

test "an index outside the score is refused" {
  var score = piano()
  at = each(-1, 1, Int.max_value())
  expect score.insert_measure(at, measure("|")) fails :no_such_measure(_)
  expect score.replace_measure(0, measure("|")) fails :no_such_measure(0)
  expect score.remove_measure(0) fails :no_such_measure(0)
}

test "a refused replacement leaves the old measure" {
  var score = piano()
  score.insert_measure(0, measure("c4/1 |"))
  expect score.replace_measure(0, measure("c4/1. |")) fails :too_long(_)
  expect score.measures == [measure("c4/1 |")]
}

fn refusal(bad: Measure) -> Text {
  var score = piano()
  score.insert_measure(0, bad) catch error { return describe_edit_error(error) }
  "accepted"
}

test "a bad measure is refused, with the place of its fault" {
  expect refusal(measure("c4/1")) == "a measure needs a part for each of the 2 staves"
  expect refusal(measure("| c4/1 & c4/1 r/8"))
    == "voice 2 of staff 2 is too long for the time signature"
  expect refusal(measure("c4/2 bass c4/2 & c4/2 alto c4/2 |")).contains("changes clef")
  expect refusal(measure("c4/2 bass c4/2 & c4/2 bass c4/2 |")) == "accepted"

  var hollow = measure("c4/1 |")
  hollow.parts[0].voices[0].events[0].sound = :chord([])
  expect refusal(hollow) == "voice 1 of staff 1 has a chord with no notes"
}

test "a number that's out of range is refused" {
  expect refusal(measure("|", key: each(-8, 8))) == "a key has at most 7 sharps or flats"
  expect refusal(measure("|", beats: each(0, 1000))) == "a time signature has from 1 to 999 beats"
  expect refusal(measure("c4/4.... |")).contains("0 to 3 dots")
  expect refusal(measure("{each("25:16", "0:2", "3:0")}( c4/64 ) |")).contains("outside 1 to 24")

  var high = measure("c4/1 |")
  pitch = Pitch { letter: :c, octave: each(-2, 10, Int.max_value()) }
  high.parts[0].voices[0].events[0].sound = :chord([Note { pitch }])
  expect refusal(high) == "voice 1 of staff 1 has a note outside octaves -1 to 9"
}

test "a tuplet can't overlap another, run backward or run past the voice" {
  var bad = measure("3:2( c4/8 c4/8 c4/8 ) c4/8 c4/8 |")
  (first, last) = each((2, 4), (4, 3), (3, 5), (-1, 0))
  bad.parts[0].voices[0].tuplets.push(Tuplet { first, last, count: 2, in_time_of: 3 })
  expect first_error(bad, 2) == :bad_tuplet(VoiceAt { staff: 0, voice: 0 })
}

// The refusal of a lower staff's event that has syllables of these verses and widths.
fn sung_refusal(sound: Str, syllables: [(Int, Int)]) -> Text {
  var sung = measure("| c4/2 {sound}/2")
  sung.parts[1].voices[0].events[1].syllables =
    syllables.map(((verse, width)) => Syllable { verse, width })
  refusal(sung).trim_prefix("voice 1 of staff 2 has ")
}

test sung_refusal {
  "c4", [(9, 1), (1, 10_000_000)]   => "accepted"
  "c4,e4", [(1, 100)]               => "accepted"
  "r", [(1, 100)]                   => "a syllable on a rest or a skip"
  "s", [(1, 100)]                   => "a syllable on a rest or a skip"
  "c4", [(0, 100)]                  => "a syllable outside verses 1 to 9"
  "c4", [(1, 100), (10, 100)]       => "a syllable outside verses 1 to 9"
  "c4", [(1, 50), (2, 50), (1, 70)] => "a note with two syllables in one verse"
  "c4", [(1, 0)]                    => "a syllable that isn't 1 to 10,000,000 units wide"
  "c4", [(1, 10_000_001)]           => "a syllable that isn't 1 to 10,000,000 units wide"
}

fn has_two_clefs_at_once(part: Part) -> Bool {
  var changes = List<(Int, Clef)>()
  for voice in part.voices {
    for at, event in voice.events {
      if event.clef is some(clef) { changes.push((onset(voice, at), clef)) }
    }
  }

  changes.any(a => changes.any(b => a.0 == b.0 and a.1 != b.1))
}

test "a measure is accepted just if its voices fit and their clefs agree" (seed: u64) {
  var rng = random.new(seed)
  music = piece(edit rng)
  var score = score_of(music), changed = copy music[0]
  if rng.below(2) == 0 { changed.time.beats = 1 + rng.below(changed.time.beats) }
  for edit part in changed.parts {
    for edit voice in part.voices {
      for edit event in voice.events {
        if rng.below(5) == 0 { event.clef = Clef.all[rng.below(2)] }
      }
    }
  }

  voices = changed.parts.flat_map(part => part.voices)
  if voices.any(voice => onset(voice, voice.events.size) > capacity(changed.time))
      or changed.parts.any(has_two_clefs_at_once) {
    expect score.replace_measure(0, changed) fails _
  } else {
    expect score.replace_measure(0, changed) succeeds
  }
}
