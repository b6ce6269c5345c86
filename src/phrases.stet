// Counts a piece off into phrases: the measures that are asked to share a system.

import ./breaks { Run, covers }
import ./music { Measure }
import ./pickups { last_counted }

// How many measures a phrase has, besides its pickups.
pub type Count = Int where 1 <= it <= 999

pub data BadCount { count: Int }

pub BadCount is Shown {
  fn text(self) -> Text {
    "the count of measures to a system has to be 1 to 999, not {@count}"
  }
}

spec fn counted_in(music: [Measure], first: Int, end: Int) -> Int {
  music[first..end].count(measure => not measure.is_pickup)
}

// A pickup goes with the measure after it, or if there's none, with the one before.
pub fn count_off(music: [Measure], count: Count) -> List<Run> {
  claim covers(result, music.size)
  claim every phrase in result { phrase.first < phrase.end <= music.size }

  // Each phrase but the last has the count, and leaves no pickup behind at its end. The last has
  // what's left, and is all pickups only if the piece is.
  claim every phrase in result {
    if phrase.end < music.size {
      counted_in(music, phrase.first, phrase.end) == count and not music[phrase.end - 1].is_pickup
    } else {
      counted_in(music, phrase.first, phrase.end) <= count
        and (counted_in(music, phrase.first, phrase.end) > 0 or phrase.first == 0)
    }
  }

  if music.is_empty() { return [] }
  last = last_counted(music) else return [Run { first: 0, end: music.size }]

  var found = List<Run>(), first = 0, counted = 0
  for at in 0..last {
    invariant first <= at and covers(found, first)
    invariant counted == counted_in(music, first, at) and counted < count
    invariant every phrase in found {
      phrase.first < phrase.end <= first
        and counted_in(music, phrase.first, phrase.end) == count
        and not music[phrase.end - 1].is_pickup
    }

    if music[at].is_pickup { continue }
    counted += 1
    if counted == count {
      found.push(Run { first, end: at + 1 })
      first = at + 1
      counted = 0
    }
  }

  found.push(Run { first, end: music.size })
  found
}
