// Counts a piece off into phrases: the measures that are asked to share a system.

import ./breaks { Run }
import ./music { Measure }

// How many measures a phrase has, besides its pickups.
pub type Count = Int where 1 <= it <= 999

pub data BadCount { count: Int }

pub BadCount is Shown {
  fn text(self) -> Text {
    "the count of measures to a system has to be 1 to 999, not {@count}"
  }
}

// A pickup goes with the measure after it, or if there's none, with the one before.
pub fn count_off(music: [Measure], count: Count) -> List<Run> {
  var found = List<Run>(), first = 0, counted = 0
  for at in 0..last_counted(music) {
    if music[at].is_pickup { continue }
    counted += 1
    if counted == count {
      found.push(Run { first, end: at + 1 })
      first = at + 1
      counted = 0
    }
  }

  if first < music.size { found.push(Run { first, end: music.size }) }
  found
}

// Whether each measure goes with the next, because one of them is a pickup.
pub fn bonds(music: [Measure]) -> List<Bool> {
  last = last_counted(music)
  List.filled_by(music.size, at => at + 1 < music.size and (music[at].is_pickup or at >= last))
}

// The last measure that isn't a pickup, or 0 if they all are. The rest of the piece goes with it.
fn last_counted(music: [Measure]) -> Int {
  music.find_last_where(measure => not measure.is_pickup) else 0
}
