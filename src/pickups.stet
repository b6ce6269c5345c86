// Says which measure each pickup goes with, and what it costs for a line break to part them.

import ./music { Measure }

// The measures from `first` up to `end`, which are an `owner` and the pickups that go with it. A
// piece of nothing but pickups is one group, with no owner.
pub data Group { first: Int, end: Int, owner: Int? }

// The last measure that isn't a pickup, if there is one. The rest of the piece goes with it.
pub fn last_counted(music: [Measure]) -> Int? {
  music.find_last_where(measure => not measure.is_pickup)
}

// Returns the group of each measure. A pickup goes with the next measure that isn't one, or if
// there's none, with the last.
pub fn groups(music: [Measure]) -> List<Group> {
  last = last_counted(music)
    else return List.filled(music.size, Group { first: 0, end: music.size, owner: none })

  var found = List<Group>()
  for owner in 0..=last {
    if music[owner].is_pickup { continue }
    end = if owner == last { music.size } else { owner + 1 }
    found.grow_to(end, Group { first: found.size, end, owner })
  }

  found
}

// What some systems do to the groups.
pub data Parting {
  // How many pickups aren't on their owner's system.
  parted: Int = 0,
  // How far those are from their owners in all, in measures.
  distance: Int = 0,
  // How many line breaks fall inside a group.
  inner_breaks: Int = 0,
}

pub fn Parting.plus(self, other: Parting) -> Parting {
  Parting {
    parted: @parted + other.parted,
    distance: @distance + other.distance,
    inner_breaks: @inner_breaks + other.inner_breaks,
  }
}

// It's best to part the fewest pickups, and then the furthest ones, so that the nearest are kept.
// After that, the parted ones shouldn't be scattered over more systems than they have to be.
pub fn Parting.is_worse(self, other: Parting) -> Bool {
  if @parted != other.parted { return @parted > other.parted }
  if @distance != other.distance { return @distance < other.distance }
  @inner_breaks > other.inner_breaks
}

// The parting of one system, which has the measures from `first` up to `end`. Only the group that
// it ends in can have pickups on it without their owner.
pub fn parting(all: [Group], first: Int, end: Int) -> Parting {
  last = end - 1
  group = all[last]
  inner_breaks = if end < group.end { 1 } else { 0 }
  owner = group.owner else return Parting { inner_breaks }
  if first <= owner < end { return Parting { inner_breaks } }

  // They're in a row on one side of the owner, so their mean distance is that of their two ends.
  from = max(first, group.first)
  parted = end - from
  distance = parted * ((owner - from).abs() + (owner - last).abs()) / 2
  Parting { parted, distance, inner_breaks }
}
