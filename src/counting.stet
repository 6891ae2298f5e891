// Where a counting sort puts each item, for proofs. It groups them by key, and otherwise keeps
// their order.

// Where the items with this key start.
pub spec fn start_of(keys: [Int], key: Int) -> Int { keys.count(other => other < key) }

// Where the first item with this key from `at` on goes.
pub spec fn cursor_of(keys: [Int], key: Int, at: Int) -> Int {
  start_of(keys, key) + keys[..at.clamp(0, keys.size)].count(other => other == key)
}

pub spec fn place_of(keys: [Int], at: Int) -> Int { cursor_of(keys, keys.get(at) else 0, at) }

pub proof fn groups_are_in_order(keys: [Int], key: Int, later: Int) {
  require key <= later
  claim 0 <= start_of(keys, key) <= start_of(keys, later) <= keys.size
}

pub proof fn place_is_in_group(keys: [Int], at: Int) {
  require 0 <= at < keys.size
  claim 0
    <= start_of(keys, keys[at])
    <= place_of(keys, at)
    < start_of(keys, keys[at] + 1)
    <= keys.size
}

pub proof fn places_are_in_order(keys: [Int], at: Int, later: Int) {
  require 0 <= at < later < keys.size
  claim place_of(keys, at) != place_of(keys, later)
  claim (place_of(keys, at) < place_of(keys, later)) == (keys[at] <= keys[later])

  place_is_in_group(keys, at)
  if keys[at] < keys[later] { groups_are_in_order(keys, keys[at] + 1, keys[later]) }
}

pub proof fn places_differ(keys: [Int], at: Int) {
  require 0 <= at < keys.size
  claim every later in at + 1..keys.size {
    0 <= place_of(keys, later) < keys.size and place_of(keys, later) != place_of(keys, at)
  }

  prove every later in at + 1..keys.size {
    0 <= place_of(keys, later) < keys.size and place_of(keys, later) != place_of(keys, at)
  } by {
    place_is_in_group(keys, later)
  }
}

pub proof fn places_are_filled(keys: [Int]) {
  claim every place in 0..keys.size {
    any at in 0..keys.size { place_of(keys, at) == place }
  }

  prove every at in 0..keys.size { 0 <= place_of(keys, at) < keys.size } by {
    place_is_in_group(keys, at)
  }

  prove every later in 0..keys.size {
    every at in 0..later { place_of(keys, at) != place_of(keys, later) }
  }

  pigeonhole_in_range(range_list(0, keys.size), at => place_of(keys, at), 0, keys.size)
}

// Whether `group` has just the positions that have this key, in ascending order.
pub spec fn is_group(group: [Int], keys: [Int], key: Int) -> Bool {
  (every at in group { 0 <= at < keys.size and keys[at] == key })
    and (every at, other in keys { other != key or group.has(at) })
    and every later in 0..group.size {
      every i in 0..later { group[i] < group[later] }
    }
}

// `sorted` has the position that each item came from.
pub proof fn sort_makes_group(sorted: [Int], keys: [Int], key: Int) {
  require sorted.size == keys.size
  require every at in 0..keys.size { sorted.get(place_of(keys, at)) == at }
  claim 0 <= start_of(keys, key) <= start_of(keys, key + 1) <= keys.size
  claim is_group(sorted[start_of(keys, key)..start_of(keys, key + 1)], keys, key)

  (start, end) = (start_of(keys, key), start_of(keys, key + 1))
  places_are_filled(keys)
  prove every place in start..end {
    0 <= sorted[place] < keys.size and place_of(keys, sorted[place]) == place
  }

  prove every place in start..end { keys[sorted[place]] == key } by {
    place_is_in_group(keys, sorted[place])
  }

  prove every later in start..end {
    every place in start..later { sorted[place] < sorted[later] }
  } by {
    if sorted[later] < sorted[place] { places_are_in_order(keys, sorted[later], sorted[place]) }
  }
}

// Returns which part a position is in, where `bounds` has each part's start, and the last one's
// end.
pub spec fn part_of(bounds: [Int], at: Int) -> Int {
  require bounds.size > 0, bounds[0] <= at < bounds[bounds.size - 1]
  claim 0 <= result < bounds.size - 1 and bounds[result] <= at < bounds[result + 1]

  last = bounds.size - 2
  if bounds[last] <= at { last } else { part_of(bounds[..last + 1], at) }
}
