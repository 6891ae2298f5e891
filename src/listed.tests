import random

type ItemNumber = Int where 0 <= it < 4

// Returns each row's cover. A row has a set of items, and a number of rows that are below it.
fn covers_by_index(rows: [(List<Int>, Int)]) -> List<Int?> {
  var listed = Listed(), covers = List<Int?>.filled(rows.size, none)
  for row, (items, below) in reverse rows {
    var scratch = copy items
    covers[row] = listed.cover_or_add(row, row + 1 + below, edit scratch)
  }

  covers
}

fn covers_by_scanning(rows: [(List<Int>, Int)]) -> List<Int?> {
  var covers = List<Int?>.filled(rows.size, none)
  for row, (items, below) in reverse rows {
    for other in reverse row + 1..row + 1 + below {
      if covers[other] is none and items.all(item => rows[other].0.has(item)) {
        covers[row] = other
      }
    }
  }

  covers
}

test "it agrees with a scan of the rows below" (drawn: List<(List<ItemNumber>, u8)>) {
  rows = List.filled_by(drawn.size, row => {
    (drawn[row].0.map(item => Int(item)), Int(drawn[row].1) % (drawn.size - row))
  })

  expect covers_by_index(rows) == covers_by_scanning(rows)
}

test "it agrees with a scan when a few small sets keep coming up" (seed: u32) {
  var rng = random.new(seed)
  spacing = each(1, 32)  // Items that are 64 apart share a bit of the signature.
  rows = List.filled_by(60, row => {
    (List.filled_by(rng.below(5), _ => rng.below(5) * spacing), rng.below(60 - row))
  })

  expect covers_by_index(rows) == covers_by_scanning(rows)
}

test "a set that keeps coming up doesn't repeat its search" {
  count = 30_000
  rows = List.filled_by(count, row => {
    items: List<Int> = if row < count / 2 or row == count - 1 { [0, 1] } else { [row % 2, row] }
    (items, count - 1 - row)
  })

  expect covers_by_index(rows)[..count / 2].all(cover => cover == count - 1)
}

test "it agrees with a scan when the sets come in order of size, as an email's copies do" (
  seed: u32,
) {
  var rng = random.new(seed)
  sets = List
    .filled_by(80, _ => Set.of(List.filled_by(4, _ => rng.below(9))).keys())
    .sorted_by(items => items.size)
  rows = List.filled_by(sets.size, row => (sets[row], sets.size - 1 - row))
  expect covers_by_index(rows) == covers_by_scanning(rows)
}

// Peers are only remembered and passed over once an item has many holders, so this needs many rows.
test "it agrees with a scan when peers are passed over" {
  var rng = random.new(each(0..4))
  count = 2000
  rows = List.filled_by(count, row => {
    size = if row < 100 { 9 } else if row < count - 100 { 10 } else { 11 }
    below = if rng.chance(0.8) { count - 1 - row } else { rng.below(count - row) }
    (List.filled_by(size, k => 2 * k + rng.below(2)), below)
  })

  expect covers_by_index(rows) == covers_by_scanning(rows)
}

// Marks are only chosen once many comparisons have failed, so this needs a footer that fills the
// signatures. It changes partway, so that they're chosen again with new items.
test "it agrees with a scan when the sets share long footers" {
  var rng = random.new(each(0..4))
  loss = each(0.0, 0.01)
  count = 400
  rows = List.filled_by(count, row => {
    first = if row < count / 2 { 100 } else { 200 }
    footer = List.filled_by(70, k => first + k).filter(_ => not rng.chance(loss))
    own = List.filled_by(1 + rng.below(12), _ => rng.below(24))
    (if rng.chance(0.05) { own } else { own + footer }, count - 1 - row)
  })

  expect covers_by_index(rows) == covers_by_scanning(rows)
}
