import random

// Items that start, end and are as long as one another, on both sides of a vector's size.
fn item_of(number: Int) -> Text {
  filler = "a".repeat([0, 1, 2, 62, 63, 130][number / 3])
  match number % 3 {
    0 => "{filler}a"
    1 => "{filler}b"
    else => "b{filler}"
  }
}

// What follows a body is like a body too, so that reading past its end would change the answer.
fn padded(items: [Text], after: [Text]) -> (List<u8>, Size) {
  body = "\n" + items.map(item => "{item}\n").join("")
  (concat([body, after.join("\n"), "\n".repeat(wide.margin)]), body.size)
}

fn compared(held: [Text], wanted: [Text], edit effort: Int) -> Bool {
  (held_bytes, held_size) = padded(held, wanted)
  (wanted_bytes, wanted_size) = padded(wanted, held)
  has_all(
    Body { bytes: held_bytes, size: held_size },
    Body { bytes: wanted_bytes, size: wanted_size },
    edit effort,
  )
}

fn expect_right(held: [Text], wanted: [Text], most_effort: Int) {
  var effort = most_effort
  answer = compared(held, wanted, edit effort)
  expected = wanted.all(item => held.has(item))
  expect answer == expected or (effort < 0 and not answer)
  expect effort >= 0 or most_effort < 1 << 20
}

test "it agrees with a search for each item, unless it says that it gave up" (seed: u32) {
  var rng = random.new(seed)
  first = rng.below(14)
  wanted = List.filled_by(rng.below(6), _ => item_of(first + rng.below(5)))
  var held = List.filled_by(rng.below(4), _ => item_of(first + rng.below(5)))
  for item in wanted {
    if rng.chance(0.85) { held.push(item) }
    if rng.chance(0.15) { held.push(item_of(rng.below(18))) }
  }

  if rng.chance(0.3) { rng.shuffle(edit held) }
  expect_right(held, wanted, 1 << 20)
  expect_right(held, wanted, rng.below(1000))
}

test "it's exact for all short bodies of items that are part of one another" {
  items: List<Text> = ["a", "aa", "ab", "b"]
  bodies = List.filled_by(85, n => {
    var body = List<Text>(), rest = Int(n)
    while rest > 0 {
      body.push(items[(rest - 1) % 4])
      rest = (rest - 1) / 4
    }

    body
  })

  for held in bodies {
    for wanted in bodies { expect_right(held, wanted, 1 << 20) }
  }
}

test "it gives up on many items in another order, rather than take quadratic time" {
  items = List.filled_by(3000, n => "item {n}")
  var effort = 100_000
  expect not compared(items.reversed(), items, edit effort) and -1000 < effort < 0
}
