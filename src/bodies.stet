// Compares the items of two messages by their bytes, with no hashing. A reply usually ends with all
// that it quotes, in order, so one run of equal bytes settles it.
import masks
import ./wide

part proofs/bodies

// A line feed, and then each paragraph and attachment with a line feed after it. `bytes` goes on
// past `size`, for at least a margin.
pub data Body { bytes: [u8], size: Size }
  where 0 < size <= bytes.size and bytes[0] == '\n' and bytes[size - 1] == '\n'

// A text's lines, without their line feeds.
pub spec fn lines_in(text: [u8]) -> List<List<u8>> {
  decreases text.size

  end = text.find('\n') else return []
  [text[..end]] + lines_in(text[end + 1..])
}

// The items that start at or after `at`.
pub spec fn Body.items_from(self, at: Int) -> List<List<u8>> {
  if 0 <= at <= @size { lines_in(@bytes[at..@size]) } else { [] }
}

pub spec fn Body.item_list(self) -> List<List<u8>> { @items_from(1) }

// Whether it has each of another's paragraphs and attachments, byte for byte.
pub spec fn Body.covers(self, other: Body) -> Bool {
  every item in other.item_list() { @item_list().has(item) }
}

pub type Items { body: Body, at: Size }

pub spec fn Items.remaining(self) -> List<List<u8>> { @body.items_from(@at) }

pub Items is Iterator {
  inline fn next(edit self) -> [u8]? {
    claim if result is some(item) {
      (old self).remaining() == [item] + @remaining()
    } else {
      (old self).remaining().size == 0
    }

    if @at >= @body.size { return none }
    start = @at
    end = wide.find_far(@body.bytes, start, byte => byte == '\n')
    @at = end + 1
    @body.bytes[start..end]
  }
}

pub fn Body.items(self) -> Items {
  claim result.remaining() == @item_list()

  Items { body: self, at: 1 }
}

spec fn Body.is_line_feed(self, at: Int) -> Bool {
  0 <= at < @size <= @bytes.size and @bytes[at] == '\n'
}

// Whether there's one item between these two line feeds.
spec fn Body.is_item(self, start: Int, end: Int) -> Bool {
  start < end
    and @is_line_feed(start)
    and @is_line_feed(end)
    and every at in start + 1..end { @bytes[at] != '\n' }
}

// Whether `wanted`'s bytes from `start` up to and including `end` are in `held`, `shift` further
// on.
spec fn is_copied(held: Body, wanted: Body, start: Int, end: Int, shift: Int) -> Bool {
  0 <= start + shift
    and end + shift < held.size
    and every at in start..=end { held.bytes.get(at + shift) == wanted.bytes.get(at) }
}

spec fn is_held(held: Body, wanted: Body, start: Int, end: Int) -> Bool {
  any shift in -wanted.size..held.size { is_copied(held, wanted, start, end, shift) }
}

// Whether, if there's an item between these places, no copy of it starts before `limit` in `held`.
spec fn is_absent(held: Body, wanted: Body, start: Int, end: Int, limit: Int) -> Bool {
  if wanted.is_item(start, end) {
    every shift in -start..limit - start { not is_copied(held, wanted, start, end, shift) }
  }
}

// Whether `held` has each item of `wanted` between two places, with a line feed on both sides.
spec fn are_held(held: Body, wanted: Body, first: Int, last: Int) -> Bool {
  every start in first..last {
    every end in start + 1..=last {
      if wanted.is_item(start, end) { is_held(held, wanted, start, end) }
    }
  }
}

inline fn line_feeds(bytes: [u8], at: Int) -> u64 { wide.mask64(bytes, at, byte => byte == '\n') }

// Compares from a line feed in each body, and returns the last one in `wanted` that's still in
// step.
inline fn match_run(held: Body, from: Int, wanted: Body, at: Int, edit effort: Int) -> Int {
  claim if wanted.is_line_feed(at) {
    result >= at
      and wanted.is_line_feed(result)
      and (result == at or is_copied(held, wanted, at, result, from - at))
  }

  claim every end in at + 1..wanted.size {
    if wanted.is_line_feed(end) and is_copied(held, wanted, at, end, from - at) { result >= end }
  }

  size = min(held.size - from, wanted.size - at)
  same = wide.common_size(held.bytes[from..], wanted.bytes[at..], size)
  effort -= same + 64
  if at + same == wanted.size { return wanted.size - 1 }
  at + (wanted.bytes[at..at + same].find_last('\n') else 0)
}

// Looks for the item after the line feed at `at`, and returns the end of the run that it starts.
inline fn find_run(held: Body, wanted: Body, at: Int, edit effort: Int) -> Int? {
  claim if wanted.is_line_feed(at) and result is some(end) {
    end > at and wanted.is_line_feed(end) and are_held(held, wanted, at, end)
  }

  claim if result is none and effort >= 0 {
    every end in at + 1..wanted.size {
      if wanted.is_item(at, end) { not is_held(held, wanted, at, end) }
    }
  }

  // Found or not, an item takes its size in effort, so a long one is only looked for a few times.
  claim every end in at + 1..wanted.size {
    if wanted.is_item(at, end) { old effort - effort >= end - at }
  }

  span = wide.find_near(wanted.bytes, at + 1, byte => byte == '\n') - at
  effort -= span + 64

  for block in 0..held.size - span by 64 {
    // No copy of the item starts in an earlier block.
    invariant is_absent(held, wanted, at, at + span, block)

    var places = line_feeds(held.bytes, block) & line_feeds(held.bytes, block + span)
    effort -= 64
    spec var tried = 0
    while places != 0 {
      invariant 0 <= tried <= 64 and is_absent(held, wanted, at, at + span, block + tried)
      invariant every k in 0..64 {
        has_bit(places, k)
          == (k >= tried and held.bytes[block + k] == '\n' and held.bytes[block + span + k] == '\n')
      }

      from = block + masks.first_set_bit(places)
      prove is_absent(held, wanted, at, at + span, from)
      if from + span >= held.size or effort < 0 { return none }
      reached = match_run(held, from, wanted, at, edit effort)
      if reached > at { return reached }
      places = masks.clear_first_set_bit(places)
      spec tried = from - block + 1
    }

    if effort < 0 { return none }
  }

  none
}

// Returns whether `held` has every item that `wanted` has. It takes the bytes that it looks at from
// `effort`. If that falls below zero it may give up, and return false though the answer is true.
pub inline fn has_all(held: Body, wanted: Body, edit effort: Int) -> Bool {
  claim if result { held.covers(wanted) } else { effort < 0 or not held.covers(wanted) }

  var at = 0
  effort -= 64
  if held.size >= wanted.size {
    at = match_run(held, held.size - wanted.size, wanted, 0, edit effort)
  }

  while at + 1 < wanted.size {
    // Every item so far has been found.
    invariant wanted.is_line_feed(at) and are_held(held, wanted, 0, at)

    proof next_item_is_held(held, wanted, at)
    at = find_run(held, wanted, at, edit effort) else return false
  }

  proof held_items_are_listed(held, wanted, 0)
  true
}
