// Compares the items of two messages by their bytes, with no hashing. A reply usually ends with all
// that it quotes, in order, so one run of equal bytes settles it.
import masks
import ./wide

// A line feed, and then each paragraph and attachment with a line feed after it. `bytes` goes on
// past `size`, for at least a margin.
pub data Body { bytes: [u8], size: Size }

pub type Items { body: Body, at: Size }

pub Items is Iterator {
  inline fn next(edit self) -> [u8]? {
    if @at >= @body.size { return none }
    start = @at
    end = wide.find_far(@body.bytes, start, byte => byte == '\n')
    @at = end + 1
    @body.bytes[start..end]
  }
}

pub fn Body.items(self) -> Items { Items { body: self, at: 1 } }

inline fn line_feeds(bytes: [u8], at: Int) -> u64 { wide.mask64(bytes, at, byte => byte == '\n') }

// Compares from a line feed in each body, and returns the last one in `wanted` that's still in
// step.
inline fn match_run(held: Body, from: Int, wanted: Body, at: Int, edit effort: Int) -> Int {
  size = min(held.size - from, wanted.size - at)
  same = wide.common_size(held.bytes[from..], wanted.bytes[at..], size)
  effort -= same + 64
  if at + same == wanted.size { return wanted.size - 1 }
  at + (wanted.bytes[at..at + same].find_last('\n') else 0)
}

// Looks for the item after the line feed at `at`, and returns the end of the run that it starts.
inline fn find_run(held: Body, wanted: Body, at: Int, edit effort: Int) -> Int? {
  span = wide.find_near(wanted.bytes, at + 1, byte => byte == '\n') - at
  for block in 0..held.size - span by 64 {
    var places = line_feeds(held.bytes, block) & line_feeds(held.bytes, block + span)
    effort -= 64
    while places != 0 {
      from = block + masks.first_set_bit(places)
      if from + span >= held.size or effort < 0 { return none }
      reached = match_run(held, from, wanted, at, edit effort)
      if reached > at { return reached }
      places = masks.clear_first_set_bit(places)
    }

    if effort < 0 { return none }
  }

  none
}

// Returns whether `held` has every item that `wanted` has. It takes the bytes that it looks at from
// `effort`. If that falls below zero it may give up, and return false though the answer is true.
pub inline fn has_all(held: Body, wanted: Body, edit effort: Int) -> Bool {
  var at = 0
  effort -= 64
  if held.size >= wanted.size {
    at = match_run(held, held.size - wanted.size, wanted, 0, edit effort)
  }

  while at + 1 < wanted.size {
    at = find_run(held, wanted, at, edit effort) else return false
  }

  true
}
