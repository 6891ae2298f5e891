// How work is divided and hashed. No setting here may change a result, so the tests use tiny
// batches and hashes that collide, to reach with a few messages what otherwise takes millions.

pub type Positive = Int where 1 <= it <= 1 << 30

pub data Tuning {
  chunk_bytes: Positive = 1 << 18,       // how much input a thread reads at a time
  least_span_bytes: Positive = 1 << 23,  // how much it takes to pack into one segment
  most_span_bytes: Positive = 1 << 30,
  batch_size: Positive = 1 << 12,  // about how many messages a thread takes at a time
  run_size: Positive = 1 << 15,    // how many messages' identifiers it takes at a time
  effort_per_byte: u8 = 16,        // how long to try replies one by one, before using an index
  hash_mask: u64 = u64.max_value(),
}

// How many items ahead a loop asks for memory that it will read at random.
pub const lookahead = 16

const first_key: u64 = 0x9e37_79b9_7f4a_7c15
const second_key: u64 = 0xbf58_476d_1ce4_e5b9

// Folds the two halves of a 128-bit product together.
inline fn mix(a: u64, b: u64) -> u64 { (a *% b) ^ a.mul_high(b) }

// Takes one multiplication for 16 bytes, and on a paragraph is over twice as fast as xxh64.
pub inline fn full_hash(bytes: [u8]) -> u64 {
  claim never panics
  claim terminates

  var hash = u64(bytes.size) ^ first_key, at = 0
  while at + 16 < bytes.size {
    hash = mix(bytes.load_le64(at) ^ second_key, bytes.load_le64(at + 8) ^ hash)
    at += 16
  }

  // The last two words may overlap each other, and those before them.
  low = bytes.last_items(16).load_le64_padded()
  high = bytes.last_items(8).load_le64_padded()
  mix(mix(low ^ second_key, high ^ hash), first_key)
}

pub inline fn Tuning.hash(self, bytes: [u8]) -> u64 { full_hash(bytes) & @hash_mask }

// The hash of any text that the program can hold.
pub spec fn hash_of(bytes: [u8], mask: u64) -> u64 {
  if bytes.size <= 1 << 48 { full_hash(bytes) & mask } else { 0 }
}

test "every byte changes the hash" {
  bytes = List.filled(each(1..50), u8('a'))
  for at in 0..bytes.size {
    var changed = copy bytes
    changed[at] = 'b'
    expect Tuning {}.hash(changed) != Tuning {}.hash(bytes)
  }
}
