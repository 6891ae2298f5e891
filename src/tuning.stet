// How work is divided and hashed. No setting here may change a result, so the tests use tiny
// batches and hashes that collide, to reach with a few messages what otherwise takes millions.
import xxh

pub type Positive = Int where 1 <= it <= 1 << 30

pub data Tuning {
  piece_bytes: Positive = 1 << 20,  // about how much input a thread parses at a time
  batch_size: Positive = 1 << 13,   // about how many messages a thread takes at a time
  hash_mask: u64 = u64.max_value(),
}

pub inline fn Tuning.hash(self, bytes: [u8]) -> u64 { xxh.xxh64(bytes) & @hash_mask }
