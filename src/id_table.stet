// A hash table of the positions of identifiers, which are kept elsewhere. It's split into shards by
// hash, so that threads fill it with no locks, and the shard that a thread is filling fits in its
// cache.
import masks
import parallel

const shard_count = 256
const bucket_size = 8

// A tag is the top half of a hash, but never 0, which marks an empty slot.
const empty: u32 = 0

inline fn tag_of(hash: u64) -> u32 { u32(hash >> 32) | 1 }
inline fn shard_of(hash: u64) -> Int { Int(hash % shard_count) }

data Entry { tag: u32, position: u32 }

// The entries for a run of identifiers, grouped by shard and otherwise in order.
pub type Batch { entries: List<Entry>, bounds: [u32; shard_count + 1] }

pub fn Batch.new(hashes: [u64]) -> Batch {
  var bounds = [u32(0); shard_count + 1]
  for hash in hashes { bounds[shard_of(hash)] += 1 }
  for shard in 0..shard_count { bounds[shard + 1] += bounds[shard] }

  // Each shard is filled from its end, which leaves its bound at its start.
  var entries = List.filled(hashes.size, Entry { tag: empty, position: 0 })
  for position, hash in reverse hashes {
    bounds[shard_of(hash)] -= 1
    entries[bounds[shard_of(hash)]] = Entry { tag: tag_of(hash), position: u32(position) }
  }

  Batch { entries, bounds }
}

fn Batch.entries_for(self, shard: Int) -> [Entry] { @entries[@bounds[shard]..@bounds[shard + 1]] }

// One cache line, which is filled from its start. If it's full, an entry goes in the next one.
data Bucket { tags: [u32; bucket_size], positions: [u32; bucket_size] }

// Returns a bit for each slot that has this tag.
inline fn Bucket.slots_with(self, tag: u32) -> u64 {
  var found: u32 = 0
  for k in 0..bucket_size {
    found |= if @tags[k] == tag { u32(1) << k } else { 0 }
  }

  u64(found)
}

inline fn Bucket.is_full(self) -> Bool { @tags[bucket_size - 1] != empty }

inline fn home(buckets: [Bucket], tag: u32) -> Int {
  Int((u64(tag) << 32).mul_high(u64(buckets.size)))
}

inline fn following(buckets: [Bucket], at: Int) -> Int {
  if at + 1 < buckets.size { at + 1 } else { 0 }
}

// Returns the first position that has this tag and is wanted. Some bucket has to have room.
inline fn probe(buckets: [Bucket], tag: u32, is_wanted: fn(u32) -> Bool) -> u32? {
  var at = home(buckets, tag)
  loop {
    var slots = buckets[at].slots_with(tag)
    while slots != 0 {
      position = buckets[at].positions[masks.first_set_bit(slots)]
      if is_wanted(position) { return position }
      slots = masks.clear_first_set_bit(slots)
    }

    if not buckets[at].is_full() { return none }
    at = following(buckets, at)
  }
}

inline fn insert(edit buckets: [Bucket], entry: Entry) {
  var at = home(buckets, entry.tag)
  while buckets[at].is_full() { at = following(buckets, at) }
  slot = masks.first_set_bit(buckets[at].slots_with(empty))
  buckets[at].tags[slot] = entry.tag
  buckets[at].positions[slot] = entry.position
}

// An identifier that's at two positions.
pub data Repeat { first: u32, again: u32 }

// Returns the shard's earliest repeat.
simd fn fill(
  edit buckets: [Bucket],
  batches: [Batch],
  shard: Int,
  are_same: pure fn(u32, u32) -> Bool,
) -> Repeat? {
  var first_repeat: Repeat? = none, start = 0
  for k, batch in batches {
    if batches.get(k + 2) is some(later) {
      for at in 0..later.entries_for(shard).size by 8 { later.entries_for(shard).prefetch(at) }
    }

    for entry in batch.entries_for(shard) {
      position = u32(start + entry.position)
      if probe(buckets, entry.tag, other => are_same(other, position)) is some(first) {
        if first_repeat is none { first_repeat = Repeat { first, again: position } }
      } else {
        insert(edit buckets, Entry { tag: entry.tag, position })
      }
    }

    start += batch.entries.size
  }

  first_repeat
}

// `first_repeat` is the earliest identifier that had already appeared.
pub type IdTable { buckets: List<Bucket>, bounds: List<Int>, pub readonly first_repeat: Repeat? }

// The batches' identifiers are numbered in turn. `are_same` compares two by their positions.
pub fn IdTable.new(batches: [Batch], are_same: pure fn(u32, u32) -> Bool) -> IdTable {
  // Buckets are two thirds full.
  var bounds: List<Int> = [0]
  for shard in 0..shard_count {
    count = batches.sum(batch => batch.entries_for(shard).size)
    bounds.push(bounds[shard] + 1 + count * 3 / (2 * bucket_size))
  }

  unused = Bucket { tags: [empty; bucket_size], positions: [0; bucket_size] }
  var buckets = List.filled(bounds[shard_count], unused)
  repeats = parallel.map_parts(
    edit buckets,
    bounds,
    (shard, edit own) => fill(edit own, batches, shard, are_same),
  )
  first_repeat = repeats.filter_map(repeat => repeat).min_by(repeat => repeat.again)
  IdTable { buckets, bounds, first_repeat }
}

// Where to look for one hash. A lookup has two steps so that the wait for memory can be between
// them.
pub type Lookup { buckets: [Bucket], tag: u32 }

pub inline fn IdTable.start(self, hash: u64) -> Lookup {
  buckets = @buckets[@bounds[shard_of(hash)]..@bounds[shard_of(hash) + 1]]
  buckets.prefetch(home(buckets, tag_of(hash)))
  Lookup { buckets, tag: tag_of(hash) }
}

// Returns the first position that has this hash and is wanted.
pub inline fn Lookup.finish(self, is_wanted: fn(u32) -> Bool) -> u32? {
  probe(@buckets, @tag, is_wanted)
}
