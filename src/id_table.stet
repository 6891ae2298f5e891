// A hash table of the positions of identifiers, which are kept elsewhere. It's split into shards by
// hash, so that threads fill it with no locks, and the shard that a thread is filling fits in its
// cache.
import masks
import parallel
import ./counting { cursor_of, is_group, place_of, start_of }
import ./tuning { Tuning }

part proofs/id_table

const shard_count = 256
const bucket_size = 8

// A tag is the top half of a hash, but never 0, which marks an empty slot.
const empty: u32 = 0

inline fn tag_of(hash: u64) -> u32 { u32(hash >> 32) | 1 }
inline fn shard_of(hash: u64) -> Int { Int(hash % shard_count) }

data Entry { tag: u32, position: u32 }

// The entries for a run of identifiers, grouped by shard and otherwise in order.
pub type Batch {
  entries: List<Entry>,
  bounds: [u32; shard_count + 1],
  pub readonly hashes: ProofOnly<List<u64>>,
}
  claim @entries.size == @hashes.size
  claim every entry in @entries {
    @hashes.get(entry.position) is some(hash) and entry.tag == tag_of(hash)
  }
  claim every shard in 0..shard_count {
    @bounds[shard] <= @bounds[shard + 1] <= @entries.size
      and is_group(
        positions_of(@entries)[@bounds[shard]..@bounds[shard + 1]],
        shards_of(@hashes),
        shard,
      )
  }

spec fn shards_of(hashes: [u64]) -> List<Int> { hashes.map(hash => Int(hash % shard_count)) }
spec fn positions_of(entries: [Entry]) -> List<Int> { entries.map(entry => Int(entry.position)) }

pub fn Batch.new(hashes: [u64]) -> Batch {
  claim result.hashes == hashes

  spec keys = shards_of(hashes)
  var bounds = [u32(0); shard_count + 1]
  for hash in hashes { bounds[shard_of(hash)] += 1 }

  for shard in 0..shard_count {
    invariant every done in 0..=shard { bounds[done] == start_of(keys, done + 1) }

    // The later bounds are still just counts.
    invariant every left in shard + 1..=shard_count {
      bounds[left] == keys.count(key => key == left)
    }

    bounds[shard + 1] += bounds[shard]
  }

  // Each shard is filled from its end, which leaves its bound at its start.
  var entries = List.filled(hashes.size, Entry { tag: empty, position: 0 })
  for position, hash in reverse hashes {
    invariant every shard in 0..=shard_count { bounds[shard] == cursor_of(keys, shard, position) }
    invariant every done in position..hashes.size {
      entries.get(place_of(keys, done)) is some(entry)
        and entry.position == done
        and entry.tag == tag_of(hashes[done])
    }

    proof counting.places_differ(keys, position)
    bounds[shard_of(hash)] -= 1
    entries[bounds[shard_of(hash)]] = Entry { tag: tag_of(hash), position: u32(position) }
  }

  proof counting.places_are_filled(keys)
  prove every shard in 0..shard_count {
    bounds[shard] <= bounds[shard + 1] <= entries.size
      and is_group(positions_of(entries)[bounds[shard]..bounds[shard + 1]], keys, shard)
  } by {
    counting.sort_makes_group(positions_of(entries), keys, shard)
  }

  Batch { entries, bounds, hashes: proof_only(hashes) }
}

fn Batch.entries_for(self, shard: Int) -> [Entry] {
  claim if 0 <= shard < shard_count { is_group(positions_of(result), shards_of(@hashes), shard) }
  claim every entry in result {
    @hashes.get(entry.position) is some(hash) and entry.tag == tag_of(hash)
  }

  @entries[@bounds[shard]..@bounds[shard + 1]]
}

pub spec fn hashes_in(batches: [Batch]) -> List<u64> { batches.flat_map(batch => batch.hashes) }

// One cache line, which is filled from its start. If it's full, an entry goes in the next one.
data Bucket { tags: [u32; bucket_size], positions: [u32; bucket_size] }

// Returns a bit for each slot that has this tag.
inline fn Bucket.slots_with(self, tag: u32) -> u64 {
  claim every k in 0..64 { has_bit(result, k) == (k < bucket_size and @tags[k] == tag) }

  var found: u32 = 0
  for k in 0..bucket_size {
    found |= if @tags[k] == tag { u32(1) << k } else { 0 }
  }

  u64(found)
}

inline fn Bucket.is_full(self) -> Bool { @tags[bucket_size - 1] != empty }

inline fn home(bucket_count: Size, tag: u32) -> Int {
  Int((u64(tag) << 32).mul_high(u64(bucket_count)))
}

inline fn following(buckets: [Bucket], at: Int) -> Int {
  if at + 1 < buckets.size { at + 1 } else { 0 }
}

// Returns the first position that has this tag and is wanted. Some bucket has to have room.
inline fn probe(buckets: [Bucket], tag: u32, is_wanted: fn(u32) -> Bool) -> u32? {
  proved require is_probed(buckets) and tag != empty
  claim if result is some(position) {
    stores(buckets, tag, position) and is_wanted(position)
  } else {
    every position: u32 {
      if stores(buckets, tag, position) { not is_wanted(position) }
    }
  }

  var at = home(buckets.size, tag)
  loop {
    invariant every other, bucket in buckets {
      every k in 0..bucket_size {
        if bucket.tags[k] == tag {
          not is_wanted(bucket.positions[k]) or is_reached(buckets, at, other)
        }
      }
    }

    var slots = buckets[at].slots_with(tag)
    spec var tried = 0
    while slots != 0 {
      invariant every k in 0..64 {
        has_bit(slots, k) == (tried <= k < bucket_size and buckets[at].tags[k] == tag)
      }

      invariant every k in 0..bucket_size {
        if k < tried and buckets[at].tags[k] == tag { not is_wanted(buckets[at].positions[k]) }
      }

      spec tried = masks.first_set_bit(slots) + 1
      position = buckets[at].positions[masks.first_set_bit(slots)]
      if is_wanted(position) { return position }
      slots = masks.clear_first_set_bit(slots)
    }

    if not buckets[at].is_full() { return none }
    at = following(buckets, at)
  }
}

inline fn insert(edit buckets: [Bucket], entry: Entry) {
  proved require is_probed(buckets) and entry.tag != empty
  claim is_probed(buckets)
  claim every tag: u32 {
    every position: u32 {
      stores(buckets, tag, position)
        == (stores(old buckets, tag, position) or entry == Entry { tag, position })
    }
  }

  var at = home(buckets.size, entry.tag)
  while buckets[at].is_full() {
    invariant is_reached(buckets, home(buckets.size, entry.tag), at)

    at = following(buckets, at)
  }

  slot = masks.first_set_bit(buckets[at].slots_with(empty))
  buckets[at].tags[slot] = entry.tag
  buckets[at].positions[slot] = entry.position
}

// An identifier that's used again, and where it was first used.
pub data Namesake { first: u32, again: u32 }

// Whether no identifier before this one is the same.
pub spec fn is_first(ids: [[u8]], at: Int) -> Bool {
  0 <= at < ids.size and ids.find(ids[at]) == at
}

pub spec fn is_namesake(namesake: Namesake, ids: [[u8]]) -> Bool {
  namesake.first < namesake.again < ids.size
    and ids.find(ids[namesake.again]) == Int(namesake.first)
}

// Whether there's a hash for each identifier, and equal ones have the same.
pub spec fn are_hashes_of(hashes: [u64], ids: [[u8]]) -> Bool {
  hashes.size == ids.size <= u32.max_value() and every at, id in ids {
    every other in 0..at { ids[other] != id or hashes[other] == hashes[at] }
  }
}

// Returns the shard's earliest namesake.
simd fn fill(
  edit buckets: [Bucket],
  batches: [Batch],
  shard: Int,
  ids: ProofOnly<List<List<u8>>>,
  are_same: pure fn(u32, u32) -> Bool,
) -> Namesake? {
  proved require 0 <= shard < shard_count and are_hashes_of(hashes_in(batches), ids)
  proved require every bucket in buckets {
    every tag in bucket.tags { tag == empty }
  }

  proved require every first: u32 {
    every second: u32 {
      if first < ids.size and second < ids.size {
        are_same(first, second) == (ids[first] == ids[second])
      }
    }
  }

  claim is_filled(buckets, result, hashes_in(batches), ids, shard, ids.size)

  spec hashes = hashes_in(batches)
  var first_namesake: Namesake? = none, start = 0
  for k, batch in batches {
    invariant start == hashes_in(batches[..k]).size
    invariant is_filled(buckets, first_namesake, hashes, ids, shard, start)

    proof batch_is_in_place(batches, k)
    if batches.get(k + 2) is some(later) {
      for at in 0..later.entries_for(shard).size by 8 { later.entries_for(shard).prefetch(at) }
    }

    entries = batch.entries_for(shard)
    spec var done = start
    for at, entry in entries {
      invariant done == if at == 0 { start } else { start + entries[at - 1].position + 1 }
      invariant is_filled(buckets, first_namesake, hashes, ids, shard, done)

      position = u32(start + entry.position)
      proof skip_other_shards(entries, at, batch.hashes, shard)

      prove is_filled(buckets, first_namesake, hashes, ids, shard, position)
      spec earliest = ids.find(ids[position]) else 0
      prove is_first(ids, earliest) and hashes[earliest] == hashes[position]
      prove if earliest < position { stores(buckets, entry.tag, u32(earliest)) }
      spec done = position + 1
      if probe(buckets, entry.tag, other => are_same(other, position)) is some(first) {
        if first_namesake is none { first_namesake = Namesake { first, again: position } }
      } else {
        insert(edit buckets, Entry { tag: entry.tag, position })
      }
    }

    start += batch.entries.size
  }

  first_namesake
}

// `first_namesake` is the earliest identifier that had already appeared.
pub type IdTable {
  buckets: List<Bucket>,
  bounds: List<Int>,
  pub readonly first_namesake: Namesake?,
}
  claim @bounds.size == shard_count + 1
  claim every shard in 0..shard_count {
    0 <= @bounds[shard] <= @bounds[shard + 1] <= @buckets.size
      and is_probed(@buckets[@bounds[shard]..@bounds[shard + 1]])
  }

// Whether a lookup of this hash offers this position.
pub spec fn IdTable.has(self, hash: u64, position: u32) -> Bool {
  stores(@buckets[@bounds[shard_of(hash)]..@bounds[shard_of(hash) + 1]], tag_of(hash), position)
}

// Whether it has each of these identifiers where it first appears, and nothing else.
pub spec fn IdTable.is_index_of(self, ids: [[u8]], hashes: [u64]) -> Bool {
  hashes.size == ids.size <= u32.max_value()
    and (every at, hash in hashes {
      if is_first(ids, at) { @has(hash, u32(at)) }
    })
    and every hash: u64 {
      every position: u32 {
        if @has(hash, position) { is_first(ids, position) }
      }
    }
}

// The batches' identifiers are numbered in turn. `are_same` compares two by their positions.
pub fn IdTable.new(
  batches: [Batch],
  ids: ProofOnly<List<List<u8>>>,
  are_same: pure fn(u32, u32) -> Bool,
) -> IdTable {
  proved require are_hashes_of(hashes_in(batches), ids)
  proved require every first: u32 {
    every second: u32 {
      if first < ids.size and second < ids.size {
        are_same(first, second) == (ids[first] == ids[second])
      }
    }
  }

  claim result.is_index_of(ids, hashes_in(batches))
  claim if result.first_namesake is some(namesake) {
    is_namesake(namesake, ids) and every at in 0..namesake.again { is_first(ids, at) }
  } else {
    every at in 0..ids.size { is_first(ids, at) }
  }

  // Buckets are two thirds full.
  var bounds: List<Int> = [0]
  for shard in 0..shard_count {
    invariant bounds.size == shard + 1 and bounds[0] == 0
    invariant every later in 0..=shard {
      every earlier in 0..later { bounds[earlier] < bounds[later] }
    }

    count = batches.sum(batch => batch.entries_for(shard).size)
    bounds.push(bounds[shard] + 1 + count * 3 / (2 * bucket_size))
  }

  unused = Bucket { tags: [empty; bucket_size], positions: [0; bucket_size] }
  var buckets = List.filled(bounds[shard_count], unused)
  namesakes = parallel.map_parts(
    edit buckets,
    bounds,
    (shard, edit own) => fill(edit own, batches, shard, ids, are_same),
  )
  prove every shard in 0..shard_count {
    is_filled(
      buckets[bounds[shard]..bounds[shard + 1]],
      namesakes[shard],
      hashes_in(batches),
      ids,
      shard,
      ids.size,
    )
  }

  first_namesake = namesakes.filter_map(namesake => namesake).min_by(namesake => namesake.again)

  prove every at, hash in hashes_in(batches) {
    is_first(ids, at) or (namesakes[shard_of(hash)] is some(namesake) and namesake.again <= at)
  }

  IdTable { buckets, bounds, first_namesake }
}

// Where to look for one hash. A lookup has two steps so that the wait for memory can be between
// them.
pub type Lookup { buckets: [Bucket], tag: u32 }
  claim is_probed(@buckets) and @tag != empty

pub spec fn Lookup.has(self, position: u32) -> Bool { stores(@buckets, @tag, position) }

pub inline fn IdTable.start(self, hash: u64) -> Lookup {
  claim every position: u32 { result.has(position) == @has(hash, position) }

  buckets = @buckets[@bounds[shard_of(hash)]..@bounds[shard_of(hash) + 1]]
  buckets.prefetch(home(buckets.size, tag_of(hash)))
  Lookup { buckets, tag: tag_of(hash) }
}

// Returns the first position that has this hash and is wanted.
pub inline fn Lookup.finish(self, is_wanted: fn(u32) -> Bool) -> u32? {
  claim if result is some(position) {
    @has(position) and is_wanted(position)
  } else {
    every position: u32 {
      if @has(position) { not is_wanted(position) }
    }
  }

  probe(@buckets, @tag, is_wanted)
}

// Returns where each identifier first appears in the list.
pub fn first_mentions(ids: [[u8]], tuning: Tuning) -> List<u32> {
  require ids.size <= u32.max_value()
  claim result.size == ids.size
  claim every at in 0..ids.size { ids.find(ids[at]) == Int(result[at]) }

  hashes = parallel.map(ids, id => tuning.hash(id))
  chunks = hashes.chunks(tuning.batch_size).list()
  batches = parallel.map(chunks, batch => Batch(batch))
  proof chunks_are_whole(batches, chunks)
  index = IdTable(batches, proof_only(ids), (first, second) => ids[first] == ids[second])
  parallel.filled_by(ids.size, at => {
    index.start(hashes[at]).finish(first => ids[first] == ids[at]) else panic("it was just added")
  })
}
