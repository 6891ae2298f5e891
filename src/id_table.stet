// A hash table from identifiers to their positions in a list. It's split into shards by hash, so
// that threads fill it with no locks, and the shard that a thread is filling fits in its cache.
import parallel
import ./tuning { Tuning }

const shard_count = 256
const group_size = 64

// An entry has the top half of an identifier's hash, and below that its position plus one.
const empty_slot: u64 = 0
const hash_bits: u64 = 0xffff_ffff_0000_0000

inline fn entry_for(hash: u64, position: Int) -> u64 { (hash & hash_bits) | u64(u32(position + 1)) }
inline fn position_in(entry: u64) -> u32 { u32.wrap(entry) - 1 }
inline fn shard_of(hash: u64) -> Int { Int(hash % shard_count) }

// An identifier that's at two positions.
pub data Repeat { first: u32, again: u32 }

// The slots are probed in order, and at least half of them are empty.
type Shard { slots: List<u64>, first_repeat: Repeat? }

pub type IdTable { ids: [[u8]], shards: List<Shard>, tuning: Tuning }

// The entries for a run of identifiers, grouped by shard and otherwise in order.
type Batch { entries: List<u64>, bounds: [Int; shard_count + 1] }

fn Batch.new(ids: [[u8]], first_position: Int, tuning: Tuning) -> Batch {
  hashes = ids.map(id => tuning.hash(id))
  var bounds = [0; shard_count + 1]
  for hash in hashes { bounds[shard_of(hash)] += 1 }
  for shard in 0..shard_count { bounds[shard + 1] += bounds[shard] }

  // Each shard is filled from its end, which leaves its bound at its start.
  var entries = List.filled(ids.size, empty_slot)
  for i, hash in reverse hashes {
    bounds[shard_of(hash)] -= 1
    entries[bounds[shard_of(hash)]] = entry_for(hash, first_position + i)
  }

  Batch { entries, bounds }
}

fn Batch.entries_for(self, shard: Int) -> [u64] { @entries[@bounds[shard]..@bounds[shard + 1]] }

inline fn home_slot(slots: [u64], hash: u64) -> Int { Int(hash >> 32) & (slots.size - 1) }

// Returns the slot that has this hash and a position that's wanted, or else the first empty one.
inline fn probe(slots: [u64], hash: u64, is_wanted: fn(u32) -> Bool) -> Int {
  var at = home_slot(slots, hash)
  while slots[at] != empty_slot {
    if ((slots[at] ^ hash) & hash_bits) == 0 and is_wanted(position_in(slots[at])) { break }
    at = (at + 1) & (slots.size - 1)
  }

  at
}

fn Shard.new(ids: [[u8]], batches: [Batch], shard: Int) -> Shard {
  count = batches.sum(batch => batch.entries_for(shard).size)
  var slots = List.filled(2 << count.bit_width(), empty_slot)
  var first_repeat: Repeat? = none
  for batch in batches {
    for entry in batch.entries_for(shard) {
      position = position_in(entry)
      at = probe(slots, entry, other => ids[other] == ids[position])
      if slots[at] == empty_slot {
        slots[at] = entry
      } else if first_repeat is none {
        first_repeat = Repeat { first: position_in(slots[at]), again: position }
      }
    }
  }

  Shard { slots, first_repeat }
}

pub fn IdTable.new(ids: [[u8]], tuning: Tuning) -> IdTable {
  require ids.size <= u32.max_value()
  from ids

  size = tuning.batch_size
  batches = parallel.filled_by(ids.size.ceil_div(size), k => {
    Batch(ids.chunk_up_to(k, size), k * size, tuning)
  })

  shards = parallel.filled_by(shard_count, shard => Shard(ids, batches, shard))
  IdTable { ids, shards, tuning }
}

// Returns the position in the first entry that has this hash and a position that's wanted.
inline fn IdTable.search(self, hash: u64, is_wanted: fn(u32) -> Bool) -> u32? {
  slots = @shards[shard_of(hash)].slots[..]
  entry = slots[probe(slots, hash, is_wanted)]
  if entry == empty_slot { none } else { position_in(entry) }
}

// Returns the first position of `id`.
pub fn IdTable.find(self, id: [u8]) -> u32? {
  claim if result is some(position) { position < @ids.size and @ids[position] == id }

  @search(@tuning.hash(id), position => @ids[position] == id)
}

spec fn IdTable.are_right(self, found: [u32?], wanted: [[u8]]) -> Bool {
  found.size <= wanted.size and every i in 0..found.size {
    if found[i] is some(position) { position < @ids.size and @ids[position] == wanted[i] }
  }
}

// Returns what `find` does for each identifier. A lookup waits for memory three times: for the
// slot, the list's item and its bytes. This takes each step for many identifiers, so those waits
// overlap.
pub fn IdTable.find_all(self, wanted: [[u8]]) -> List<u32?> {
  claim result.size == wanted.size and @are_right(result, wanted)

  var found = List<u32?>(), hashes = [u64(0); group_size], guesses = [u32(0); group_size]
  while found.size < wanted.size {
    start = found.size
    group = wanted[start..].first_items(group_size)
    for i, id in group {
      hashes[i] = @tuning.hash(id)
      slots = @shards[shard_of(hashes[i])].slots[..]
      slots.prefetch(home_slot(slots, hashes[i]))
    }

    // A wrong guess only wastes a prefetch.
    for i in 0..group.size {
      guesses[i] = @search(hashes[i], _ => true) else 0
      @ids.prefetch(guesses[i])
    }

    for guess in guesses[..group.size] {
      if @ids.get(guess) is some(id) { id.prefetch(0) }
    }

    for i, id in group {
      found.push(@search(hashes[i], position => @ids[position] == id))
    }
  }

  found
}

// Returns the earliest identifier that had already appeared.
pub fn IdTable.first_repeat(self) -> Repeat? {
  @shards.filter_map(shard => shard.first_repeat).min_by(repeat => repeat.again)
}
