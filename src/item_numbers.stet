// Numbers the distinct paragraphs and attachments of a conversation, from 0. A hash only says where
// to look: two items get the same number just when all their bytes are equal.

const initial_slots = 64
const unused = -1

data Slot { hash: u64 = 0, number: Int = unused }

// The slots are probed in order, and at least half of them are unused.
pub type ItemNumbers {
  pub readonly items: List<[u8]>,
  pub readonly hashes: ProofOnly<List<u64>> = proof_only([]),  // for each item
  slots: List<Slot>,
}
  claim @hashes.size == @items.size and @slots.size >= initial_slots and is_probed(@slots)
  claim every slot in @slots {
    slot.number == unused or (0 <= slot.number < @hashes.size and @hashes[slot.number] == slot.hash)
  }
  claim every number, hash in @hashes { @slots.has(Slot { hash, number }) }
  // No item has two numbers.
  claim every later in 0..@items.size {
    every number in 0..later {
      @items[number] != @items[later] or @hashes[number] != @hashes[later]
    }
  }

// Whether a probe that starts at `from` passes no unused slot on its way to `to`.
spec fn is_reached(slots: [Slot], from: Int, to: Int) -> Bool {
  every at in 0..slots.size {
    if (if from <= to { from <= at < to } else { at >= from or at < to }) {
      slots[at].number != unused
    }
  }
}

// Whether every slot that's used can be found from its hash.
spec fn is_probed(slots: [Slot]) -> Bool {
  0 < slots.size <= 1 << 48 and (slots.size & (slots.size - 1)) == 0 and every at, slot in slots {
    slot.number == unused or is_reached(slots, home_slot(slots.size, slot.hash), at)
  }
}

pub fn ItemNumbers.new() -> ItemNumbers {
  ItemNumbers { items: [], slots: List.filled(initial_slots, Slot {}) }
}

// This takes the same time however many items there were, and keeps their memory.
pub fn ItemNumbers.clear(edit self) {
  claim @items.size == 0

  @items.clear()
  @hashes = proof_only([])
  @slots.truncate(initial_slots)
  @slots.fill(Slot {})
}

inline fn home_slot(slot_count: Size, hash: u64) -> Int { Int(hash >> 8) & (slot_count - 1) }

inline fn following(slot_count: Size, at: Int) -> Int {
  claim if (slot_count & (slot_count - 1)) == 0 and 0 <= at < slot_count {
    result == if at + 1 < slot_count { at + 1 } else { 0 }
  }

  (at + 1) & (slot_count - 1)
}

// Returns the slot that has this hash and a number that's wanted, or else the first unused one.
inline fn probe(slots: [Slot], hash: u64, is_wanted: fn(Int) -> Bool) -> Int {
  proved require is_probed(slots)
  claim 0 <= result < slots.size and is_reached(slots, home_slot(slots.size, hash), result)
  claim if slots[result].number == unused {
    every slot in slots {
      slot.number == unused or slot.hash != hash or not is_wanted(slot.number)
    }
  } else {
    slots[result].hash == hash and is_wanted(slots[result].number)
  }

  var at = home_slot(slots.size, hash)
  while slots[at].number != unused {
    invariant every other, slot in slots {
      if slot.number != unused and slot.hash == hash and is_wanted(slot.number) {
        is_reached(slots, at, other)
      }
    }

    if slots[at].hash == hash and is_wanted(slots[at].number) { break }
    at = following(slots.size, at)
  }

  at
}

fn doubled(slots: [Slot]) -> List<Slot> {
  proved require is_probed(slots)
  claim is_probed(result) and result.size >= slots.size
  claim every slot in slots { slot.number == unused or result.has(slot) }
  claim every slot in result { slot.number == unused or slots.has(slot) }

  var larger = List.filled(slots.size * 2, Slot {})
  for slot in slots {
    if slot.number != unused { larger[probe(larger, slot.hash, _ => false)] = slot }
  }

  larger
}

pub inline fn ItemNumbers.prefetch(self, hash: u64) {
  @slots.prefetch(home_slot(@slots.size, hash))
}

// Returns the item's number, which is the next one if it's new. Equal items need equal hashes.
pub fn ItemNumbers.number_of(edit self, item: [u8], hash: u64) -> Int {
  // A number stands for this very item, and goes on doing so, whatever the hashes are.
  claim 0 <= result < @items.size and @items[result] == item
  claim @items.size >= old @items.size
  claim every number in 0..old @items.size { @items[number] == (old @items)[number] }
  claim @hashes[result] == hash and (@hashes == old @hashes or result == old @items.size)
  claim @items.size <= old @items.size + 1 and (old @hashes).is_prefix_of(@hashes)
  from item

  at = probe(@slots, hash, number => @items[number] == item)
  if @slots[at].number != unused { return @slots[at].number }

  @slots[at] = Slot { hash, number: @items.size }
  @items.push(item)
  @hashes = proof_only(@hashes + [hash])
  if @items.size * 2 > @slots.size { @slots = doubled(@slots) }
  @items.size - 1
}

test "items keep their numbers as the table grows, even if their hashes collide" {
  hash_count = each(1, 7, 1000)
  texts = List.filled_by(200, n => "item {n}")
  var numbers = ItemNumbers()
  for _ in 0..2 {
    for n, text in texts {
      expect numbers.number_of(text, u64(n / 2 % hash_count * 0x9e37_79b9)) == n
    }
  }

  numbers.clear()
  expect numbers.number_of(texts[1], 0) == 0
}
