// Numbers the distinct paragraphs and attachments of a conversation, from 0. A hash only says where
// to look: two items get the same number just when all their bytes are equal.

const initial_slots = 64
const unused = -1

data Slot { hash: u64 = 0, number: Int = unused }

// The slots are probed in order, and at least half of them are unused.
pub type ItemNumbers { items: List<[u8]>, slots: List<Slot> }

pub fn ItemNumbers.new() -> ItemNumbers {
  ItemNumbers { items: [], slots: List.filled(initial_slots, Slot {}) }
}

// This takes the same time however many items there were, and keeps their memory.
pub fn ItemNumbers.clear(edit self) {
  @items.clear()
  @slots.truncate(initial_slots)
  @slots.fill(Slot {})
}

inline fn home_slot(slots: [Slot], hash: u64) -> Int { Int(hash >> 8) & (slots.size - 1) }

// Returns the slot that has this hash and a number that's wanted, or else the first unused one.
inline fn probe(slots: [Slot], hash: u64, is_wanted: fn(Int) -> Bool) -> Int {
  var at = home_slot(slots, hash)
  while slots[at].number != unused {
    if slots[at].hash == hash and is_wanted(slots[at].number) { break }
    at = (at + 1) & (slots.size - 1)
  }

  at
}

fn doubled(slots: [Slot]) -> List<Slot> {
  var larger = List.filled(slots.size * 2, Slot {})
  for slot in slots {
    if slot.number != unused { larger[probe(larger, slot.hash, _ => false)] = slot }
  }

  larger
}

pub inline fn ItemNumbers.prefetch(self, hash: u64) { @slots.prefetch(home_slot(@slots, hash)) }

// Returns the item's number, which is the next one if it's new. Equal items need equal hashes.
pub fn ItemNumbers.number_of(edit self, item: [u8], hash: u64) -> Int {
  // A number stands for this very item, and goes on doing so, whatever the hashes are.
  claim 0 <= result < @items.size and @items[result] == item
  claim @items.size >= old @items.size
  claim every number in 0..old @items.size { @items[number] == (old @items)[number] }
  from item

  at = probe(@slots, hash, number => @items[number] == item)
  if @slots[at].number != unused { return @slots[at].number }

  @slots[at] = Slot { hash, number: @items.size }
  @items.push(item)
  if @items.size * 2 > @slots.size { @slots = doubled(@slots) }
  @items.size - 1
}

test "items keep their numbers as the table grows, even if their hashes collide" {
  hash_count = each(1, 7, 1000)
  texts = List.filled_by(200, n => "item {n}")
  var numbers = ItemNumbers()
  for _ in 0..2 {
    for n, text in texts {
      expect numbers.number_of(text, u64(n / 2 % hash_count * 0x9e37_79b9)) == n
    }
  }

  numbers.clear()
  expect numbers.number_of(texts[1], 0) == 0
}
