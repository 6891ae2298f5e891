// What the index's lists mean.
part of listed

spec fn mark_of(item: Int, marks: [u64]) -> u64 { marks.get(item) else (u64(1) << (item & 63)) }

spec fn is_signature(signature: u64, items: [Int], marks: [u64]) -> Bool {
  every bit in 0..64 {
    has_bit(signature, bit) == any item in items { has_bit(mark_of(item, marks), bit) }
  }
}

spec fn is_ascending(items: [Int]) -> Bool { items.strictly_sorted((a, b) => a < b) }

proof fn full_subset_is_equal(wanted: [Int], held: [Int]) {
  require is_ascending(wanted),
    is_ascending(held),
    is_subset(wanted, held),
    held.size <= wanted.size
  claim wanted == held

  pigeonhole(wanted, item => item, held)
  same_members_sorted(wanted, held, (a, b) => a < b)
}

spec fn are_listings(entries: [Entry], held: [Int], listings: [Listing]) -> Bool {
  entries.size == listings.size and every at, entry in entries {
    entry.row == listings[at].row
      and 0 <= entry.start <= entry.end <= held.size
      and held[entry.start..entry.end] == listings[at].items
      and is_ascending(listings[at].items)
  }
}

// Whether these are just those of the first `count` entries that hold `item`, in order.
spec fn are_holders(
  holders: Holders,
  item: Int,
  listings: [Listing],
  marks: [u64],
  count: Int,
) -> Bool {
  holdings = holders.holdings()
  count <= listings.size
    and (every at, holding in holdings {
      holding.entry < count
        and holding.row == listings[holding.entry].row
        and listings[holding.entry].items.has(item)
        and is_signature(holding.signature, listings[holding.entry].items, marks)
        and every earlier in 0..at { holdings[earlier].entry < holding.entry }
    })
    and (every entry in 0..count {
      if listings[entry].items.has(item) {
        any holding in holdings { holding.entry == entry }
      }
    })
}

// Whether `after` is `before`, with each entry's new signature.
spec fn are_signed(after: [Holding], before: [Holding], signatures: [u64]) -> Bool {
  after.size == before.size and every at, holding in before {
    after[at].entry == holding.entry
      and after[at].row == holding.row
      and signatures.get(holding.entry) == after[at].signature
  }
}

proof fn signed_are_holders(
  before: Holders,
  after: Holders,
  item: Int,
  listings: [Listing],
  old_marks: [u64],
  marks: [u64],
  signatures: [u64],
) {
  require are_holders(before, item, listings, old_marks, listings.size)
  require are_signed(after.holdings(), before.holdings(), signatures),
    signatures.size == listings.size
  require every entry, signature in signatures {
    is_signature(signature, listings[entry].items, marks)
  }

  claim are_holders(after, item, listings, marks, listings.size)
}
