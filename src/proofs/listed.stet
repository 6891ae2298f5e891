// What the index's lists mean.
part of listed

spec fn is_signature(signature: u64, items: [Int]) -> Bool {
  every bit in 0..64 {
    has_bit(signature, bit) == any item in items { (item & 63) == bit }
  }
}

spec fn are_listings(entries: [Entry], held: [Int], listings: [Listing]) -> Bool {
  entries.size == listings.size and every at, entry in entries {
    entry.row == listings[at].row
      and 0 <= entry.start <= entry.end <= held.size
      and held[entry.start..entry.end] == listings[at].items
      and listings[at].items.is_sorted()
      and is_signature(entry.signature, listings[at].items)
  }
}

// Whether a link leads to the last of the first `count` entries that holds `item`, if any does.
spec fn is_next_holding(
  link: Int,
  item: Int,
  holdings: [Holding],
  holding_items: [Int],
  listings: [Listing],
  count: Int,
) -> Bool {
  if not (nothing <= link < holdings.size == holding_items.size and count <= listings.size) {
    return false
  }

  entry = if link == nothing { -1 } else { holdings[link].entry }
  (link == nothing
      or (holding_items[link] == item and 0 <= entry < count and listings[entry].items.has(item)))
    and every skipped in entry + 1..count { not listings[skipped].items.has(item) }
}

spec fn are_linked(holdings: [Holding], holding_items: [Int], listings: [Listing]) -> Bool {
  holdings.size == holding_items.size and every at, holding in holdings {
    is_next_holding(
      holding.next,
      holding_items[at],
      holdings,
      holding_items,
      listings,
      holding.entry,
    )
  }
}

spec fn are_holders(
  holders: Holders,
  item: Int,
  holdings: [Holding],
  holding_items: [Int],
  listings: [Listing],
  count: Int,
) -> Bool {
  is_next_holding(holders.first_holding, item, holdings, holding_items, listings, count)
    and holders.top_row
      == if holders.first_holding == nothing {
        Int.max_value()
      } else {
        listings[holdings[holders.first_holding].entry].row
      }
}
