// An inverted index of the messages in one conversation that stay on the reading list. Rows are
// offered from the bottom up, so those below a row are always the ones that were added last.
// Paragraphs and attachments are known here only by their numbers.

part proofs/listed

// A listed message. Its items are `held[start..end]`, in ascending order.
data Entry { row: Int, start: Int, end: Int }

// An entry that holds some item. This has enough to rule most out, so that a search reads memory in
// order.
data Holding { entry: u32, row: u32, signature: u64 }

// The entries that hold one item, last row first. Most items have one, which needs no allocation.
type Holders = nobody | one([Holding; 1]) | several(List<Holding>)

inline fn Holders.holdings(self) -> [Holding] {
  match self {
    :nobody => []
    :one(only) => only[..]
    :several(all) => all[..]
  }
}

inline fn Holders.top_row(self) -> Int {
  if @holdings().last() is some(top) { Int(top.row) } else { Int.max_value() }
}

inline fn Holders.push(edit self, holding: Holding) {
  claim @holdings() == (old self).holdings() + [holding]

  match edit self {
    :nobody => self = :one([holding])
    :one(only) => self = :several([only[0], holding])
    :several(all) => all.push(holding)
  }
}

fn Holders.sign(edit self, signatures: [u64]) {
  claim are_signed(@holdings(), (old self).holdings(), signatures)

  match edit self {
    :nobody => {}
    :one(only) => only[0].signature = signatures[only[0].entry]
    :several(all) => for edit holding in all { holding.signature = signatures[holding.entry] }
  }
}

// What an entry stands for.
pub spec data Listing { row: Int, items: List<Int> }

pub spec fn is_subset(wanted: [Int], held: [Int]) -> Bool {
  every item in wanted { held.has(item) }
}

// Whether `cover` is the first row before `end` that has all these items, or none has.
pub spec fn is_first_cover(listings: [Listing], end: Int, items: [Int], cover: Int?) -> Bool {
  if cover is some(row) {
    row < end and has_cover_at(listings, row, items) and has_no_cover(listings, 0, row, items)
  } else {
    has_no_cover(listings, 0, end, items)
  }
}

spec fn has_cover_at(listings: [Listing], row: Int, items: [Int]) -> Bool {
  any listing in listings { listing.row == row and is_subset(items, listing.items) }
}

spec fn has_no_cover(listings: [Listing], start: Int, end: Int, items: [Int]) -> Bool {
  every listing in listings {
    if start <= listing.row < end { not is_subset(items, listing.items) }
  }
}

// Whether `after` is `before` and one more row.
pub spec fn is_added(before: [Listing], after: [Listing], row: Int, items: [Int]) -> Bool {
  after.size == before.size + 1
    and (every at, listing in before { after[at] == listing })
    and after[before.size].row == row
    and is_subset(items, after[before.size].items)
    and is_subset(after[before.size].items, items)
}

// A remembered search: the first entry at or after `row` that has all of some set of items is at
// `found_row`. A set such as "Thanks" and a name can come up again and again, and each search for
// it only has to try the entries that were added since the last.
data Search { row: Int, found_row: Int }

// The latest entries that are all of one size. An email's copies come in order of size, so there
// can be very many, and none covers a set of that size unless it's the very same set. So once each
// peer's own set is a remembered search, a search for a set that large can pass over them all.
data Peers {
  first: Size = 0,           // the entry that they start at
  remembered_end: Size = 0,  // those before this entry have remembered searches
}

// An item's mark is the bit, if any, that it sets in a signature. A search only compares a set with
// the entries whose signatures have all of its bits.
//
// A comparison that then fails is wasted, since better marks might have avoided it. `waste` is what
// those have cost so far, where each costs the size of its set.
data Marks {
  by_item: List<u64> = [],  // for each item that was known when they were last chosen
  waste: Int = 0,
  waste_when_chosen: Int = 0,
}

// Whether the waste would pay for choosing the marks again, which visits all `held_count` items. It
// has to double each time, since in some conversations no marks would help.
inline fn Marks.are_due(self, held_count: Size) -> Bool {
  @waste > 2 * @waste_when_chosen + held_count
}

pub type Listed {
  // The index itself.
  entries: List<Entry> = [],
  held: List<Int> = [],
  holders: List<Holders> = [],  // for each item

  // Three ways for a search to try fewer entries. None of them changes what it finds.
  searches: Map<List<Int>, Search> = Map(),
  peers: Peers = Peers {},
  marks: Marks = Marks {},

  // What the claims are about.
  pub readonly listings: ProofOnly<List<Listing>> = proof_only([]),       // for each entry
  pub readonly latest_row: ProofOnly<Int> = proof_only(Int.max_value()),  // the last one offered
}
  claim are_listings(@entries, @held, @listings)
  claim every at, listing in @listings {
    0 <= listing.row
      and @latest_row <= listing.row
      and every earlier in 0..at { @listings[earlier].row > listing.row }
  }
  claim every listing in @listings {
    every item in listing.items { 0 <= item < @holders.size }
  }
  claim every item, holders in @holders {
    are_holders(holders, item, @listings, @marks.by_item, @listings.size)
  }
  // A remembered search is never stale.
  claim every items, search in @searches {
    @latest_row <= search.row <= search.found_row
      and has_cover_at(@listings, search.found_row, items)
      and has_no_cover(@listings, search.row, search.found_row, items)
  }
  claim @peers.first <= @peers.remembered_end <= @listings.size
  claim every at in @peers.first..@listings.size {
    @listings[at].items.size == @listings[@peers.first].items.size
  }
  claim every at in @peers.first..@peers.remembered_end {
    @searches.get(@listings[at].items) is some(search) and search.row <= @listings[at].row
  }

pub fn Listed.new() -> Listed {
  claim result.listings.size == 0 and result.latest_row == Int.max_value()

  Listed {}
}

pub fn Listed.clear(edit self) {
  claim @listings.size == 0 and @latest_row == Int.max_value()

  @listings = proof_only([])
  @latest_row = proof_only(Int.max_value())
  @entries.clear()
  @held.clear()
  @holders.clear()
  if not @searches.is_empty() { @searches = Map() }
  @peers = Peers {}
  @marks = Marks {}
}

// Joins the items' marks. An entry that lacks one of a set's bits can't hold that set. An item
// that's newer than the marks gets a bit by its number.
fn signature_of(items: [Int], marks: [u64]) -> u64 {
  claim is_signature(result, items, marks)

  var signature: u64 = 0
  for item in items { signature |= marks.get(item) else (u64(1) << (item & 63)) }

  signature
}

// Any marks give the same covers, but there are only 64 bits, and a long footer that had one for
// each paragraph would fill every signature. So this spends them only where they tell entries
// apart.
fn choose_marks(all: [Holders], entry_count: Size) -> List<u64> {
  var groups = Map<(Size, u64), Int>()
  all.map(holders => {
    holdings = holders.holdings()

    // A mark only rules out the entries that lack its item, so here it would spare less than one
    // comparison in eight. The exact share is a matter of judgment. It has to be short of all,
    // since some messages lack a footer, and well over half, where a mark is still very useful.
    if 8 * holdings.size > 7 * entry_count { return 0 }

    // Items with the same holders rule out the same entries, so they can share a bit. The count and
    // the sum of their entries' numbers stand in for the whole list, as a cheap hash of it. If
    // other items have the same by chance, that only costs some comparisons.
    key = (holdings.size, holdings.sum(holding => u64(holding.entry)))
    u64(1) << (groups.get_or_insert(key, groups.size) & 63)
  })
}

fn holds_all(held: [Int], wanted: [Int]) -> Bool {
  claim if result {
    every item in wanted { held.has(item) }
  }

  claim if held.is_sorted() and every item in wanted { held.has(item) } { result }

  // Common items were seen first and have low numbers, so a high one is the likeliest to be absent.
  for item in reverse wanted {
    at = held.partition_point(other => other < item)
    if at == held.size or held[at] != item { return false }
  }

  true
}

fn Listed.items_of(self, entry: Int) -> [Int] { @held[@entries[entry].start..@entries[entry].end] }

// Chooses the marks again if they're due, and gives every entry its new signature.
fn Listed.renew_marks(edit self) {
  claim @listings == old @listings and @latest_row == old @latest_row

  if not @marks.are_due(@held.size) { return }
  marks = choose_marks(@holders, @entries.size)
  signatures = List.filled_by(@entries.size, entry => signature_of(@items_of(entry), marks))
  prove every entry, signature in signatures {
    is_signature(signature, @listings[entry].items, marks)
  }

  for item in 0..@holders.size {
    invariant every other, holders in @holders {
      are_holders(
        holders,
        other,
        @listings,
        if other < item { marks } else { @marks.by_item },
        @listings.size,
      )
    }

    spec before = @holders[item]
    @holders[item].sign(signatures)
    proof signed_are_holders(
      before,
      @holders[item],
      item,
      @listings,
      @marks.by_item,
      marks,
      signatures,
    )
  }

  @marks.by_item = marks
  @marks.waste_when_chosen = @marks.waste
}

// Remembering a peer takes about as long as trying this many holders.
const holders_per_peer = 64

// Notes that a search for a peer's items would find that peer. Most conversations have no use for
// that, so this spends no longer than a search of `holder_count` holders could.
fn Listed.remember_peers(edit self, holder_count: Size) {
  claim @listings == old @listings and @latest_row == old @latest_row

  end = min(@peers.remembered_end + holder_count / holders_per_peer, @entries.size)
  while @peers.remembered_end < end {
    row = @entries[@peers.remembered_end].row
    @searches[copy @items_of(@peers.remembered_end)] = Search { row, found_row: row }
    @peers.remembered_end += 1
  }
}

// Tries each holder of the rarest item, down to where the last search for these items began. It
// adds the cost of the comparisons that fail to `waste`.
fn Listed.search(self, end: Int, items: [Int], rarest: Int, edit waste: Int) -> Int? {
  proved require items.has(rarest) and is_ascending(items)
  claim is_first_cover(@listings, end, items, result)

  earlier = @searches.get(items) else Search { row: end, found_row: end }

  signature = signature_of(items, @marks.by_item)
  holdings = @holders[rarest].holdings()

  // A peer that's no larger than the set would have to equal it, and so be in `earlier`.
  skips_peers =
    @peers.remembered_end == @entries.size and @items_of(@peers.first).size <= items.size
  untried = if skips_peers { @peers.first } else { @entries.size }
  prove every peer in untried..@listings.size {
    @listings[peer].row >= min(earlier.row, end) or not is_subset(items, @listings[peer].items)
  } by {
    if is_subset(items, @listings[peer].items) {
      full_subset_is_equal(items, @listings[peer].items)
    }
  }

  count = holdings.partition_point(one => one.entry < untried)
  prove every at, holding in holdings { (at < count) == (holding.entry < untried) }
  for at, holding in reverse holdings[..count] {
    invariant every tried in at..count {
      not is_subset(items, @listings[holdings[tried].entry].items)
    }

    if holding.row >= min(earlier.row, end) { break }
    if (signature & ~holding.signature) != 0 { continue }
    if holds_all(@items_of(holding.entry), items) { return Int(holding.row) }
    waste += items.size
  }

  if earlier.found_row < end { earlier.found_row } else { none }
}

type Shortcut = settled(Int?) | needs_search

// Usually some item isn't below this row at all, or one reply is the nearest to have each item.
inline fn Listed.try_shortcut(self, end: Int, items: [Int]) -> Shortcut {
  claim if result is :settled(cover) { is_first_cover(@listings, end, items, cover) }

  top = @entries.last() else return :settled(none)
  if top.row >= end { return :settled(none) }
  if items.is_empty() { return :settled(top.row) }

  var nearest = end, farthest = top.row
  for at, item in items {
    invariant every seen in items[..at] {
      0 <= seen < @holders.size and nearest <= @holders[seen].top_row() <= farthest
    }

    // Unless `farthest` is still the top row, some item has no holder before it.
    invariant farthest == top.row
      or any seen in items[..at] { @holders[seen].top_row() == farthest }

    nearest = min(nearest, @holders[item].top_row())
    farthest = max(farthest, @holders[item].top_row())
  }

  // A cover has every item, so it can't come before any item's nearest holder.
  prove has_no_cover(@listings, 0, farthest, items)
  if farthest >= end { return :settled(none) }
  if nearest == farthest { :settled(nearest) } else { :needs_search }
}

inline fn Listed.make_room(edit self, items: [Int]) {
  claim @listings == old @listings and @latest_row == old @latest_row

  if items.max() is some(highest) { @holders.grow_to(highest + 1, :nobody) }
}

// Lists a row that's known to have no cover.
pub fn Listed.add(edit self, row: Int, edit items: List<Int>) {
  proved require 0 <= row < @latest_row
  claim is_added(old @listings, @listings, row, old items) and @latest_row == row
  claim is_subset(items, old items) and is_subset(old items, items)

  @make_room(items)
  items.sort()
  items.dedup()
  spec listings = @listings + [Listing { row, items }]
  holding = Holding {
    entry: u32(@entries.size),
    row: u32(row),
    signature: signature_of(items, @marks.by_item),
  }

  for at, item in items {
    invariant every done in items[..at] { 0 <= done < @holders.size }
    invariant every other, holders in @holders {
      are_holders(
        holders,
        other,
        listings,
        @marks.by_item,
        if items[..at].has(other) { listings.size } else { listings.size - 1 },
      )
    }

    prove not items[..at].has(item)
    @holders[item].push(holding)
  }

  if @entries.last() is some(top) and top.end - top.start != items.size {
    @peers = Peers { first: @entries.size, remembered_end: @entries.size }
  }

  start = @held.size
  @entries.push(Entry { row, start, end: start + items.size })
  @held.extend(items)
  @listings = proof_only(listings)
  @latest_row = proof_only(row)
}

// Returns the first listed row before `end` that has all of `row`'s items. If there's none, `row`
// is listed. This may reorder `items`.
pub fn Listed.cover_or_add(edit self, row: Int, end: Int, edit items: List<Int>) -> Int? {
  proved require 0 <= row < @latest_row
  claim is_first_cover(old @listings, end, old items, result) and @latest_row >= row
  claim if result is none {
    is_added(old @listings, @listings, row, old items)
  } else {
    @listings == old @listings
  }

  @make_room(items)
  if @try_shortcut(end, items) is :settled(cover) {
    if cover is none { @add(row, edit items) }
    return cover
  }

  items.sort()
  items.dedup()
  prove every listing in @listings {
    is_subset(items, listing.items) == is_subset(old items, listing.items)
  }

  rarest =
    items.min_by(item => @holders[item].holdings().size) else panic("an empty set needs no search")
  @remember_peers(@holders[rarest].holdings().size)
  @renew_marks()
  var waste = 0
  cover = @search(end, items, rarest, edit waste)
  @marks.waste += waste
  if cover is none { @add(row, edit items) }

  prove has_cover_at(@listings, cover else row, items)
  prove has_no_cover(@listings, row, cover else row, items)
  @searches[copy items] = Search { row, found_row: cover else row }
  @latest_row = proof_only(row)
  cover
}
