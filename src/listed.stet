// An inverted index of the messages in one conversation that stay on the reading list. Rows are
// offered from the bottom up, so those below a row are always the ones that were added last.
// Paragraphs and attachments are known here only by their numbers.

const nothing = -1

// A listed message. Its items are `held[start..end]`, in ascending order.
data Entry { row: Int, start: Int, end: Int, signature: u64 }

// A link in the list of entries that hold one item, which goes down the rows.
data Holding { entry: Int, next: Int }

data Holders { count: Int = 0, top_row: Int = Int.max_value(), first_holding: Int = nothing }

// The first entry at or after `row` that has all of some set of items is at `found_row`.
data Search { row: Int, found_row: Int }

pub type Listed {
  entries: List<Entry> = [],
  held: List<Int> = [],
  holdings: List<Holding> = [],
  holders: List<Holders> = [],  // for each item
  searches: Map<List<Int>, Search> = Map(),
}

pub fn Listed.new() -> Listed { Listed {} }

pub fn Listed.clear(edit self) {
  @entries.clear()
  @held.clear()
  @holdings.clear()
  @holders.clear()
  if not @searches.is_empty() { @searches = Map() }
}

// Sets a bit for each item. An entry that lacks one of a set's bits can't hold that set.
fn signature_of(items: [Int]) -> u64 {
  var signature: u64 = 0
  for item in items { signature |= u64(1) << (item & 63) }
  signature
}

fn holds_all(held: [Int], wanted: [Int]) -> Bool {
  claim if result {
    every item in wanted { held.has(item) }
  }

  claim if held.is_sorted() and every item in wanted { held.has(item) } { result }

  wanted.all(item => {
    at = held.partition_point(other => other < item)
    at < held.size and held[at] == item
  })
}

// Tries each holder of the rarest item. A set such as "Thanks" and a signature can come up again
// and again, so each search is remembered, and the next one for that set stops where it began.
fn Listed.search(edit self, row: Int, end: Int, items: [Int]) -> Int? {
  earlier = @searches.get(items) else Search { row: end, found_row: end }
  rarest = items.min_by(item => @holders[item].count) else panic("an empty set needs no search")

  signature = signature_of(items)
  var found_row = earlier.found_row, at = @holders[rarest].first_holding
  while at != nothing {
    entry = @entries[@holdings[at].entry]
    if entry.row >= min(earlier.row, end) { break }
    if (signature & ~entry.signature) == 0 and holds_all(@held[entry.start..entry.end], items) {
      found_row = entry.row
      break
    }

    at = @holdings[at].next
  }

  // If none is found, this row is about to be listed.
  @searches[copy items] = Search { row, found_row: if found_row < end { found_row } else { row } }
  if found_row < end { found_row } else { none }
}

// Returns the first listed row before `end` that has all these items.
fn Listed.find_cover(edit self, row: Int, end: Int, edit items: List<Int>) -> Int? {
  top = try @entries.last()
  if top.row >= end { return none }
  if items.is_empty() { return top.row }

  // Usually some item isn't below this row at all, or one reply is the nearest to have each item.
  var nearest = end, farthest = row
  for item in items {
    nearest = min(nearest, @holders[item].top_row)
    farthest = max(farthest, @holders[item].top_row)
  }

  if farthest >= end { return none }
  if nearest == farthest { return nearest }

  items.sort()
  items.dedup()
  @search(row, end, items)
}

inline fn Listed.make_room(edit self, items: [Int]) {
  if items.max() is some(highest) { @holders.grow_to(highest + 1, Holders {}) }
}

// Lists a row that's known to have no cover.
pub fn Listed.add(edit self, row: Int, edit items: List<Int>) {
  @make_room(items)
  items.sort()
  items.dedup()
  for item in items {
    @holdings.push(Holding { entry: @entries.size, next: @holders[item].first_holding })
    count = @holders[item].count + 1
    @holders[item] = Holders { count, top_row: row, first_holding: @holdings.size - 1 }
  }

  start = @held.size
  @entries.push(Entry { row, start, end: start + items.size, signature: signature_of(items) })
  @held.extend(items)
}

// Returns the first listed row before `end` that has all of `row`'s items. If there's none, `row`
// is listed. Each call needs a smaller `row` than the last, and may reorder `items`.
pub fn Listed.cover_or_add(edit self, row: Int, end: Int, edit items: List<Int>) -> Int? {
  @make_room(items)
  cover = @find_cover(row, end, edit items)
  if cover is none { @add(row, edit items) }
  cover
}
