// Decides which messages leave the reading list. Each conversation is judged from its last row up,
// so a reply's verdict is known before its parent's. A message is only ever compared with listed
// ones, so what covers it can't leave the list later.
import ./bodies { Body, has_all }
import ./buffer { Buffer }
import ./collection { Collection, Record, id_in, items_in }
import ./copies { Copies, name_of }
import ./item_numbers { ItemNumbers }
import ./layout { Row, are_nested }
import ./listed { Listed, is_subset }
import ./tuning { Tuning, lookahead }

part proofs/cover

data Reply { row: Int, body: Body }

// The listed messages of one conversation, last row first. Most covers are found by trying the
// nearest few. The index is for the rest, and has only the replies that it has been needed for.
type Replies {
  all: List<Reply> = [],
  indexed_count: Size = 0,
  index: Listed = Listed(),
  numbers: ItemNumbers = ItemNumbers(),
  hashed: List<([u8], u64)> = [],
  items: List<Int> = [],
  tuning: Tuning,
}
  claim every at, reply in @all {
    reply.row >= 0 and every earlier in 0..at { @all[earlier].row > reply.row }
  }
  claim @indexed_count == @index.listings.size <= @all.size
  claim every at, listing in @index.listings {
    at < @all.size
      and listing.row == @all[at].row
      and are_numbers_of(listing.items, @numbers.items, @all[at].body)
  }
  claim every at in @indexed_count..@all.size { @all[at].row < @index.latest_row }
  claim every number, item in @numbers.items { @numbers.hashes[number] == @tuning.hash(item) }

// Whether every row that has been offered comes after this one.
spec fn Replies.are_after(self, row: Int) -> Bool {
  0 <= row < @index.latest_row and every reply in @all { reply.row > row }
}

// Whether `cover` is the first row before `end` that covers `body`, or none does.
spec fn is_first_reply(replies: [Reply], end: Int, body: Body, cover: Int?) -> Bool {
  (every reply in replies {
    if reply.row < (cover else end) { not reply.body.covers(body) }
  })
    and if cover is some(row) {
      row < end and any reply in replies { reply.row == row and reply.body.covers(body) }
    }
}

inline fn Replies.clear(edit self) {
  claim @all.size == 0 and @index.latest_row >= old @index.latest_row

  @all.clear()
  if @indexed_count == 0 { return }
  @indexed_count = 0
  @index.clear()
  @numbers.clear()
}

inline fn Replies.number_items(edit self, body: Body) {
  claim are_numbers_of(@items, @numbers.items, body)
  from body

  @hashed.clear()
  for item in body.items() {
    invariant @hashed.map(((text, _)) => text) + _rest.remaining() == body.item_list()
    invariant every (text, hash) in @hashed { hash == @tuning.hash(text) }

    hash = @tuning.hash(item)
    @numbers.prefetch(hash)
    @hashed.push((item, hash))
  }

  @items.clear()
  for at, (item, hash) in @hashed {
    invariant @items.size == at and (old @numbers.items).is_prefix_of(@numbers.items)
    invariant every i, number in @items {
      0 <= number < @numbers.items.size and @numbers.items[number] == body.item_list()[i]
    }

    @items.push(@numbers.number_of(item, hash))
  }
}

// Does what `cover_or_add` does, by the index.
simd fn Replies.look_up(edit self, row: Int, end: Int, body: Body) -> Int? {
  proved require @are_after(row)
  claim is_first_reply(old @all, end, body, result) and @index.latest_row >= row
  claim @all == if result is none { old @all + [Reply { row, body }] } else { old @all }
  from body

  while @indexed_count < @all.size {
    reply = @all[@indexed_count]
    @number_items(reply.body)
    @index.add(reply.row, edit @items)
    @indexed_count += 1
  }

  @number_items(body)
  prove every at, listing in @index.listings {
    is_subset(@items, listing.items) == @all[at].body.covers(body)
  } by {
    numbers_compare_as_items(@numbers.items, listing.items, @all[at].body, @items, body)
  }

  cover = @index.cover_or_add(row, end, edit @items)
  if cover is none {
    @all.push(Reply { row, body })
    @indexed_count += 1
  }

  cover
}

// Returns the first listed row before `end` that has all of `row`'s items. If there's none, `row`
// is listed.
inline fn Replies.cover_or_add(edit self, row: Int, end: Int, body: Body) -> Int? {
  proved require @are_after(row)
  claim is_first_reply(old @all, end, body, result) and @index.latest_row >= row
  claim @all == if result is none { old @all + [Reply { row, body }] } else { old @all }
  from body

  var effort = Int(@tuning.effort_per_byte) * (body.size + 1024), next = @all.size - 1
  while next >= 0 and @all[next].row < end {
    // No nearer reply covers it, so the first that does is the answer.
    invariant next < @all.size
      and every tried in max(next + 1, 0)..@all.size { not @all[tried].body.covers(body) }

    if has_all(@all[next].body, body, edit effort) { return @all[next].row }

    // Once there's an index, it's the quicker way to rule out all but the nearest few.
    if effort < 0 or (@indexed_count > 0 and @all.size - next > 2) {
      return @look_up(row, end, body)
    }

    next -= 1
  }

  @all.push(Reply { row, body })
  none
}

// A comparison reads up to this far past a record's end.
const overshoot = 62

// Asks for four cache lines of a record, with no branch on its size.
inline fn prefetch_lines(record: Record, first: Int) {
  for line in first..first + 4 {
    record.bytes.prefetch(min(64 * line, record.size + overshoot))
  }
}

// A core stalls if it waits for too many lines at once, so they're asked for in two goes, before
// and after record `k` is judged. A record's first line also has to have its page looked up, and
// those lookups overlap if they come together.
inline fn prefetch_early(records: [Record], k: Int) {
  if k % 8 == 0 {
    for later in records[min(k + 16, records.size)..].first_items(8) { later.bytes.prefetch(0) }
  }

  if records.get(k + 8) is some(later) { prefetch_lines(later, 1) }
  if records.get(k + 4) is some(later) and later.size + overshoot > 8 * 64 {
    prefetch_lines(later, 9)
    if later.size + overshoot > 12 * 64 {
      prefetch_lines(later, 13)
      prefetch_lines(later, 17)
    }
  }
}

inline fn prefetch_late(records: [Record], k: Int) {
  if records.get(k + 7) is some(later) { prefetch_lines(later, 5) }
}

// The row that covers each row, or its own if none does, and its name, which is copied while
// its record is at hand.
pub type Judged {
  pub readonly covers: List<u32>,
  pub readonly message_count: Size,
  pub readonly longest_name: Size = 0,
  names: Buffer,         // last row first
  name_ends: List<Int>,  // for each row, and then a 0
}

pub inline fn Judged.is_missing(self, row: Row) -> Bool { row.node >= @message_count }

pub fn Judged.name_bytes(self) -> Size { @names.size }

pub spec fn Judged.name_of(self, row: Int) -> List<u8>? {
  @names.text().slice(try @name_ends.get(row + 1), try @name_ends.get(row))
}

pub inline fn Judged.add_name(self, row: Int, edit out: Buffer) {
  claim if @name_of(row) is some(name) { out.fits() and out.text() == (old out).text() + name }

  start = @name_ends[row + 1]
  out.add_start(@names.bytes[start..], @name_ends[row] - start, 64)
}

// Whether a row is on the reading list.
pub spec fn is_listed(rows: [Row], collection: Collection, covers: [u32], at: Int) -> Bool {
  0 <= at < rows.size == covers.size
    and rows[at].node < collection.message_count
    and covers[at] == at
}

// The rows before `end` that are on the reading list.
pub spec fn listed_rows(rows: [Row], judged: Judged, end: Int) -> List<Int> {
  range_list(0, min(end, rows.size)).filter(
    at => (judged.covers.get(at) is some(cover) and cover == at) and not judged.is_missing(rows[at])
  )
}

// Whether row `below` is a message in the branch of row `at`, with all of that one's items.
pub spec fn is_full_reply(rows: [Row], collection: Collection, at: Int, below: Int) -> Bool {
  0 <= at < below < rows.size
    and below < at + rows[at].size
    and rows[below].node < collection.message_count
    and collection.covers(rows[below].node, rows[at].node)
}

// Rule 1: a row leaves the list only for a listed reply below it that has all its items.
pub spec fn misses_no_text(rows: [Row], collection: Collection, covers: [u32]) -> Bool {
  covers.size == rows.size and every at, cover in covers {
    cover == at
      or (rows[at].node < collection.message_count
        and is_listed(rows, collection, covers, cover)
        and is_full_reply(rows, collection, at, cover))
  }
}

// Rule 2: a message stays on the list only if no reply below it, listed or not, has all its items.
pub spec fn rereads_nothing(rows: [Row], collection: Collection, covers: [u32]) -> Bool {
  every at in 0..rows.size {
    if is_listed(rows, collection, covers, at) {
      every below in at + 1..rows.size { not is_full_reply(rows, collection, at, below) }
    }
  }
}

// A row's cover is the first one that could be.
pub spec fn are_first_covers(rows: [Row], collection: Collection, covers: [u32]) -> Bool {
  every at, cover in covers {
    every below in at + 1..cover {
      not (is_listed(rows, collection, covers, below)
        and is_full_reply(rows, collection, at, below))
    }
  }
}

// Judges the rows of some whole conversations.
pub simd fn judge(rows: [Row], collection: Collection, copies: Copies?, tuning: Tuning) -> Judged {
  claim misses_no_text(rows, collection, result.covers)
  claim if are_nested(rows) {
    rereads_nothing(rows, collection, result.covers)
      and are_first_covers(rows, collection, result.covers)
  }

  claim result.message_count == collection.message_count
  claim every at, row in rows { result.name_of(at) == name_of(collection, copies, row.node) }

  var records = List<Record>()
  records.reserve(rows.size)
  for at, row in reverse rows {
    invariant records.size == rows.size - at
    invariant every k, record in records {
      node = rows[rows.size - 1 - k].node
      id_in(record.text()) == collection.id_of(node)
        and items_in(record.text()) == collection.items_of(node)
    }

    if rows.get(at - 2 * lookahead) is some(above) { collection.prefetch_bounds(above.node) }
    records.push(collection.record(row.node))
  }

  var replies = Replies { tuning }
  var judged = Judged {
    covers: List.filled(rows.size, 0),
    message_count: collection.message_count,
    names: Buffer(32 * rows.size),
    name_ends: List.filled(rows.size + 1, 0),
  }

  spec var end = rows.size  // where the conversation that's being judged ends
  for k, record in records {
    invariant replies.index.latest_row >= rows.size - k
    invariant rows.size - k <= end <= rows.size and (end == rows.size or rows[end].is_root())
    invariant are_replies(replies.all, rows, collection, judged.covers, rows.size - k, end)
    invariant every done in rows.size - k..rows.size {
      is_judged(rows, collection, judged.covers, done)
    }

    invariant judged.name_ends.size == rows.size + 1
      and judged.names.fits()
      and judged.name_ends[rows.size - k] == judged.names.size
    invariant every done in rows.size - k..rows.size {
      judged.name_of(done) == name_of(collection, copies, rows[done].node)
    }

    prefetch_early(records, k)
    at = rows.size - 1 - k
    body = record.body()
    id_size = record.size - body.size
    judged.names.make_room(id_size)
    judged.names.add_start(record.bytes, id_size, 64)
    if copies is some(known) { judged.names.add(known.name_ending(rows[at].node)) }
    judged.name_ends[at] = judged.names.size
    judged.longest_name = max(judged.longest_name, judged.names.size - judged.name_ends[at + 1])

    prove every reply in replies.all {
      reply.body.covers(body) == collection.covers(rows[reply.row].node, rows[at].node)
    }

    // Clearing the replies at each root loses none that are in this row's branch.
    prove if are_nested(rows) { at + rows[at].size <= end }
    cover = if judged.is_missing(rows[at]) {
      none
    } else {
      replies.cover_or_add(at, at + rows[at].size, body)
    }

    judged.covers[at] = u32(cover else at)

    prefetch_late(records, k)
    if rows[at].is_root() {
      replies.clear()
      spec end = at
    }
  }

  proof verdicts_keep_the_rules(rows, collection, judged.covers)
  judged
}
