// Decides which messages leave the reading list. Each conversation is judged from its last row up,
// so a reply's verdict is known before its parent's. A message is only ever compared with listed
// ones, so what covers it can't leave the list later.
import ./bodies { Body, has_all }
import ./buffer { Buffer }
import ./collection { Collection, Record }
import ./item_numbers { ItemNumbers }
import ./layout { Row }
import ./listed { Listed }
import ./tuning { Tuning, lookahead }

data Reply { row: Int, body: Body }

// The listed messages of one conversation, last row first. Most covers are found by trying the
// nearest few. The index is for the rest, and has only the replies that it has been needed for.
type Replies {
  all: List<Reply> = [],
  indexed_count: Size = 0,
  index: Listed = Listed(),
  numbers: ItemNumbers = ItemNumbers(),
  hashed: List<([u8], u64)> = [],
  items: List<Int> = [],
  tuning: Tuning,
}

inline fn Replies.clear(edit self) {
  @all.clear()
  if @indexed_count == 0 { return }
  @indexed_count = 0
  @index.clear()
  @numbers.clear()
}

inline fn Replies.number_items(edit self, body: Body) {
  from body

  @hashed.clear()
  for item in body.items() {
    hash = @tuning.hash(item)
    @numbers.prefetch(hash)
    @hashed.push((item, hash))
  }

  @items.clear()
  for (item, hash) in @hashed { @items.push(@numbers.number_of(item, hash)) }
}

simd fn Replies.look_up(edit self, row: Int, end: Int, body: Body) -> Int? {
  from body

  while @indexed_count < @all.size {
    reply = @all[@indexed_count]
    @number_items(reply.body)
    @index.add(reply.row, edit @items)
    @indexed_count += 1
  }

  @number_items(body)
  cover = @index.cover_or_add(row, end, edit @items)
  if cover is none { @indexed_count += 1 }
  cover
}

// Returns the first listed row before `end` that has all of `row`'s items. If there's none, `row`
// is listed. Each call needs a smaller `row` than the last.
inline fn Replies.cover_or_add(edit self, row: Int, end: Int, body: Body) -> Int? {
  from body

  var effort = Int(@tuning.effort_per_byte) * (body.size + 1024), next = @all.size - 1
  while next >= 0 and @all[next].row < end {
    if has_all(@all[next].body, body, edit effort) { return @all[next].row }

    // Once there's an index, it's the quicker way to rule out all but the nearest few.
    if effort < 0 or (@indexed_count > 0 and @all.size - next > 2) {
      if @look_up(row, end, body) is some(cover) { return cover }
      break
    }

    next -= 1
  }

  @all.push(Reply { row, body })
  none
}

// A comparison reads up to this far past a record's end.
const overshoot = 62

// Asks for four cache lines of a record, with no branch on its size.
inline fn prefetch_lines(record: Record, first: Int) {
  for line in first..first + 4 {
    record.bytes.prefetch(min(64 * line, record.size + overshoot))
  }
}

// A core stalls if it waits for too many lines at once, so they're asked for in two goes, before
// and after record `k` is judged. A record's first line also has to have its page looked up, and
// those lookups overlap if they come together.
inline fn prefetch_early(records: [Record], k: Int) {
  if k % 8 == 0 {
    for later in records[min(k + 16, records.size)..].first_items(8) { later.bytes.prefetch(0) }
  }

  if records.get(k + 8) is some(later) { prefetch_lines(later, 1) }
  if records.get(k + 4) is some(later) and later.size + overshoot > 8 * 64 {
    prefetch_lines(later, 9)
    if later.size + overshoot > 12 * 64 {
      prefetch_lines(later, 13)
      prefetch_lines(later, 17)
    }
  }
}

inline fn prefetch_late(records: [Record], k: Int) {
  if records.get(k + 7) is some(later) { prefetch_lines(later, 5) }
}

// The row that covers each row, or its own if none does, and its identifier, which is copied while
// its record is at hand.
pub type Judged {
  pub readonly covers: List<u32>,
  message_count: Size,
  pub readonly longest_id: Size = 0,
  ids: Buffer,         // last row first
  id_ends: List<Int>,  // for each row, and then a 0
}

pub inline fn Judged.is_missing(self, row: Row) -> Bool { row.node >= @message_count }

pub fn Judged.id_bytes(self) -> Size { @ids.size }

pub inline fn Judged.add_id(self, row: Int, edit out: Buffer) {
  start = @id_ends[row + 1]
  out.add_start(@ids.bytes[start..], @id_ends[row] - start, 64)
}

// Judges the rows of some whole conversations.
pub simd fn judge(rows: [Row], collection: Collection, tuning: Tuning) -> Judged {
  var records = List<Record>()
  records.reserve(rows.size)
  for at, row in reverse rows {
    if rows.get(at - 2 * lookahead) is some(above) { collection.prefetch_bounds(above.node) }
    records.push(collection.record(row.node))
  }

  var replies = Replies { tuning }
  var judged = Judged {
    covers: List.filled(rows.size, 0),
    message_count: collection.message_count,
    ids: Buffer(32 * rows.size),
    id_ends: List.filled(rows.size + 1, 0),
  }

  for k, record in records {
    prefetch_early(records, k)
    at = rows.size - 1 - k
    body = record.body()
    id_size = record.size - body.size
    judged.ids.make_room(id_size)
    judged.ids.add_start(record.bytes, id_size, 64)
    judged.id_ends[at] = judged.ids.size
    judged.longest_id = max(judged.longest_id, id_size)

    cover = if judged.is_missing(rows[at]) {
      none
    } else {
      replies.cover_or_add(at, at + rows[at].size, body)
    }

    judged.covers[at] = u32(cover else at)

    prefetch_late(records, k)
    if rows[at].is_root() { replies.clear() }
  }

  judged
}
