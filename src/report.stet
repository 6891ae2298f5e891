// Writes the trees and the reading list as text. One thread lays out, judges and draws each batch
// of conversations, so its messages are fetched from memory just once, and writing overlaps all
// that.
import cores
import ./buffer { Buffer }
import ./case_file { joined }
import ./cover { Judged, is_full_reply, is_listed, judge, listed_rows }
import ./layout { Row }
import ./most_first { count_covered, sort_lines }
import ./rebuild { Rebuilt }
import ./tuning { Tuning }
import ./wide

pub type Show = both | trees | list

// Text that's padded to a fixed size, so that any of several can be copied without a branch.
data Words { bytes: [u8; 32], size: u8 }

fn words(text: Str) -> Words {
  var bytes = [u8(0); 32]
  bytes[..text.size].copy_from(text)
  Words { bytes, size: u8(text.size) }
}

inline fn add_words(edit out: Buffer, padded: Words) {
  out.add_start(padded.bytes, padded.size, 32)
}

const bar_size = "│  ".size
const bars: Text = "│  ".repeat(48)  // The deepest indent has 31, and a copy reads past its end.
const last_bars = [words("│  "), words("├─ ")]
const verdict_words = [words("read "), words("skip "), words("missing ")]
const heading = words("\nConversation ")
const covered_by = words(" (covered by ")

// More than a row takes, apart from its names and its note of a loop or a copy.
const most_row_bytes = 256

inline fn add_number(edit out: Buffer, number: u32) {
  require number > 0

  size = number.ilog10() + 1
  var rest = number
  for at in reverse out.size..out.size + size {
    out.bytes[at] = '0' + u8(rest % 10)
    rest /= 10
  }

  out.size += size
}

// Nothing about the next row can be predicted, so this writes each part and then keeps it or not.
inline fn draw_row(edit out: Buffer, row: Row, at: Int, judged: Judged) {
  is_indented = Int(row.indent > 0)
  out.add_start(bars, bar_size * (row.indent - is_indented), 64)
  last_bar = last_bars[Int(row.role is :side_reply)]
  out.add_start(last_bar.bytes, last_bar.size * is_indented, 32)

  cover = judged.covers[at]
  is_covered = Int(cover != at)
  add_words(edit out, verdict_words[is_covered + 2 * Int(judged.is_missing(row))])
  judged.add_name(at, edit out)

  size = out.size
  add_words(edit out, covered_by)
  judged.add_name(cover, edit out)
  out.add_byte(')')
  out.size = size + (out.size - size) * is_covered
}

simd fn draw_trees(
  rebuilt: Rebuilt,
  rows: [Row],
  judged: Judged,
  conversations_before: Int,
) -> Buffer {
  var out = Buffer(2 * judged.name_bytes() + 24 * rows.size), conversation = conversations_before
  for at, row in rows {
    out.make_room(most_row_bytes + 2 * judged.longest_name)
    if row.is_root() {
      conversation += 1
      if conversation == 1 { out.add("Conversation ") } else { add_words(edit out, heading) }
      add_number(edit out, u32(conversation))
      out.add_byte('\n')
    }

    draw_row(edit out, row, at, judged)
    if row.role is :loop_root {
      out.add(concat([" (loop cut, replies to ", rebuilt.parent_id(row.node), ")"]))
    } else if row.role is :same_email {
      out.add(" (same email as above)")
    }

    out.add_byte('\n')
  }

  out
}

spec fn names_at(listed: [Int], judged: Judged) -> List<List<u8>> {
  listed.map(at => judged.name_of(at) else [])
}

// Returns the names on the reading list, and their count.
simd fn list_names(rows: [Row], judged: Judged) -> (Buffer, Int) {
  proved require every at in 0..rows.size { judged.name_of(at) is not none }
  claim result.0.fits()
    and result.0.text() == joined(names_at(listed_rows(rows, judged, rows.size), judged))
  claim result.1 == listed_rows(rows, judged, rows.size).size

  var out = Buffer(judged.name_bytes() + rows.size + wide.margin), count = 0
  for at, row in rows {
    invariant out.fits() and out.text() == joined(names_at(listed_rows(rows, judged, at), judged))
    invariant count == listed_rows(rows, judged, at).size

    spec before = out.text()
    is_listed = Int((judged.covers[at] == at) & (not judged.is_missing(row)))
    size = out.size
    judged.add_name(at, edit out)
    out.add_byte('\n')
    out.size = size + (out.size - size) * is_listed
    count += is_listed
    prove out.text()
      == if is_listed == 1 { before + (judged.name_of(at) else []) + ['\n'] } else { before }
    prove listed_rows(rows, judged, at + 1)
      == listed_rows(rows, judged, at) + if is_listed == 1 { [at] } else { [] }
  }

  (out, count)
}

pub data Counts { listed: Int = 0, loops: Int = 0 }

data Drawn {
  trees: Buffer,
  list: Buffer,
  covered: List<u32>,  // how many messages each line of the list covers, if it's to be sorted
  counts: Counts,
  rows: ProofOnly<List<Row>>,
  listed: ProofOnly<List<Int>>,
}

fn draw_batch(rebuilt: Rebuilt, batch: Int, show: Show, tuning: Tuning) -> Drawn {
  // The list has a line for each of some messages' rows.
  claim rebuilt.are_rows_of(batch, result.rows)
  claim every at in result.listed {
    result.rows.get(at) is some(row) and row.node < rebuilt.collection.message_count
  }

  claim result.list.fits()
    and result.list.text()
      == joined(result.listed.map(at => rebuilt.name_of(result.rows.get(at)?.node else 0)))

  // Whoever reads those messages sees all that's in any message of the batch.
  claim every node in 0..rebuilt.collection.message_count {
    if rebuilt.batch_of(node) == batch {
      any at in result.listed {
        result.rows.get(at) is some(row) and rebuilt.collection.covers(row.node, node)
      }
    }
  }

  // They never read one that a reply below it has in full.
  claim every at in result.listed {
    every below in 0..result.rows.size {
      not is_full_reply(result.rows, rebuilt.collection, at, below)
    }
  }

  rows = rebuilt.rows(batch)
  judged = judge(rows, rebuilt.collection, rebuilt.copies, tuning)
  (list, listed) = list_names(rows, judged)
  spec positions = listed_rows(rows, judged, rows.size)
  prove every at, row in rows {
    row.node >= rebuilt.collection.message_count or positions.has(judged.covers[at])
  } by {
    // A listed message is its own cover, so either way the cover is on the list.
    own = Int(judged.covers[at])
    prove row.node >= rebuilt.collection.message_count
      or is_listed(rows, rebuilt.collection, judged.covers, own)
  }

  prove every at, row in rows {
    if row.node < rebuilt.collection.message_count {
      any cover in positions {
        rows.get(cover) is some(reply) and rebuilt.collection.covers(reply.node, row.node)
      }
    }
  } by {
    own = judged.covers[at]
    prove positions.has(own) and rebuilt.collection.covers(rows[own].node, row.node)
  }

  prove names_at(positions, judged)
    == positions.map(at => rebuilt.name_of(rows.get(at)?.node else 0))
  Drawn {
    rows: proof_only(rows),
    listed: proof_only(positions),
    trees: if show is :list {
      Buffer(0)
    } else {
      draw_trees(rebuilt, rows, judged, rebuilt.forest.firsts[batch])
    },
    list,
    covered: if rebuilt.order is :most_first(is_word_for_word) {
      count_covered(rows, judged, is_word_for_word)
    } else {
      []
    },
    counts: Counts { listed, loops: rows.count(row => row.role is :loop_root) },
  }
}

// `list` is the reading list, while it has to wait for the end of the trees or to be sorted.
data Progress<Sink> {
  sink: Sink,
  list: List<u8> = [],
  covered: List<u32> = [],
  counts: Counts = Counts {},
}

// Passes the text to `add` in order, though not always on the same thread.
pub inline fn write<Sink: Owned, E: Copy>(
  rebuilt: Rebuilt,
  show: Show,
  tuning: Tuning,
  take sink: Sink,
  add: concurrent fn(edit Sink, [u8]) fails E,
) -> (Sink, Counts) {
  is_sorted = rebuilt.order is :most_first(_)
  list_waits = show is :both or (show is :list and is_sorted)
  var done = cores.fold(
    List.filled_by(rebuilt.forest.batch_count(), batch => Int(batch)),
    :in_order,
    Progress { sink },
    batch => draw_batch(rebuilt, batch, show, tuning),
    (edit progress, take drawn) => {
      progress.counts.listed += drawn.counts.listed
      progress.counts.loops += drawn.counts.loops
      if show is not :list { add(edit progress.sink, drawn.trees.written()) }
      if list_waits {
        progress.list.extend(drawn.list.written())
        progress.covered.extend(drawn.covered)
      } else if show is :list {
        add(edit progress.sink, drawn.list.written())
      }
    },
  )

  if list_waits and rebuilt.forest.batch_count() > 0 {
    if show is :both { add(edit done.sink, "\nReading list\n") }
    if is_sorted { done.list = sort_lines(done.list, done.covered) }
    add(edit done.sink, done.list)
  }

  (take done.sink, done.counts)
}

pub fn summary(rebuilt: Rebuilt, counts: Counts) -> Text {
  messages = rebuilt.collection.message_count
  missing = rebuilt.parents.size - messages
  conversations = rebuilt.forest.conversation_count()
  "{counted(messages, "message", "messages")} in "
    + "{counted(conversations, "conversation", "conversations")}: "
    + "{counts.listed.with_commas()} to read, {missing.with_commas()} missing, "
    + "{counted(counts.loops, "loop", "loops")} cut"
    + if rebuilt.copies is some(known) {
      ", {counted(known.count(), "copy", "copies")}"
    } else {
      ""
    }
}

fn counted(count: Int, one: Str, many: Str) -> Text {
  "{count.with_commas()} {if count == 1 { one } else { many }}"
}
