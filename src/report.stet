// Writes the trees and the reading list as text. One thread lays out, judges and draws each batch
// of conversations, so its messages are fetched from memory just once, and writing overlaps all
// that.
import cores
import ./buffer { Buffer }
import ./cover { Judged, judge }
import ./layout { Row }
import ./rebuild { Rebuilt }
import ./tuning { Tuning }
import ./wide

pub type Show = both | trees | list

// Text that's padded to a fixed size, so that any of several can be copied without a branch.
data Words { bytes: [u8; 32], size: u8 }

fn words(text: Str) -> Words {
  var bytes = [u8(0); 32]
  bytes[..text.size].copy_from(text)
  Words { bytes, size: u8(text.size) }
}

inline fn add_words(edit out: Buffer, padded: Words) {
  out.add_start(padded.bytes, padded.size, 32)
}

const bar_size = "│  ".size
const bars: Text = "│  ".repeat(48)  // The deepest indent has 31, and a copy reads past its end.
const last_bars = [words("│  "), words("├─ ")]
const verdict_words = [words("read "), words("skip "), words("missing ")]
const heading = words("\nConversation ")
const covered_by = words(" (covered by ")

// More than a row takes, apart from its identifiers and its note of a loop.
const most_row_bytes = 256

inline fn add_number(edit out: Buffer, number: u32) {
  require number > 0

  size = number.ilog10() + 1
  var rest = number
  for at in reverse out.size..out.size + size {
    out.bytes[at] = '0' + u8(rest % 10)
    rest /= 10
  }

  out.size += size
}

// Nothing about the next row can be predicted, so this writes each part and then keeps it or not.
inline fn draw_row(edit out: Buffer, row: Row, at: Int, judged: Judged) {
  is_indented = Int(row.indent > 0)
  out.add_start(bars, bar_size * (row.indent - is_indented), 64)
  last_bar = last_bars[Int(row.role is :side_reply)]
  out.add_start(last_bar.bytes, last_bar.size * is_indented, 32)

  cover = judged.covers[at]
  is_covered = Int(cover != at)
  add_words(edit out, verdict_words[is_covered + 2 * Int(judged.is_missing(row))])
  judged.add_id(at, edit out)

  size = out.size
  add_words(edit out, covered_by)
  judged.add_id(cover, edit out)
  out.add_byte(')')
  out.size = size + (out.size - size) * is_covered
}

simd fn draw_trees(
  rebuilt: Rebuilt,
  rows: [Row],
  judged: Judged,
  conversations_before: Int,
) -> Buffer {
  var out = Buffer(2 * judged.id_bytes() + 24 * rows.size), conversation = conversations_before
  for at, row in rows {
    out.make_room(most_row_bytes + 2 * judged.longest_id)
    if row.is_root() {
      conversation += 1
      if conversation == 1 { out.add("Conversation ") } else { add_words(edit out, heading) }
      add_number(edit out, u32(conversation))
      out.add_byte('\n')
    }

    draw_row(edit out, row, at, judged)
    if row.role is :loop_root {
      out.add(concat([
        " (loop cut, replies to ",
        rebuilt.collection.id(rebuilt.parents[row.node]),
        ")",
      ]))
    }

    out.add_byte('\n')
  }

  out
}

// Returns the identifiers on the reading list, and their count.
simd fn list_ids(rows: [Row], judged: Judged) -> (Buffer, Int) {
  var out = Buffer(judged.id_bytes() + rows.size + wide.margin), count = 0
  for at, row in rows {
    is_listed = Int((judged.covers[at] == at) & (not judged.is_missing(row)))
    size = out.size
    judged.add_id(at, edit out)
    out.add_byte('\n')
    out.size = size + (out.size - size) * is_listed
    count += is_listed
  }

  (out, count)
}

pub data Counts { listed: Int = 0, loops: Int = 0 }

data Drawn { trees: Buffer, list: Buffer, counts: Counts }

fn draw_batch(rebuilt: Rebuilt, batch: Int, show: Show, tuning: Tuning) -> Drawn {
  rows = rebuilt.forest.rows(batch)
  judged = judge(rows, rebuilt.collection, tuning)
  (list, listed) = list_ids(rows, judged)
  Drawn {
    trees: if show is :list {
      Buffer(0)
    } else {
      draw_trees(rebuilt, rows, judged, rebuilt.forest.firsts[batch])
    },
    list,
    counts: Counts { listed, loops: rows.count(row => row.role is :loop_root) },
  }
}

// `list` is the reading list, while it has to wait for the end of the trees.
data Progress<Sink> { sink: Sink, list: List<u8> = [], counts: Counts = Counts {} }

// Passes the text to `add` in order, though not always on the same thread.
pub inline fn write<Sink: Owned, E: Copy>(
  rebuilt: Rebuilt,
  show: Show,
  tuning: Tuning,
  take sink: Sink,
  add: concurrent fn(edit Sink, [u8]) fails E,
) -> (Sink, Counts) {
  var done = cores.fold(
    List.filled_by(rebuilt.forest.batch_count(), batch => Int(batch)),
    :in_order,
    Progress { sink },
    batch => draw_batch(rebuilt, batch, show, tuning),
    (edit progress, take drawn) => {
      progress.counts.listed += drawn.counts.listed
      progress.counts.loops += drawn.counts.loops
      add(
        edit progress.sink,
        if show is :list { drawn.list.written() } else { drawn.trees.written() },
      )
      if show is :both { progress.list.extend(drawn.list.written()) }
    },
  )

  if show is :both and rebuilt.forest.batch_count() > 0 {
    add(edit done.sink, "\nReading list\n")
    add(edit done.sink, done.list)
  }

  (take done.sink, done.counts)
}

pub fn summary(rebuilt: Rebuilt, counts: Counts) -> Text {
  messages = rebuilt.collection.message_count
  missing = rebuilt.parents.size - messages
  "{counted(messages, "message")} in {counted(rebuilt.forest.conversation_count(), "conversation")}: "
    + "{counts.listed.with_commas()} to read, {missing.with_commas()} missing, {counted(counts.loops, "loop")} cut"
}

fn counted(count: Int, noun: Str) -> Text {
  "{count.with_commas()} {noun}{if count == 1 { "" } else { "s" }}"
}
