// Writes the trees and the reading list as text. One thread lays out, judges and draws each batch
// of conversations, so its messages are fetched from memory just once, and writing overlaps all
// that.
import cores
import ./buffer { Buffer }
import ./cover { Judged, judge }
import ./layout { Row }
import ./rebuild { Rebuilt }
import ./tuning { Tuning }

pub type Show = both | trees | list

// Text that's padded to a fixed size, so that any of several can be copied without a branch.
data Words { bytes: [u8; 32], size: u8 }

fn words(text: Str) -> Words {
  var bytes = [u8(0); 32]
  bytes[..text.size].copy_from(text)
  Words { bytes, size: u8(text.size) }
}

inline fn add_words(edit out: Buffer, padded: Words) {
  out.add_start(padded.bytes, padded.size, 32)
}

const bar = words("│  ")
const last_bars = [words("│  "), words("├─ ")]
const verdict_words = [words("read "), words("skip "), words("missing ")]
const heading = words("\nConversation ")
const covered_by = words(" (covered by ")

// More than a row takes, apart from its identifiers and its note of a loop.
const most_row_bytes = 256

inline fn add_number(edit out: Buffer, number: u32) {
  require number > 0

  size = number.ilog10() + 1
  var rest = number
  for at in reverse out.size..out.size + size {
    out.bytes[at] = '0' + u8(rest % 10)
    rest /= 10
  }

  out.size += size
}

inline fn draw_row(edit out: Buffer, row: Row, at: Int, judged: Judged) {
  for _ in 1..row.indent { add_words(edit out, bar) }
  last_bar = last_bars[Int(row.role is :side_reply)]
  out.add_start(last_bar.bytes, last_bar.size * u8(Int(row.indent > 0)), 32)

  verdict = judged.verdicts[at]
  add_words(edit out, verdict_words[Int(verdict is :covered(_)) + 2 * Int(verdict is :missing)])
  judged.add_id(at, edit out)
  if verdict is :covered(cover) {
    add_words(edit out, covered_by)
    judged.add_id(cover, edit out)
    out.add_byte(')')
  }
}

simd fn draw_trees(
  rebuilt: Rebuilt,
  rows: [Row],
  judged: Judged,
  conversations_before: Int,
) -> Buffer {
  var out = Buffer(80 * rows.size), conversation = conversations_before
  for at, row in rows {
    out.make_room(most_row_bytes + 2 * judged.longest_id)
    if row.is_root() {
      conversation += 1
      if conversation == 1 { out.add("Conversation ") } else { add_words(edit out, heading) }
      add_number(edit out, u32(conversation))
      out.add_byte('\n')
    }

    draw_row(edit out, row, at, judged)
    if row.role is :loop_root {
      out.add(concat([
        " (loop cut, replies to ",
        rebuilt.collection.id(rebuilt.parents[row.node]),
        ")",
      ]))
    }

    out.add_byte('\n')
  }

  out
}

simd fn list_ids(judged: Judged) -> List<u8> {
  var out = Buffer(0)
  out.make_room(judged.id_bytes() + judged.verdicts.size)
  for at, verdict in judged.verdicts {
    if verdict is :listed {
      judged.add_id(at, edit out)
      out.add_byte('\n')
    }
  }

  copy out.written()
}

pub data Counts { listed: Int = 0, loops: Int = 0 }

data Drawn { trees: Buffer, list: List<u8>, counts: Counts }

fn draw_batch(rebuilt: Rebuilt, batch: Int, show: Show, tuning: Tuning) -> Drawn {
  rows = rebuilt.forest.rows(batch)
  judged = judge(rows, rebuilt.collection, tuning)
  Drawn {
    trees: if show is :list {
      Buffer(0)
    } else {
      draw_trees(rebuilt, rows, judged, rebuilt.forest.firsts[batch])
    },
    list: if show is :trees { [] } else { list_ids(judged) },
    counts: Counts {
      listed: judged.verdicts.count(verdict => verdict is :listed),
      loops: rows.count(row => row.role is :loop_root),
    },
  }
}

// `lists` are the parts of the reading list that have to wait for the end of the trees.
data Progress<Sink> { sink: Sink, lists: List<List<u8>> = [], counts: Counts = Counts {} }

// Passes the text to `add` in order, though not always on the same thread.
pub inline fn write<Sink: Owned, E: Copy>(
  rebuilt: Rebuilt,
  show: Show,
  tuning: Tuning,
  take sink: Sink,
  add: concurrent fn(edit Sink, [u8]) fails E,
) -> (Sink, Counts) {
  var done = cores.fold(
    List.filled_by(rebuilt.forest.batch_count(), batch => Int(batch)),
    :in_order,
    Progress { sink },
    batch => draw_batch(rebuilt, batch, show, tuning),
    (edit progress, take drawn) => {
      progress.counts.listed += drawn.counts.listed
      progress.counts.loops += drawn.counts.loops
      add(edit progress.sink, if show is :list { drawn.list[..] } else { drawn.trees.written() })
      if show is :both { progress.lists.push(take drawn.list) }
    },
  )

  if not done.lists.is_empty() { add(edit done.sink, "\nReading list\n") }
  for list in done.lists { add(edit done.sink, list) }
  (take done.sink, done.counts)
}

pub fn summary(rebuilt: Rebuilt, counts: Counts) -> Text {
  messages = rebuilt.collection.message_count
  missing = rebuilt.parents.size - messages
  "{counted(messages, "message")} in {counted(rebuilt.forest.conversation_count(), "conversation")}: "
    + "{counts.listed.with_commas()} to read, {missing.with_commas()} missing, {counted(counts.loops, "loop")} cut"
}

fn counted(count: Int, noun: Str) -> Text {
  "{count.with_commas()} {noun}{if count == 1 { "" } else { "s" }}"
}
