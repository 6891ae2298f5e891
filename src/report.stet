// Writes the trees and the reading list as text.
import parallel
import ./collection { no_node }
import ./rebuild { Rebuilt }
import ./tuning { Tuning, lookahead }

pub type Show = both | trees | list

// Only this many batches of text are held in memory at a time.
const batches_at_once = 64

inline fn prefetch_ids(rebuilt: Rebuilt, at: Int) {
  rows = rebuilt.rows[..]
  if rows.get(at + 2 * lookahead) is some(row) { rebuilt.collection.prefetch_offset(row.node) }
  if rows.get(at + lookahead) is some(row) { rebuilt.collection.bytes_from(row.node).prefetch(0) }
}

// Draws the rows from `start` to `end`, which may begin and end in the middle of a conversation.
fn draw_trees(rebuilt: Rebuilt, start: Int, end: Int, conversations_before: Int) -> List<u8> {
  var out = List<u8>(), conversation = conversations_before
  for at in start..end {
    prefetch_ids(rebuilt, at)
    row = rebuilt.rows[at]
    if row.is_root() {
      conversation += 1
      out.extend(if at == 0 { "Conversation " } else { "\nConversation " })
      out.extend_number(conversation, 10)
      out.push('\n')
    }

    for level in 1..=row.indent {
      out.extend(if level == row.indent and row.role is :side_reply { "├─ " } else { "│  " })
    }

    verdict = rebuilt.verdicts[at]
    out.extend(match verdict {
      :listed => "read "
      :covered(_) => "skip "
      :missing => "missing "
    })

    out.extend(rebuilt.collection.id(row.node))
    if verdict is :covered(cover) {
      add_note(edit out, "covered by ", rebuilt.collection.id(cover))
    }

    if row.role is :loop_root {
      add_note(edit out, "loop cut, replies to ", rebuilt.collection.id(rebuilt.parents[row.node]))
    }

    out.push('\n')
  }

  out
}

inline fn add_note(edit out: List<u8>, words: Str, id: [u8]) {
  out.extend(" (")
  out.extend(words)
  out.extend(id)
  out.push(')')
}

fn list_ids(rebuilt: Rebuilt, start: Int, end: Int) -> List<u8> {
  var out = List<u8>()
  for at in start..end {
    prefetch_ids(rebuilt, at)
    if rebuilt.verdicts[at] is :listed {
      out.extend(rebuilt.collection.id(rebuilt.rows[at].node))
      out.push('\n')
    }
  }

  out
}

// Makes `count` pieces of text on all cores, and passes them to `add` in order.
pub inline fn write_pieces<E>(count: Int, make: pure fn(Int) -> List<u8>, add: fn([u8]) fails E) {
  for first in 0..count by batches_at_once {
    pieces = parallel.filled_by(min(batches_at_once, count - first), k => make(first + k))
    for piece in pieces { add(piece) }
  }
}

pub fn write<E>(rebuilt: Rebuilt, show: Show, tuning: Tuning, add: fn([u8]) fails E) {
  rows = rebuilt.rows[..]
  size = tuning.batch_size
  count = rows.size.ceil_div(size)
  if show is :both | :trees {
    var roots_before: List<Int> = [0]
    for batch in rows.chunks(size) {
      roots_before.push(roots_before[roots_before.size - 1] + batch.count(row => row.is_root()))
    }

    write_pieces(
      count,
      k => draw_trees(rebuilt, k * size, min((k + 1) * size, rows.size), roots_before[k]),
      add,
    )
  }

  if show is :both and count > 0 { add("\nReading list\n") }
  if show is :both | :list {
    write_pieces(count, k => list_ids(rebuilt, k * size, min((k + 1) * size, rows.size)), add)
  }
}

pub fn summary(rebuilt: Rebuilt) -> Text {
  var conversations = 0, loops = 0
  for row in rebuilt.rows {
    if not row.is_root() { continue }
    conversations += 1
    if rebuilt.parents[row.node] != no_node { loops += 1 }
  }

  missing = rebuilt.verdicts.count(verdict => verdict is :missing)
  listed = rebuilt.verdicts.count(verdict => verdict is :listed)
  "{counted(rebuilt.verdicts.size - missing, "message")} in {counted(conversations, "conversation")}: "
    + "{listed.with_commas()} to read, {missing.with_commas()} missing, {counted(loops, "loop")} cut"
}

fn counted(count: Int, noun: Str) -> Text {
  "{count.with_commas()} {noun}{if count == 1 { "" } else { "s" }}"
}
