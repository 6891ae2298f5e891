// Runs every stage, from a case file's bytes to its trees and its reading list.
import parallel
import ./forest { Forest, Row, each_conversation }
import ./item_numbers { ItemNumbers }
import ./links { Links, Node, no_node }
import ./listed { Listed }
import ./messages { Message, line_number }
import ./roots { find_roots }
import ./tuning { Tuning, lookahead }

// What a reader should do with a row.
pub type Verdict = listed | covered(Node) | missing

// `verdicts` has one for each of the forest's rows.
pub data Rebuilt { links: Links, forest: Forest, verdicts: List<Verdict> }

pub data BadInput { message: Text }

// Asks for what will be read once the loop that's now at row `at` has gone further up.
inline fn prefetch_above(rows: [Row], at: Int, parsed: [Message]) {
  if rows.get(at - lookahead) is some(row) { parsed.prefetch(row.node) }
  if rows.get(at - lookahead / 4) is some(row) and parsed.get(row.node) is some(message) {
    for offset in 0..min(message.body.size, 1024) by 64 { message.body.prefetch(offset) }
  }
}

// Goes up from the last row, so that every reply's verdict is known before its parent's. A message
// is only ever compared with listed ones, so what covers it can't leave the list later.
fn judge_batch(batch: [Row], parsed: [Message], tuning: Tuning, edit verdicts: [Verdict]) {
  var numbers = ItemNumbers(), listed = Listed(), items = List<Int>()
  each_conversation(batch, (start, rows) => {
    numbers.clear()
    listed.clear()
    for at, row in reverse rows {
      prefetch_above(batch, start + at, parsed)
      message = parsed.get(row.node) else continue  // A placeholder stays `missing`.
      items.clear()
      for item in message.items() { items.push(numbers.number_of(item, tuning.hash(item.bytes))) }
      verdicts[start + at] = match listed.cover_or_add(at, at + row.size, edit items) {
        some(cover) => :covered(rows[cover].node)
        none => :listed
      }
    }
  })
}

fn explain(error: links.LinkError, input: [u8], parsed: [Message]) -> Text {
  match error {
    :too_many_ids =>
      "there are more than {Int(no_node - 1).with_commas()} messages and missing references"
    :repeated_id(repeat) => {
      first = line_number(input, parsed[repeat.first].offset)
      again = line_number(input, parsed[repeat.again].offset)
      "line {again}: the message at line {first} already has this identifier"
    }
  }
}

pub fn rebuild(input: [u8], tuning: Tuning) -> Rebuilt {
  from input

  parsed = messages.parse(input, tuning) catch bad {
    fail BadInput { message: "line {line_number(input, bad.offset)}: {bad.problem.explanation}" }
  }

  linked = links.resolve(parsed, tuning) catch error {
    fail BadInput { message: explain(error, input, parsed) }
  }

  trees = Forest(linked.parents, find_roots(linked.parents, tuning), tuning)
  var verdicts = List.filled(trees.rows.size, Verdict.missing)
  parallel.parts(edit verdicts, trees.row_bounds, (k, edit part) => {
    judge_batch(trees.batch(k), parsed, tuning, edit part)
  })

  Rebuilt { links: linked, forest: trees, verdicts }
}
