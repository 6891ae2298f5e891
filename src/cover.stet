// Decides which messages leave the reading list. Each conversation is judged from its last row up,
// so a reply's verdict is known before its parent's. A message is only ever compared with listed
// ones, so what covers it can't leave the list later.
import parallel
import ./collection { Message }
import ./forest { Forest, Row, each_conversation }
import ./item_numbers { ItemNumbers }
import ./links { Node }
import ./listed { Listed }
import ./tuning { Tuning, lookahead }

// What a reader should do with a row.
pub type Verdict = listed | covered(Node) | missing

// Only this many runs of a long conversation are held in memory at a time.
const runs_at_once = 32

// Asks for what will be read once the loop that's now at row `at` has gone further up.
inline fn prefetch_above(rows: [Row], at: Int, parsed: [Message]) {
  if rows.get(at - lookahead) is some(row) { parsed.prefetch(row.node) }
  if rows.get(at - lookahead / 4) is some(row) and parsed.get(row.node) is some(message) {
    for offset in 0..min(message.body.size, 1024) by 64 { message.body.prefetch(offset) }
  }
}

inline fn judge_row(rows: [Row], at: Int, edit items: List<Int>, edit listed: Listed) -> Verdict {
  cover = listed.cover_or_add(at, at + rows[at].size, edit items) else return :listed
  :covered(rows[cover].node)
}

// The messages in a run of a long conversation's rows, last one first. Their items are numbered by
// a table of the run's own, and each message's are a range of `items`.
data Run { numbers: ItemNumbers, items: List<Int>, messages: List<RunMessage> }
data RunMessage { row: Int, start: Int, end: Int }

fn Run.new(rows: [Row], first_row: Int, parsed: [Message], tuning: Tuning) -> Run {
  from parsed

  var run = Run { numbers: ItemNumbers(), items: [], messages: [] }
  for at, row in reverse rows {
    prefetch_above(rows, at, parsed)
    message = parsed.get(row.node) else continue
    start = run.items.size
    for item in message.items() {
      run.items.push(run.numbers.number_of(item, tuning.hash(item)))
    }

    run.messages.push(RunMessage { row: first_row + at, start, end: run.items.size })
  }

  run
}

// Verdicts have to be reached in order, but the text can be read on all cores. Most quotes are in
// the same run as what they quote, so few items are left to look up in order.
fn judge_long(rows: [Row], parsed: [Message], tuning: Tuning, edit verdicts: [Verdict]) {
  size = tuning.batch_size
  var numbers = ItemNumbers(), listed = Listed(), items = List<Int>()
  var runs_left = rows.size.ceil_div(size)
  while runs_left > 0 {
    last = runs_left - 1
    runs = parallel.filled_by(min(runs_left, runs_at_once), k => {
      Run(rows.chunk_up_to(last - k, size), (last - k) * size, parsed, tuning)
    })

    runs_left -= runs.size
    for run in take runs {
      renumbered = numbers.absorb(take run.numbers)
      for message in run.messages {
        items.clear()
        for number in run.items[message.start..message.end] { items.push(renumbered[number]) }
        verdicts[message.row] = judge_row(rows, message.row, edit items, edit listed)
      }
    }
  }
}

fn judge_batch(batch: [Row], parsed: [Message], tuning: Tuning, edit verdicts: [Verdict]) {
  var numbers = ItemNumbers(), listed = Listed(), items = List<Int>()
  each_conversation(batch, (start, rows) => {
    if rows.size > tuning.batch_size {
      judge_long(rows, parsed, tuning, edit verdicts[start..start + rows.size])
      return
    }

    numbers.clear()
    listed.clear()
    for at, row in reverse rows {
      prefetch_above(batch, start + at, parsed)
      message = parsed.get(row.node) else continue
      items.clear()
      for item in message.items() { items.push(numbers.number_of(item, tuning.hash(item))) }
      verdicts[start + at] = judge_row(rows, at, edit items, edit listed)
    }
  })
}

// Returns a verdict for each row. The rows that have no message are passed over, and stay
// `missing`.
pub fn judge(trees: Forest, parsed: [Message], tuning: Tuning) -> List<Verdict> {
  var verdicts = List.filled(trees.rows.size, Verdict.missing)
  parallel.parts(edit verdicts, trees.row_bounds, (k, edit part) => {
    judge_batch(trees.batch(k), parsed, tuning, edit part)
  })

  verdicts
}
