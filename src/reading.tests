import random
import sim
import system { FakeDisk, FakeStdin }
import server/scenarios { CommandResult, run_command, write_file }
import ./collection { BadInput, Node }
import ./helpers { Setup, messy_case, sent_notes, take_reference_lines }

fn describe(take collection: Collection) -> Text {
  references = take_reference_lines(edit collection)
  sent = sent_notes(collection)
  line_numbers = collection.message_lines()
  List
    .filled_by(collection.message_count, n => {
      record = collection.record(Node(n))
      items = record.body().bytes[1..record.body().size].utf8_lossy()
      "{line_numbers[n]}: {record.id().utf8_lossy()}<{references[n]}>{sent[n]}{items}"
    })
    .join("|")
}

// A command whose arguments are a setup's name and perhaps a file. It prints the messages, or the
// number of the bad line.
fn describe_case() -> u8 {
  arguments = Env.args()
  setup = Setup.from_name(arguments[0]) else panic("no such setup")
  path: Path? = if arguments.get(1) is some(name) { "{name}" } else { none }
  collection = read_case(path, Tuning { ..setup.tuning, least_span_bytes: 20 }) catch e {
    BadInput(bad) = e else return 2
    Console.print(bad.message.cut(':').0)
    return 1
  }

  Console.print(describe(collection))
  0
}

const sample = "\u{feff}\nmessage a\ntext A paragraph that's longer than a span or a chunk\n\n"
  + "message b\nreferences a\n> message c\n message d\ntext The end\n"

test "a file and a pipe give the same messages, however they're cut" with scenarios {
  stdout = "2: a<>A paragraph that's longer than a span or a chunk\n"
    + "|5: b<a>message c\n|8: d<>The end\n\n"
  setup = each(Setup.all)
  scenarios.run(describe_case, autostart: false, files: [("case", sample)], () => {
    expect run_command("{setup.name} case") == CommandResult { stdout }
    expect run_command(setup.name, input: sample) == CommandResult { stdout }
  })
}

test "a bad line is counted from the start of a file or a pipe" with scenarios {
  input = "{sample}what\nmessage\n"
  refusal = CommandResult { exit_code: 1, stdout: "line 10\n" }
  setup = each(Setup.all)
  scenarios.run(describe_case, autostart: false, files: [("case", input)], () => {
    expect run_command("{setup.name} case") == refusal
    expect run_command(setup.name, input: input) == refusal
  })
}

// Describes the messages in a file or on standard input, or the bad line.
fn read_or_refuse(path: Path?, tuning: Tuning) -> Text {
  describe(read_case(path, tuning) catch BadInput(bad) { return bad.message })
}

// collection.tests compares this with a plain parser.
fn parse_or_refuse(input: [u8]) -> Text {
  describe(Collection.of(input, Tuning {}) catch bad { return bad.message })
}

fn random_tuning(edit rng: random.Rng) -> Tuning {
  Tuning {
    chunk_bytes: 1 + rng.below(3000),
    least_span_bytes: 1 + rng.below([30, 3000][rng.below(2)]),
    most_span_bytes: 300 + rng.below(5000),
  }
}

test "a messy case reads the same from a pipe, in whatever pieces it arrives" (seed: u32)
    with Stdin = FakeStdin.new([]), Fs, Disk, FileInfo, FileControl = FakeDisk.new() {
  var rng = random.new(seed)
  input = messy_case(edit rng)
  var rest = input.bytes, time = 1ms
  while not rest.is_empty() {
    piece = rest.first_items(1 + rng.below([3, 40, 5000][rng.below(3)]))
    Stdin.after(time, piece)
    (rest, time) = (rest[piece.size..], time + 1ms)
  }

  expect read_or_refuse(none, random_tuning(edit rng)) == parse_or_refuse(input)
}

test "a messy case reads the same from a file, wherever its spans end" (seed: u32)
    with Stdin = FakeStdin.new([]), Fs, Disk, FileInfo, FileControl = FakeDisk.new() {
  var rng = random.new(seed)
  input = messy_case(edit rng)
  Fs.files["case"] = copy input.bytes
  expect read_or_refuse("case", random_tuning(edit rng)) == parse_or_refuse(input)
}

test "a case is refused wherever it stops partway through a line, and accepted between lines"
    with Stdin = FakeStdin.new([]), Fs, Disk, FileInfo, FileControl = FakeDisk.new() {
  whole = "message a\r\ntext We accept, café\n\n  message b\nreferences x a\n>> We accept\t\r\n"
    + "attachment 9f deal.pdf\nmessage c\n"
  input = whole.bytes[..each(1..=whole.size)]
  lines = input.split('\n').list()
  last = lines[lines.size - 1]
  expected = if last.trim().is_empty() {
    parse_or_refuse(input[..input.size - last.size])
  } else {
    "line {lines.size}: the case may be cut short, since its last line needs a line feed"
  }

  tuning = Tuning { ..each(Setup.all).tuning, least_span_bytes: each(1, 20, 1000) }
  Fs.files["case"] = copy input
  expect read_or_refuse("case", tuning) == expected
  for at in 0..input.size { Stdin.after(1ms * (at + 1), input[at..at + 1]) }
  expect read_or_refuse(none, tuning) == expected
}

test "a pipe is cut before a message, and never at a line that's still arriving" {
  expect last_message("message a\ntext b\nmessage c\ntext d\nmessage") == 17
  expect last_message("message a\ntext b\nmessage c") is none
}

// Each paragraph is the same word, so a mix of two versions is like neither of them.
fn version(word: Str, count: Int) -> Text {
  List.filled_by(count, n => "message m{n}\ntext {word}\n").join("")
}

fn describe_version(word: Str, count: Int) -> Text {
  List.filled_by(count, n => "{2 * n + 1}: m{n}<>{word}\n").join("|") + "\n"
}

// Reads a case, and rewrites it just before one of the reader's file operations. Returns none if
// there are fewer than that.
fn read_while_rewriting(operation: Int, before: Str, after: Str) -> CommandResult? {
  write_file("case", before)
  (result, rewrite) = sim.pause_at_file_operation(
    operation,
    1m,
    () => run_command("normal case"),
    _ => write_file("case", after),
  )

  rewrite.map(_ => result)
}

test "a file that changes mid-read gives its new messages, and never a mix" with scenarios {
  before = version("old", 3) + each("", "a bad line\n")
  (word, count) = each(("new", 3), ("new", 1), ("longer", 4), ("old", 5))
  scenarios.run(describe_case, autostart: false, () => {
    var operation = 1
    while read_while_rewriting(operation, before, version(word, count)) is some(result) {
      expect result == CommandResult { stdout: describe_version(word, count) }
      operation += 1
    }

    expect operation > 10  // So the file was read in several spans.
  })
}

test "a line that goes bad mid-read is refused" with scenarios {
  after = version("old", 3).replace("text", "what")
  scenarios.run(describe_case, autostart: false, () => {
    var operation = 1
    while read_while_rewriting(operation, version("old", 3), after) is some(result) {
      expect result == CommandResult { exit_code: 1, stdout: "line 2\n" }
      operation += 1
    }

    expect operation > 10
  })
}
