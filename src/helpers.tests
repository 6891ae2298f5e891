import random
import ./collection { Collection }
import ./rebuild { rebuild }
import ./report { Show }
import ./tuning { Tuning }

// Ways to divide and hash the work, which all have to give the same results.
pub table Setup | tuning: Tuning {
  normal        | Tuning {}
  tiny_batches  | Tuning { chunk_bytes: 1, most_span_bytes: 1, batch_size: 1, effort_per_byte: 1 }
  all_collide   | Tuning { most_span_bytes: 40, batch_size: 3, run_size: 2, effort_per_byte: 0, hash_mask: 0 }
  some_collide  | Tuning { chunk_bytes: 30, least_span_bytes: 100, batch_size: 7, run_size: 1, effort_per_byte: 0, hash_mask: 0x7_0000_0001 }
}

// Expands a sketch such as "a:PQ, b<x a:Pf" into a case file. References follow the <. After the
// colon, each capital is a paragraph and each small letter is an attachment. An @ starts the sent
// text.
pub fn case_of(sketch: Str) -> Text {
  var input = ""
  for message in sketch.split(',') {
    (rest, sent) = message.cut('@')
    (head, items) = rest.cut(':')
    (id, references) = head.cut('<')
    input.add("message {id}\nreferences {references else ""}\n")
    if sent is some(text) { input.add("sent {text}\n") }
    for item in (items else "").chars {
      input.add(if item is 'A'..='Z' { "text {item}\n" } else { "attachment 01 {item}\n" })
    }
  }

  input
}

// Returns each message's references, as they were written.
pub fn take_reference_lines(edit collection: Collection) -> List<Text> {
  collection.take_references()
    .flat_map(buffer => buffer.written().lines().map(line => line.utf8_lossy()))
}

// Returns each message's sent text in brackets, or nothing if it has none.
pub fn sent_notes(collection: Collection) -> List<Text> {
  var notes = List<Text>.filled(collection.message_count, "")
  (messages, texts) = collection.sent_lines()
  for k, message in messages { notes[message] = "[{texts[k].utf8_lossy()}]" }
  notes
}

// Returns all that the program writes for a case, and its summary.
pub fn output_of(
  input: [u8],
  show: Show,
  tuning: Tuning,
  with_copies: Bool = false,
  most_first: Bool = false,
) -> (Text, Text) {
  rebuilt = rebuild(Collection.of(input, tuning), tuning, with_copies, most_first)
  (out, counts) =
    report.write(rebuilt, show, tuning, List<u8>(), (edit sink, text) => sink.extend(text))
  (out.utf8_lossy(), report.summary(rebuilt, counts))
}

pub fn random_blanks(edit rng: random.Rng) -> Text { [" ", " ", "\t", "  ", " \t "][rng.below(5)] }

fn messy_attachment(long: Str, odd: [Text], edit rng: random.Rng) -> Text {
  (fingerprint, name) = if rng.chance(0.8) { ("01", long) } else { (long, "my \t file") }
  stray = if rng.chance(0.2) { odd[rng.below(odd.size)] } else { "" }
  "{fingerprint}{random_blanks(edit rng)}{stray}{name}"
}

// Mostly valid lines, with odd blanks, stray control characters and sizes on both sides of a vector
// and a window. Some are cut short.
pub fn messy_case(edit rng: random.Rng) -> Text {
  oddness = rng.choice([0.0, 0.02, 0.2]) else 0.0
  odd: List<Text> = ["", " ", "\t", "\r", "\u{c}", " \r", "  ", "\t ", "\u{b}", "\u{7f}"]
  var input = if rng.chance(0.1) { "\u{feff}" } else { "" }, has_references = false
  var has_sent = false
  for n in 0..rng.below(40) {
    long = "x".repeat([1, 1, 1, 20, 20, 55 + rng.below(80), 4000 + rng.below(200)][rng.below(7)])
    (word, value) = match if n == 0 and rng.chance(0.95) { 0 } else { rng.below(9) } {
      0 | 1 => ("message", long)
      2 if not has_references or rng.chance(oddness) => ("references", "a\t{long} b")
      3 => ("attachment", messy_attachment(long, odd, edit rng))
      4 => ("", "")
      5 => ("text", long)
      6 if not has_sent or rng.chance(oddness) => ("sent", "ann \t{long}")
      else => (">".repeat([1, 2, 33][rng.below(3)]), "{long} é")
    }

    has_references = word == "references" or (has_references and word != "message")
    has_sent = word == "sent" or (has_sent and word != "message")
    for (usual, text) in [
      ("", word),
      (if value.is_empty() { "" } else { " " }, value),
      ("", "\n"),
    ] {
      input += if rng.chance(oddness) { odd[rng.below(odd.size)] } else { usual }
      input += text
    }
  }

  if rng.chance(0.3) {
    for _ in 0..=rng.below([1, 10, 5000][rng.below(3)]) { _ = input.pop() }
  }

  input
}
