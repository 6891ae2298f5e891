import random
import ./helpers { messy_case, sent_notes, take_reference_lines }
import ./segment { Problem }

fn items_of(record: Record) -> List<Text> {
  record.body().items().map(item => {
    text = item.utf8_lossy()
    if text.starts_with(" ") { "file:{text[1..]}" } else { "text:{text}" }
  })
}

// Describes each message, or the first bad line.
fn parsed(input: [u8], span_bytes: Int = 1000, chunk_bytes: Int = 1000) -> Text {
  var collection = Collection.of(input, Tuning {
    most_span_bytes: span_bytes,
    chunk_bytes,
  }) catch bad {
    problem = Problem.all.first_where(problem => bad.message.ends_with(": {problem.explanation}"))
    return "{bad.message.cut(':').0}: {problem?.name else bad.message}"
  }

  references = take_reference_lines(edit collection)
  sent = sent_notes(collection)
  List
    .filled_by(collection.message_count, n => {
      record = collection.record(Node(n))
      "{record.id().utf8_lossy()}<{references[n]}>{sent[n]}{items_of(record).join("|")}"
    })
    .join(" ")
}

test "every kind of line is read, wherever the input is cut" {
  input = "\nmessage a\ntext message b\n\nmessage b\n>> One  two \nreferences x\ta\n"
    + "attachment 9f my file.pdf\n> > 5 million\n>\ntext\n  message\tc\n"
  expect parsed(input, each(1..130), each(1, 20, 1000))
    == "a<>text:message b b<x\ta>text:One  two|file:9f my file.pdf|text:> 5 million c<>"
}

test "a sent line belongs to its message and isn't a paragraph, wherever the input is cut" {
  input = "message a\nsent ann  9:00\nmessage b\nmessage c\ntext Hi\n sent \t bo \r\n> sent cy\n"
  expect parsed(input, each(1..80), each(1, 20, 1000))
    == "a<>[ann  9:00] b<> c<>[bo]text:Hi|text:sent cy"
}

test "Windows line endings and a byte-order mark are ignored" {
  expect parsed("\u{feff}message a\r\nreferences b\r\ntext Hi\r\n\r\n", each(1..50))
    == "a<b>text:Hi"
}

test "the first bad line is the one reported, wherever the input is cut" {
  expect parsed("message a\nmessage b\nwhat\nmessage c\nmessage\n", each(1..45))
    == "line 3: unknown_line"
}

test parsed {
  ""                                      => ""
  "\n \n"                                 => ""
  "From: ann\n"                           => "line 1: unknown_line"
  "message a\n>quote\n"                   => "line 2: unknown_line"
  "message a\nmessages b\n"               => "line 2: unknown_line"
  "\ntext Hi\nmessage a\n"                => "line 2: outside_message"
  "message\n"                             => "line 1: bad_id"
  "message a b\n"                         => "line 1: bad_id"
  "message a\u{c}b\n"                     => "line 1: bad_id"
  "message a\nreferences b\u{1b}\n"       => "line 2: bad_references"
  "message a\nreferences\nreferences b\n" => "line 3: more_references"
  "message a\nsent \t\n"                  => "line 2: empty_sent"
  "message a\nsent b\ntext c\nsent b\n"   => "line 4: more_sent"
  "sent ann\nmessage a\n"                 => "line 1: outside_message"
  "message a\nsent ann\rmessage b\n"      => "line 2: inner_return"
  "message a\nattachment contract.pdf \n" => "line 2: bad_attachment"
  "message a\n \t\r\u{c}"                 => "a<>"
  "\u{feff}"                              => ""
  "message a"                             => "line 1: cut_short"
  "message a\n\nmess"                     => "line 3: cut_short"
  "\ntext Hi"                             => "line 2: cut_short"
  "what\nmessage a"                       => "line 1: unknown_line"
  "message a\rtext Hi\n"                  => "line 1: inner_return"
  "message\ra\n"                          => "line 1: inner_return"
  "message a\nmessage \rb\n"              => "line 2: inner_return"
  "message a\nreferences \rb\n"           => "line 2: inner_return"
  "message a\n> \r Hi\n"                  => "line 2: inner_return"
  "\r\r\ntext Hi\rmessage a\n"            => "line 2: inner_return"
  "message a\rtext Hi\r"                  => "line 1: inner_return"
  "message a\nwhat\ntext a\rb\n"          => "line 2: unknown_line"
  "\u{feff}\r message a\r\u{c}\t\r\n"     => "a<>"
}

// What `parsed` should give, from a plain reading of the whole input that shares no code with it.
fn plainly_parsed(input: Str) -> Text {
  var messages = List<(Text, Text?, List<Text>, Text)>()
  all = input.trim_prefix("\u{feff}").split('\n').list()
  for number, line in all {
    word = line.trim().split_in(blanks)[0]
    value = line.trim()[word.size..].trim_start()
    is_paragraph = word == "text" or word.bytes.all(byte => byte == '>')
    has_control = value.bytes.any(byte => (byte < ' ' and byte != '\t') or byte == 0x7f)
    has_blank = value.has(' ') or value.has('\t')
    place = "line {number + 1}"
    if word.is_empty() { continue }
    if line.split('\r').filter(part => not part.trim().is_empty()).size > 1 {
      return "{place}: inner_return"
    }

    if number == all.size - 1 { return "{place}: cut_short" }
    if word == "message" {
      if value.is_empty() or has_blank or has_control { return "{place}: bad_id" }
      messages.push((value, none, [], ""))
      continue
    }

    if not is_paragraph and word != "references" and word != "sent" and word != "attachment" {
      return "{place}: unknown_line"
    }

    edit message = messages.last() else return "{place}: outside_message"
    if is_paragraph {
      if not value.is_empty() { message.2.push("text:{value}") }
    } else if word == "attachment" {
      if not has_blank { return "{place}: bad_attachment" }
      fingerprint = value.split_in(blanks)[0]
      message.2.push("file:{fingerprint} {value[fingerprint.size..].trim_start()}")
    } else if word == "sent" {
      if not message.3.is_empty() { return "{place}: more_sent" }
      if value.is_empty() { return "{place}: empty_sent" }
      message.3 = "[{value}]"
    } else {
      if message.1 is not none { return "{place}: more_references" }
      if has_control { return "{place}: bad_references" }
      message.1 = value
    }
  }

  messages
    .map(((id, references, items, sent)) => "{id}<{references else ""}>{sent}{items.join("|")}")
    .join(" ")
}

const blanks = ascii_set(" \t")

test "a carriage return is refused or harmless, wherever it's put in a messy case" (seed: u32) {
  var rng = random.new(seed)
  var input = messy_case(edit rng)
  places = input.bytes.find_all_bytes(["\n", " ", "x"][rng.below(3)])
  input.insert(rng.choice(places) else 0, "\r")
  expected = plainly_parsed(input)
  expect parsed(input, 1 << 20, 1 << 20) == expected
  expect parsed(input, 500 + rng.below(5000), 1 + rng.below(5000)) == expected
}

test "it agrees with a plain parser on messy cases, however they're cut" (seed: u32) {
  var rng = random.new(seed)
  input = messy_case(edit rng)
  expected = plainly_parsed(input)
  expect parsed(input, 1 << 20, 1 << 20) == expected
  expect parsed(input, 500 + rng.below(5000), 1 + rng.below(5000)) == expected
}
