import ./segment { Problem }

fn items_of(message: Message) -> List<Text> {
  message.body.items().map(item => {
    text = item.utf8_lossy()
    if text.starts_with(" ") { "file:{text[1..]}" } else { "text:{text}" }
  })
}

// Describes each message, or the first bad line.
fn parsed(input: [u8], span_bytes: Int = 1000, chunk_bytes: Int = 1000) -> Text {
  collection = Collection.of(input, Tuning { most_span_bytes: span_bytes, chunk_bytes }) catch bad {
    problem = Problem.all.first_where(problem => bad.message.ends_with(": {problem.explanation}"))
    return "{bad.message.cut(':').0}: {problem?.name else bad.message}"
  }

  messages = collection.messages()
  messages
    .map(message => {
      "{message.id.utf8_lossy()}<{message.references.utf8_lossy()}>{items_of(message).join("|")}"
    })
    .join(" ")
}

test "every kind of line is read, wherever the input is cut" {
  input = "\nmessage a\ntext message b\n\nmessage b\n>> One  two \nreferences x\ta\n"
    + "attachment 9f my file.pdf\n> > 5 million\n>\ntext\n  message\tc"
  expect parsed(input, each(1..130), each(1, 20, 1000))
    == "a<>text:message b b<x\ta>text:One  two|file:9f my file.pdf|text:> 5 million c<>"
}

test "Windows line endings and a byte-order mark are ignored" {
  expect parsed("\u{feff}message a\r\nreferences b\r\ntext Hi\r\n\r\n", each(1..50))
    == "a<b>text:Hi"
}

test "the first bad line is the one reported, wherever the input is cut" {
  expect parsed("message a\nmessage b\nwhat\nmessage c\nmessage\n", each(1..45))
    == "line 3: unknown_line"
}

test parsed {
  ""                                      => ""
  "\n \n"                                 => ""
  "From: ann"                             => "line 1: unknown_line"
  "message a\n>quote"                     => "line 2: unknown_line"
  "message a\nmessages b"                 => "line 2: unknown_line"
  "\ntext Hi\nmessage a"                  => "line 2: outside_message"
  "message"                               => "line 1: bad_id"
  "message a b"                           => "line 1: bad_id"
  "message a\rtext Hi"                    => "line 1: bad_id"
  "message a\nreferences b\u{1b}"         => "line 2: bad_references"
  "message a\nreferences\nreferences b"   => "line 3: more_references"
  "message a\nattachment contract.pdf \n" => "line 2: bad_attachment"
}

test "references are taken from the end" {
  expect split_last_reference("a b \t c") == ("a b".bytes, "c".bytes)
  expect split_last_reference("a") == ("".bytes, "a".bytes)
  expect split_last_reference("") == ("".bytes, "".bytes)
}
