import ./helpers { take_reference_lines }
import ./segment { Problem }

fn items_of(record: Record) -> List<Text> {
  record.body().items().map(item => {
    text = item.utf8_lossy()
    if text.starts_with(" ") { "file:{text[1..]}" } else { "text:{text}" }
  })
}

// Describes each message, or the first bad line.
fn parsed(input: [u8], span_bytes: Int = 1000, chunk_bytes: Int = 1000) -> Text {
  var collection = Collection.of(input, Tuning {
    most_span_bytes: span_bytes,
    chunk_bytes,
  }) catch bad {
    problem = Problem.all.first_where(problem => bad.message.ends_with(": {problem.explanation}"))
    return "{bad.message.cut(':').0}: {problem?.name else bad.message}"
  }

  references = take_reference_lines(edit collection)
  List
    .filled_by(collection.message_count, n => {
      record = collection.record(Node(n))
      "{record.id().utf8_lossy()}<{references[n]}>{items_of(record).join("|")}"
    })
    .join(" ")
}

test "every kind of line is read, wherever the input is cut" {
  input = "\nmessage a\ntext message b\n\nmessage b\n>> One  two \nreferences x\ta\n"
    + "attachment 9f my file.pdf\n> > 5 million\n>\ntext\n  message\tc"
  expect parsed(input, each(1..130), each(1, 20, 1000))
    == "a<>text:message b b<x\ta>text:One  two|file:9f my file.pdf|text:> 5 million c<>"
}

test "Windows line endings and a byte-order mark are ignored" {
  expect parsed("\u{feff}message a\r\nreferences b\r\ntext Hi\r\n\r\n", each(1..50))
    == "a<b>text:Hi"
}

test "the first bad line is the one reported, wherever the input is cut" {
  expect parsed("message a\nmessage b\nwhat\nmessage c\nmessage\n", each(1..45))
    == "line 3: unknown_line"
}

test parsed {
  ""                                      => ""
  "\n \n"                                 => ""
  "From: ann"                             => "line 1: unknown_line"
  "message a\n>quote"                     => "line 2: unknown_line"
  "message a\nmessages b"                 => "line 2: unknown_line"
  "\ntext Hi\nmessage a"                  => "line 2: outside_message"
  "message"                               => "line 1: bad_id"
  "message a b"                           => "line 1: bad_id"
  "message a\rtext Hi"                    => "line 1: bad_id"
  "message a\nreferences b\u{1b}"         => "line 2: bad_references"
  "message a\nreferences\nreferences b"   => "line 3: more_references"
  "message a\nattachment contract.pdf \n" => "line 2: bad_attachment"
}
