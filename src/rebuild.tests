import ./cover { judge }
import ./helpers { Setup, case_of, output_of }

// Describes each row: a listed message by its name, and a covered one as "name=cover".
fn judged(sketch: Str, setup: Setup) -> Text {
  collection = Collection.of(case_of(sketch), setup.tuning)
  rebuilt = rebuild(collection, setup.tuning)
  var described = List<Text>()
  for batch in 0..rebuilt.forest.batch_count() {
    rows = rebuilt.forest.rows(batch)
    ids = rows.map(row => rebuilt.collection.id(row.node).utf8_lossy())
    result = judge(rows, rebuilt.collection, none, setup.tuning)
    for at, cover in result.covers {
      note = if result.is_missing(rows[at]) {
        "?"
      } else if cover == at {
        ""
      } else {
        "={ids[cover]}"
      }

      described.push(ids[at] + note)
    }
  }

  described.join(" ")
}

test "the last reply covers all that it quotes, in any order" {
  expect judged("a:P, b<a:QP, c<b:PRQQ", each(Setup.all)) == "a=c b=c c"
}

test "an attachment that isn't passed on keeps its message listed" {
  expect judged("a:Pf, b<a:QP", each(Setup.all)) == "a b"
  expect judged("a:Pf, b<a:QP, c<b:fPQ", each(Setup.all)) == "a=c b=c c"
}

test "a message stays if its text is only spread over several replies" {
  expect judged("a:PQ, b<a:PR, c<b:QS", each(Setup.all)) == "a b c"
}

test "a cover can be below a placeholder, or below a reply that doesn't quote" {
  expect judged("a:P, b<a x:Q, c<b:P", each(Setup.all)) == "a=c x? b c"
}

test "nothing is covered from above, from beside or from another conversation" {
  expect judged("a:PQ, b<a:P, c<a:P, d:PQ", each(Setup.all)) == "a b c d"
}

test "of identical messages in a loop, one stays listed" {
  expect judged("a<c:P, b<a:P, c<b:P", each(Setup.all)) == "a=c b=c c"
}

test "any reply covers an empty message" {
  expect judged("a, b<a:P, c<b", each(Setup.all)) == "a=b b c"
}

test "a changed quote or attachment doesn't cover the original" {
  (original, reply) = each(
    ("text Pay 5", "> Pay 6"),
    ("text Pay 5", "> pay 5"),
    ("text Pay 5", "> Pay 50"),
    ("text > 5 million", "> 5 million"),
    ("attachment 01 deal.pdf", "attachment 02 deal.pdf"),
    ("attachment 01 deal.pdf", "attachment 01d eal.pdf"),
    ("attachment 01 my deal.pdf", "attachment 01 my  deal.pdf"),
    ("attachment 01 deal.pdf", "> 01 deal.pdf"),
  )

  input = "message a\n{original}\nmessage b\nreferences a\n{reply}\n"
  expect output_of(input, :list, each(Setup.all).tuning).0 == "a\nb\n"
}

test "an attachment is the same whatever blanks come before its name" {
  (original, reply) = each(("9f deal.pdf", "9f\tdeal.pdf"), ("9f  deal.pdf", "9f deal.pdf"))
  input = "message a\nattachment {original}\nmessage b\nreferences a\nattachment {reply}\n"
  expect output_of(input, :list, each(Setup.all).tuning).0 == "b\n"
}

test "no message is hidden, whichever line feeds turn into carriage returns" {
  var input = ""
  for line in [
    "message a", "text Hi", "", "message b", "attachment 9f x", "message c", "> Hi", "message d",
  ] {
    input += line + each("\n", "\r")
  }

  (list, _) = output_of(input + "\n", :list, each(Setup.all).tuning) catch BadInput(bad) {
    expect bad.message.contains("carriage return")
    return
  }

  expect list == "a\nb\nc\nd\n"
}

test "a namesake is reported with its own line and the first message's" {
  expect judged("a:P, b, a:P", each(Setup.all)) fails BadInput {
    message: "line 6: the message at line 1 already has this identifier. "
      + "If they're copies of one email, use --copies",
  }
}

test "a repeated reference counts only at its last place" {
  (references, missing) = each(("a x x", "missing x\n"), ("a x y x", "missing y\nmissing x\n"))
  input = "message a\ntext Offer\nmessage b\nreferences {references}\ntext Agreed\n> Offer\n"
  expect output_of(input, :both, each(Setup.all).tuning).0
    == "Conversation 1\nskip a (covered by b)\n{missing}read b\n\nReading list\nb\n"
}

test "a real loop is cut, though its references are repeated" {
  input = "message a\nreferences a a\ntext One\nmessage b\nreferences b x x\ntext Two\n"
  expect output_of(input, :both, each(Setup.all).tuning).0
    == "Conversation 1\nread a (loop cut, replies to a)\n\n"
      + "Conversation 2\nread b (loop cut, replies to x)\nmissing x\n\nReading list\na\nb\n"
}

test "a cover is found at the far end of a long conversation" {
  replies = List.filled_by(100, n => "m{n + 1}<m{n}:R")
  verdicts = judged("m0:PQ, {replies.join(", ")}, last<m100:QP", each(Setup.all))
  expect verdicts.starts_with("m0=last m1=m100 ") and verdicts.ends_with(" m99=m100 m100 last")
}

test "a cover is found behind more listed replies than are tried one by one" {
  others = List.filled_by(300, n => "r{n}<a:{["P", "Q", "PR", "QR"][n % 4]}")
  verdicts = judged("top:QP, a<top:PQ, {others.join(", ")}, last<a:RQP", each(Setup.all))
  expect verdicts.starts_with("top=last a=last r0 r1 ") and verdicts.ends_with(" r299 last")
}
