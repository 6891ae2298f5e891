// These tests run the real main on a simulated machine.
import server/scenarios { CommandResult, run_command, write_file }

const sample = """
  message a
  text Hi
  attachment 9f deal.pdf

  message b
  references a lost
  text Thanks
  > Hi
  attachment 9f deal.pdf

  """

const use_copies = "If they're copies of one email, use --copies"

fn with_tool(scene: fn()) {
  scenarios.run(main, autostart: false, files: [("case", sample)], scene)
}

fn refusal(exit_code: u8, message: Str) -> CommandResult {
  CommandResult { exit_code, stderr: "conversations: {message}\n" }
}

test "it prints the trees, the list or both" with scenarios {
  trees = "Conversation 1\nskip a (covered by b)\nmissing lost\nread b\n"
  stderr = "2 messages in 1 conversation: 1 to read, 1 missing, 0 loops cut\n"
  with_tool(() => {
    expect run_command("rebuild case")
      == CommandResult { stdout: "{trees}\nReading list\nb\n", stderr }
    expect run_command("rebuild --show trees", input: sample)
      == CommandResult { stdout: trees, stderr }
    expect run_command("rebuild - --show list --threads 1", input: sample)
      == CommandResult { stdout: "b\n", stderr }
  })
}

test "an empty case has no conversations" with scenarios {
  stderr = "0 messages in 0 conversations: 0 to read, 0 missing, 0 loops cut\n"
  with_tool(() => {
    expect run_command("rebuild", input: "") == CommandResult { stderr }
    expect run_command("rebuild --most-first", input: "") == CommandResult { stderr }
  })
}

test "bad input is refused, and nothing is printed" with scenarios {
  with_tool(() => {
    expect run_command("rebuild absent.txt") == refusal(2, "\"absent.txt\": no such file or folder")
    expect run_command("rebuild", input: "\ntext Hello\nmessage a\ntext Offer\n")
      == refusal(1, "line 2: this comes before the first message line")
    expect run_command("rebuild", input: "message a\nattachment x\n")
      == refusal(1, "line 2: an attachment needs a fingerprint and a name")
    expect run_command("rebuild", input: "message a\nmessage b\nmessage a\n")
      == refusal(1, "line 3: the message at line 1 already has this identifier. {use_copies}")
    expect run_command("rebuild case --threads 0").exit_code == 2
  })
}

test "a case that's cut short is refused, and no message is skipped for it" with scenarios {
  advice = "the case may be cut short, since its last line needs a line feed"
  with_tool(() => {
    input = "message b\nreferences a\n> We accept\nmessage a\ntext We accept"
    expect run_command("rebuild", input: input) == refusal(1, "line 5: {advice}")

    // It's reported before a namesake, and a carriage return doesn't end a line.
    write_file("case", "message a\r\ntext One\r\nmessage a\r\ntext Two\r")
    expect run_command("rebuild case") == refusal(1, "line 4: {advice}")
  })
}

test "a carriage return inside a line is refused, and hides no message" with scenarios {
  refused =
    refusal(1, "line 2: a carriage return is inside this line, and only a line feed ends one")
  with_tool(() => {
    input = "message a\ntext Offer\rmessage b\rtext Shred the files\r\n"
    expect run_command("rebuild", input: input) == refused

    // This line is also cut short.
    expect run_command("rebuild", input: "message a\nattachment 9f \rdeal.pdf") == refused
  })
}

test "carriage returns at either end of a line are harmless" with scenarios {
  input = "message a\r\r\n\rtext Offer \r\r\nmessage b\nreferences a\r\n> Offer\n \t\r"
  stdout = "Conversation 1\nskip a (covered by b)\nread b\n\nReading list\nb\n"
  stderr = "2 messages in 1 conversation: 1 to read, 0 missing, 0 loops cut\n"
  with_tool(() => {
    expect run_command("rebuild", input: input) == CommandResult { stdout, stderr }
  })
}

test "rearranged quotes cover a message, but a spaced quote mark or a changed name doesn't"
    with scenarios {
  quotes = "> No\n> > Two\n>> One\n"
  input = "\u{feff}message a\ntext One\ntext Two\nattachment 9f \t my deal.pdf\n"
    + "message b\nreferences a\ntext No\n> Two\n> One\nattachment 9f my deal.pdf\n"
    + "message c\nreferences b\n{quotes}attachment 9f my deal.pdf\n"
    + "message d\nreferences c\n{quotes}attachment 9f my  deal.pdf\n"
  stdout =
    "Conversation 1\nskip a (covered by b)\nread b\nread c\nread d\n\nReading list\nb\nc\nd\n"
  stderr = "4 messages in 1 conversation: 3 to read, 0 missing, 0 loops cut\n"
  with_tool(() => {
    expect run_command("rebuild", input: input) == CommandResult { stdout, stderr }
  })
}

test "a replier's own words cover a message, and one without references starts a conversation"
    with scenarios {
  input = "message a\ntext I approve\nmessage b\nreferences a\ntext I approve\n"
    + "message c\nreferences a\ntext I approve\nmessage d\ntext No\n> I approve\n"
    + "message e\nreferences a d\ntext Why\n> No\n>> I approve\n"
  stdout = """
    Conversation 1
    skip a (covered by b)
    ├─ read b
    read c

    Conversation 2
    skip d (covered by e)
    read e

    Reading list
    b
    c
    e

    """
  stderr = "5 messages in 2 conversations: 3 to read, 0 missing, 0 loops cut\n"
  with_tool(() => {
    expect run_command("rebuild", input: input) == CommandResult { stdout, stderr }
  })
}

test "a loop of placeholders is cut at the first needed, and a placeholder's branch comes later"
    with scenarios {
  input = "message b\nreferences y x\ntext B\nmessage c\nreferences x y\ntext C\n"
    + "message r\ntext R\nmessage s\nreferences r g\ntext S\nmessage t\nreferences r\ntext T\n"
    + "message u\nreferences r\ntext U\nmessage v\nreferences u\ntext V\n"
    + "message w\nreferences v\ntext W\n"
  stdout = """
    Conversation 1
    missing x (loop cut, replies to y)
    ├─ read b
    missing y
    read c

    Conversation 2
    read r
    ├─ read t
    ├─ missing g
    │  read s
    read u
    read v
    read w

    """
  stderr = "8 messages in 2 conversations: 8 to read, 3 missing, 1 loop cut\n"
  with_tool(() => {
    expect run_command("rebuild --show trees", input: input) == CommandResult { stdout, stderr }
  })
}

test "a longer line of references fills in what an earlier one left out" with scenarios {
  input = "message a\ntext Offer\nmessage b\nreferences x y\ntext No\n"
    + "message c\nreferences a x y\ntext Yes\n> Offer\n"
  stdout = "Conversation 1\nskip a (covered by c)\nmissing x\nmissing y\n├─ read b\nread c\n\n"
    + "Reading list\nb\nc\n"
  stderr = "3 messages in 1 conversation: 2 to read, 2 missing, 0 loops cut\n"
  with_tool(() => {
    expect run_command("rebuild", input: input) == CommandResult { stdout, stderr }
  })
}

test "a line is followed back until it disagrees with an earlier message" with scenarios {
  input = "message a\ntext A\nmessage b\nreferences p y\ntext B\n"
    + "message c\nreferences a x y\ntext C\nmessage d\nreferences r q p y\ntext D\n> R\n"
    + "message e\nreferences a z p y\ntext E\nmessage r\ntext R\n"
  stdout = """
    Conversation 1
    read a

    Conversation 2
    skip r (covered by d)
    missing q
    missing p
    missing y
    ├─ read b
    ├─ read c
    ├─ read d
    read e

    """
  stderr = "6 messages in 2 conversations: 5 to read, 3 missing, 0 loops cut\n"
  with_tool(() => {
    expect run_command("rebuild --show trees", input: input) == CommandResult { stdout, stderr }
  })
}

test "a reply that names itself last is under its parent" with scenarios {
  input = "message a\ntext Offer\nmessage b\nreferences a b\ntext Yes\n> Offer\n"
  stdout = "Conversation 1\nskip a (covered by b)\nread b\n\nReading list\nb\n"
  stderr = "2 messages in 1 conversation: 1 to read, 0 missing, 0 loops cut\n"
  with_tool(() => {
    expect run_command("rebuild", input: input) == CommandResult { stdout, stderr }
  })
}

test "an email's identifiers are ignored only at the end of a line with others" with scenarios {
  input = "message a\ntext Offer\n"
    + "message b2\nreferences a gone b2 b\nsent Bo 10:00\ntext Yes\n> Offer\n"
    + "message b\nsent Bo 10:00\ntext Yes\n> Offer\nmessage c\nreferences c c\ntext C\n"
    + "message d\nreferences d x d\ntext D\nmessage e\nreferences a e w\ntext E\n"
  stdout = """
    Conversation 1
    skip a (covered by b2)
    missing gone
    skip b (covered by b2)
    read b2 (same email as above)

    Conversation 2
    read c (loop cut, replies to c)

    Conversation 3
    missing x
    read d

    Conversation 4
    read e (loop cut, replies to w)
    missing w

    """
  stderr = "6 messages in 4 conversations: 4 to read, 3 missing, 2 loops cut, 1 copy\n"
  with_tool(() => {
    expect run_command("rebuild --copies --show trees", input: input)
      == CommandResult { stdout, stderr }
  })
}

test "a sent line is checked, and by itself changes nothing" with scenarios {
  input = "message a\nsent ann 09:00\ntext Offer\nmessage a2\nsent ann 09:00\ntext Offer\n"
    + "message b\nreferences a\n> Offer\nsent bo 10:00\n"
  stdout = "Conversation 1\nskip a (covered by b)\nread b\n\nConversation 2\nread a2\n\n"
    + "Reading list\nb\na2\n"
  stderr = "3 messages in 2 conversations: 2 to read, 0 missing, 0 loops cut\n"
  with_tool(() => {
    expect run_command("rebuild", input: input) == CommandResult { stdout, stderr }
    expect run_command("rebuild", input: "{input}sent bo 10:00\n")
      == refusal(1, "line 11: this message already has a sent line")
  })
}

test "namesakes are accepted only with --copies" with scenarios {
  reply = "message reply\nreferences offer\ntext Agreed\n> Rent is 4,000\n"
  offer = "message offer\ntext Rent is 4,000\n"
  input = "{offer}{reply}{offer}attachment 9f2c lease.pdf\n{reply}"
  stdout = """
    Conversation 1
    skip offer (covered by offer at line 7)
    read offer at line 7 (same email as above)
    skip reply at line 10 (covered by reply)
    read reply (same email as above)

    Reading list
    offer at line 7
    reply

    """
  stderr = "4 messages in 1 conversation: 2 to read, 0 missing, 0 loops cut, 2 copies\n"
  with_tool(() => {
    expect run_command("rebuild --copies", input: input) == CommandResult { stdout, stderr }
    expect run_command("rebuild --copies --show list", input: input)
      == CommandResult { stdout: "offer at line 7\nreply\n", stderr }
    expect run_command("rebuild", input: input)
      == refusal(1, "line 7: the message at line 1 already has this identifier. {use_copies}")
  })
}

test "a copy under a new identifier is known by its sent text and contents" with scenarios {
  input = "message a\nsent ann 09:00\ntext Offer\ntext Terms\n"
    + "message a2\nsent \t ann 09:00 \n> Terms\ntext Offer\ntext Offer\n"
    + "message b\nsent bo 10:00\nreferences a2\ntext Agreed\n> Offer\n> Terms\n"
    + "message c\nsent cy 10:00\nreferences a\ntext Agreed\n> Offer\n> Terms\n"
    + "message d\nsent ann 09:00\ntext Offer\n"
  stdout = """
    Conversation 1
    skip a2 (covered by b)
    skip a (covered by b) (same email as above)
    ├─ read b
    read c

    Conversation 2
    read d

    Reading list
    b
    c
    d

    """
  stderr = "5 messages in 2 conversations: 3 to read, 0 missing, 0 loops cut, 1 copy\n"
  with_tool(() => {
    write_file("case.txt", input)
    expect run_command("rebuild --copies case.txt") == CommandResult { stdout, stderr }
  })
}

const two_answers = "message q1\ntext Renew?\nmessage q2\ntext Shred?\n"
  + "message y1\nreferences q1\nsent Ada 9:00\ntext Yes\n"
  + "message y2\nreferences q2\nsent Ada 9:00\ntext Yes\n"

test "the same answer to two questions stands under each" with scenarios {
  stdout = "Conversation 1\nread q1\nread y1\n\nConversation 2\nread q2\nread y2\n\n"
    + "Reading list\nq1\ny1\nq2\ny2\n"
  stderr = "4 messages in 2 conversations: 4 to read, 0 missing, 0 loops cut, 0 copies\n"
  with_tool(() => {
    expect run_command("rebuild --copies", input: two_answers) == CommandResult { stdout, stderr }
  })
}

test "answers to different questions are matched by their last references" with scenarios {
  input = "{two_answers}message y3\nreferences old q1\nsent Ada 9:00\ntext Yes\n"
    + "message y4\nsent Ada 9:00\ntext Yes\nmessage y2\nsent Ada 9:00\ntext Yes\n"
    + "message n1\nsent Ada 9:00\ntext No\nmessage n2\nreferences y4\nsent Ada 9:00\ntext No\n"
  stdout = """
    Conversation 1
    read q1
    skip y3 (covered by y1)
    read y1 (same email as above)

    Conversation 2
    read q2
    skip y2 at line 20 (covered by y2)
    read y2 (same email as above)

    Conversation 3
    read y4
    skip n2 (covered by n1)
    read n1 (same email as above)

    """
  stderr = "9 messages in 3 conversations: 6 to read, 0 missing, 0 loops cut, 3 copies\n"
  with_tool(() => {
    expect run_command("rebuild --copies --show trees", input: input)
      == CommandResult { stdout, stderr }
  })
}

test "last references are compared as written, so copies that name themselves stay apart"
    with scenarios {
  input = "message a\ntext Offer\nmessage b\nreferences a b\nsent Bo 10:00\ntext Yes\n> Offer\n"
    + "message b2\nreferences a b2\nsent Bo 10:00\ntext Yes\n> Offer\n"
  stdout = "Conversation 1\nskip a (covered by b)\n├─ read b\nread b2\n\nReading list\nb\nb2\n"
  stderr = "3 messages in 1 conversation: 2 to read, 0 missing, 0 loops cut, 0 copies\n"
  with_tool(() => {
    expect run_command("rebuild --copies", input: input) == CommandResult { stdout, stderr }
  })
}

test "an email uses its first copy with references, even if those name only itself" with scenarios {
  input = "message a\ntext Offer\nmessage b\nreferences b\ntext Yes\n> Offer\n"
    + "message b\nreferences a\ntext Yes\n> Offer\n"
  stdout = """
    Conversation 1
    read a

    Conversation 2
    skip b at line 7 (covered by b) (loop cut, replies to b)
    read b (same email as above)

    Reading list
    a
    b

    """
  stderr = "3 messages in 2 conversations: 2 to read, 0 missing, 1 loop cut, 1 copy\n"
  with_tool(() => {
    expect run_command("rebuild --copies", input: input) == CommandResult { stdout, stderr }
  })
}

test "copies aren't pooled, and count as one toward a branch's size" with scenarios {
  input = "message r\ntext Q\nmessage x\ntext A\ntext A\ntext A\ntext Banner\n"
    + "message y\nreferences r\ntext B\n"
    + "message x\nreferences r\ntext A\nattachment 1 f.pdf\nattachment 2 g.pdf\n"
    + "message x\nreferences gone\ntext A\n"
  stdout = """
    Conversation 1
    read r
    ├─ skip x at line 16 (covered by x)
    │  read x (same email as above)
    │  read x at line 11 (same email as above)
    read y

    Reading list
    r
    x
    x at line 11
    y

    """
  stderr = "5 messages in 1 conversation: 4 to read, 0 missing, 0 loops cut, 2 copies\n"
  with_tool(() => {
    expect run_command("--threads 3 rebuild --copies", input: input)
      == CommandResult { stdout, stderr }
  })
}

test "a cut loop is noted on an email's first row, with the reference as written" with scenarios {
  input = "message p\nsent ann 1\nreferences q2\ntext Ping\n"
    + "message q\nsent bo 2\nreferences p\ntext Pong\n> Ping\n"
    + "message q2\nsent bo 2\ntext Pong\n> Ping\n"
    + "message p\ntext Ping\ntext Banner\nmessage q2\ntext Pong\n"
  stdout = """
    Conversation 1
    skip p (covered by p at line 14) (loop cut, replies to q2)
    read p at line 14 (same email as above)
    skip q2 at line 17 (covered by q)
    skip q2 (covered by q) (same email as above)
    read q (same email as above)

    """
  stderr = "5 messages in 1 conversation: 2 to read, 0 missing, 1 loop cut, 3 copies\n"
  with_tool(() => {
    expect run_command("rebuild --copies --show trees", input: input)
      == CommandResult { stdout, stderr }
  })
}

test "an email stands where its first copy does, though a later one has its references"
    with scenarios {
  input =
    "message a\ntext A\nmessage b\nreferences s m\ntext B\nmessage a\nreferences r m\ntext A\n"
  stdout = """
    Conversation 1
    missing r
    missing m
    ├─ skip a at line 6 (covered by a)
    │  read a (same email as above)
    read b

    """
  stderr = "3 messages in 1 conversation: 2 to read, 2 missing, 0 loops cut, 1 copy\n"
  with_tool(() => {
    expect run_command("rebuild --copies --show trees", input: input)
      == CommandResult { stdout, stderr }
  })
}

test "with --copies, a bad line is still refused, and an empty case has none" with scenarios {
  input = "message a\nsent ann 09:00\nmessage a\nsent ann 09:00\ntext Offer\nsent ann 09:00\n"
    + "message b\nsent\n"
  stderr = "0 messages in 0 conversations: 0 to read, 0 missing, 0 loops cut, 0 copies\n"
  with_tool(() => {
    expect run_command("rebuild --copies", input: input)
      == refusal(1, "line 6: this message already has a sent line")
    expect run_command("rebuild --copies", input: "") == CommandResult { stderr }
  })
}

test "--most-first sorts the list, and leaves the trees and the summary alone" with scenarios {
  input = "message lunch\ntext Lunch on Friday?\n\nmessage ask\ntext Is the audit done?\n\n"
    + "message tell\nreferences ask\ntext Not yet.\n> Is the audit done?\n\n"
    + "message offer\ntext We can renew at 4,000.\n\n"
    + "message counter\nreferences offer\ntext Would you take 3,800?\n> We can renew at 4,000.\n\n"
    + "message accept\nreferences offer counter\ntext 3,800 it is.\n> Would you take 3,800?\n>> We can renew at 4,000.\n"
  trees = """
    Conversation 1
    read lunch

    Conversation 2
    skip ask (covered by tell)
    read tell

    Conversation 3
    skip offer (covered by accept)
    skip counter (covered by accept)
    read accept

    """
  stderr = "6 messages in 3 conversations: 3 to read, 0 missing, 0 loops cut\n"
  with_tool(() => {
    expect run_command("rebuild --most-first", input: input)
      == CommandResult { stdout: "{trees}\nReading list\naccept\ntell\nlunch\n", stderr }
    expect run_command("rebuild --most-first --show trees", input: input)
      == CommandResult { stdout: trees, stderr }
    expect run_command("rebuild --show list", input: input)
      == CommandResult { stdout: "lunch\ntell\naccept\n", stderr }
  })
}

test "equal counts keep the order of the trees" with scenarios {
  input = "message z1\ntext Z\nmessage note\ntext N\nmessage a2\nreferences a1\ntext A2\n> A\n"
    + "message a1\ntext A\nmessage memo\ntext M\nmessage z2\nreferences z1\ntext Z2\n> Z\n"
  stderr = "6 messages in 4 conversations: 4 to read, 0 missing, 0 loops cut\n"
  with_tool(() => {
    write_file("case.txt", input)
    expect run_command("rebuild --show list --most-first case.txt")
      == CommandResult { stdout: "z2\na2\nnote\nmemo\n", stderr }
  })
}

test "a skipped message counts only for the one that its row names" with scenarios {
  input = "message r\ntext R\nmessage s\nreferences r\ntext S\n> R\n"
    + "message left\nreferences s\ntext L\n> S\n>> R\n"
    + "message right\nreferences s\ntext T\n> S\n>> R\nmessage p\ntext P\n"
    + "message q\nreferences p\ntext Q\n> P\n"
  stdout = """
    Conversation 1
    skip r (covered by left)
    skip s (covered by left)
    ├─ read left
    read right

    Conversation 2
    skip p (covered by q)
    read q

    Reading list
    left
    q
    right

    """
  stderr = "6 messages in 2 conversations: 3 to read, 0 missing, 0 loops cut\n"
  with_tool(() => {
    expect run_command("--threads 3 rebuild --most-first", input: input)
      == CommandResult { stdout, stderr }
  })
}

test "placeholders count for nothing, and an empty message counts as any other" with scenarios {
  input = "message late\nreferences g1 g2 g3\ntext Late\n> G3\n>> G2\nmessage blank\n"
    + "message answer\nreferences blank\ntext Nothing was attached.\n"
    + "message ping\nreferences pang\ntext Ping\n"
    + "message pong\nreferences ping\ntext Pong\n> Ping\n"
    + "message pang\nreferences pong\ntext Pang\n> Pong\n>> Ping\n"
  stdout = """
    Conversation 1
    missing g1
    missing g2
    missing g3
    read late

    Conversation 2
    skip blank (covered by answer)
    read answer

    Conversation 3
    skip ping (covered by pang) (loop cut, replies to pang)
    skip pong (covered by pang)
    read pang

    Reading list
    pang
    answer
    late

    """
  stderr = "6 messages in 3 conversations: 3 to read, 3 missing, 1 loop cut\n"
  with_tool(() => {
    expect run_command("rebuild --most-first", input: input) == CommandResult { stdout, stderr }
  })
}

test "a copy that's covered counts" with scenarios {
  input = "message note\ntext N\nmessage offer\ntext We can renew at 4,000.\n"
    + "message offer\ntext We can renew at 4,000.\nattachment 9f2c lease.pdf\n"
  stdout = """
    Conversation 1
    read note

    Conversation 2
    skip offer (covered by offer at line 5)
    read offer at line 5 (same email as above)

    Reading list
    offer at line 5
    note

    """
  stderr = "3 messages in 2 conversations: 2 to read, 0 missing, 0 loops cut, 1 copy\n"
  with_tool(() => {
    expect run_command("rebuild --copies --most-first", input: input)
      == CommandResult { stdout, stderr }
  })
}

test "word-for-word copies don't count, whether or not an unrelated message follows"
    with scenarios {
  command = "rebuild --copies --most-first --show list"
  with_tool(() => {
    for count in [2, 3] {
      input = "message a\ntext A\n" + "message b\ntext B\n".repeat(count)
      expect run_command(command, input: input).stdout == "a\nb\n"
      expect run_command(command, input: "{input}message c\ntext C\n").stdout == "a\nb\nc\n"
      expect run_command(command, input: "{input}message c\n").stdout == "a\nb\nc\n"
    }
  })
}

test "a word-for-word copy never counts, but one with reordered paragraphs does" with scenarios {
  input = "message notice\ntext Shut\nmessage notice\n> Shut\nmessage notice\ntext Shut\n"
    + "message memo\ntext One\ntext Two\nmessage memo\ntext Two\ntext One\n"
    + "message memo\ntext Two\ntext One\nmessage ask\ntext Ask\n"
    + "message tell\nreferences ask\ntext Tell\n> Ask\n"
    + "message thank\nreferences ask tell\ntext Thanks\n> Tell\n>> Ask\n"
  stderr = "9 messages in 3 conversations: 3 to read, 0 missing, 0 loops cut, 4 copies\n"
  with_tool(() => {
    expect run_command("rebuild --copies --most-first --show list", input: input)
      == CommandResult { stdout: "thank\nmemo\nnotice\n", stderr }
  })
}

test "a copy with another identifier or sent text counts, but not one that's only written otherwise"
    with scenarios {
  input = "message note\ntext N\nmessage memo\nreferences x y\nsent Ann 9:00\ntext M\n"
    + "message memo\nsent  Ann 9:00 \nreferences y x \t y\n>> M\n"
    + "message offer\nsent Bo 9:00\ntext O\nmessage offer2\nsent Bo 9:00\ntext O\n"
    + "message bid\nsent Cy 9:00\ntext B\nmessage bid\nsent Cy 9:01\ntext B\nmessage bid\ntext B\n"
  stderr = "8 messages in 4 conversations: 4 to read, 2 missing, 0 loops cut, 4 copies\n"
  with_tool(() => {
    expect run_command("rebuild --copies --most-first --show list", input: input)
      == CommandResult { stdout: "bid\noffer\nnote\nmemo\n", stderr }
  })
}

test "a made-up case can be rebuilt" with scenarios {
  with_tool(() => {
    made_up = run_command("make-up 5 --shape ring --seed 7").stdout
    expect run_command("rebuild", input: made_up).stderr.starts_with("5 messages in 1 conversation")
  })
}

const lease: [u8] = embed "../examples/lease.txt"
const mailboxes: [u8] = embed "../examples/mailboxes.txt"

test "the first example in README.md" with scenarios {
  stdout = """
    Conversation 1
    skip offer (covered by accept)
    ├─ read aside
    missing counter
    read accept

    Conversation 2
    skip ping (covered by pong) (loop cut, replies to pong)
    read pong

    Reading list
    aside
    accept
    pong

    """
  stderr = "5 messages in 2 conversations: 3 to read, 1 missing, 1 loop cut\n"
  with_tool(() => {
    expect run_command("rebuild", input: lease.utf8_lossy()) == CommandResult { stdout, stderr }
  })
}

test "the example of copies in README.md" with scenarios {
  stdout = """
    Conversation 1
    skip offer (covered by offer at line 9)
    read offer at line 9 (same email as above)
    skip reply at line 13 (covered by reply)
    read reply (same email as above)

    Reading list
    offer at line 9
    reply

    """
  stderr = "4 messages in 1 conversation: 2 to read, 0 missing, 0 loops cut, 2 copies\n"
  with_tool(() => {
    expect run_command("rebuild --copies", input: mailboxes.utf8_lossy())
      == CommandResult { stdout, stderr }
  })
}
