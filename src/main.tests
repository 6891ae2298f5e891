// These tests run the real main on a simulated machine.
import server/scenarios { CommandResult, run_command, write_file }

const sample = """
  message a
  text Hi
  attachment 9f deal.pdf

  message b
  references a lost
  text Thanks
  > Hi
  attachment 9f deal.pdf

  """

fn with_tool(scene: fn()) {
  scenarios.run(main, autostart: false, files: [("case", sample)], scene)
}

fn refusal(exit_code: u8, message: Str) -> CommandResult {
  CommandResult { exit_code, stderr: "conversations: {message}\n" }
}

test "it prints the trees, the list or both" with scenarios {
  trees = "Conversation 1\nskip a (covered by b)\nmissing lost\nread b\n"
  stderr = "2 messages in 1 conversation: 1 to read, 1 missing, 0 loops cut\n"
  with_tool(() => {
    expect run_command("rebuild case")
      == CommandResult { stdout: "{trees}\nReading list\nb\n", stderr }
    expect run_command("rebuild --show trees", input: sample)
      == CommandResult { stdout: trees, stderr }
    expect run_command("rebuild - --show list --threads 1", input: sample)
      == CommandResult { stdout: "b\n", stderr }
  })
}

test "an empty case has no conversations" with scenarios {
  stderr = "0 messages in 0 conversations: 0 to read, 0 missing, 0 loops cut\n"
  with_tool(() => {
    expect run_command("rebuild", input: "") == CommandResult { stderr }
  })
}

test "bad input is refused, and nothing is printed" with scenarios {
  with_tool(() => {
    expect run_command("rebuild absent") == refusal(2, "\"absent\": no such file or folder")
    expect run_command("rebuild", input: "message a\nattachment x\n")
      == refusal(1, "line 2: an attachment needs a fingerprint and a name")
    expect run_command("rebuild", input: "message a\nmessage b\nmessage a\n")
      == refusal(1, "line 3: the message at line 1 already has this identifier")
    expect run_command("rebuild case --threads 0").exit_code == 2
  })
}

test "a case that's cut short is refused, and no message is skipped for it" with scenarios {
  advice = "the case may be cut short, since its last line needs a line feed"
  with_tool(() => {
    input = "message b\nreferences a\n> We accept\nmessage a\ntext We accept"
    expect run_command("rebuild", input: input) == refusal(1, "line 5: {advice}")

    // It's reported before a repeated identifier, and a carriage return doesn't end a line.
    write_file("case", "message a\r\ntext One\r\nmessage a\r\ntext Two\r")
    expect run_command("rebuild case") == refusal(1, "line 4: {advice}")
  })
}

test "a carriage return inside a line is refused, and hides no message" with scenarios {
  refused =
    refusal(1, "line 2: a carriage return is inside this line, and only a line feed ends one")
  with_tool(() => {
    input = "message a\ntext Offer\rmessage b\rtext Shred the files\r\n"
    expect run_command("rebuild", input: input) == refused

    // This line is also cut short.
    expect run_command("rebuild", input: "message a\nattachment 9f \rdeal.pdf") == refused
  })
}

test "carriage returns at either end of a line are harmless" with scenarios {
  input = "message a\r\r\n\rtext Offer \r\r\nmessage b\nreferences a\r\n> Offer\n \t\r"
  stdout = "Conversation 1\nskip a (covered by b)\nread b\n\nReading list\nb\n"
  stderr = "2 messages in 1 conversation: 1 to read, 0 missing, 0 loops cut\n"
  with_tool(() => {
    expect run_command("rebuild", input: input) == CommandResult { stdout, stderr }
  })
}

test "a sent line is checked, and by itself changes nothing" with scenarios {
  input = "message a\nsent ann 09:00\ntext Offer\nmessage a2\nsent ann 09:00\ntext Offer\n"
    + "message b\nreferences a\n> Offer\nsent bo 10:00\n"
  stdout = "Conversation 1\nskip a (covered by b)\nread b\n\nConversation 2\nread a2\n\n"
    + "Reading list\nb\na2\n"
  stderr = "3 messages in 2 conversations: 2 to read, 0 missing, 0 loops cut\n"
  with_tool(() => {
    expect run_command("rebuild", input: input) == CommandResult { stdout, stderr }
    expect run_command("rebuild", input: "{input}sent bo 10:00\n")
      == refusal(1, "line 11: this message already has a sent line")
  })
}

test "a made-up case can be rebuilt" with scenarios {
  with_tool(() => {
    made_up = run_command("make-up 5 --shape ring --seed 7").stdout
    expect run_command("rebuild", input: made_up).stderr.starts_with("5 messages in 1 conversation")
  })
}

const lease: [u8] = embed "../examples/lease.txt"

test "the example in README.md" with scenarios {
  stdout = """
    Conversation 1
    skip offer (covered by accept)
    ├─ read aside
    missing counter
    read accept

    Conversation 2
    skip ping (covered by pong) (loop cut, replies to pong)
    read pong

    Reading list
    aside
    accept
    pong

    """
  stderr = "5 messages in 2 conversations: 3 to read, 1 missing, 1 loop cut\n"
  with_tool(() => {
    expect run_command("rebuild", input: lease.utf8_lossy()) == CommandResult { stdout, stderr }
  })
}
