// These tests run the real main on a simulated machine.
import server/scenarios { CommandResult, run_command }

fn with_tool(scene: fn()) {
  scenarios.run(main, autostart: false, files: [("case", "message a\ntext Hi\n")], scene)
}

fn refusal(exit_code: u8, message: Str) -> CommandResult {
  CommandResult { exit_code, stderr: "conversations: {message}\n" }
}

test "it reads a file or standard input" with scenarios {
  with_tool(() => {
    expect run_command("case") == CommandResult { stdout: "1 message\n" }
    expect run_command("", input: "message a\nmessage b")
      == CommandResult { stdout: "2 messages\n" }
  })
}

test "bad input is refused, and nothing is printed" with scenarios {
  with_tool(() => {
    expect run_command("absent") == refusal(2, "\"absent\": no such file or folder")
    expect run_command("", input: "message a\nattachment x")
      == refusal(1, "line 2: an attachment needs a fingerprint and a name")
  })
}
