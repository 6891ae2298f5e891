// The command line. This is the only module that reads or prints anything.
import cli
import io
import system
import ./messages
import ./tuning { Tuning }

// Rebuilds the conversations in a case's emails.
data Options { file: cli.FileOrDash? }

Options is cli.Cli { file as "FILE" }

const bad_input_code: u8 = 1
const unreadable_code: u8 = 2

fn report_error(exit_code: u8, message: Str) -> u8 {
  io.report(exit_code, "conversations: {system.unquoted_line(message)}")
}

fn main() -> u8 {
  options = cli.read<Options>("conversations") catch e { return cli.report(e) }
  input = io.reader_or_stdin(options.file?.path()).read_all() catch e {
    return report_error(unreadable_code, "{e}")
  }

  parsed = messages.parse(input, Tuning {}) catch bad {
    line = messages.line_number(input, bad.offset)
    return report_error(bad_input_code, "line {line}: {bad.problem.explanation}")
  }

  Console.print(parsed.size.with_noun("message", "messages"))
  0
}
