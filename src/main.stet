// The command line.
import cli
import cores
import io
import system
import ./collection { BadInput }
import ./make_up { Shape }
import ./reading { read_case }
import ./rebuild { rebuild }
import ./report { Show }
import ./tuning { Tuning }

// Rebuilds the conversations in a case's emails, and picks the messages that cover all the text.
data Options {
  threads: Threads?,  // use at most this many threads, and not every core
  command: Command,
}

type Command =
  | rebuild(file: cli.FileOrDash?, RebuildOptions)  // print the trees and the reading list
  | make_up(messages: MessageCount, MakeUpOptions)  // print a made-up case

data RebuildOptions {
  show: Show = :both,  // what to print
  copies: Bool,        // take copies of an email for one, and accept repeated identifiers
  most_first: Bool,    // put the messages that cover the most at the top of the reading list
}

data MakeUpOptions {
  shape: Shape = :office,  // short conversations, short and long ones, one chain or one loop
  seed: Int = 1,           // the same seed gives the same case
}

// `rebuild` numbers messages in 32 bits.
type MessageCount = Int where 0 <= it < u32.max_value()
type Threads = Int where it >= 1

Options is cli.Cli { threads as "--threads N", command as "COMMAND" }
RebuildOptions is cli.Cli { show as "--show" }
MakeUpOptions is cli.Cli { shape as "--shape" }

table Failure | exit_code: u8 {
  bad_input   | 1
  unreadable  | 2
  output_lost | 3
}

fn report_error(failure: Failure, message: Str) -> u8 {
  io.report(failure.exit_code, "conversations: {system.unquoted_line(message)}")
}

fn report_lost_output(error: io.Error) -> u8 {
  report_error(:output_lost, "the output is incomplete: {error.text()}")
}

// A reader that has seen enough, such as `head`, ends the program quietly with this, as is usual.
const closed_pipe_code = 141

type StandardOutput {}

fn run_rebuild(path: Path?, options: RebuildOptions) -> u8 {
  collection = read_case(path, Tuning {}) catch e {
    return match e {
      io.Error(error) => report_error(:unreadable, "{error}")
      BadInput(bad) => report_error(:bad_input, bad.message)
    }
  }

  rebuilt = rebuild(collection, Tuning {}, options.copies, options.most_first) catch bad {
    return report_error(:bad_input, bad.message)
  }

  (_, counts) = report.write(
    rebuilt,
    options.show,
    Tuning {},
    StandardOutput {},
    (edit _, text) => io.write_stdout(text),
  ) catch e {
    return if e.reason is :closed { closed_pipe_code } else { report_lost_output(e) }
  }

  io.print_error(report.summary(rebuilt, counts))
  0
}

fn run_make_up(count: MessageCount, options: MakeUpOptions) -> u8 {
  io.with_stdout(add => make_up.write(count, options.shape, options.seed, add)) catch e {
    return report_lost_output(e)
  }

  0
}

fn main() -> u8 {
  options = cli.read<Options>("conversations") catch e { return cli.report(e) }
  if options.threads is some(count) { cores.at_most(count) }
  cores.use_huge_pages()
  match options.command {
    :rebuild(file, wanted) => run_rebuild(file?.path(), wanted)
    :make_up(count, wanted) => run_make_up(count, wanted)
  }
}
