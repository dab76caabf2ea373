// vcredit [FILE]
//
// Reads a workload from the file, or from standard input if there's none.
import cli
import io
import system
import ./parser

// Simulates guests' virtual processors on a host's shared cores.
data Options { file: cli.FileOrDash? }

Options is cli.Cli { file as "FILE" }

// Prints the message on standard error, with any control characters escaped, and returns the code.
fn complain(exit_code: u8, message: Str) -> u8 {
  io.report(exit_code, "vcredit: {system.unquoted_line(message)}")
}

fn main() -> u8 {
  options = cli.read<Options>("vcredit") catch e { return cli.report(e) }
  input = io.reader_or_stdin(options.file?.path()).read_all() catch e { return complain(2, "{e}") }
  workload = parser.parse(input) catch e {
    return complain(1, if e.line is some(line) { "line {line}: {e.message}" } else { e.message })
  }

  io.with_stdout(print => print("{workload.guests.size.with_noun("guest", "guests")}\n")) catch e {
    return complain(3, "the output is incomplete: {e}")
  }

  0
}
