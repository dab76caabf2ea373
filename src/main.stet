// vcredit [OPTIONS] [FILE]
//
// Reads a workload from the file, or from standard input if there's none, simulates it, and prints
// a report.
import cli
import io
import system
import ./kernel
import ./parser
import ./report
import ./results { Results }
import ./simulation
import ./vm
import ./workload { Workload }

// A lock's holder is only ever asked for to score a guess that has been made.
claim never uses kernel.Kernel.paused_holder except [vm.score_guess]

// Simulates guests' virtual processors on a host's shared cores.
data Options {
  file: cli.FileOrDash?,  // the workload, or standard input if it's left out
  vcpus: Bool,            // add a row for each virtual processor
  wakes: Bool,            // add a table of how long woken processors waited
  no_donations: Bool,     // let processors spin until their turns end
  compare: Bool,          // also run it the other way, and show what donations change
  trace: Bool,            // first list each change in what a core is running
}

Options is cli.Cli { file as "FILE" }

fn run(workload: Workload, options: Options, print: fn([u8]) fails io.Error) {
  donates = not options.no_donations
  if options.trace {
    results = simulation.simulate_with(
      workload,
      donates,
      event => print(report.trace_line(workload, event)),
    )
    print("\n")
    print_report(workload, results, options, print)
    if not options.compare { return }
    other = simulation.simulate(workload, donates: not donates)
    (plain, donated) = if donates { (other, results) } else { (results, other) }
    print("\n{report.comparison(workload, plain, donated)}")
  } else if options.compare {
    (plain, donated) = simulation.compare(workload)
    print_report(workload, if donates { donated } else { plain }, options, print)
    print("\n{report.comparison(workload, plain, donated)}")
  } else {
    print_report(workload, simulation.simulate(workload, donates), options, print)
  }
}

fn print_report(
  workload: Workload,
  results: [Results],
  options: Options,
  print: fn([u8]) fails io.Error,
) {
  print(report.summary(workload, results))
  if options.wakes { print("\n{report.wakes(workload, results)}") }
  if options.vcpus { print("\n{report.processors(workload, results)}") }
}

// Prints the message on standard error, with any control characters escaped, and returns the code.
fn complain(exit_code: u8, message: Str) -> u8 {
  io.report(exit_code, "vcredit: {system.unquoted_line(message)}")
}

fn main() -> u8 {
  options = cli.read<Options>("vcredit") catch e { return cli.report(e) }
  input = io.reader_or_stdin(options.file?.path()).read_all() catch e { return complain(2, "{e}") }
  var workload = parser.parse(input) catch e {
    return complain(1, if e.line is some(line) { "line {line}: {e.message}" } else { e.message })
  }

  workload.measures_delays = options.wakes
  io.with_stdout(print => run(workload, options, print)) catch e {
    return complain(3, "the output is incomplete: {e}")
  }

  0
}
