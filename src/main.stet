// The command line. Only this module reads or prints anything.
import cli
import io
import system
import ./parser
import ./report
import ./samples { MaxSteps }
import ./stages { Choices }
import ./tidying { Tidied }

// Removes repeated calculations from a program by lazy code motion, and shows how.
data Options {
  file: cli.FileOrDash,  // the program, or - for standard input
  runs: List<Text>,  // inputs for a sample run, such as "a=1 b=2"; with none, some are picked
  max_steps: MaxSteps = 100_000,  // give up on a run after this many blocks
  assume_loops_end: Bool,  // move calculations above loops, as textbooks do
  rotate_loops: Bool,  // first repeat each while loop's test at its bottom
  reuse_variables: Bool,  // keep a saved value in your own variable, where that's safe
  program_only: Bool,  // print just the new program
}

Options is cli.Cli { file as "FILE", runs as "-r --run INPUTS" }

fn Options.choices(self) -> Choices {
  Choices {
    loops: if @assume_loops_end { :always_end } else { :may_not_end },
    rotate_loops: @rotate_loops,
    reuse_variables: @reuse_variables,
  }
}

// Fails if a --run is bad, even if no run is to be shown.
fn output_for(parsed: Tidied, options: Options) -> Text {
  given_inputs = options.runs.map(run => samples.parse_inputs(run, parsed.variables))
  transformed = stages.transform(parsed.program, options.choices())
  if options.program_only { return report.new_listing(transformed) }
  report.whole(transformed, given_inputs, options.max_steps)
}

// Prints the message on standard error, with any control characters escaped, and returns the code.
fn report_error(exit_code: u8, message: Str) -> u8 {
  io.report(exit_code, "once: {system.unquoted_line(message)}")
}

fn main() -> u8 {
  options = cli.read<Options>("once") catch e { return cli.report(e) }
  bytes = io.reader_or_stdin(options.file.path()).read_all() catch e {
    return report_error(2, "{e}")
  }

  source = bytes.utf8() else return report_error(1, "the program isn't UTF-8 text")
  parsed = parser.parse(source) catch mistake {
    return report_error(1, "line {mistake.line}: {mistake.message}")
  }

  for label in parsed.unreachable { Log.line("once: no path reaches {label}, so it's left out") }

  output = output_for(parsed, options) catch bad { return report_error(2, "--run: {bad.message}") }

  io.with_stdout(add => add(output)) catch e {
    return report_error(3, "the output is incomplete: {e.text()}")
  }

  0
}
