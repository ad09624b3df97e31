// The command line. Only this module reads or prints anything.
import cli
import io
import system
import ./analysis { Loops }
import ./listing
import ./merging
import ./optimizer
import ./parser
import ./program { Expression, Program }
import ./rotation
import ./sampler
import ./samples { MaxSteps }
import ./savings
import ./tables
import ./tidying { Tidied }

// Removes repeated calculations from a program by lazy code motion, and shows how.
data Options {
  file: cli.FileOrDash,  // the program, or - for standard input
  runs: List<Text>,  // inputs for a sample run, such as "a=1 b=2"; with none, some are picked
  max_steps: MaxSteps = 100_000,  // give up on a run after this many blocks
  assume_loops_end: Bool,  // move calculations above loops, as textbooks do
  rotate_loops: Bool,  // first repeat each while loop's test at its bottom
  reuse_variables: Bool,  // keep a saved value in your own variable, where that's safe
  program_only: Bool,  // print just the new program
}

Options is cli.Cli { file as "FILE", runs as "-r --run INPUTS" }

fn rotated_section(rotated: Program) -> Text {
  if not rotated.blocks.any(block => block.purpose is :repeats(_)) {
    return "ROTATED PROGRAM\n\nNo loop has a test to rotate.\n\n"
  }

  "ROTATED PROGRAM\n\n{listing.annotated(rotated)}\n"
}

fn report(parsed: Tidied, options: Options) -> Text {
  code = parsed.program
  given_inputs = options.runs.map(run => samples.parse_inputs(run, parsed.variables))
  loops: Loops = if options.assume_loops_end { :always_end } else { :may_not_end }
  rotated = if options.rotate_loops { rotation.rotate(code) } else { none }
  analyzed = rotated?.program else code
  optimized = optimizer.optimize(analyzed, loops)
  merged = if options.reuse_variables { merging.merge(analyzed, optimized) } else { none }
  new_code = merged?.program else optimized.program
  new_program = listing.annotated(new_code)
  if options.program_only { return new_program }

  runs = if given_inputs.is_empty() {
    sampler.pick_samples(code, new_code, options.max_steps)
  } else {
    given_inputs.map(inputs => samples.compare(code, new_code, inputs, options.max_steps))
  }

  missed = if given_inputs.is_empty() { sampler.describe_missed(code, runs) } else { "" }
  opening = if options.rotate_loops { rotated_section(analyzed) } else { "" }
  held_back: Set<Expression> = if options.rotate_loops {
    Set()
  } else {
    savings.from_rotating(code, optimized, loops)
  }

  variables = merged?.variables else Map()
  "{opening}ANALYSIS\n\n{tables.render(analyzed, optimized, loops, held_back, variables)}"
    + "\nNEW PROGRAM\n\n{new_program}"
    + "\nSAMPLE RUNS\n{samples.render(code, runs)}{missed}"
}

// Prints the message on standard error, with any control characters escaped, and returns the code.
fn report_error(exit_code: u8, message: Str) -> u8 {
  io.report(exit_code, "once: {system.unquoted_line(message)}")
}

fn main() -> u8 {
  options = cli.read<Options>("once") catch e { return cli.report(e) }
  bytes = io.reader_or_stdin(options.file.path()).read_all() catch e {
    return report_error(2, "{e}")
  }

  source = bytes.utf8() else return report_error(1, "the program isn't UTF-8 text")
  parsed = parser.parse(source) catch mistake {
    return report_error(1, "line {mistake.line}: {mistake.message}")
  }

  for label in parsed.unreachable { Log.line("once: no path reaches {label}, so it's left out") }

  output = report(parsed, options) catch bad { return report_error(2, "--run: {bad.message}") }

  io.with_stdout(add => add(output)) catch e {
    return report_error(3, "the output is incomplete: {e.text()}")
  }

  0
}
