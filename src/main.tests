// These tests run the real main on a simulated machine.
import random
import server/scenarios { CommandResult, run_command }
import ./by_hand { Outcome }
import ./generated

const diamond: [u8] = embed "../examples/diamond.txt"
const endless: [u8] = embed "../examples/endless.txt"
const while_loop: [u8] = embed "../examples/while.txt"
const inner_spin: [u8] = embed "../golden/inner_spin.txt"

// Runs the scene on a machine that has the command, and examples/diamond.txt as `diamond`.
pub fn with_tool(scene: fn()) {
  scenarios.run(main, autostart: false, () => {
    scenarios.write_file("diamond", diamond)
    scene()
  })
}

test "a program is read from a file or from standard input" with scenarios {
  with_tool(() => {
    expect run_command("diamond").stdout.contains("  y = t1 ")
    expect run_command("-", input: diamond) == run_command("diamond")
  })
}

test "--max-steps limits a run that's picked, and is 100,000 by default" with scenarios {
  with_tool(() => {
    expect run_command("--max-steps 7 -", input: "a:\ngoto a").stdout.contains("""
      --- run 1: no inputs ---

      path    start -> a -> a -> a -> a -> a -> a
      before  is still running after 7 blocks (see --max-steps)
      """)
    expect run_command("-", input: "a:\ngoto a").stdout
      .contains("(100,000 blocks in all)\nbefore  is still running after 100,000 blocks")
  })
}

test "the hint about loops is only printed without the option" with scenarios {
  with_tool(() => {
    expect run_command("--max-steps 9 -", input: endless).stdout.contains("--assume-loops-end")
    expect not run_command("--max-steps 9 --assume-loops-end -", input: endless).stdout
      .contains("--assume-loops-end")
  })
}

test "a block that's left out is mentioned" with scenarios {
  with_tool(() => {
    result = run_command("-", input: "a:\nreturn\nb:\nreturn")
    expect result.exit_code == 0 and result.stderr == "once: no path reaches b, so it's left out\n"
  })
}

test "--run takes a variable that's only in a block that's left out" with scenarios {
  with_tool(() => {
    result = run_command("--run a=1,q=2 -", input: "e:\nreturn a\nold:\nreturn q")
    expect result.stderr == "once: no path reaches old, so it's left out\n"
    expect result.exit_code == 0 and result.stdout.contains("before  returns 1\n")
  })
}

test "a mistake in the program exits with 1, and a missing file with 2" with scenarios {
  with_tool(() => {
    expect run_command("-", input: "a:\ngoto b")
      == CommandResult { exit_code: 1, stderr: "once: line 2: no block is labeled 'b'\n" }
    expect run_command("-", input: "e:\n  x = a + b + c\n  return x\n") == CommandResult {
      exit_code: 1,
      stderr: "once: line 2: an assignment can have only one operator\n",
    }

    expect run_command("-", input: [u8(0xff)])
      == CommandResult { exit_code: 1, stderr: "once: the program isn't UTF-8 text\n" }
    expect run_command("x")
      == CommandResult { exit_code: 2, stderr: "once: \"x\": no such file or folder\n" }
  })
}

test "the new program can be printed alone, and read back in" with scenarios {
  with_tool(() => {
    once = run_command("--program-only diamond").stdout
    twice = run_command("--program-only -", input: once).stdout
    expect twice.lines() == once.lines().map(line => line.cut('#').0.trim_end())
  })
}

test "each --run is a sample run, and a bad one exits with 2" with scenarios {
  with_tool(() => {
    output = run_command("diamond --run a=1,b=2,c=1 -r a=1,b=2,c=0").stdout
    expect output.contains("run 1: a=1 b=2 c=1") and output.contains("a + b             2      1")
    expect output.contains("run 2: a=1 b=2 c=0") and output.contains("a + b             1      1")
    expect run_command("diamond --run q=1")
      == CommandResult { exit_code: 2, stderr: "once: --run: the program has no variable 'q'\n" }
    expect run_command("diamond --max-steps 0").exit_code == 2
  })
}

test "one unknown variable in a --run is enough to refuse it" with scenarios {
  with_tool(() => {
    expect run_command("--run 'a=1 zebra=2' -", input: "e:\n  x = a + b\n  return x\n")
      == CommandResult {
        exit_code: 2,
        stderr: "once: --run: the program has no variable 'zebra'\n",
      }
  })
}

test "--assume-loops-end moves a division above a loop that may not end" with scenarios {
  source = "a:\nif c goto l else j\nl:\nx = p / q\ngoto j\nj:\nif d goto j else u\n"
    + "u:\ny = p / q\nreturn"
  with_tool(() => {
    expect not run_command("-", input: source).stdout.contains("It's inserted")
    expect run_command("--assume-loops-end -", input: source).stdout.contains("inserted on a -> j")
  })
}

test "--program-only prints the report's new program, with either view of loops" with scenarios {
  option = each("", "--assume-loops-end ")
  with_tool(() => {
    alone = run_command("{option}--program-only -", input: endless).stdout
    expect alone.contains("# inserted") == not option.is_empty()
    expect run_command("{option}--max-steps 9 -", input: endless).stdout
      .contains("\nNEW PROGRAM\n\n{alone}\nSAMPLE RUNS\n")
  })
}

test "giving the picked inputs with --run prints the same, but for what they miss" with scenarios {
  options = "{each("", "--assume-loops-end ")}--max-steps 9"
  with_tool(() => {
    picked = run_command("{options} -", input: endless).stdout
    headings = picked.lines().filter(line => line.starts_with("--- run "))
    expect headings.size == 2
    runs = headings.map(line => "--run {line.words().filter(word => word.has('=')).join(",")}")
    given = run_command("{options} {runs.join(" ")} -", input: endless).stdout
    expect picked == "{given}\nNo run above takes spin -> spin. Use --run to try other inputs.\n"
  })
}

const hint = "A loop's test holds it back. With --rotate-loops, it's evaluated less often.\n"

test "the hint about rotating comes after the one about endless loops" with scenarios {
  source = "h:\nif n goto w else entry\nw:\nx = a / b\ngoto h\n{endless.utf8_lossy()}"
  with_tool(() => {
    expect run_command("--max-steps 9 -", input: source).stdout
      .contains("With --assume-loops-end, it's reused more.\n{hint}\nNEW PROGRAM")
  })
}

test "it isn't given with the option, even if rotating twice would save more" with scenarios {
  source = "h:\nif p goto i else z\ni:\nif q goto w else z\nw:\nx = a / b\nif r goto i else h\n"
    + "z:\nreturn"
  with_tool(() => {
    output = run_command("--max-steps 9 --rotate-loops -", input: source).stdout
    expect not output.contains(hint)
    rotated = output.split_text("\nANALYSIS")[0].trim_prefix("ROTATED PROGRAM")
    expect run_command("--max-steps 9 -", input: rotated).stdout.contains(hint)
  })
}

test "it goes by whether loops are assumed to end" with scenarios {
  source = inner_spin
  with_tool(() => {
    expect not run_command("--max-steps 9 -", input: source).stdout.contains(hint)
    expect run_command("--max-steps 9 --assume-loops-end -", input: source).stdout.contains(hint)
  })
}

test "with --rotate-loops, the runs that are picked are of my own program" with scenarios {
  with_tool(() => {
    runs = run_command("--rotate-loops -", input: while_loop).stdout.split_text("SAMPLE RUNS")[1]
    expect runs.contains("entry -> head -> body -> head -> ") and not runs.contains("_again")
    expect runs.lines()
      .any(line => line.words().list() is ["a", "/", "b", _, "1", saved] and saved != "0")
  })
}

const symbols: List<Text> = ["+", "-", "*", "/", "%", "==", "!=", "<", "<=", ">", ">="]

// Returns the lines below the first run's heading, with one space between their words.
fn first_run(output: Str) -> List<Text> {
  below = output.split_text("\n--- run ")[1].lines()[1..].filter(line => not line.is_empty())
  below.map(line => line.words().list().join(" "))
}

fn count_rows(before: Outcome, after: Outcome) -> List<Text> {
  var rows = List<Text>()
  for name in Set.of(before.counts.keys() + after.counts.keys()) {
    (was, now) = (before.counts.get(name) else 0, after.counts.get(name) else 0)
    rows.push("{name} {was} {now} {was - now}")
  }

  (total, new_total) = (before.counts.values().sum(), after.counts.values().sum())
  rows.sorted() + ["total {total} {new_total} {total - new_total}"]
}

const no_counts = "The run didn't complete, so there are no counts to compare."

const stopped_at_insertion =
  "The endings differ because the new program stopped at an inserted calculation."

// Runs the command, and then the student's text and the printed program by hand.
fn check_against_hand(source: Str, inputs: Map<Text, Int>, flags: Str = "") {
  option = inputs.map((name, value) => "{name}={value}").join(",")
  output = run_command("{flags}--max-steps 41 --run {option} -", input: source).stdout
  new_program = output.split_text("NEW PROGRAM\n")[1].split_text("SAMPLE RUNS\n")[0]
  added: List<Text> = if new_program.starts_with("\nstart:") { ["start"] } else { [] }
  before = by_hand.run(source, inputs, 41 - added.size)
  after =
    by_hand.run(new_program, inputs, if before.ending == "is still running" { 41 } else { 82 })

  lines = first_run(output)
  path = added + before.labels
  rest = if path.size > 12 { " -> ... ({path.size} blocks in all)" } else { "" }
  expect lines[0] == "path {path.first_items(12).join(" -> ")}{rest}"
  expect lines[1].split_text(" after ")[0] == "before {before.ending}"
  expect lines[2].split_text(" after ")[0] == "after {after.ending}"
  if before.ending.starts_with("returns") {
    expect lines[3] == "evaluations before after saved"
    expect lines[4..lines.size - 1].sorted() + [lines[lines.size - 1]] == count_rows(before, after)
  } else if after.ending == before.ending {
    expect lines[3..] == [no_counts]
  } else {
    expect after.ending.starts_with("stops") and after.ended_at_insertion
    expect lines[3..] == [no_counts, stopped_at_insertion]
  }
}

test "a run shows what my text and the printed program do by hand" (seed: u64) with scenarios {
  with_tool(() => {
    var rng = random.new(seed)
    for _ in 0..5 {
      symbol = symbols[rng.below(symbols.size)]
      source = generated.random_source(edit rng, max_blocks: 10).replace("a / b", "a {symbol} b")
      words = source.replace(",", " ").words().list()
      var inputs = generated.random_inputs(edit rng)
      inputs.retain((name, _) => words.has(name))
      if not inputs.is_empty() { check_against_hand(source, inputs) }
    }
  })
}

test "so does a run with --rotate-loops" (seed: u64) with scenarios {
  with_tool(() => {
    var rng = random.new(seed)
    for flags in ["--rotate-loops ", "--rotate-loops --assume-loops-end "] {
      source = generated.while_source(edit rng, max_statements: 4)
      words = source.replace(",", " ").words().list()
      var inputs = generated.random_inputs(edit rng)
      inputs.retain((name, _) => words.has(name))
      if not inputs.is_empty() { check_against_hand(source, inputs, flags) }
    }
  })
}

test "so does a run with --reuse-variables" (seed: u64) with scenarios {
  with_tool(() => {
    var rng = random.new(seed)
    for flags in ["", "--rotate-loops ", "--assume-loops-end "] {
      source = generated.crowded_source(edit rng, max_blocks: 7)
      words = source.replace(",", " ").words().list()
      var inputs = generated.random_inputs(edit rng)
      inputs.retain((name, _) => words.has(name))
      if not inputs.is_empty() {
        check_against_hand(source, inputs, "--reuse-variables {flags}")
      }
    }
  })
}

test "endings only differ at an inserted line, and the report then says so" (seed: u64)
    with scenarios {
  with_tool(() => {
    var rng = random.new(seed)
    for _ in 0..10 {
      source = match rng.below(3) {
        0 => generated.diamond_source(edit rng)
        1 => generated.crowded_source(edit rng, max_blocks: 7)
        else => generated.while_source(edit rng, max_statements: 4)
      }

      flags = ["--assume-loops-end ", "--rotate-loops ", "--reuse-variables "].filter(
        _ => rng.chance(0.5)
      )
      words = source.replace(",", " ").words().list()
      var inputs = generated.faulty_inputs(edit rng)
      inputs.retain((name, _) => words.has(name))
      if not inputs.is_empty() { check_against_hand(source, inputs, flags.join("")) }
    }
  })
}

// Returns the inputs in each run's heading.
fn shown_inputs(output: Str) -> List<Map<Text, Int>> {
  output.lines().filter(line => line.starts_with("--- run ")).map(heading => {
    var inputs = Map<Text, Int>()
    for word in heading.words() {
      if word.cut('=') is (name, some(digits)) {
        inputs[name] = digits.to_int() else panic("a value is a number")
      }
    }

    inputs
  })
}

// Returns each edge out of a branch in this text, in the order that they're written.
fn written_branch_edges(source: Str) -> List<(Text, Text)> {
  var edges = List<(Text, Text)>(), label = ""
  for line in source.lines() {
    if line.strip_suffix(":") is some(name) { label = name }
    if line.words().list() is ["if", _, "goto", yes, "else", no] {
      for to in [yes, no] { edges.push_unique((label, to)) }
    }
  }

  edges
}

// Follows each run that the command picks through the student's text, to see which edges are left.
fn check_missed_edges(source: Str, flags: Str, max_steps: Int) {
  result = run_command("{flags}--max-steps {max_steps} -", input: source)
  added_steps = Int(result.stdout.contains("NEW PROGRAM\n\nstart:"))
  var missed = written_branch_edges(source)
  missed.retain(((from, _)) => not result.stderr.contains("no path reaches {from},"))
  for inputs in shown_inputs(result.stdout) {
    path = by_hand.run(source, inputs, max_steps - added_steps).labels
    for at in 1..path.size { missed.retain(edge => edge != (path[at - 1], path[at])) }
  }

  if missed.is_empty() or result.stdout.contains("--- run 1: no inputs ---") {
    expect not result.stdout.contains("No run above") and not result.stdout.ends_with("\n\n")
    return
  }

  listed = missed.first_items(5).map(((from, to)) => "{from} -> {to}").join(", ")
  rest = if missed.size > 5 { " and {missed.size - 5} more" } else { "" }
  expect result.stdout.split_text("\n\n").last()
    == "No run above takes {listed}{rest}. Use --run to try other inputs.\n"
}

test "each edge out of a branch is on a picked run's path, or is said not to be" (seed: u64)
    with scenarios {
  with_tool(() => {
    var rng = random.new(seed)
    for flags in ["", "--rotate-loops "] {
      check_missed_edges(generated.random_source(edit rng, 12), flags, rng.between(1, 30))
      check_missed_edges(generated.while_source(edit rng, 5), flags, rng.between(1, 30))
    }
  })
}

// Leaves out the new program, and the names of the variables that values are reused from.
fn apart_from_storage(output: Str) -> List<Text> {
  opening = output.split_text("\nNEW PROGRAM\n")[0]
  runs = output.split_text("\nSAMPLE RUNS\n")[1]
  "{opening}{runs}".lines().map(line => "{line.cut_text(", from ").0}")
}

test "--reuse-variables changes no table, hint or run" (seed: u64) with scenarios {
  with_tool(() => {
    var rng = random.new(seed)
    source = if rng.chance(0.5) {
      generated.crowded_source(edit rng, max_blocks: 7)
    } else {
      generated.while_source(edit rng, max_statements: 3)
    }

    flags = ["", "--rotate-loops ", "--assume-loops-end "][rng.below(3)] + "--max-steps 12 -"
    expect apart_from_storage(run_command("--reuse-variables {flags}", input: source).stdout)
      == apart_from_storage(run_command(flags, input: source).stdout)
  })
}

test "the analysis names the temporary if my variable can't take its place" with scenarios {
  source = "e:\nx = a + b\nx = 0\ny = a + b\nreturn x, y"
  with_tool(() => {
    expect run_command("--reuse-variables -", input: source) == run_command("-", input: source)
  })
}

test "each operator does what its symbol says" with scenarios {
  with_tool(() => {
    for symbol in symbols {
      for (a, b) in [(-7, 2), (2, 2), (7, -2), (7, 0), (Int.min_value(), -1)] {
        check_against_hand("e:\nx = a {symbol} b\nreturn x, a", Map.of_pairs([("a", a), ("b", b)]))
      }
    }
  })
}

test "a path is cut short after 12 blocks, and an added start takes a step" with scenarios {
  with_tool(() => {
    for n in [10, 11, 39, 40] {
      source = "l:\nn = n - 1\nif n goto l else z\nunused:\ngoto l\nz:\nreturn"
      check_against_hand(source, Map.of_pairs([("n", n)]))
    }
  })
}

test "the new program may fail sooner, and its own fault is shown" with scenarios {
  source = "e:\ngoto l\nl:\nx = n\ny = 1 / z\nif x goto l else out\nout:\nreturn"
  with_tool(() => {
    expect first_run(run_command("--run z=0 -", input: source).stdout)[1..3]
      == ["before stops, since n has no value", "after stops at a division by zero"]
  })
}
