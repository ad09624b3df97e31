// Compares the runs that the command prints with what the second interpreter, by_hand, makes of the
// student's text and of the printed program.
import random
import server/scenarios { run_command }
import ./by_hand { Outcome }
import ./generated
import ./main { with_tool }

const symbols: List<Text> = ["+", "-", "*", "/", "%", "==", "!=", "<", "<=", ">", ">="]

// Returns the lines below the first run's heading, with one space between their words.
fn first_run(output: Str) -> List<Text> {
  below = output.split_text("\n--- run ")[1].lines()[1..].filter(line => not line.is_empty())
  below.map(line => line.words().list().join(" "))
}

fn count_rows(before: Outcome, after: Outcome) -> List<Text> {
  var rows = List<Text>()
  for name in Set.of(before.counts.keys() + after.counts.keys()) {
    (was, now) = (before.counts.get(name) else 0, after.counts.get(name) else 0)
    rows.push("{name} {was} {now} {was - now}")
  }

  (total, new_total) = (before.counts.values().sum(), after.counts.values().sum())
  rows.sorted() + ["total {total} {new_total} {total - new_total}"]
}

const no_counts = "The run didn't complete, so there are no counts to compare."

const stopped_at_insertion =
  "The endings differ because the new program stopped at an inserted calculation."

// Runs the command, and then the student's text and the printed program by hand.
fn check_against_hand(source: Str, inputs: Map<Text, Int>, flags: Str = "") {
  option = inputs.map((name, value) => "{name}={value}").join(",")
  output = run_command("{flags}--max-steps 41 --run {option} -", input: source).stdout
  new_program = output.split_text("NEW PROGRAM\n")[1].split_text("SAMPLE RUNS\n")[0]
  added: List<Text> = if new_program.starts_with("\nstart:") { ["start"] } else { [] }
  before = by_hand.run(source, inputs, 41 - added.size)
  after =
    by_hand.run(new_program, inputs, if before.ending == "is still running" { 41 } else { 82 })

  lines = first_run(output)
  path = added + before.labels
  rest = if path.size > 12 { " -> ... ({path.size} blocks in all)" } else { "" }
  expect lines[0] == "path {path.first_items(12).join(" -> ")}{rest}"
  expect lines[1].split_text(" after ")[0] == "before {before.ending}"
  expect lines[2].split_text(" after ")[0] == "after {after.ending}"
  if before.ending.starts_with("returns") {
    expect lines[3] == "evaluations before after saved"
    expect lines[4..lines.size - 1].sorted() + [lines[lines.size - 1]] == count_rows(before, after)
  } else if after.ending == before.ending {
    expect lines[3..] == [no_counts]
  } else {
    expect after.ending.starts_with("stops") and after.ended_at_insertion
    expect lines[3..] == [no_counts, stopped_at_insertion]
  }
}

// --run refuses a variable that the source doesn't mention, so this leaves out those that were
// drawn.
fn check_with_drawn(source: Str, take drawn: Map<Text, Int>, flags: Str = "") {
  words = source.replace(",", " ").words().list()
  drawn.retain((name, _) => words.has(name))
  if not drawn.is_empty() { check_against_hand(source, drawn, flags) }
}

test "a run shows what my text and the printed program do by hand" (seed: u64) with scenarios {
  with_tool(() => {
    var rng = random.new(seed)
    for _ in 0..5 {
      symbol = symbols[rng.below(symbols.size)]
      source = generated.random_source(edit rng, max_blocks: 10).replace("a / b", "a {symbol} b")
      check_with_drawn(source, generated.random_inputs(edit rng))
    }
  })
}

test "a run with --rotate-loops shows what both programs do by hand" (seed: u64) with scenarios {
  with_tool(() => {
    var rng = random.new(seed)
    for flags in ["--rotate-loops ", "--rotate-loops --assume-loops-end "] {
      source = generated.while_source(edit rng, max_statements: 4)
      check_with_drawn(source, generated.random_inputs(edit rng), flags)
    }
  })
}

test "a run with --reuse-variables shows what both programs do by hand" (seed: u64) with scenarios {
  with_tool(() => {
    var rng = random.new(seed)
    for flags in ["", "--rotate-loops ", "--assume-loops-end "] {
      source = generated.crowded_source(edit rng, max_blocks: 7)
      check_with_drawn(source, generated.random_inputs(edit rng), "--reuse-variables {flags}")
    }
  })
}

test "endings only differ at an inserted line, and the report then says so" (seed: u64)
    with scenarios {
  with_tool(() => {
    var rng = random.new(seed)
    for _ in 0..10 {
      source = match rng.below(3) {
        0 => generated.diamond_source(edit rng)
        1 => generated.crowded_source(edit rng, max_blocks: 7)
        else => generated.while_source(edit rng, max_statements: 4)
      }

      flags = ["--assume-loops-end ", "--rotate-loops ", "--reuse-variables "].filter(
        _ => rng.chance(0.5)
      )
      check_with_drawn(source, generated.faulty_inputs(edit rng), flags.join(""))
    }
  })
}

test "each operator does what its symbol says" with scenarios {
  with_tool(() => {
    for symbol in symbols {
      for (a, b) in [(-7, 2), (2, 2), (7, -2), (7, 0), (Int.min_value(), -1)] {
        check_against_hand("e:\nx = a {symbol} b\nreturn x, a", Map.of_pairs([("a", a), ("b", b)]))
      }
    }
  })
}

test "a path is cut short after 12 blocks, and an added start takes a step" with scenarios {
  with_tool(() => {
    for n in [10, 11, 39, 40] {
      source = "l:\nn = n - 1\nif n goto l else z\nunused:\ngoto l\nz:\nreturn"
      check_against_hand(source, Map.of_pairs([("n", n)]))
    }
  })
}

test "the new program may fail sooner, and its own fault is shown" with scenarios {
  source = "e:\ngoto l\nl:\nx = n\ny = 1 / z\nif x goto l else out\nout:\nreturn"
  with_tool(() => {
    expect first_run(run_command("--run z=0 -", input: source).stdout)[1..3]
      == ["before stops, since n has no value", "after stops at a division by zero"]
  })
}

// Returns the inputs in each run's heading.
fn shown_inputs(output: Str) -> List<Map<Text, Int>> {
  output.lines().filter(line => line.starts_with("--- run ")).map(heading => {
    var inputs = Map<Text, Int>()
    for word in heading.words() {
      if word.cut('=') is (name, some(digits)) {
        inputs[name] = digits.to_int() else panic("a value is a number")
      }
    }

    inputs
  })
}

// Returns each edge out of a branch in this text, in the order that they're written.
fn written_branch_edges(source: Str) -> List<(Text, Text)> {
  var edges = List<(Text, Text)>(), label = ""
  for line in source.lines() {
    if line.strip_suffix(":") is some(name) { label = name }
    if line.words().list() is ["if", _, "goto", yes, "else", no] {
      for to in [yes, no] { edges.push_unique((label, to)) }
    }
  }

  edges
}

// Follows each run that the command picks through the student's text, to see which edges are left.
fn check_missed_edges(source: Str, flags: Str, max_steps: Int) {
  result = run_command("{flags}--max-steps {max_steps} -", input: source)
  added_steps = Int(result.stdout.contains("NEW PROGRAM\n\nstart:"))
  var missed = written_branch_edges(source)
  missed.retain(((from, _)) => not result.stderr.contains("no path reaches {from},"))
  for inputs in shown_inputs(result.stdout) {
    path = by_hand.run(source, inputs, max_steps - added_steps).labels
    for at in 1..path.size { missed.retain(edge => edge != (path[at - 1], path[at])) }
  }

  if missed.is_empty() or result.stdout.contains("--- run 1: no inputs ---") {
    expect not result.stdout.contains("No run above") and not result.stdout.ends_with("\n\n")
    return
  }

  listed = missed.first_items(5).map(((from, to)) => "{from} -> {to}").join(", ")
  rest = if missed.size > 5 { " and {missed.size - 5} more" } else { "" }
  expect result.stdout.split_text("\n\n").last()
    == "No run above takes {listed}{rest}. Use --run to try other inputs.\n"
}

test "each edge out of a branch is on a picked run's path, or is said not to be" (seed: u64)
    with scenarios {
  with_tool(() => {
    var rng = random.new(seed)
    for flags in ["", "--rotate-loops "] {
      check_missed_edges(generated.random_source(edit rng, 12), flags, rng.between(1, 30))
      check_missed_edges(generated.while_source(edit rng, 5), flags, rng.between(1, 30))
    }
  })
}
