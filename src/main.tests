// Tests the command line: its options, messages and exit codes. These run the real main on a
// simulated machine, as do golden.tests, hints.tests and printed_runs.tests.
import random
import server/scenarios { CommandResult, run_command }
import ./generated

const diamond: [u8] = embed "../examples/diamond.txt"
const endless: [u8] = embed "../examples/endless.txt"
const while_loop: [u8] = embed "../examples/while.txt"

// Runs the scene on a machine that has the command, and examples/diamond.txt as `diamond`.
pub fn with_tool(scene: fn()) {
  scenarios.run(main, autostart: false, () => {
    scenarios.write_file("diamond", diamond)
    scene()
  })
}

test "a program is read from a file or from standard input" with scenarios {
  with_tool(() => {
    expect run_command("diamond").stdout.contains("  y = t1 ")
    expect run_command("-", input: diamond) == run_command("diamond")
  })
}

test "--max-steps limits a run that's picked, and is 100,000 by default" with scenarios {
  with_tool(() => {
    expect run_command("--max-steps 7 -", input: "a:\ngoto a").stdout.contains("""
      --- run 1: no inputs ---

      path    start -> a -> a -> a -> a -> a -> a
      before  is still running after 7 blocks (see --max-steps)
      """)
    expect run_command("-", input: "a:\ngoto a").stdout
      .contains("(100,000 blocks in all)\nbefore  is still running after 100,000 blocks")
  })
}

test "a block that's left out is mentioned" with scenarios {
  with_tool(() => {
    result = run_command("-", input: "a:\nreturn\nb:\nreturn")
    expect result.exit_code == 0 and result.stderr == "once: no path reaches b, so it's left out\n"
  })
}

test "--run takes a variable that's only in a block that's left out" with scenarios {
  with_tool(() => {
    result = run_command("--run a=1,q=2 -", input: "e:\nreturn a\nold:\nreturn q")
    expect result.stderr == "once: no path reaches old, so it's left out\n"
    expect result.exit_code == 0 and result.stdout.contains("before  returns 1\n")
  })
}

test "a mistake in the program exits with 1, and a missing file with 2" with scenarios {
  with_tool(() => {
    expect run_command("-", input: "a:\ngoto b")
      == CommandResult { exit_code: 1, stderr: "once: line 2: no block is labeled 'b'\n" }
    expect run_command("-", input: "e:\n  x = a + b + c\n  return x\n") == CommandResult {
      exit_code: 1,
      stderr: "once: line 2: an assignment can have only one operator\n",
    }

    expect run_command("-", input: [u8(0xff)])
      == CommandResult { exit_code: 1, stderr: "once: the program isn't UTF-8 text\n" }
    expect run_command("x")
      == CommandResult { exit_code: 2, stderr: "once: \"x\": no such file or folder\n" }
  })
}

test "the new program can be printed alone, and read back in" with scenarios {
  with_tool(() => {
    once = run_command("--program-only diamond").stdout
    twice = run_command("--program-only -", input: once).stdout
    expect twice.lines() == once.lines().map(line => line.cut('#').0.trim_end())
  })
}

test "each --run is a sample run, and a bad one exits with 2" with scenarios {
  with_tool(() => {
    output = run_command("diamond --run a=1,b=2,c=1 -r a=1,b=2,c=0").stdout
    expect output.contains("run 1: a=1 b=2 c=1") and output.contains("a + b             2      1")
    expect output.contains("run 2: a=1 b=2 c=0") and output.contains("a + b             1      1")
    expect run_command("diamond --run q=1")
      == CommandResult { exit_code: 2, stderr: "once: --run: the program has no variable 'q'\n" }
    expect run_command("diamond --max-steps 0").exit_code == 2
  })
}

test "one unknown variable in a --run is enough to refuse it" with scenarios {
  with_tool(() => {
    expect run_command("--run 'a=1 zebra=2' -", input: "e:\n  x = a + b\n  return x\n")
      == CommandResult {
        exit_code: 2,
        stderr: "once: --run: the program has no variable 'zebra'\n",
      }
  })
}

test "--assume-loops-end moves a division above a loop that may not end" with scenarios {
  source = "a:\nif c goto l else j\nl:\nx = p / q\ngoto j\nj:\nif d goto j else u\n"
    + "u:\ny = p / q\nreturn"
  with_tool(() => {
    expect not run_command("-", input: source).stdout.contains("It's inserted")
    expect run_command("--assume-loops-end -", input: source).stdout.contains("inserted on a -> j")
  })
}

test "--program-only prints the report's new program, with either view of loops" with scenarios {
  option = each("", "--assume-loops-end ")
  with_tool(() => {
    alone = run_command("{option}--program-only -", input: endless).stdout
    expect alone.contains("# inserted") == not option.is_empty()
    expect run_command("{option}--max-steps 9 -", input: endless).stdout
      .contains("\nNEW PROGRAM\n\n{alone}\nSAMPLE RUNS\n")
  })
}

test "giving the picked inputs with --run prints the same, but for what they miss" with scenarios {
  options = "{each("", "--assume-loops-end ")}--max-steps 9"
  with_tool(() => {
    picked = run_command("{options} -", input: endless).stdout
    headings = picked.lines().filter(line => line.starts_with("--- run "))
    expect headings.size == 2
    runs = headings.map(line => "--run {line.words().filter(word => word.has('=')).join(",")}")
    given = run_command("{options} {runs.join(" ")} -", input: endless).stdout
    expect picked == "{given}\nNo run above takes spin -> spin. Use --run to try other inputs.\n"
  })
}

test "with --rotate-loops, the runs that are picked are of my own program" with scenarios {
  with_tool(() => {
    runs = run_command("--rotate-loops -", input: while_loop).stdout.split_text("SAMPLE RUNS")[1]
    expect runs.contains("entry -> head -> body -> head -> ") and not runs.contains("_again")
    expect runs.lines()
      .any(line => line.words().list() is ["a", "/", "b", _, "1", saved] and saved != "0")
  })
}

// Leaves out the new program, and the names of the variables that values are reused from.
fn apart_from_storage(output: Str) -> List<Text> {
  opening = output.split_text("\nNEW PROGRAM\n")[0]
  runs = output.split_text("\nSAMPLE RUNS\n")[1]
  "{opening}{runs}".lines().map(line => "{line.cut_text(", from ").0}")
}

test "--reuse-variables changes no table, hint or run" (seed: u64) with scenarios {
  with_tool(() => {
    var rng = random.new(seed)
    source = if rng.chance(0.5) {
      generated.crowded_source(edit rng, max_blocks: 7)
    } else {
      generated.while_source(edit rng, max_statements: 3)
    }

    flags = ["", "--rotate-loops ", "--assume-loops-end "][rng.below(3)] + "--max-steps 12 -"
    expect apart_from_storage(run_command("--reuse-variables {flags}", input: source).stdout)
      == apart_from_storage(run_command(flags, input: source).stdout)
  })
}

test "the analysis names the temporary if my variable can't take its place" with scenarios {
  source = "e:\nx = a + b\nx = 0\ny = a + b\nreturn x, y"
  with_tool(() => {
    expect run_command("--reuse-variables -", input: source) == run_command("-", input: source)
  })
}
