// These tests run the real main on a simulated machine.
import server/scenarios { CommandResult, run_command }

const diamond: [u8] = embed "../examples/diamond.txt"

fn with_tool(scene: fn()) {
  scenarios.run(main, autostart: false, () => {
    scenarios.write_file("diamond", diamond)
    scene()
  })
}

test "a program is read from a file or from standard input" with scenarios {
  with_tool(() => {
    expect run_command("diamond").stdout.contains("  y = t1 ")
    expect run_command("-", input: diamond) == run_command("diamond")
  })
}

test "a block that's left out is mentioned" with scenarios {
  with_tool(() => {
    result = run_command("-", input: "a:\nreturn\nb:\nreturn")
    expect result.exit_code == 0 and result.stderr == "once: no path reaches b, so it's left out\n"
  })
}

test "a mistake in the program exits with 1, and a missing file with 2" with scenarios {
  with_tool(() => {
    expect run_command("-", input: "a:\ngoto b")
      == CommandResult { exit_code: 1, stderr: "once: line 2: no block is labeled 'b'\n" }
    expect run_command("-", input: [u8(0xff)])
      == CommandResult { exit_code: 1, stderr: "once: the program isn't UTF-8 text\n" }
    expect run_command("x")
      == CommandResult { exit_code: 2, stderr: "once: \"x\": no such file or folder\n" }
  })
}

test "the new program can be printed alone, and read back in" with scenarios {
  with_tool(() => {
    once = run_command("--program-only diamond").stdout
    twice = run_command("--program-only -", input: once).stdout
    expect twice.lines() == once.lines().map(line => line.cut('#').0.trim_end())
  })
}

test "each --run is a sample run, and a bad one exits with 2" with scenarios {
  with_tool(() => {
    output = run_command("diamond --run a=1,b=2,c=1 -r a=1,b=2,c=0").stdout
    expect output.contains("run 1: a=1 b=2 c=1") and output.contains("a + b             2      1")
    expect output.contains("run 2: a=1 b=2 c=0") and output.contains("a + b             1      1")
    expect run_command("diamond --run q=1")
      == CommandResult { exit_code: 2, stderr: "once: --run: the program has no variable 'q'\n" }
    expect run_command("diamond --max-steps 0").exit_code == 2
  })
}

test "--assume-loops-end moves a division above a loop that may not end" with scenarios {
  source = "a:\nif c goto l else j\nl:\nx = p / q\ngoto j\nj:\nif d goto j else u\n"
    + "u:\ny = p / q\nreturn"
  with_tool(() => {
    expect not run_command("-", input: source).stdout.contains("It's inserted")
    expect run_command("--assume-loops-end -", input: source).stdout.contains("inserted on a -> j")
  })
}
