// These tests run the real main on a simulated machine.
import server/scenarios { CommandResult, run_command }

const diamond: [u8] = embed "../examples/diamond.txt"

fn with_tool(scene: fn()) {
  scenarios.run(main, autostart: false, () => {
    scenarios.write_file("diamond", diamond)
    scene()
  })
}

test "a program is read from a file or from standard input" with scenarios {
  with_tool(() => {
    expect run_command("diamond").stdout.contains("  y = t1 ")
    expect run_command("-", input: diamond) == run_command("diamond")
  })
}

test "a block that's left out is mentioned" with scenarios {
  with_tool(() => {
    result = run_command("-", input: "a:\nreturn\nb:\nreturn")
    expect result.exit_code == 0 and result.stderr == "once: no path reaches b, so it's left out\n"
  })
}

test "a mistake in the program exits with 1, and a missing file with 2" with scenarios {
  with_tool(() => {
    expect run_command("-", input: "a:\ngoto b")
      == CommandResult { exit_code: 1, stderr: "once: line 2: no block is labeled 'b'\n" }
    expect run_command("-", input: [u8(0xff)])
      == CommandResult { exit_code: 1, stderr: "once: the program isn't UTF-8 text\n" }
    expect run_command("x")
      == CommandResult { exit_code: 2, stderr: "once: \"x\": no such file or folder\n" }
  })
}

test "the new program can be printed alone, and read back in" with scenarios {
  with_tool(() => {
    once = run_command("--program-only diamond").stdout
    twice = run_command("--program-only -", input: once).stdout
    expect twice.lines() == once.lines().map(line => line.cut('#').0.trim_end())
  })
}
