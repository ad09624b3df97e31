// Tests when the command suggests --assume-loops-end or --rotate-loops.
import server/scenarios { run_command }
import ./main { with_tool }

const endless: [u8] = embed "../examples/endless.txt"
const inner_spin: [u8] = embed "../golden/inner_spin.txt"
const hint = "A loop's test holds it back. With --rotate-loops, it's evaluated less often.\n"

test "the hint about endless loops is only printed without --assume-loops-end" with scenarios {
  with_tool(() => {
    expect run_command("--max-steps 9 -", input: endless).stdout.contains("--assume-loops-end")
    expect not run_command("--max-steps 9 --assume-loops-end -", input: endless).stdout
      .contains("--assume-loops-end")
  })
}

test "the hint about rotating comes after the one about endless loops" with scenarios {
  source = "h:\nif n goto w else entry\nw:\nx = a / b\ngoto h\n{endless.utf8_lossy()}"
  with_tool(() => {
    expect run_command("--max-steps 9 -", input: source).stdout
      .contains("With --assume-loops-end, it's reused more.\n{hint}\nNEW PROGRAM")
  })
}

test "--rotate-loops prints no hint about rotating, even if rotating twice would save more"
    with scenarios {
  source = "h:\nif p goto i else z\ni:\nif q goto w else z\nw:\nx = a / b\nif r goto i else h\n"
    + "z:\nreturn"
  with_tool(() => {
    output = run_command("--max-steps 9 --rotate-loops -", input: source).stdout
    expect not output.contains(hint)
    rotated = output.split_text("\nANALYSIS")[0].trim_prefix("ROTATED PROGRAM")
    expect run_command("--max-steps 9 -", input: rotated).stdout.contains(hint)
  })
}

test "the hint about rotating goes by whether loops are assumed to end" with scenarios {
  with_tool(() => {
    expect not run_command("--max-steps 9 -", input: inner_spin).stdout.contains(hint)
    expect run_command("--max-steps 9 --assume-loops-end -", input: inner_spin).stdout
      .contains(hint)
  })
}
