// Compares all that the command prints with the files in examples/ and golden/.
import server/scenarios { CommandResult, run_command }
import ./main { with_tool }

const diamond_report: [u8] = embed "../examples/diamond.report.txt"
const while_loop: [u8] = embed "../examples/while.txt"
const while_report: [u8] = embed "../examples/while.report.txt"
const golden = embed "../golden/"

test "the diamond's whole report is as in examples/, with the runs that are picked" with scenarios {
  with_tool(() => {
    expect run_command("diamond")
      == CommandResult { exit_code: 0, stdout: diamond_report.utf8_lossy() }
  })
}

test "--rotate-loops gets a division out of a while loop, unless it's skipped" with scenarios {
  with_tool(() => {
    expect run_command("--rotate-loops -r a=12,b=4,n=100 -r a=12,b=0,n=0 -", input: while_loop)
      == CommandResult { exit_code: 0, stdout: while_report.utf8_lossy() }
  })
}

// golden/NAME.out is what's printed with these options. The program is golden/NAME.txt, unless the
// case borrows another's.
data Case { name: Text, options: Text = "", program: Text? = none, stderr: Text = "" }

const cases: List<Case> = [
  // Names that are taken, assignments to operands, arithmetic, and runs near --max-steps.
  Case { name: "start_left_out", stderr: "once: no path reaches start, so it's left out\n" },
  Case { name: "names_taken", options: "--program-only" },
  Case { name: "kills", options: "--run 'a=1 b=2 c=0' --run 'a=1 b=2 c=1'" },
  Case {
    name: "division_signs",
    options: "-r 'a=-7 b=2' -r 'a=7 b=-2' -r 'a=-9223372036854775808 b=-1' -r a=1",
  },
  Case {
    name: "last_step",
    options: "--max-steps 13 -r 'a=2 b=3 n=10' -r 'a=2 b=3 n=11' -r 'a=2 b=3 n=12'",
  },

  // Loops of each shape.
  Case { name: "held_back", options: "--run a=12,b=4,n=100" },
  Case { name: "moved_only", options: "--run a=2,b=3,n=4" },
  Case { name: "two_tests", options: "--rotate-loops --program-only" },
  Case { name: "nested", options: "--rotate-loops --program-only" },
  Case { name: "no_test", options: "--rotate-loops --run a=1,b=2,p=1,q=1,r=1" },
  Case { name: "inner_spin", options: "--rotate-loops --assume-loops-end --program-only" },
  Case {
    name: "test_last",
    options: "--rotate-loops --max-steps 9 -r a=2,b=3,n=4,p=0 -r a=2,b=3,n=3,p=1 -r a=2,b=3,n=4,p=1",
  },

  // Values that are kept in my variables.
  Case { name: "own_diamond", options: "--reuse-variables --run a=1,b=2,c=1 --run a=1,b=2,c=0" },
  Case { name: "saved_twice", options: "--reuse-variables --program-only" },
  Case { name: "saved_twice_plain", options: "--program-only", program: "saved_twice" },
  Case { name: "two_variables", options: "--reuse-variables --run a=7,b=3,c=0" },
  Case { name: "self_copy", options: "--program-only --reuse-variables" },
  Case {
    name: "own_rotated",
    options: "--reuse-variables --rotate-loops --run a=12,b=4,n=6 --run a=12,b=0,n=1",
  },
  Case { name: "saved_in_copy", options: "--rotate-loops --reuse-variables --program-only" },
  Case { name: "own_endless", options: "--reuse-variables --assume-loops-end --program-only" },
  Case {
    name: "every_option",
    options: "--assume-loops-end --rotate-loops --reuse-variables --program-only",
  },

  // The report ends with the edges that the picked runs miss.
  Case { name: "missed_saving" },
  Case { name: "missed_but_given", options: "--run a=7,b=6,n=6", program: "missed_saving" },
  Case { name: "missed_return" },
  Case { name: "missed_many", options: "--rotate-loops" },
  Case { name: "missed_no_inputs" },
  Case { name: "missed_after_long_path", options: "--rotate-loops" },

  // Two endings that differ are explained, and two that agree aren't.
  Case {
    name: "other_fault",
    options: "-r a=1,b=0,c=0,k=9223372036854775807 -r a=1,b=0,c=0,k=1 -r a=1,c=0",
  },
  Case {
    name: "endless_to_fault",
    options: "--assume-loops-end -r a=1,b=0,c=0,d=1 -r a=1,b=1,c=0,d=1",
  },
]

fn golden_file(name: Str) -> Text {
  (golden.first_where(file => file.0 == name) else panic("it's in golden/")).1.utf8_lossy()
}

test "the command prints just what's in golden/" with scenarios {
  Case { name, options, program, stderr } = each(cases)
  with_tool(() => {
    expect run_command("{options} -", input: golden_file("{program else name}.txt"))
      == CommandResult { exit_code: 0, stdout: golden_file("{name}.out"), stderr }
  })
}
