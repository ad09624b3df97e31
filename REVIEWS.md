# Reviews

## 2027-01-09, at 07fa53d: no bug found

What I tried, all on the built command:

- 80,000 random programs, with every mix of `--assume-loops-end`, `--rotate-loops` and
  `--reuse-variables`, against a separate model written for this review. 60,000 had tangled jumps,
  clashing names and extreme numbers. 20,000 were nested `if` and `while`, with breaks and several
  tests. I compared the rotated and new programs with their comments, the block tables, the
  "inserted" and "reused" sentences, both hints, and each run's results, faults and counts. They
  agreed, but for the name of `start` (below). A fifth of the new programs were piped back in.
- Odd text: `a--5`, the 64-bit limits, names that begin with a keyword, a colon in a comment, tabs,
  CR LF, a byte-order mark, an empty file and one cut short. Bad `--run` values, a link, a folder, a
  full disk and a closed output. Each got a right answer, or a message and the right exit code.
- Large programs: 100,000 lines in one block, 10,000 expressions, 5,000 inputs, and one loop with
  30,000 tests or back jumps. Each took under 3 seconds. A run of 98,000,003 blocks took 8.

### For the owner to decide

These are gaps that README.md or NOTES.md names, or close to one. I don't count them as bugs.

1. **Each run's memory adds up.** On `e:` / `goto s` / `s:` / `if c goto s else d` / `d:` / `return`,
   `--max-steps 100000000 -r c=1` takes 1.5 GB. Adding `-r c=2 -r c=3` makes it 4.6 GB, though only
   12 blocks of each path are printed. A few more would exhaust a laptop.
2. **An endless loop with a long body is slow to report.** One block of 200 different calculations
   that jumps to itself took 22 seconds here with no options, and prints nothing meanwhile.
3. **The picked runs can all miss the way out.** Take `k = 100`, `c = n == k`, and a branch on `c` to a
   `return` or else to an endless loop. The only run shown is `n=7`, "still running", and nothing says
   that other inputs might complete. `n=100` does.
4. **A run that didn't complete can end another way, and the report doesn't say why.** If `a / b` is
   inserted ahead of `z = k + 1`, then with `b=0 k=9223372036854775807` "before" overflows and "after"
   divides by zero. With `--assume-loops-end`, an endless run can become a division by zero.
5. **A left-out block's name can still be taken.** On `e:` / `if c goto e else d` / `d:` / `return` /
   `start:` / `return`, the added block is `start_2`, although `start` was left out. NOTES.md says that
   such a name isn't taken, which is so for temporaries, split edges and copies. It does no harm, since
   the note on standard error says that `start` is left out, so NOTES.md may be the one to change.

## 2027-01-09, at 7a339d5: one bug, of speed

I looked where the review above didn't, on the built command, and found no wrong answer.

- 20,000 random programs, with every mix of the three optimizing options. A separate model checked the
  edge tables, the "On the way into" sentences, and the picked runs: their paths, endings and totals,
  and that each shows something new. Giving a picked run back by `--run` prints the same report.
- On those programs: `--max-steps` at a run's exact length and one below, the blocks written in another
  order, and builds from before each of the last two tickets. Without its option, neither ticket
  changed an answer, but for the hint about rotating.
- Other languages' syntax (`0x10`, `1_000`, `//`, `+=`, `;`), pasted Unicode, UTF-16, the same program
  twice, a file cut at every byte, a slow pipe, odd file names, closed streams and other spellings of
  the options. Each got a right answer, or a message and the right exit code.
- Large programs in which the variables have different names, which found the bug.

### Bug: 10,000 small loops take nearly a minute if each has its own variables

This writes 10,000 `while` loops in a row, over six expressions:

    awk 'BEGIN {
      for (j = 0; j < 10000; j++) {
        printf "top%d:\ni = 0\ngoto head%d\n", j, j
        printf "head%d:\nc%d = i < n\nif c%d goto body%d else top%d\n", j, j, j, j, j + 1
        printf "body%d:\nw%d = a / b\nx%d = a * b\ny%d = a + b\nz%d = a - b\n", j, j, j, j, j
        printf "i = i + 1\ngoto head%d\n", j
      }
      print "top10000:\nreturn i"
    }' > loops.txt
    tmp/main loops.txt > report.txt

**Right:** the report in a few seconds. README.md says that "10,000 small loops over a few expressions
take about a second, rotated or not", and the ticket for `--rotate-loops` (36accfd) asks for "seconds
at most, with or without the option". Neither says that the loops have to share their variables.

**Seen:** it takes about 50 seconds, with or without `--rotate-loops`, and prints nothing meanwhile.
The same loops take 0.7 seconds if they all use the same five names, and this file takes 0.3 with
`--run "a=1 b=1 n=2"`. With only `a / b` in each body, 5,000 loops take 4 seconds, 10,000 take 14 and
20,000 take 73. A program of the size that a student writes by hand isn't affected.

### For the owner to decide

The five gaps above are still open. The third is wider than it says: **the picked runs can all miss the
saving**, in a program that always completes. In examples/diamond.txt, put `k = 100` and `c = n == k`
before the branch. The only run shown is `a=7 b=6 n=6`, which saves 0, and nothing says that no run
went through `left`. With `n=100`, one evaluation is saved.
