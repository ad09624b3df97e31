# once

A command that shows how **lazy code motion** removes partial redundancy. Give it a small program.
For each expression, it works out where the value is available and where it's sure to be needed,
calculates it on the roads that lack it, as late as it can, and reuses it from a temporary. It
prints the analysis tables, the new program, and operation counts from sample runs.

    stet build                                     # writes tmp/main
    tmp/main examples/diamond.txt                  # the whole report: examples/diamond.report.txt
    tmp/main examples/loop.txt --run "a=2 b=3 n=10"
    tmp/main examples/killed.txt --program-only
    tmp/main examples/while.txt --rotate-loops
    tmp/main examples/diamond.txt --reuse-variables

In examples/diamond.txt, `a + b` is known on one road into `join` and missing on the other:

    entry:                           entry:
      if c goto left else join         if c goto left else entry_to_join
                                     entry_to_join:            # splits an edge
                                       t1 = a + b              # inserted
                                       goto join
    left:                            left:
      x = a + b                        t1 = a + b              # saved for reuse
                                       x = t1
      goto join                        goto join
    join:                            join:
      y = a + b                        y = t1                  # was a + b
      return y                         return y

| Option | What it does |
|-|-|
| `--run "a=1 b=2"` | Runs both programs on these inputs. It can be repeated. |
| `--max-steps N` | Gives up on a run after N blocks (100,000 by default). |
| `--program-only` | Prints just the new program, which can be read back in. `-` reads standard input. |
| `--assume-loops-end` | Gives a textbook's answer, which may move a calculation above a loop that never ends. Try it on examples/endless.txt. |
| `--rotate-loops` | First repeats each `while` loop's test at its bottom, so that calculations can leave the loop. |
| `--reuse-variables` | Keeps a saved value in your own variable and not a temporary, where that's safe. |

It exits with 1 for a mistake in the program, 2 for a bad option or a file that can't be read, and 3
if it can't write its output. A closed pipe ends it quietly, with 141.

## Writing a program

A program is a list of blocks, and starts at the first. A block is a label, some assignments and one
ending, each on its own line. `#` starts a comment.

| Line | Meaning |
|-|-|
| `name:` | Starts a block. |
| `x = a` or `x = a + b` | An operand is a variable or a whole number. The operators are `+ - * / % == != < <= > >=`, and a comparison gives 1 or 0. |
| `goto name` | Ends a block with a jump. |
| `if c goto one else other` | Ends it with a branch, which goes to `one` unless the operand `c` is 0. |
| `return x, y` | Ends the run, with any number of operands as its results. |

A variable that's read before it's assigned is an input. Numbers have 64 bits, and `/` rounds toward
0. A run stops without completing if it overflows, divides by zero or reads a variable with no value.

## Sample runs

With no `--run`, the command tries 300 sets of small inputs, and shows up to six runs that complete.
**These picks can miss a road.** If `left` needs `n` to equal a variable that holds 100, no try goes
there, so the runs may save nothing, or may all look endless. The report then ends with the edges out
of your branches that no shown run takes, unless the program has no inputs:

    No run above takes entry -> left. Use --run to try other inputs.

That doesn't say whether any input would take them.

**The search also gives up on tries that run long.** It goes in rounds, which give a try 1,000 blocks,
then 10,000, and so on up to `--max-steps`. A round ends after 2,000,000 blocks in all. It limits lines
too, counting assignments and endings. Each try may run as many as your program has, and 30,000 more.
Beyond that, a round's tries share 10,000,000 lines, and five more for each block that it gives a try.
So a try that completes within 1,000 blocks and 30,000 lines is never hidden by endless ones, but a
longer one can be. None of these limits applies to a `--run`.

A run that doesn't complete can end differently in the new program. If `a / b` is inserted ahead of
`z = k + 1`, it may divide by zero where yours overflowed. With `--assume-loops-end`, it may do so where
yours ran for ever. Both are allowed, and the report then says:

    The endings differ because the new program stopped at an inserted calculation.

## Getting a calculation out of a while loop

In examples/while.txt, `a / b` never changes, and still it stays in the loop. The body may never run,
and a run that skips it mustn't divide by zero. `--rotate-loops` repeats the test at the bottom, so
the first test only guards the way in. The edge from there to the body is taken once, and `a / b` can
go on it:

    head:                            head:
      c = i < n                        c = i < n
      if c goto body else done         if c goto head_to_body else done
                                     head_to_body:             # splits an edge
                                       t2 = a / b              # inserted
                                       goto body
    body:                            body:
      x = a / b                        x = t2                  # was a / b
      i = i + 1                        i = i + 1
      goto head                        goto head_again
                                     head_again:               # repeats head
                                       c = i < n
                                       if c goto body else done

With `--run "a=12 b=4 n=100"` it's then evaluated once and not 100 times, and with
`--run "a=12 b=0 n=0"` not at all. examples/while.report.txt is the report for those two runs. It opens
with the rotated program, which is what the tables describe. The runs are still of your own program.
Without the option, the report says under each expression if rotating would save an evaluation of it.

A loop's *head* is the block that every way into it passes through, and that it jumps back to. The
loop is rotated if its head ends in a branch that either leaves the loop or goes on to another of its
blocks. Further tests like that are repeated too ("while this and that"), as long as each follows
straight on and has no other way in. Nested loops are each rotated. **These aren't rotated:**

- A loop whose head ends in `goto`, even if the very next block tests it.
- A loop whose head can't leave it, as in "while this or that", or a loop with no way out.
- A block that branches back to itself, as in examples/loop.txt. Its test is at the bottom already.
- A cycle that can be entered at two different blocks, and so has no head.

## Reusing a value from your own variable

If every line that saves an expression assigns the same variable, `--reuse-variables` keeps the value
there. Here's examples/diamond.txt again, with no `t1`:

    entry:                           entry:
      if c goto left else join         if c goto left else entry_to_join
                                     entry_to_join:            # splits an edge
                                       x = a + b               # inserted
                                       goto join
    left:                            left:
      x = a + b                        x = a + b               # saved for reuse
      goto join                        goto join
    join:                            join:
      y = a + b                        y = x                   # was a + b
      return y                         return y

The analysis then says `It's reused in join, from x.` The option combines with all the others, and
changes only where values are kept. **An expression still has its temporary if:**

- It's saved into two different variables, or it's only inserted and never saved.
- `x` may be assigned something else on the way to a reuse, as in `x = a + b`, `x = 0`, `y = a + b`.
- An inserted line would overwrite a value of `x` that may still be read. That would happen above if
  the last line were `return x, y`.
- An earlier expression is kept in `x`, and both values are wanted at once.

## What's proved

These hold for every program and all inputs (src/guarantees.stet). A run *completes* if it returns. A
*path* may take either side of any branch, even `if 1`.

- A run that completed before still completes, returns the same results, and evaluates no expression
  more often.
- A calculation is never inserted ahead of a path that doesn't need it: one that returns, assigns to an
  operand or loops for ever before it evaluates the expression. `--assume-loops-end` ignores the paths
  that loop for ever.
- No other choice of edges to calculate an expression on would make a completed run evaluate it less
  often, unless it broke that rule. Copying blocks, as `--rotate-loops` does, can still save more.
- After an assignment to an operand, the value isn't reused until it has been calculated again.
- An evaluation is replaced by a copy if every path to it already has the value.
- At a block's start, the analysis finds a value available exactly when every path there brings it,
  and needed exactly when every path from there needs it (`analyze`, in src/analysis.stet).
- A sample's "before" run completes exactly when your own blocks do, with the same results and counts.
  If a `start` block was added, it uses up one of `--max-steps`.
- No two blocks share a label, in the old program or the new one.
- The edges that the picked runs are found to miss are just those out of a branch that your program
  doesn't take on any of their inputs, within `--max-steps`. Their order and printing are only tested.

With `--rotate-loops`:

- Rotating alone changes no run. It does the same assignments in the same steps, and completes exactly
  when it did before, with the same results and counts.
- A completed run of your program returns the same results in the new one. It evaluates no expression
  more often than your program does, or than the new program does without the option.
- The first list holds with the rotated program in place of yours, and a copy has a label of its own.
- The rules on needless insertions and on values that every path has also hold for your own paths. So
  skipping a loop calculates nothing that only its body needs.

With `--reuse-variables`, just these are proved, whether or not loops are rotated:

- A run of the new program completes exactly when it does without the option, with the same results
  and counts. So a completed run of your program still returns the same results, and evaluates no
  expression more often.
- Each block has the same label and ending as without the option, and evaluates each expression as often.

**Where the proofs stop.** They begin with the blocks that were read from your text, and end with the
new program and its runs, before those are printed. They take each operator's arithmetic on trust.
They don't show that the optimizer always gives an answer, or that an option ever rotates a loop or
reuses a variable. And if your program's run doesn't complete, they don't say how the new one ends: it
may stop sooner, or at another fault.

## What's only tested

- That calculations go as late as they can, and only values that are reused are saved. Small random
  programs are compared with every safe placement.
- The printed analysis. On random programs, each cell and sentence is compared with a search of the
  paths and with the new program. The hint about loops is compared with what the option changes.
- The printed program. It has to read back, and taking back what its comments describe has to give
  the old one.
- Reading your text, what each operator calculates, and the printed runs. A second interpreter runs
  the text and the printed program line by line, and the report has to agree with it.
- That two endings only differ where the new program stopped at an inserted line. That second
  interpreter checks it, on inputs with several faults ahead.
- That a run which stopped at a fault still stops at one, and at the same one after rotating alone.
- Which loops are rotated, and the copies' names, order and jumps. They're compared with a slow model
  of the definitions in NOTES.md.
- The hint about `--rotate-loops`. On random programs, it's compared with what the two new programs
  evaluate along their paths.
- Which expressions `--reuse-variables` keeps in your variables, and their lines and comments. They're
  compared with a slow model that follows every path. That includes the rule that an inserted line
  never assigns to an operand of a value that's waiting to be reused.
- That this option changes no table, no hint and no fault that a run stops at.
- That the optimizer always gives an answer, the options, the messages and the choice of sample runs,
  including the search's time and the runs' memory.

It's checked at run time that every jump in a program, old or new, leads to a block other than the
first, and that some path reaches every block of a rotated program. Before a temporary gives way to
your variable, it's also checked that only copies read it, and only once it has been calculated.

The report has a row for each block and expression. 3,000 blocks with 1,000 expressions take a few
seconds, and print 200 MB. 10,000 small loops over a few expressions take about a second, rotated or
not, even if each has its own variables. A run's memory doesn't grow with its length, but its time
does. An endless loop of 200 assignments is reported in about 2 seconds. Nearly half of that goes on the
run that's shown, which gets all of `--max-steps` however long its blocks are.

## The code

src/parser.stet reads a program, and tidying drops its unreachable blocks. natural_loops finds its
loops, and rotation rotates them. analysis, placement and optimizer are the three stages, and flow
solves their equations. merging puts your variables in place of temporaries, going by liveness. machine
runs a program, and listing, tables, savings, samples and sampler make the report. meaning, routes,
availability, anticipation, rewriting, simulation, counting, rivals, unfolding, carrying and renaming
are only there for the proofs.
