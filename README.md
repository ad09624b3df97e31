# once

`once` is a command for students of compilers. It shows how **lazy code motion** removes a *partial
redundancy*, which is a calculation whose value is already known on one road into a block and missing
on another. You give it a small program. It calculates each such value on the roads that lack it, as
late as it can, so that the block can reuse it. Then it prints its analysis, the new program, and
counts from sample runs of both programs.

## A first example

This is examples/diamond.txt. If `c` isn't 0, it calculates `a + b` twice.

    # a + b is already known on one road into join, and missing on the other.
    entry:
      if c goto left else join
    left:
      x = a + b
      goto join
    join:
      y = a + b
      return y

Build the command, and run it on that file:

    stet build
    tmp/main examples/diamond.txt

The report has three sections, and examples/diamond.report.txt has all of it.

**The analysis** opens with a legend for its columns. Each expression then has a table of blocks and
a table of edges, in which a dot means no:

    --- a + b ---

                                available    needed
    block  uses  kills  leaves  in   out     in   out    later  reuse  keep
    entry  .     .      .       .    .       yes  yes    yes    .      .
    left   yes   .      yes     .    yes     yes  yes    yes    .      yes
    join   yes   .      yes     .    yes     yes  .      .      yes    .

    edge           earliest  insert
    entry -> left  .         .
    entry -> join  .         yes

    On the way into join, it's known from left and missing from entry.
    It's inserted on entry -> join.
    It's reused in join, from t1.

Start with the row for `join`. The value is *needed* at its start ("in"), since every path from there
evaluates `a + b` before it assigns to `a` or `b`. But it isn't *available* there, since only the road
from `left` has evaluated it. That's the partial redundancy.

The value is already needed at the start of `entry`, so it would be safe to calculate it there. The
*later* column shows how far that can be put off. It can wait until `left`, which evaluates it anyway.
It can't wait until `join`, where the road from `left` would pay twice, so it's *inserted* on the edge
`entry -> join`. Then `left` has to *keep* its value, and `join` can *reuse* it.

**The new program** holds the value in a temporary, `t1`, and has a comment on each change. The
inserted line gets a block of its own, so that only that edge runs it:

    entry:
      if c goto left else entry_to_join
    entry_to_join:            # splits an edge
      t1 = a + b              # inserted
      goto join
    left:
      t1 = a + b              # saved for reuse
      x = t1
      goto join
    join:
      y = t1                  # was a + b
      return y

**The sample runs** give both programs the same inputs. "Before" is your program, and "after" is the
new one. The road through `left` saves an evaluation, and the other road costs what it did:

    --- run 1: a=7 b=6 c=6 ---

    path    entry -> left -> join
    before  returns 13
    after   returns 13

    evaluations  before  after  saved
    a + b             2      1      1
    total             2      1      1

    --- run 2: a=7 b=0 c=0 ---

    path    entry -> join
    before  returns 7
    after   returns 7

    evaluations  before  after  saved
    a + b             1      1      0
    total             1      1      0

## Writing a program

A program is a list of blocks, and starts at the first. A block is a label, some assignments and one
ending, each on its own line. `#` starts a comment.

| Line | Meaning |
|-|-|
| `name:` | Starts a block. |
| `x = a` or `x = a + b` | An operand is a variable or a whole number. The operators are `+ - * / % == != < <= > >=`, and a comparison gives 1 or 0. |
| `goto name` | Ends a block with a jump. |
| `if c goto one else other` | Ends it with a branch, which goes to `one` unless the operand `c` is 0. |
| `return x, y` | Ends the run, with any number of operands as its results. |

A variable that's read before it's assigned is an input. Numbers have 64 bits, and `/` rounds toward
0. A run *completes* if it returns. It stops without completing if it overflows, divides by zero or
reads a variable with no value.

## Options

The command is `tmp/main FILE`, and a FILE of `-` reads standard input. The options can be combined.

| Option | What it does | Try it on |
|-|-|-|
| `--run "a=2 b=3 n=10"` | It runs both programs on these inputs, and can be repeated. | examples/loop.txt |
| `--max-steps N` | It gives up on a run after N blocks. The default is 100,000. | examples/endless.txt |
| `--program-only` | It prints just the new program, which can be read back in. | examples/killed.txt |
| `--assume-loops-end` | It gives a textbook's answer, which may move a calculation above a loop that never ends. | examples/endless.txt |
| `--rotate-loops` | It first repeats each `while` loop's test at its bottom, so that calculations can leave the loop. | examples/while.txt |
| `--reuse-variables` | It keeps a saved value in your own variable and not a temporary, where that's safe. | examples/diamond.txt |

The command exits with 1 for a mistake in the program, 2 for a bad option or a file that can't be read,
and 3 if it can't write its output. A closed pipe ends it quietly, with 141.

## Sample runs

With no `--run`, the command tries 300 sets of small inputs, and shows up to six runs that complete.
The same program always gets the same ones. Each after the first takes a new edge, or saves work on a
new expression. If it finds none, it shows its first try. It gives up on tries that run long, as
[Limits and speed](#limits-and-speed) explains.

**These picks can miss a road.** If `left` needs `n` to equal a variable that holds 100, no try goes
there, so the runs may save nothing, or may all look endless. The report then ends with the edges out
of your branches that no shown run takes, unless the program has no inputs:

    No run above takes entry -> left. Use --run to try other inputs.

That doesn't say whether any input would take them.

A run that doesn't complete has no counts, and it can end differently in the new program. If `a / b` is
inserted ahead of `z = k + 1`, it may stop sooner, and divide by zero where yours overflowed. With
`--assume-loops-end`, it may do so where yours ran for ever. Both are allowed. Just when the two endings
differ, the report says:

    The endings differ because the new program stopped at an inserted calculation.

## Getting a calculation out of a while loop

In examples/while.txt, `a / b` never changes, and still it stays in the loop. The body may never run,
and a run that skips it mustn't divide by zero. `--rotate-loops` repeats the test at the bottom, so
the first test only guards the way in. The edge from there to the body is taken once, and `a / b` can
go on it. Your loop is on the left, and the new one is on the right:

    head:                            head:
      c = i < n                        c = i < n
      if c goto body else done         if c goto head_to_body else done
                                     head_to_body:             # splits an edge
                                       t2 = a / b              # inserted
                                       goto body
    body:                            body:
      x = a / b                        x = t2                  # was a / b
      i = i + 1                        i = i + 1
      goto head                        goto head_again
                                     head_again:               # repeats head
                                       c = i < n
                                       if c goto body else done

With `--run "a=12 b=4 n=100"` it's then evaluated once and not 100 times, and with
`--run "a=12 b=0 n=0"` not at all. examples/while.report.txt is the report for those two runs. It opens
with the rotated program, which is what the tables describe. The runs are still of your own program.
Without the option, the report says under each expression if rotating would save an evaluation of it.

A loop's *head* is the block that every way into it passes through, and that it jumps back to. The
loop is rotated if its head ends in a branch that either leaves the loop or goes on to another of its
blocks. Further tests like that are repeated too ("while this and that"), as long as each follows
straight on and has no other way in. Nested loops are each rotated. **These aren't rotated:**

- A loop whose head ends in `goto`, even if the very next block tests it.
- A loop whose head can't leave it, as in "while this or that", or a loop with no way out.
- A block that branches back to itself, as in examples/loop.txt. Its test is at the bottom already.
- A cycle that can be entered at two different blocks, and so has no head.

## Reusing a value from your own variable

If every line that saves an expression assigns the same variable, `--reuse-variables` keeps the value
there. Here's examples/diamond.txt on the left, and its new program, with no `t1`, on the right:

    entry:                           entry:
      if c goto left else join         if c goto left else entry_to_join
                                     entry_to_join:            # splits an edge
                                       x = a + b               # inserted
                                       goto join
    left:                            left:
      x = a + b                        x = a + b               # saved for reuse
      goto join                        goto join
    join:                            join:
      y = a + b                        y = x                   # was a + b
      return y                         return y

The analysis then says `It's reused in join, from x.` The option changes only where values are
kept. **An expression still has its temporary if:**

- It's saved into two different variables, or it's only inserted and never saved.
- `x` may be assigned something else on the way to a reuse, as in `x = a + b`, `x = 0`, `y = a + b`.
- An inserted line would overwrite a value of `x` that may still be read. That would happen above if
  the last line were `return x, y`.
- An earlier expression is kept in `x`, and both values are wanted at once.

## What's proved

These hold for every program and all inputs. A *path* may take either side of any branch, even `if 1`.
Each name in brackets is a guarantee in src/guarantees.stet, unless another file is given.

**The new program does what yours does, and wastes nothing.**

- A run that completed before still completes, returns the same results, and evaluates no expression
  more often (`runs_are_preserved`).
- A calculation is never inserted ahead of a path that doesn't need it. That's a path that returns,
  assigns to an operand or loops for ever before it evaluates the expression. `--assume-loops-end`
  ignores the paths that loop for ever (`nothing_needless_is_inserted`).
- After an assignment to an operand, the value isn't reused until it has been calculated again
  (`a_kill_ends_reuse`).

**It saves all that it safely can.**

- An evaluation is replaced by a copy if every path to it already has the value
  (`known_values_are_reused`).
- No other choice of edges to calculate an expression on would make a completed run evaluate it less
  often, unless it inserted one ahead of a path that doesn't need it. Copying blocks, as
  `--rotate-loops` does, can still save more (`no_safe_placement_is_cheaper`).

**The facts behind the report are right.**

- At a block's start, the analysis finds a value available exactly when every path there brings it,
  and needed exactly when every path from there needs it (`analyze`, in src/analysis.stet).
- A sample's "before" run completes exactly when your own blocks do, with the same results and counts.
  If a `start` block was added, it uses up one of `--max-steps` (`samples_are_true_to_the_source`).
- The edges that the picked runs are found to miss are just those out of a branch that your program
  doesn't take on any of their inputs, within `--max-steps` (`missed_edges_are_true`).
- No two blocks share a label, in the old program or the new one (`parse` and `optimize`, in
  src/parser.stet and src/optimizer.stet).

**With `--rotate-loops`,** the sample runs are still of your own program. The other rules above hold
with the rotated program in place of yours, and a copy has a label of its own. These hold too:

- Rotating alone changes no run. It does the same assignments in the same steps, and completes exactly
  when it did before, with the same results and counts (`rotating_changes_no_run`).
- A completed run of your program returns the same results in the new one. It evaluates no expression
  more often than your program does (`rotated_runs_are_preserved`), or than the new program does
  without the option (`rotating_never_costs_more`).
- Nothing is inserted ahead of one of your own paths that doesn't need it, so skipping a loop
  calculates nothing that only its body needs (`rotating_inserts_nothing_needless`).
- An evaluation is replaced by a copy if each of your own paths to it has the value
  (`rotating_loses_no_known_value`).

**With `--reuse-variables`,** just these are proved, whether or not loops are rotated:

- A run of the new program completes exactly when it does without the option, with the same results
  and counts (`reusing_variables_changes_no_run`). So a completed run of your program still returns the
  same results, and evaluates no expression more often (`merged_runs_are_preserved`).
- Each block has the same label and ending as without the option, and evaluates each expression as often
  (`reusing_variables_moves_nothing`).

### Where the proofs stop

- They begin with the blocks that were read from your text, and end with the new program and its runs,
  before those are printed.
- They are about each stage, and not about which stages the options turn on.
- They take each operator's arithmetic on trust.
- They don't show that the optimizer always gives an answer, or that an option ever rotates a loop or
  reuses a variable.
- If your program's run doesn't complete, they don't say how the new one ends. It may stop sooner, or
  at another fault.

### What's checked as it runs

- Every jump in a program, old or new, leads to a block other than the first.
- Some path reaches every block of a rotated program.
- Before a temporary gives way to your variable, only copies read it, and only once it has been
  calculated.

## What's only tested

| What should hold | How it's tested |
|-|-|
| Calculations go as late as they can, and only values that are reused are saved. | Small random programs are compared with every safe placement. |
| Each cell and sentence of the printed analysis is true. | On random programs, it's compared with a search of the paths and with the new program. |
| The hint about `--assume-loops-end` is given where it should be. | It's compared with what the option changes. |
| The hint about `--rotate-loops` is given where it should be. | On random programs, it's compared with what the two new programs evaluate along their paths. |
| The printed program and its comments are right. | It has to read back, and taking back what its comments describe has to give the old one. |
| Your text is read correctly, each operator calculates what it should, and the printed runs are true. | A second interpreter runs the text and the printed program line by line, and the report has to agree with it. |
| The missed edges are printed, in the right order. | That interpreter follows each picked run through your text. |
| Two endings only differ where the new program stopped at an inserted line. | That interpreter checks it, on inputs with several faults ahead. |
| A run that stopped at a fault still stops at one, and at the same one after rotating alone. | Random programs are run before and after. |
| The right loops are rotated, and their copies have the right names, order and jumps. | They're compared with a slow model of the definitions in NOTES.md. |
| `--reuse-variables` keeps the right expressions in your variables, with the right lines and comments. An inserted line never assigns to an operand of a value that's waiting to be reused. | They're compared with a slow model that follows every path. |
| That option changes no table, no hint and no fault that a run stops at. | Random programs are tried with it and without it. |
| The optimizer always gives an answer, and the options, the messages and the choice of sample runs are right. | There are worked examples and random programs. |
| The search is quick, and a run takes little memory. | Scripts time very large programs, and tests limit the memory. |

## Limits and speed

**The search for sample runs gives up on tries that run long.** None of this applies to a `--run`.

- It goes in rounds. The first gives each try 1,000 blocks. Those that are still running then get
  10,000, and so on up to `--max-steps`.
- A round ends after 2,000,000 blocks in all.
- It limits lines too, counting assignments and endings. Each try may run as many as your program has,
  and 30,000 more. Beyond that, a round's tries share 10,000,000 lines, and five more for each block
  that it gives a try.
- A try that's out of lines counts as still running, and as having used all of its blocks.

So a try that completes within 1,000 blocks and 30,000 lines is never hidden by endless ones, but a
longer one can be.

**Large programs take seconds.**

- The report has a row for each block and expression. So 3,000 blocks with 1,000 expressions take a few
  seconds, and print 200 MB.
- 10,000 small loops over a few expressions take about a second, rotated or not, even if each has its
  own variables.
- A run's memory doesn't grow with its length, but its time does. An endless loop of 200 assignments is
  reported in about 2 seconds. Nearly half of that goes on the run that's shown, which gets all of
  `--max-steps` however long its blocks are.

## The code

Start at src/main.stet, which reads the options and the file. It calls `stages.transform` to make the
new program, and `report.whole` to print it. Each name below is a file in src/.

| Job | Where it's done |
|-|-|
| The language | `program` has its types. Each line and block carries its *purpose*, which the stage that makes it sets, and later code reads. |
| Reading a program | `parser` reads the text, and `tidying` drops unreachable blocks and adds any `start`. |
| Choosing the stages | `stages` rotates, optimizes and merges, as the options ask. |
| Rotating loops | `natural_loops` finds them, and `rotation` copies their tests. |
| Lazy code motion | `analysis` finds where a value is available and needed, `placement` plans where it's calculated, and `optimizer` rewrites the program. `flow` solves the equations. |
| Reusing variables | `merging` puts your variables in place of temporaries, going by `liveness`. |
| Running a program | `machine` runs one, and `samples` runs the old and the new on the same inputs and prints both. |
| Picking runs | `inputs` finds the input variables, `tries` makes up values for them, `search` finds the tries that complete within its budgets, and `sampler` chooses among those. |
| Printing the report | `report` joins the sections and names the missed edges. `tables` prints the analysis, `listing` prints a program, and `savings` finds what rotating would save. |

These files are only there for the proofs, which `stet prove` checks.

| About | Where it is |
|-|-|
| What's promised | `guarantees` states it, and `whole_runs` has the lemmas that several guarantees share. |
| What the claims mean | `meaning` defines a run, `routes` a path, and `rewriting` what the optimizer has to make. |
| The analysis is exact | See `availability` and `anticipation`. |
| Optimizing is safe | `simulation` covers the results, `counting` the counts, and `staleness` assignments to operands. |
| No placement is cheaper | See `rivals`. |
| Rotating is safe, and costs nothing | See `unfolding` and `carrying`. |
| Merging is safe | See `renaming`. |

`stet test --scripts` runs the tests. A module's own are beside it, in NAME.tests. These are the others.

| Kind | Where they are |
|-|-|
| The whole command | main.tests has the command line, hints.tests the hints, and printed_runs.tests the sample runs. golden.tests compares whole outputs with examples/ and golden/. |
| Slow models | by_hand.tests is the second interpreter, paths.tests searches paths, and by_the_book.tests rotates loops. legend.tests, optimality.tests and own_variables.tests model the tables, the placement and `--reuse-variables`. Keep each apart from the code that it checks. |
| Helpers | generated.tests makes random programs, and one_line.tests reads and writes short ones. |
| The built command | In test/, run.sh tries real files, large.sh large programs, and search.sh the search's time. programs.sh writes the programs that they share. |
