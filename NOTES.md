# Notes

## Open questions about the spec

None.

## Rules that must always hold

1. A run that completed before still completes, and returns the same results.
2. No completed run evaluates any expression more often than it did before.
3. A calculation is never placed on a path that didn't already need it, so skipping a loop calculates
   nothing that only its body needs. Going round a loop for ever is a path, but `--assume-loops-end`
   makes an exception of those.
4. Assigning to an operand always ends the reuse of an earlier value. An inserted line counts as
   assigning, so `x = a + b` is never inserted between a saved `x * 2` and its reuse.
5. Every repeat that can safely be removed is removed, and calculations go as late as that allows.
6. What's printed is true: the tables describe my program (the rotated one, with `--rotate-loops`),
   the new program can be read back in, and the counts come from really running both. The "before"
   run is what my own text does. No shown run takes an edge that's said to be missed, and two endings
   only differ if the new program stopped at an inserted calculation.
7. Rotating alone changes no run: it does the same assignments in the same order and number of steps,
   and ends the same way.
8. With `--rotate-loops`, no completed run evaluates any expression more often than without it, and
   rules 1 to 6 hold against the program as I wrote it.
9. `--reuse-variables` changes only where values are kept. The tables, the hints and the places where
   an expression is evaluated are the same as without it, and the rules above hold of the new program
   as it's printed.

## Other rules

- A run is *completed* if it returns, and its results are the values that it returns.
- Two expressions are the same only if they have the same operator and operands, in the same order:
  `a + b` isn't `b + a`.
- A block that no path reaches is left out of the tables and the new program, with a note on
  standard error.
- If a jump leads back to the first block, an empty block called `start` is put before it. It's shown
  in a run's path, and takes one of `--max-steps`.
- The nth expression's temporary is `tn`, and the block that splits an edge is `FROM_to_TO`. A name
  that's taken gets `_2`, `_3` and so on. A name that's only in blocks that were left out isn't taken,
  except that if such a block was called `start`, the added one is `start_2`.
- An edge is only split if a calculation goes on it and it leaves a branch.
- With `--assume-loops-end`, the legend says that endless paths are ignored.
- That option gives the textbook's answer even where nothing uses it. A loop with no way out needs
  every expression that it doesn't kill, so one can be inserted before it and never be reused.
- The report mentions `--assume-loops-end` under just those expressions that the option would move.
- A run that stopped at a fault may stop sooner in the new program, and at another fault. Counts
  aren't shown for a run that didn't complete. Just when the two endings differ, a line says that the
  new program stopped at an inserted calculation. The same fault at another place isn't a difference.
- The new program gets twice `--max-steps`, since a split edge is a step, unless the old one ran out.
- With no `--run`, up to six completed runs are picked, always the same ones. Each after the first
  takes a new edge or saves work on a new expression. If none is found, the first try is shown.
- The search tries 300 sets of inputs, each for 1,000 steps. Those still running get ten times as
  many, and so on up to `--max-steps`. A round ends after 2,000,000 steps, so it can miss a long run.
  A try that's past README.md's limit on lines counts as still running, and as using all of its steps.
- With no `--run`, the report ends by naming each edge out of a branch that's on no shown run's whole
  path, completed or not. It has my labels, in block order, `goto` before `else`, each edge once, and
  after five just a count. A branch in a block that was left out isn't named, and a run that's out of
  steps hasn't taken the edge out of its last block. Nothing is added if the program has no inputs.
- `--run` refuses a variable that's nowhere in the program's text. It may leave out an input, which
  stops the run only if it's read.

### Rotating loops

- Loops are found once, after unreachable blocks are left out and any `start` is added. A jump is a
  *back jump* if every path from the start to it passes through its target, which is then a *head*.
  Its loop is the head, and every block that can reach one of its back jumps without passing through it.
- A block *tests* a loop if it ends in a branch with one target outside the loop, and the other inside
  and not the head. A loop's *test* starts at its head and follows the inside targets, for as long as
  each block tests the loop and, after the head, has just one way in. Every loop with a test is rotated.
- Each block of a test gets one copy, `LABEL_again`, or `_2` and so on if that's taken. Every back jump
  to the head goes to its copy, also from another loop's copies. A copy leads to the next copy of its own
  test, and its other jumps go where its original's do.
- The copies are listed in the test's order, after the loop's last written block, an inner loop's first.
- With `--rotate-loops`, the report opens with `ROTATED PROGRAM`, or there says `No loop has a test to
  rotate.` In both listings, a copy's label has the comment `# repeats LABEL`. A run's path has my labels.
- Without it, an expression's analysis ends with a hint just if adding it to the same options would save
  an evaluation on some path from the start to a `return`. A branch may go either way, even `if 1`.

### Reusing my variables

- With `--reuse-variables`, an expression is kept in my variable `x` if some line saves it, every line
  that saves it assigns `x`, and nothing below forbids it. A copy's lines count like any others.
- It keeps its temporary, on all of its lines, if on some path any of these happens. A branch may go
  either way, even `if 1`.
  - `x` is assigned between a line that saves or inserts the value and a reuse of it. `x = x` doesn't
    count, and nor does a reuse of the value itself. Any other line does, whatever it would give.
  - It's inserted where the value that `x` had is still to be read, by my program or by the new one.
  - An earlier expression is kept in `x`, and one is calculated while the other waits to be reused.
    So of two expressions that want one variable, the first to appear gets it.
- A saving line is then `x = a + b`, and so is an inserted one. A reuse is `y = x`, even if that's
  `x = x`. Each has its usual comment, and the analysis says `from x`. No temporary is renumbered.
