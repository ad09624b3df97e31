# Notes

## Open questions about the spec

None.

## Rules that must always hold

These hold with every option, of the program as I wrote it and the new program as it's printed.

1. A run that completed before still completes, returns the same results, and evaluates no expression
   more often.
2. A calculation is never placed on a path that didn't already need it, so skipping a loop calculates
   nothing that only its body needs. Going round a loop for ever is a path, but `--assume-loops-end`
   makes an exception of those.
3. Assigning to an operand always ends the reuse of an earlier value. An inserted line counts as
   assigning, so `x = a + b` is never inserted between a saved `x * 2` and its reuse.
4. Every repeat that can safely be removed is removed, and calculations go as late as that allows.
5. What's printed is true: the tables describe my program (the rotated one, with `--rotate-loops`),
   the new program can be read back in, and the counts come from really running both. The "before"
   run is what my own text does. No shown run takes an edge that's said to be missed, and two endings
   only differ if the new program stopped at an inserted calculation.
6. Rotating alone changes no run: it does the same assignments in the same order and number of steps,
   and ends the same way. With `--rotate-loops`, no completed run evaluates any expression more often
   than without it.
7. `--reuse-variables` changes only where values are kept, and not the tables, the hints or the places
   where an expression is evaluated.

## Other rules

These are the ones that neither SPEC.md nor README.md gives. As in README.md's proved rules, a path may
take either side of any branch, even `if 1`.

### The analysis and the new program

- Two expressions are the same only if they have the same operator and operands, in the same order:
  `a + b` isn't `b + a`.
- A block that no path reaches is left out of the whole report, with a note on standard error.
- If a jump leads back to the first block, an empty block called `start` is put before it, and is shown
  in a run's path.
- An edge is only split if a calculation goes on it and it leaves a branch.
- The nth expression's temporary is `tn`, the block that splits an edge is `FROM_to_TO`, and a block's
  copy is `LABEL_again`. A name that's taken gets `_2`, `_3` and so on. A name that's only in blocks that
  were left out isn't taken, except that if such a block was called `start`, the added one is `start_2`.
- With `--assume-loops-end`, the legend says that endless paths are ignored. A loop with no way out then
  needs every expression that it doesn't kill, so one can be inserted before it and never be reused.
- An expression's analysis ends with a hint about an option that wasn't given. It mentions
  `--assume-loops-end` just if that would move the expression. It mentions `--rotate-loops` just if
  adding that to the same options would save an evaluation on some path from the start to a `return`.

### Sample runs

- `--run` refuses a variable that's nowhere in the program's text. It may leave out an input, which
  stops the run only if it's read.
- The new program gets twice `--max-steps`, since a split edge is a step, unless the old one ran out.
- The same fault at another place isn't a different ending.
- An edge is missed if it's on no shown run's whole path, completed or not. A run that's out of steps
  hasn't taken the edge out of its last block. Missed edges are named in block order, `goto` before
  `else`, each once, and after five there's just a count.
- A run's path and the missed edges have my labels, even with `--rotate-loops`.

### Rotating loops

- Loops are found once, after unreachable blocks are left out and any `start` is added. A jump is a
  *back jump* if every path from the start to it passes through its target, which is then a *head*.
  Its loop is the head, and every block that can reach one of its back jumps without passing through it.
- A block *tests* a loop if it ends in a branch with one target outside the loop, and the other inside
  and not the head. A loop's *test* starts at its head and follows the inside targets, for as long as
  each block tests the loop and, after the head, has just one way in.
- Each block of a test gets one copy. Every back jump to the head goes to its copy, also from another
  loop's copies. A copy leads to the next copy of its own test, and its other jumps go where its
  original's do.
- The copies are listed in the test's order, after the loop's last written block, an inner loop's first.
  They have `# repeats LABEL` in both listings.
- If there are no copies, the section `ROTATED PROGRAM` just says `No loop has a test to rotate.`

### Reusing my variables

README.md lists all of the cases in which an expression keeps its temporary. These are their details.

- One path is enough for any of them, and the expression then has its temporary on all of its lines. A
  copy's lines count like any others.
- `x` is assigned on the way to a reuse if that's after a line that saves or inserts the value. `x = x`
  doesn't count, and nor does a reuse of the value itself. Any other line does, whatever it would give.
- The value that an inserted line would overwrite may be read by my program or by the new one.
- Two values are wanted at once if one is calculated while the other waits to be reused. The expression
  that appears first gets the variable.
- A reuse is printed even if it's `x = x`, and no temporary is renumbered.
