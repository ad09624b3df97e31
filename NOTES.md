# Notes

## Open questions about the spec

- **Is going round a loop for ever a path?** The spec says that a calculation is never placed on a
  path that didn't need it. Textbook lazy code motion assumes that every loop ends, so it can move
  `a / b` above a loop that some run never leaves, and that run then divides by zero. We keep the
  spec's word: an endless path counts. `--assume-loops-end` gives the textbook's answer.
- **May `--assume-loops-end` insert a calculation that nothing uses?** In a loop that has no way out
  and assigns to none of its operands, the textbook's equations call every expression needed. So one
  can be inserted before that loop, and never be reused. We keep the textbook's answer, so that it
  matches one worked by hand. The alternative is to refuse the option for such a program.
- **Does an added `start` block count as a step?** We show it in a run's path, and it takes one of
  `--max-steps`, so a run that needs all of them is cut off. The alternative is to hide it from runs.
- **Who supplies the sample runs?** The student may, with `--run`. Otherwise the command picks some.
- **What are a run's results?** The values that it returns. A run is *completed* if it returns.

## Rules that must always hold

1. A run that completed before still completes, and returns the same results.
2. No completed run evaluates any expression more often than it did before.
3. A calculation is never placed on a path that didn't already need it. `--assume-loops-end` makes an
   exception of paths that loop for ever.
4. Assigning to an operand always ends the reuse of an earlier value.
5. Every repeat that can safely be removed is removed, and calculations go as late as that allows.
6. What's printed is true: the tables describe my program, the new program can be read back in,
   and the counts come from really running both. The "before" run is what my own text does.

## Other rules

- Two expressions are the same only if they have the same operator and operands, in the same order:
  `a + b` isn't `b + a`.
- A block that no path reaches is left out of the tables and the new program, with a note on
  standard error.
- If a jump leads back to the first block, an empty block called `start` is put before it.
- The nth expression's temporary is `tn`, and the block that splits an edge is `FROM_to_TO`. A name
  that's taken gets `_2`, `_3` and so on. A name that's only in blocks that were left out isn't taken.
- An edge is only split if a calculation goes on it and it leaves a branch.
- With `--assume-loops-end`, the legend says that endless paths are ignored.
- The report mentions `--assume-loops-end` under just those expressions that the option would move.
- A run that stopped at a fault may stop sooner in the new program, and at another fault. Counts
  aren't shown for a run that didn't complete.
- The new program gets twice `--max-steps`, since a split edge is a step, unless the old one ran out.
- With no `--run`, up to six completed runs are picked, always the same ones. Each after the first
  takes a new edge or saves work on a new expression. If none completes, one that doesn't is shown.
- The search tries 300 sets of inputs, each for 1,000 steps. Those still running get ten times as
  many, and so on up to `--max-steps`. A round ends after 2,000,000 steps, so it can miss a long run.
- `--run` refuses a variable that's nowhere in the program's text. It may leave out an input, which
  stops the run only if it's read.
