# Notes

## Open questions about the spec

- **Is going round a loop for ever a path?** The spec says that a calculation is never placed on a
  path that didn't need it. Textbook lazy code motion assumes that every loop ends, so it can move
  `a / b` above a loop that some run never leaves, and that run then divides by zero. We keep the
  spec's word: an endless path counts. `--assume-loops-end` gives the textbook's answer.
- **Who supplies the sample runs?** The student may, with `--run`. Otherwise the command picks some.
- **What are a run's results?** The values that it returns. A run is *completed* if it returns.

## Rules that must always hold

1. A run that completed before still completes, and returns the same results.
2. No completed run evaluates any expression more often than it did before.
3. A calculation is never placed on a path that didn't already need it.
4. Assigning to an operand always ends the reuse of an earlier value.
5. Every repeat that can safely be removed is removed, and calculations go as late as that allows.
6. What's printed is true: the tables describe my program, the new program can be read back in,
   and the counts come from really running both.

## Other rules

- Two expressions are the same only if they're written the same: `a + b` isn't `b + a`.
