ANALYSIS

In a block (. means no; "in" is the block's start, and "out" is its end):
  uses       it evaluates the expression before it assigns to an operand
  kills      it assigns to an operand
  leaves     it evaluates the expression, and assigns to no operand afterward
  available  every path to here has evaluated it since the last kill
  needed     every path from here evaluates it before the next kill ("anticipated")
  later      on every path here, the calculation has been put off this far
  reuse      its first evaluation is replaced by a value from an earlier block
  keep       a later block reads the value that's in the temporary at its end
A calculation sinks from the program's start or an earliest edge. On each edge it reaches:
  earliest   it's needed and missing here, and no sooner place is safe
  insert     it can't be put off any longer, so it's calculated here

--- n == k ---

                            available    needed
block  uses  kills  leaves  in   out     in   out    later  reuse  keep
entry  .     yes    yes     .    yes     .    .      .      .      .
spin   .     .      .       yes  yes     .    .      .      .      .
done   .     .      .       yes  yes     .    .      .      .      .

It stays where it is.

NEW PROGRAM

entry:
  k = 100
  c = n == k
  if c goto done else spin
spin:
  goto spin
done:
  return n

SAMPLE RUNS

--- run 1: n=7 ---

path    entry -> spin -> spin -> spin -> spin -> spin -> spin -> spin -> spin -> spin -> spin -> spin -> ... (100,000 blocks in all)
before  is still running after 100,000 blocks (see --max-steps)
after   is still running after 100,000 blocks (see --max-steps)

The run didn't complete, so there are no counts to compare.

No run above takes entry -> done. Use --run to try other inputs.
