ANALYSIS

In a block (. means no; "in" is the block's start, and "out" is its end):
  uses       it evaluates the expression before it assigns to an operand
  kills      it assigns to an operand
  leaves     it evaluates the expression, and assigns to no operand afterward
  available  every path to here has evaluated it since the last kill
  needed     every path from here evaluates it before the next kill ("anticipated")
  later      on every path here, the calculation has been put off this far
  reuse      its first evaluation is replaced by a value from an earlier block
  keep       a later block reads the value that's in the temporary at its end
A calculation sinks from the program's start or an earliest edge. On each edge it reaches:
  earliest   it's needed and missing here, and no sooner place is safe
  insert     it can't be put off any longer, so it's calculated here
Loops are assumed to end, so "needed" ignores any path that goes round for ever.

--- a / b ---

                            available    needed
block  uses  kills  leaves  in   out     in   out    later  reuse  keep
entry  .     .      .       .    .       yes  yes    yes    .      .
left   yes   .      yes     .    yes     yes  yes    yes    .      yes
spin   .     .      .       .    .       yes  yes    .      .      yes
done   yes   .      yes     .    yes     yes  .      .      yes    .

edge           earliest  insert
entry -> left  .         .
entry -> spin  .         yes

On the way into spin, it's known from left and missing from entry, spin.
It's inserted on entry -> spin.
It's reused in done, from t1.

NEW PROGRAM

entry:
  if c goto left else entry_to_spin
entry_to_spin:            # splits an edge
  t1 = a / b              # inserted
  goto spin
left:
  t1 = a / b              # saved for reuse
  x = t1
  goto spin
spin:
  if d goto spin else done
done:
  y = t1                  # was a / b
  return y

SAMPLE RUNS

--- run 1: a=1 b=0 c=0 d=1 ---

path    entry -> spin -> spin -> spin -> spin -> spin -> spin -> spin -> spin -> spin -> spin -> spin -> ... (100,000 blocks in all)
before  is still running after 100,000 blocks (see --max-steps)
after   stops at a division by zero

The run didn't complete, so there are no counts to compare.
The endings differ because the new program stopped at an inserted calculation.

--- run 2: a=1 b=1 c=0 d=1 ---

path    entry -> spin -> spin -> spin -> spin -> spin -> spin -> spin -> spin -> spin -> spin -> spin -> ... (100,000 blocks in all)
before  is still running after 100,000 blocks (see --max-steps)
after   is still running after 100,000 blocks (see --max-steps)

The run didn't complete, so there are no counts to compare.
