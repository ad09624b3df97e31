ANALYSIS

In a block (. means no; "in" is the block's start, and "out" is its end):
  uses       it evaluates the expression before it assigns to an operand
  kills      it assigns to an operand
  leaves     it evaluates the expression, and assigns to no operand afterward
  available  every path to here has evaluated it since the last kill
  needed     every path from here evaluates it before the next kill ("anticipated")
  later      on every path here, the calculation has been put off this far
  reuse      its first evaluation is replaced by a value from an earlier block
  keep       a later block reads the value that's in the temporary at its end
A calculation sinks from the program's start or an earliest edge. On each edge it reaches:
  earliest   it's needed and missing here, and no sooner place is safe
  insert     it can't be put off any longer, so it's calculated here

--- a / b ---

                            available    needed
block  uses  kills  leaves  in   out     in   out    later  reuse  keep
entry  .     .      .       .    .       yes  yes    yes    .      .
left   yes   .      yes     .    yes     yes  yes    yes    .      yes
join   yes   .      yes     .    yes     yes  .      .      yes    .

edge           earliest  insert
entry -> left  .         .
entry -> join  .         yes

On the way into join, it's known from left and missing from entry.
It's inserted on entry -> join.
It's reused in join, from t1.

--- k + 1 ---

                            available    needed
block  uses  kills  leaves  in   out     in   out    later  reuse  keep
entry  .     .      .       .    .       yes  yes    yes    .      .
left   .     .      .       .    .       yes  yes    yes    .      .
join   yes   .      yes     .    yes     yes  .      yes    .      .

edge           earliest  insert
entry -> left  .         .
entry -> join  .         .
left -> join   .         .

It stays where it is.

NEW PROGRAM

entry:
  if c goto left else entry_to_join
entry_to_join:            # splits an edge
  t1 = a / b              # inserted
  goto join
left:
  t1 = a / b              # saved for reuse
  x = t1
  goto join
join:
  z = k + 1
  y = t1                  # was a / b
  return y

SAMPLE RUNS

--- run 1: a=1 b=0 c=0 k=9223372036854775807 ---

path    entry -> join
before  stops at a number that doesn't fit in 64 bits
after   stops at a division by zero

The run didn't complete, so there are no counts to compare.
The endings differ because the new program stopped at an inserted calculation.

--- run 2: a=1 b=0 c=0 k=1 ---

path    entry -> join
before  stops at a division by zero
after   stops at a division by zero

The run didn't complete, so there are no counts to compare.

--- run 3: a=1 c=0 ---

path    entry -> join
before  stops, since k has no value
after   stops, since b has no value

The run didn't complete, so there are no counts to compare.
The endings differ because the new program stopped at an inserted calculation.
