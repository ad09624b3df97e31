ANALYSIS

In a block (. means no; "in" is the block's start, and "out" is its end):
  uses       it evaluates the expression before it assigns to an operand
  kills      it assigns to an operand
  leaves     it evaluates the expression, and assigns to no operand afterward
  available  every path to here has evaluated it since the last kill
  needed     every path from here evaluates it before the next kill ("anticipated")
  later      on every path here, the calculation has been put off this far
  reuse      its first evaluation is replaced by a value from an earlier block
  keep       a later block reads the value that's in the temporary at its end
A calculation sinks from the program's start or an earliest edge. On each edge it reaches:
  earliest   it's needed and missing here, and no sooner place is safe
  insert     it can't be put off any longer, so it's calculated here

--- n == k ---

                            available    needed
block  uses  kills  leaves  in   out     in   out    later  reuse  keep
entry  .     yes    yes     .    yes     .    .      .      .      .
left   .     .      .       yes  yes     .    .      .      .      .
join   .     .      .       yes  yes     .    .      .      .      .

It stays where it is.

--- a + b ---

                            available    needed
block  uses  kills  leaves  in   out     in   out    later  reuse  keep
entry  .     .      .       .    .       yes  yes    yes    .      .
left   yes   .      yes     .    yes     yes  yes    yes    .      yes
join   yes   .      yes     .    yes     yes  .      .      yes    .

edge           earliest  insert
entry -> left  .         .
entry -> join  .         yes

On the way into join, it's known from left and missing from entry.
It's inserted on entry -> join.
It's reused in join, from t2.

NEW PROGRAM

entry:
  k = 100
  c = n == k
  if c goto left else entry_to_join
entry_to_join:            # splits an edge
  t2 = a + b              # inserted
  goto join
left:
  t2 = a + b              # saved for reuse
  x = t2
  goto join
join:
  y = t2                  # was a + b
  return y

SAMPLE RUNS

--- run 1: a=7 b=6 n=6 ---

path    entry -> join
before  returns 13
after   returns 13

evaluations  before  after  saved
n == k            1      1      0
a + b             1      1      0
total             2      2      0

No run above takes entry -> left. Use --run to try other inputs.
