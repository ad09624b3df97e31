ANALYSIS

In a block (. means no; "in" is the block's start, and "out" is its end):
  uses       it evaluates the expression before it assigns to an operand
  kills      it assigns to an operand
  leaves     it evaluates the expression, and assigns to no operand afterward
  available  every path to here has evaluated it since the last kill
  needed     every path from here evaluates it before the next kill ("anticipated")
  later      on every path here, the calculation has been put off this far
  reuse      its first evaluation is replaced by a value from an earlier block
  keep       a later block reads the value that's in the temporary at its end
A calculation sinks from the program's start or an earliest edge. On each edge it reaches:
  earliest   it's needed and missing here, and no sooner place is safe
  insert     it can't be put off any longer, so it's calculated here

--- a * b ---

                            available    needed
block  uses  kills  leaves  in   out     in   out    later  reuse  keep
entry  .     .      .       .    .       yes  yes    yes    .      .
left   yes   .      yes     .    yes     yes  yes    yes    .      yes
right  yes   .      yes     .    yes     yes  yes    yes    .      yes
join   yes   .      yes     yes  yes     yes  .      .      yes    .

edge            earliest  insert
entry -> left   .         .
entry -> right  .         .

It's reused in join, from x.

--- a - b ---

                            available    needed
block  uses  kills  leaves  in   out     in   out    later  reuse  keep
entry  .     .      .       .    .       yes  yes    yes    .      .
left   yes   .      yes     .    yes     yes  yes    yes    .      yes
right  yes   .      yes     .    yes     yes  yes    yes    .      yes
join   yes   .      yes     yes  yes     yes  .      .      yes    .

edge            earliest  insert
entry -> left   .         .
entry -> right  .         .

It's reused in join, from t2.

NEW PROGRAM

entry:
  if c goto left else right
left:
  x = a * b               # saved for reuse
  t2 = a - b              # saved for reuse
  u = t2
  goto join
right:
  x = a * b               # saved for reuse
  t2 = a - b              # saved for reuse
  v = t2
  goto join
join:
  y = x                   # was a * b
  w = t2                  # was a - b
  return x, y, w

SAMPLE RUNS

--- run 1: a=7 b=3 c=0 ---

path    entry -> right -> join
before  returns 21, 21, 4
after   returns 21, 21, 4

evaluations  before  after  saved
a * b             2      1      1
a - b             2      1      1
total             4      2      2
