ANALYSIS

In a block (. means no; "in" is the block's start, and "out" is its end):
  uses       it evaluates the expression before it assigns to an operand
  kills      it assigns to an operand
  leaves     it evaluates the expression, and assigns to no operand afterward
  available  every path to here has evaluated it since the last kill
  needed     every path from here evaluates it before the next kill ("anticipated")
  later      on every path here, the calculation has been put off this far
  reuse      its first evaluation is replaced by a value from an earlier block
  keep       a later block reads the value that's in the temporary at its end
A calculation sinks from the program's start or an earliest edge. On each edge it reaches:
  earliest   it's needed and missing here, and no sooner place is safe
  insert     it can't be put off any longer, so it's calculated here

--- a / b ---

                            available    needed
block  uses  kills  leaves  in   out     in   out    later  reuse  keep
e      yes   .      yes     .    yes     yes  .      yes    .      .

It stays where it is.

--- a % b ---

                            available    needed
block  uses  kills  leaves  in   out     in   out    later  reuse  keep
e      yes   .      yes     .    yes     yes  .      yes    .      .

It stays where it is.

NEW PROGRAM

e:
  q = a / b
  r = a % b
  return q, r

SAMPLE RUNS

--- run 1: a=-7 b=2 ---

path    e
before  returns -3, -1
after   returns -3, -1

evaluations  before  after  saved
a / b             1      1      0
a % b             1      1      0
total             2      2      0

--- run 2: a=7 b=-2 ---

path    e
before  returns -3, 1
after   returns -3, 1

evaluations  before  after  saved
a / b             1      1      0
a % b             1      1      0
total             2      2      0

--- run 3: a=-9223372036854775808 b=-1 ---

path    e
before  stops at a number that doesn't fit in 64 bits
after   stops at a number that doesn't fit in 64 bits

The run didn't complete, so there are no counts to compare.

--- run 4: a=1 ---

path    e
before  stops, since b has no value
after   stops, since b has no value

The run didn't complete, so there are no counts to compare.
