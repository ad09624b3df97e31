ANALYSIS

In a block (. means no; "in" is the block's start, and "out" is its end):
  uses       it evaluates the expression before it assigns to an operand
  kills      it assigns to an operand
  leaves     it evaluates the expression, and assigns to no operand afterward
  available  every path to here has evaluated it since the last kill
  needed     every path from here evaluates it before the next kill ("anticipated")
  later      on every path here, the calculation has been put off this far
  reuse      its first evaluation is replaced by a value from an earlier block
  keep       a later block reads the value that's in the temporary at its end
A calculation sinks from the program's start or an earliest edge. On each edge it reaches:
  earliest   it's needed and missing here, and no sooner place is safe
  insert     it can't be put off any longer, so it's calculated here

--- a + b ---

                            available    needed
block  uses  kills  leaves  in   out     in   out    later  reuse  keep
e      yes   yes    yes     .    yes     yes  .      yes    .      yes
l      .     yes    .       yes  .       .    yes    .      .      .
j      yes   .      yes     .    yes     yes  .      .      yes    .

edge    earliest  insert
l -> j  yes       yes

On the way into j, it's known from e and missing from l.
It's inserted on l -> j.
It's reused in e, j, from t1.

NEW PROGRAM

e:
  t1 = a + b              # saved for reuse
  x = t1
  a = t1                  # was a + b
  t1 = a + b              # saved for reuse
  y = t1
  if c goto l else j
l:
  b = b
  t1 = a + b              # inserted
  goto j
j:
  z = t1                  # was a + b
  return x, y, z

SAMPLE RUNS

--- run 1: a=1 b=2 c=0 ---

path    e -> j
before  returns 3, 5, 5
after   returns 3, 5, 5

evaluations  before  after  saved
a + b             4      2      2
total             4      2      2

--- run 2: a=1 b=2 c=1 ---

path    e -> l -> j
before  returns 3, 5, 5
after   returns 3, 5, 5

evaluations  before  after  saved
a + b             4      3      1
total             4      3      1
