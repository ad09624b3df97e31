ROTATED PROGRAM

No loop has a test to rotate.

ANALYSIS

In a block (. means no; "in" is the block's start, and "out" is its end):
  uses       it evaluates the expression before it assigns to an operand
  kills      it assigns to an operand
  leaves     it evaluates the expression, and assigns to no operand afterward
  available  every path to here has evaluated it since the last kill
  needed     every path from here evaluates it before the next kill ("anticipated")
  later      on every path here, the calculation has been put off this far
  reuse      its first evaluation is replaced by a value from an earlier block
  keep       a later block reads the value that's in the temporary at its end
A calculation sinks from the program's start or an earliest edge. On each edge it reaches:
  earliest   it's needed and missing here, and no sooner place is safe
  insert     it can't be put off any longer, so it's calculated here

--- a + b ---

                             available    needed
block   uses  kills  leaves  in   out     in   out    later  reuse  keep
entry   .     .      .       .    .       .    .      .      .      .
one     .     .      .       .    .       .    .      .      .      .
two     .     .      .       .    .       .    .      .      .      .
either  .     .      .       .    .       .    .      .      .      .
other   .     .      .       .    .       .    .      .      .      .
body    .     .      .       .    .       .    .      .      .      .
last    yes   .      yes     .    yes     yes  .      .      yes    yes
done    .     .      .       yes  yes     .    .      .      .      .

edge           earliest  insert
other -> last  yes       yes

On the way into last, it's known from last and missing from other.
It's inserted on other -> last.
It's reused in last, from t1.

NEW PROGRAM

entry:
  if p goto one else two
one:
  p = 0
  if q goto two else either
two:
  q = 0
  goto one
either:
  if p goto body else other
other:
  if r goto body else other_to_last
other_to_last:            # splits an edge
  t1 = a + b              # inserted
  goto last
body:
  r = 0
  goto either
last:
  x = t1                  # was a + b
  if p goto last else done
done:
  return x

SAMPLE RUNS

--- run 1: a=1 b=2 p=1 q=1 r=1 ---

path    entry -> one -> two -> one -> either -> other -> body -> either -> other -> last -> done
before  returns 3
after   returns 3

evaluations  before  after  saved
a + b             1      1      0
total             1      1      0
