ROTATED PROGRAM

entry:
  x = 0
  goto test
body:
  y = a * b
  x = x + y
  if p goto change else test_again
change:
  a = n
  goto test_again
test:
  n = n - 1
  if n goto body else done
test_again:               # repeats test
  n = n - 1
  if n goto body else done
done:
  return x

ANALYSIS

In a block (. means no; "in" is the block's start, and "out" is its end):
  uses       it evaluates the expression before it assigns to an operand
  kills      it assigns to an operand
  leaves     it evaluates the expression, and assigns to no operand afterward
  available  every path to here has evaluated it since the last kill
  needed     every path from here evaluates it before the next kill ("anticipated")
  later      on every path here, the calculation has been put off this far
  reuse      its first evaluation is replaced by a value from an earlier block
  keep       a later block reads the value that's in the temporary at its end
A calculation sinks from the program's start or an earliest edge. On each edge it reaches:
  earliest   it's needed and missing here, and no sooner place is safe
  insert     it can't be put off any longer, so it's calculated here

--- a * b ---

                                 available    needed
block       uses  kills  leaves  in   out     in   out    later  reuse  keep
entry       .     .      .       .    .       .    .      .      .      .
body        yes   .      yes     .    yes     yes  .      yes    .      .
change      .     yes    .       yes  .       .    .      .      .      .
test        .     .      .       .    .       .    .      .      .      .
test_again  .     .      .       .    .       .    .      .      .      .
done        .     .      .       .    .       .    .      .      .      .

edge                earliest  insert
test -> body        yes       .
test_again -> body  yes       .

It stays where it is.

--- x + y ---

                                 available    needed
block       uses  kills  leaves  in   out     in   out    later  reuse  keep
entry       .     yes    .       .    .       .    .      .      .      .
body        .     yes    .       .    .       .    .      .      .      .
change      .     .      .       .    .       .    .      .      .      .
test        .     .      .       .    .       .    .      .      .      .
test_again  .     .      .       .    .       .    .      .      .      .
done        .     .      .       .    .       .    .      .      .      .

It stays where it is.

--- n - 1 ---

                                 available    needed
block       uses  kills  leaves  in   out     in   out    later  reuse  keep
entry       .     .      .       .    .       yes  yes    yes    .      .
body        .     .      .       .    .       yes  yes    yes    .      .
change      .     .      .       .    .       yes  yes    yes    .      .
test        yes   yes    .       .    .       yes  .      yes    .      .
test_again  yes   yes    .       .    .       yes  .      yes    .      .
done        .     .      .       .    .       .    .      .      .      .

edge                  earliest  insert
entry -> test         .         .
body -> change        .         .
body -> test_again    .         .
change -> test_again  .         .
test -> body          yes       .
test_again -> body    yes       .

It stays where it is.

NEW PROGRAM

entry:
  x = 0
  goto test
body:
  y = a * b
  x = x + y
  if p goto change else test_again
change:
  a = n
  goto test_again
test:
  n = n - 1
  if n goto body else done
test_again:               # repeats test
  n = n - 1
  if n goto body else done
done:
  return x

SAMPLE RUNS

--- run 1: a=2 b=3 n=4 p=0 ---

path    entry -> test -> body -> test -> body -> test -> body -> test -> done
before  returns 18
after   returns 18

evaluations  before  after  saved
a * b             3      3      0
x + y             3      3      0
n - 1             4      4      0
total            10     10      0

--- run 2: a=2 b=3 n=3 p=1 ---

path    entry -> test -> body -> change -> test -> body -> change -> test -> done
before  returns 12
after   returns 12

evaluations  before  after  saved
a * b             2      2      0
x + y             2      2      0
n - 1             3      3      0
total             7      7      0

--- run 3: a=2 b=3 n=4 p=1 ---

path    entry -> test -> body -> change -> test -> body -> change -> test -> body
before  is still running after 9 blocks (see --max-steps)
after   is still running after 9 blocks (see --max-steps)

The run didn't complete, so there are no counts to compare.
