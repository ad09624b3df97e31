ANALYSIS

In a block (. means no; "in" is the block's start, and "out" is its end):
  uses       it evaluates the expression before it assigns to an operand
  kills      it assigns to an operand
  leaves     it evaluates the expression, and assigns to no operand afterward
  available  every path to here has evaluated it since the last kill
  needed     every path from here evaluates it before the next kill ("anticipated")
  later      on every path here, the calculation has been put off this far
  reuse      its first evaluation is replaced by a value from an earlier block
  keep       a later block reads the value that's in the temporary at its end
A calculation sinks from the program's start or an earliest edge. On each edge it reaches:
  earliest   it's needed and missing here, and no sooner place is safe
  insert     it can't be put off any longer, so it's calculated here

--- i < n ---

                            available    needed
block  uses  kills  leaves  in   out     in   out    later  reuse  keep
entry  .     yes    .       .    .       .    yes    .      .      .
head   yes   .      yes     .    yes     yes  .      yes    .      .
body   .     yes    .       yes  .       .    yes    .      .      .
done   .     .      .       yes  yes     .    .      .      .      .

edge           earliest  insert
entry -> head  yes       .
body -> head   yes       .

It stays where it is.

--- a / b ---

                            available    needed
block  uses  kills  leaves  in   out     in   out    later  reuse  keep
entry  .     .      .       .    .       .    .      .      .      .
head   .     .      .       .    .       .    .      .      .      .
body   yes   .      yes     .    yes     yes  .      yes    .      .
done   .     .      .       .    .       .    .      .      .      .

edge          earliest  insert
head -> body  yes       .

It stays where it is.
A loop's test holds it back. With --rotate-loops, it's evaluated less often.

--- i + 1 ---

                            available    needed
block  uses  kills  leaves  in   out     in   out    later  reuse  keep
entry  .     yes    .       .    .       .    .      .      .      .
head   .     .      .       .    .       .    .      .      .      .
body   yes   yes    .       .    .       yes  .      yes    .      .
done   .     .      .       .    .       .    .      .      .      .

edge          earliest  insert
head -> body  yes       .

It stays where it is.

NEW PROGRAM

entry:
  i = 0
  x = 0
  goto head
head:
  c = i < n
  if c goto body else done
body:
  x = a / b
  i = i + 1
  goto head
done:
  return x, i

SAMPLE RUNS

--- run 1: a=12 b=4 n=100 ---

path    entry -> head -> body -> head -> body -> head -> body -> head -> body -> head -> body -> head -> ... (203 blocks in all)
before  returns 3, 100
after   returns 3, 100

evaluations  before  after  saved
i < n           101    101      0
a / b           100    100      0
i + 1           100    100      0
total           301    301      0
