ROTATED PROGRAM

start:
  goto entry
entry:
  i = 0
  goto head
head:
  c = i < 20
  if c goto body else last
body:
  x = a * b
  i = i + 1
  goto head_again
head_again:               # repeats head
  c = i < 20
  if c goto body else last
last:
  if i goto done else entry
done:
  return x

ANALYSIS

In a block (. means no; "in" is the block's start, and "out" is its end):
  uses       it evaluates the expression before it assigns to an operand
  kills      it assigns to an operand
  leaves     it evaluates the expression, and assigns to no operand afterward
  available  every path to here has evaluated it since the last kill
  needed     every path from here evaluates it before the next kill ("anticipated")
  later      on every path here, the calculation has been put off this far
  reuse      its first evaluation is replaced by a value from an earlier block
  keep       a later block reads the value that's in the temporary at its end
A calculation sinks from the program's start or an earliest edge. On each edge it reaches:
  earliest   it's needed and missing here, and no sooner place is safe
  insert     it can't be put off any longer, so it's calculated here

--- i < 20 ---

                                 available    needed
block       uses  kills  leaves  in   out     in   out    later  reuse  keep
start       .     .      .       .    .       .    .      .      .      .
entry       .     yes    .       .    .       .    yes    .      .      .
head        yes   .      yes     .    yes     yes  .      yes    .      .
body        .     yes    .       yes  .       .    yes    .      .      .
head_again  yes   .      yes     .    yes     yes  .      yes    .      .
last        .     .      .       yes  yes     .    .      .      .      .
done        .     .      .       yes  yes     .    .      .      .      .

edge                earliest  insert
entry -> head       yes       .
body -> head_again  yes       .

It stays where it is.

--- a * b ---

                                 available    needed
block       uses  kills  leaves  in   out     in   out    later  reuse  keep
start       .     .      .       .    .       .    .      .      .      .
entry       .     .      .       .    .       .    .      .      .      .
head        .     .      .       .    .       .    .      .      .      .
body        yes   .      yes     .    yes     yes  .      .      yes    yes
head_again  .     .      .       yes  yes     .    .      .      .      yes
last        .     .      .       .    .       .    .      .      .      .
done        .     .      .       .    .       .    .      .      .      .

edge          earliest  insert
head -> body  yes       yes

On the way into body, it's known from head_again and missing from head.
It's inserted on head -> body.
It's reused in body, from t2.

--- i + 1 ---

                                 available    needed
block       uses  kills  leaves  in   out     in   out    later  reuse  keep
start       .     .      .       .    .       .    .      .      .      .
entry       .     yes    .       .    .       .    .      .      .      .
head        .     .      .       .    .       .    .      .      .      .
body        yes   yes    .       .    .       yes  .      yes    .      .
head_again  .     .      .       .    .       .    .      .      .      .
last        .     .      .       .    .       .    .      .      .      .
done        .     .      .       .    .       .    .      .      .      .

edge                earliest  insert
head -> body        yes       .
head_again -> body  yes       .

It stays where it is.

NEW PROGRAM

start:
  goto entry
entry:
  i = 0
  goto head
head:
  c = i < 20
  if c goto head_to_body else last
head_to_body:             # splits an edge
  t2 = a * b              # inserted
  goto body
body:
  x = t2                  # was a * b
  i = i + 1
  goto head_again
head_again:               # repeats head
  c = i < 20
  if c goto body else last
last:
  if i goto done else entry
done:
  return x

SAMPLE RUNS

--- run 1: a=7 b=6 x=6 ---

path    start -> entry -> head -> body -> head -> body -> head -> body -> head -> body -> head -> body -> ... (45 blocks in all)
before  returns 42
after   returns 42

evaluations  before  after  saved
i < 20           21     21      0
a * b            20      1     19
i + 1            20     20      0
total            61     42     19

No run above takes last -> entry. Use --run to try other inputs.
