ROTATED PROGRAM

entry:
  i = 0
  s = 0
  goto head
head:
  m = n - 1
  c = i < m
  if c goto body else done
body:
  q = a / b
  s = s + q
  i = i + 1
  goto head_again
head_again:               # repeats head
  m = n - 1
  c = i < m
  if c goto body else done
done:
  r = n - 1
  return s, r

ANALYSIS

In a block (. means no; "in" is the block's start, and "out" is its end):
  uses       it evaluates the expression before it assigns to an operand
  kills      it assigns to an operand
  leaves     it evaluates the expression, and assigns to no operand afterward
  available  every path to here has evaluated it since the last kill
  needed     every path from here evaluates it before the next kill ("anticipated")
  later      on every path here, the calculation has been put off this far
  reuse      its first evaluation is replaced by a value from an earlier block
  keep       a later block reads the value that's in the temporary at its end
A calculation sinks from the program's start or an earliest edge. On each edge it reaches:
  earliest   it's needed and missing here, and no sooner place is safe
  insert     it can't be put off any longer, so it's calculated here

--- n - 1 ---

                                 available    needed
block       uses  kills  leaves  in   out     in   out    later  reuse  keep
entry       .     .      .       .    .       yes  yes    yes    .      .
head        yes   .      yes     .    yes     yes  yes    yes    .      yes
body        .     .      .       yes  yes     yes  yes    .      .      yes
head_again  yes   .      yes     yes  yes     yes  yes    .      yes    yes
done        yes   .      yes     yes  yes     yes  .      .      yes    .

edge           earliest  insert
entry -> head  .         .

It's reused in head_again, done, from m.

--- i < m ---

                                 available    needed
block       uses  kills  leaves  in   out     in   out    later  reuse  keep
entry       .     yes    .       .    .       .    .      .      .      .
head        .     yes    yes     .    yes     .    .      .      .      .
body        .     yes    .       yes  .       .    .      .      .      .
head_again  .     yes    yes     .    yes     .    .      .      .      .
done        .     .      .       yes  yes     .    .      .      .      .

It stays where it is.

--- a / b ---

                                 available    needed
block       uses  kills  leaves  in   out     in   out    later  reuse  keep
entry       .     .      .       .    .       .    .      .      .      .
head        .     .      .       .    .       .    .      .      .      .
body        yes   .      yes     .    yes     yes  .      .      yes    yes
head_again  .     .      .       yes  yes     .    .      .      .      yes
done        .     .      .       .    .       .    .      .      .      .

edge          earliest  insert
head -> body  yes       yes

On the way into body, it's known from head_again and missing from head.
It's inserted on head -> body.
It's reused in body, from t3.

--- s + q ---

                                 available    needed
block       uses  kills  leaves  in   out     in   out    later  reuse  keep
entry       .     yes    .       .    .       .    .      .      .      .
head        .     .      .       .    .       .    .      .      .      .
body        .     yes    .       .    .       .    .      .      .      .
head_again  .     .      .       .    .       .    .      .      .      .
done        .     .      .       .    .       .    .      .      .      .

It stays where it is.

--- i + 1 ---

                                 available    needed
block       uses  kills  leaves  in   out     in   out    later  reuse  keep
entry       .     yes    .       .    .       .    .      .      .      .
head        .     .      .       .    .       .    .      .      .      .
body        yes   yes    .       .    .       yes  .      yes    .      .
head_again  .     .      .       .    .       .    .      .      .      .
done        .     .      .       .    .       .    .      .      .      .

edge                earliest  insert
head -> body        yes       .
head_again -> body  yes       .

It stays where it is.

NEW PROGRAM

entry:
  i = 0
  s = 0
  goto head
head:
  m = n - 1               # saved for reuse
  c = i < m
  if c goto head_to_body else done
head_to_body:             # splits an edge
  t3 = a / b              # inserted
  goto body
body:
  q = t3                  # was a / b
  s = s + q
  i = i + 1
  goto head_again
head_again:               # repeats head
  m = m                   # was n - 1
  c = i < m
  if c goto body else done
done:
  r = m                   # was n - 1
  return s, r

SAMPLE RUNS

--- run 1: a=12 b=4 n=6 ---

path    entry -> head -> body -> head -> body -> head -> body -> head -> body -> head -> body -> head -> ... (13 blocks in all)
before  returns 15, 5
after   returns 15, 5

evaluations  before  after  saved
n - 1             7      1      6
i < m             6      6      0
a / b             5      1      4
s + q             5      5      0
i + 1             5      5      0
total            28     18     10

--- run 2: a=12 b=0 n=1 ---

path    entry -> head -> done
before  returns 0, 0
after   returns 0, 0

evaluations  before  after  saved
n - 1             2      1      1
i < m             1      1      0
total             3      2      1
