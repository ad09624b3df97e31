ANALYSIS

In a block (. means no; "in" is the block's start, and "out" is its end):
  uses       it evaluates the expression before it assigns to an operand
  kills      it assigns to an operand
  leaves     it evaluates the expression, and assigns to no operand afterward
  available  every path to here has evaluated it since the last kill
  needed     every path from here evaluates it before the next kill ("anticipated")
  later      on every path here, the calculation has been put off this far
  reuse      its first evaluation is replaced by a value from an earlier block
  keep       a later block reads the value that's in the temporary at its end
A calculation sinks from the program's start or an earliest edge. On each edge it reaches:
  earliest   it's needed and missing here, and no sooner place is safe
  insert     it can't be put off any longer, so it's calculated here

--- n - 1 ---

                            available    needed
block  uses  kills  leaves  in   out     in   out    later  reuse  keep
entry  yes   .      yes     .    yes     yes  yes    yes    .      yes
head   yes   .      yes     .    yes     yes  .      .      yes    .
body   .     yes    .       yes  .       .    .      .      .      .
inner  .     .      .       .    .       .    .      .      .      .
done   .     .      .       yes  yes     .    .      .      .      .

edge           earliest  insert
inner -> head  yes       yes

On the way into head, it's known from entry and missing from inner.
It's inserted on inner -> head.
It's reused in head, from t1.

--- a * b ---

                            available    needed
block  uses  kills  leaves  in   out     in   out    later  reuse  keep
entry  .     .      .       .    .       .    .      .      .      .
head   .     .      .       .    .       .    .      .      .      .
body   .     .      .       .    .       yes  yes    yes    .      .
inner  yes   .      yes     .    yes     yes  .      .      yes    yes
done   .     .      .       .    .       .    .      .      .      .

edge           earliest  insert
head -> body   yes       .
body -> inner  .         yes

On the way into inner, it's known from inner and missing from body.
It's inserted on body -> inner.
It's reused in inner, from t2.
A loop's test holds it back. With --rotate-loops, it's evaluated less often.

--- j - 1 ---

                            available    needed
block  uses  kills  leaves  in   out     in   out    later  reuse  keep
entry  .     .      .       .    .       .    .      .      .      .
head   .     .      .       .    .       .    .      .      .      .
body   .     yes    .       .    .       .    yes    .      .      .
inner  yes   yes    .       .    .       yes  .      yes    .      .
done   .     .      .       .    .       .    .      .      .      .

edge            earliest  insert
body -> inner   yes       .
inner -> inner  yes       .

It stays where it is.

NEW PROGRAM

entry:
  t1 = n - 1              # saved for reuse
  y = t1
  goto head
head:
  c = t1                  # was n - 1
  if c goto body else done
body:
  n = c
  j = 2
  t2 = a * b              # inserted
  goto inner
inner:
  x = t2                  # was a * b
  j = j - 1
  if j goto inner else inner_to_head
inner_to_head:            # splits an edge
  t1 = n - 1              # inserted
  goto head
done:
  return y

SAMPLE RUNS

--- run 1: a=2 b=3 n=4 ---

path    entry -> head -> body -> inner -> inner -> head -> body -> inner -> inner -> head -> body -> inner -> ... (15 blocks in all)
before  returns 3
after   returns 3

evaluations  before  after  saved
n - 1             5      4      1
a * b             6      3      3
j - 1             6      6      0
total            17     13      4
