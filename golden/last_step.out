ANALYSIS

In a block (. means no; "in" is the block's start, and "out" is its end):
  uses       it evaluates the expression before it assigns to an operand
  kills      it assigns to an operand
  leaves     it evaluates the expression, and assigns to no operand afterward
  available  every path to here has evaluated it since the last kill
  needed     every path from here evaluates it before the next kill ("anticipated")
  later      on every path here, the calculation has been put off this far
  reuse      its first evaluation is replaced by a value from an earlier block
  keep       a later block reads the value that's in the temporary at its end
A calculation sinks from the program's start or an earliest edge. On each edge it reaches:
  earliest   it's needed and missing here, and no sooner place is safe
  insert     it can't be put off any longer, so it's calculated here

--- a * b ---

                            available    needed
block  uses  kills  leaves  in   out     in   out    later  reuse  keep
e      .     .      .       .    .       .    .      .      .      .
l      yes   .      yes     .    yes     yes  .      .      yes    yes
z      .     .      .       .    .       .    .      .      .      .

edge    earliest  insert
e -> l  yes       yes

On the way into l, it's known from l and missing from e.
It's inserted on e -> l.
It's reused in l, from t1.

--- n - 1 ---

                            available    needed
block  uses  kills  leaves  in   out     in   out    later  reuse  keep
e      .     .      .       .    .       .    .      .      .      .
l      yes   yes    .       .    .       yes  .      yes    .      .
z      .     .      .       .    .       .    .      .      .      .

edge    earliest  insert
e -> l  yes       .
l -> l  yes       .

It stays where it is.

NEW PROGRAM

e:
  if n goto e_to_l else z
e_to_l:                   # splits an edge
  t1 = a * b              # inserted
  goto l
l:
  x = t1                  # was a * b
  n = n - 1
  if n goto l else z
z:
  return n

SAMPLE RUNS

--- run 1: a=2 b=3 n=10 ---

path    e -> l -> l -> l -> l -> l -> l -> l -> l -> l -> l -> z
before  returns 0
after   returns 0

evaluations  before  after  saved
a * b            10      1      9
n - 1            10     10      0
total            20     11      9

--- run 2: a=2 b=3 n=11 ---

path    e -> l -> l -> l -> l -> l -> l -> l -> l -> l -> l -> l -> ... (13 blocks in all)
before  returns 0
after   returns 0

evaluations  before  after  saved
a * b            11      1     10
n - 1            11     11      0
total            22     12     10

--- run 3: a=2 b=3 n=12 ---

path    e -> l -> l -> l -> l -> l -> l -> l -> l -> l -> l -> l -> ... (13 blocks in all)
before  is still running after 13 blocks (see --max-steps)
after   is still running after 13 blocks (see --max-steps)

The run didn't complete, so there are no counts to compare.
