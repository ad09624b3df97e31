ROTATED PROGRAM

entry:
  k = 100
  c = n == k
  if c goto one else out
one:
  if n goto two else out
two:
  if n goto three else three
three:
  if n goto out else four
four:
  if n goto one_again else out
one_again:                # repeats one
  if n goto two else out
out:
  return n

ANALYSIS

In a block (. means no; "in" is the block's start, and "out" is its end):
  uses       it evaluates the expression before it assigns to an operand
  kills      it assigns to an operand
  leaves     it evaluates the expression, and assigns to no operand afterward
  available  every path to here has evaluated it since the last kill
  needed     every path from here evaluates it before the next kill ("anticipated")
  later      on every path here, the calculation has been put off this far
  reuse      its first evaluation is replaced by a value from an earlier block
  keep       a later block reads the value that's in the temporary at its end
A calculation sinks from the program's start or an earliest edge. On each edge it reaches:
  earliest   it's needed and missing here, and no sooner place is safe
  insert     it can't be put off any longer, so it's calculated here

--- n == k ---

                                available    needed
block      uses  kills  leaves  in   out     in   out    later  reuse  keep
entry      .     yes    yes     .    yes     .    .      .      .      .
one        .     .      .       yes  yes     .    .      .      .      .
two        .     .      .       yes  yes     .    .      .      .      .
three      .     .      .       yes  yes     .    .      .      .      .
four       .     .      .       yes  yes     .    .      .      .      .
one_again  .     .      .       yes  yes     .    .      .      .      .
out        .     .      .       yes  yes     .    .      .      .      .

It stays where it is.

NEW PROGRAM

entry:
  k = 100
  c = n == k
  if c goto one else out
one:
  if n goto two else out
two:
  if n goto three else three
three:
  if n goto out else four
four:
  if n goto one_again else out
one_again:                # repeats one
  if n goto two else out
out:
  return n

SAMPLE RUNS

--- run 1: n=7 ---

path    entry -> out
before  returns 7
after   returns 7

evaluations  before  after  saved
n == k            1      1      0
total             1      1      0

No run above takes entry -> one, one -> two, one -> out, two -> three, three -> out and 3 more. Use --run to try other inputs.
