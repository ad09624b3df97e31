ANALYSIS

The program has no expressions.

NEW PROGRAM

entry:
  k = 0
  if k goto left else join
left:
  goto join
join:
  return k

SAMPLE RUNS

--- run 1: no inputs ---

path    entry -> join
before  returns 0
after   returns 0

evaluations  before  after  saved
total             0      0      0
