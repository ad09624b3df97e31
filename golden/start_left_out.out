ANALYSIS

The program has no expressions.

NEW PROGRAM

start_2:
  goto top
top:
  x = 0
  if x goto top else done
done:
  return

SAMPLE RUNS

--- run 1: no inputs ---

path    start_2 -> top -> done
before  returns nothing
after   returns nothing

evaluations  before  after  saved
total             0      0      0
