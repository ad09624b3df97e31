#!/bin/sh
# Runs the built program, $PROGRAM, on programs far larger than a student would write.
set -eu
. "$(dirname "$0")/programs.sh"

# Writes a chain of $1 diamonds, which share $2 expressions. Each repeats one on one of its roads.
redundant_diamonds() {
  diamonds "$1" '' 'x = a + ?' 'y = a + ?\na = y' "$(numbered "$2" @ | tr '\n' ' ')"
  echo 'return a'
}

# 30,001 blocks and 5 expressions.
redundant_diamonds 10000 5 > long
"$PROGRAM" long --run "a=0 c=1" --run "a=0 c=0" > out
test "$(grep -c '# splits an edge' out)" = 10000
test "$(grep -Ec '^(before|after) +returns 20000$' out)" = 4
grep -Eq '^total +20000 +10000 +10000$' out
grep -Eq '^total +10000 +10000 +0$' out

# The new program reads back, and has nothing left to move.
"$PROGRAM" long --program-only | "$PROGRAM" - > out
test "$(grep -c '^It stays where it is' out)" = 5

# 901 blocks and 300 expressions, with runs that the command picks.
redundant_diamonds 300 300 > wide
"$PROGRAM" wide > out
test "$(grep -c "^It's inserted on" out)" = 300
grep -Eq '^total +600 +300 +300$' out

# The search for sample runs gives up on a loop that never ends. This takes under a second, and
# would take about a minute if every try got all of its steps.
printf 'spin:\nif c goto spin else spin\n' > endless
timeout 30 "$PROGRAM" endless --max-steps 20000000 > out
grep -q '^before  is still running after 20,000,000 blocks' out

# Writes a chain of 200,000 blocks, listed by strides of $1. The first does $2, and the last $3.
chain() {
  awk -v count=200000 -v stride="$1" -v first="$2" -v last="$3" 'BEGIN {
    printf "entry:\n%s\ngoto b0\n", first
    for (i = 0; i < count; i++) {
      at = i * stride % count
      printf "b%d:\ngoto b%d\n", at, at + 1
    }
    printf "b%d:\n%s\nreturn x\n", count, last
  }' > chain
}

# Blocks may be written forward, backward or in no order, whichever way the facts flow along them.
# Each of these takes about a second.
for stride in 1 199999 123457; do
  chain "$stride" "" "x = a + b"
  timeout 30 "$PROGRAM" chain --max-steps 9 > out
  grep -q '^It stays where it is' out

  chain "$stride" "x = a + b" ""
  timeout 30 "$PROGRAM" chain --max-steps 9 > out
  grep -q '^It stays where it is' out

  chain "$stride" "x = a + b" "y = a + b"
  timeout 30 "$PROGRAM" chain --max-steps 9 > out
  grep -q "^It's reused in b200000, from t1" out
done

# 10,000 while loops over 4 expressions.
{ while_loops 'b = 2' c 'x = a ? b' '* /'; echo 'return x'; } > whiles

# Each of these takes about a second.
timeout 30 "$PROGRAM" whiles > out
test "$(grep -c '^A loop.s test holds it back' out)" = 2

timeout 30 "$PROGRAM" whiles --rotate-loops > out
test "$(grep -c '# repeats head' out)" = 20000

timeout 30 "$PROGRAM" whiles --rotate-loops --run "a=6 n=3" > out
grep -Eq '^a / b +15000 +5000 +10000$' out

# 50,000 loops, each inside the last, which all end with the same block. This takes about a second.
awk 'BEGIN {
  for (i = 1; i <= 50000; i++) printf "h%d:\nif c goto h%d else h%d\n", i, i + 1, i - 1
  printf "h50001:\nx = a / b\ngoto h50000\nh0:\nreturn\n"
}' > nested
timeout 30 "$PROGRAM" nested --max-steps 9 > out
grep -q '^A loop.s test holds it back' out

timeout 30 "$PROGRAM" nested --rotate-loops --program-only > out
test "$(grep -c '# repeats h' out)" = 50000

# With --reuse-variables, each of the first two programs keeps all of its values in x.
timeout 30 "$PROGRAM" long --reuse-variables --run "a=0 c=1" --run "a=0 c=0" > out
test "$(grep -c '^  y = x  *# was' out)" = 10000
test "$(grep -Ec '^(before|after) +returns 20000$' out)" = 4

timeout 30 "$PROGRAM" wide --reuse-variables > out
test "$(grep -c "^It's reused in .*, from x" out)" = 300

# One block that saves and reuses 2,000 expressions in turn. This takes about a second.
awk 'BEGIN {
  print "entry:"
  for (i = 0; i < 2000; i++) printf "x = a + %d\ny = a + %d\n", i, i
  print "return x, y"
}' > straight
timeout 30 "$PROGRAM" straight --reuse-variables --program-only > out
test "$(grep -c '^  y = x  *# was' out)" = 2000
