#!/bin/sh
# Times the search for sample runs in the built program, $PROGRAM. Each command takes a few seconds
# at most, and the timeouts leave room for a slow machine.
set -eu
. "$(dirname "$0")/programs.sh"

# 10,000 while loops over six expressions, each with variables of its own.
{ while_loops '' c@ 'w@ = a / b\nx@ = a * b\ny@ = a + b\nz@ = a - b'; echo 'return i'; } > loops
for option in "" --rotate-loops; do
  timeout 15 "$PROGRAM" loops $option > out
  grep -Eq '^--- run 1: a=\S+ b=\S+ n=\S+ ---$' out
done

# Writes 20,000 diamonds that have the lines $1, $2 and $3. $4 is what the last block does for each.
many_variables() {
  { diamonds 20000 "$1" "$2" "$3"; numbered 20000 "$4"; echo return; } > program
}

# Expects the program's $1 inputs to be found promptly.
has_inputs() {
  timeout 15 "$PROGRAM" program --max-steps 9 > out
  test "$(grep '^--- run 1:' out | tr -cd = | wc -c)" -eq "$1"
}

# Many variables don't hold the search up, wherever they're assigned and however far off they're read.
many_variables 'v@ = 1' 'w@ = 1' '' ''; has_inputs 1
many_variables 'v@ = 1' 'w@ = v@' 'x@ = v@' ''; has_inputs 1
many_variables 'v@ = 1\nw@ = 1' 'v@ = 2' '' 'x = v@\nx = w@'; has_inputs 1
many_variables '' 'v@ = 1' '' 'x = v@'; has_inputs 20001
many_variables '' '' '' 'x = v@'; has_inputs 20001
many_variables '' '' '' 'v@ = c\nw@ = v@\nx@ = w@\ny@ = x@\nz@ = y@'; has_inputs 1

# Nor do they in a row of blocks that can be entered at either end, and followed in both directions.
awk 'BEGIN {
  print "entry:\nif c goto b0 else b30000\nb0:\nv0 = 1\ngoto b1"
  for (j = 1; j < 30000; j++) {
    printf "b%d:\nv%d = v%d\nif c goto b%d else b%d\n", j, j, j - 1, j + 1, j - 1
  }
  print "b30000:\nif c goto b29999 else done\ndone:\nreturn"
}' > program
has_inputs 30000

# Writes $1 different calculations.
calculations() { numbered "$1" 'x@ = a + @'; }

# An endless loop with a long body is still shown with all of its steps.
{ echo 'spin:'; calculations 200; echo 'goto spin'; } > program
timeout 15 "$PROGRAM" program > out
grep -q '^before  is still running after 100,000 blocks' out

# Writes a program that only gets past its loop at once if p, q and r are all 0, as few tries have
# them. The loop has $1 calculations and then the lines $2, and is left when n is 0.
rare_way_past() {
  printf 'e:\nn = 50000\nif p goto spin else f\nf:\nif q goto spin else g\n'
  printf 'g:\nif r goto spin else past\npast:\nreturn 1\nspin:\n'
  calculations "$1"
  printf '%b\nif n goto spin else late\nlate:\nreturn 2\n' "$2"
}

# However long a loop's body is, its tries neither hold up the search nor hide the short run. That's
# so whether they repeat themselves, count for ever, end at last, or stop at a fault at last.
for lines in 30 300 3000; do
  for step in 'n = 1' 'n = n + 1' 'n = n - 1' 'n = n - 1\nx = 1 / n'; do
    rare_way_past "$lines" "$step" > program
    timeout 15 "$PROGRAM" program > out
    grep -q '^path    e -> f -> g -> past$' out
  done
done
