#!/bin/sh
# Times the search for sample runs in the built program, $PROGRAM. Each command takes a few seconds
# at most, and the timeouts leave room for a slow machine.
set -eu

# 10,000 while loops over six expressions, each with variables of its own.
awk 'BEGIN {
  for (j = 0; j < 10000; j++) {
    printf "top%d:\ni = 0\ngoto head%d\n", j, j
    printf "head%d:\nc%d = i < n\nif c%d goto body%d else top%d\n", j, j, j, j, j + 1
    printf "body%d:\nw%d = a / b\nx%d = a * b\ny%d = a + b\nz%d = a - b\n", j, j, j, j, j
    printf "i = i + 1\ngoto head%d\n", j
  }
  print "top10000:\nreturn i"
}' > loops
for option in "" --rotate-loops; do
  timeout 15 "$PROGRAM" loops $option > out
  grep -Eq '^--- run 1: a=\S+ b=\S+ n=\S+ ---$' out
done

# Writes 20,000 diamonds in a row. $1 is the lines before each branch, $2 those on its left road and
# $3 those where it joins. $4 is what the last block does for each. An @ is the diamond's number.
diamonds() {
  awk -v top="$1" -v left="$2" -v join="$3" -v last="$4" '
    function numbered(lines, j) { gsub("@", j, lines); return lines }
    BEGIN {
      for (j = 0; j < 20000; j++) {
        printf "top%d:\n%s\nif c goto left%d else join%d\n", j, numbered(top, j), j, j
        printf "left%d:\n%s\ngoto join%d\n", j, numbered(left, j), j
        printf "join%d:\n%s\ngoto top%d\n", j, numbered(join, j), j + 1
      }
      print "top20000:"
      for (j = 0; j < 20000; j++) print numbered(last, j)
      print "return"
    }' > program
}

# Expects the program's $1 inputs to be found promptly.
has_inputs() {
  timeout 15 "$PROGRAM" program --max-steps 9 > out
  test "$(grep '^--- run 1:' out | tr -cd = | wc -c)" -eq "$1"
}

# Many variables don't hold the search up, wherever they're assigned and however far off they're read.
diamonds 'v@ = 1' 'w@ = 1' '' ''; has_inputs 1
diamonds 'v@ = 1' 'w@ = v@' 'x@ = v@' ''; has_inputs 1
diamonds 'v@ = 1\nw@ = 1' 'v@ = 2' '' 'x = v@\nx = w@'; has_inputs 1
diamonds '' 'v@ = 1' '' 'x = v@'; has_inputs 20001
diamonds '' '' '' 'x = v@'; has_inputs 20001
diamonds '' '' '' 'v@ = c\nw@ = v@\nx@ = w@\ny@ = x@\nz@ = y@'; has_inputs 1

# Nor do they in a row of blocks that can be entered at either end, and followed in both directions.
awk 'BEGIN {
  print "entry:\nif c goto b0 else b30000\nb0:\nv0 = 1\ngoto b1"
  for (j = 1; j < 30000; j++) {
    printf "b%d:\nv%d = v%d\nif c goto b%d else b%d\n", j, j, j - 1, j + 1, j - 1
  }
  print "b30000:\nif c goto b29999 else done\ndone:\nreturn"
}' > program
has_inputs 30000

# Writes $1 different calculations.
calculations() {
  awk -v count="$1" 'BEGIN { for (i = 0; i < count; i++) printf "x%d = a + %d\n", i, i }'
}

# An endless loop with a long body is still shown with all of its steps.
{ echo 'spin:'; calculations 200; echo 'goto spin'; } > program
timeout 15 "$PROGRAM" program > out
grep -q '^before  is still running after 100,000 blocks' out

# Writes a program that only gets past its loop at once if p, q and r are all 0, as few tries have
# them. The loop has $1 calculations and then the lines $2, and is left when n is 0.
rare_way_past() {
  printf 'e:\nn = 50000\nif p goto spin else f\nf:\nif q goto spin else g\n'
  printf 'g:\nif r goto spin else past\npast:\nreturn 1\nspin:\n'
  calculations "$1"
  printf '%b\nif n goto spin else late\nlate:\nreturn 2\n' "$2"
}

# However long a loop's body is, its tries neither hold up the search nor hide the short run. That's
# so whether they repeat themselves, count for ever, end at last, or stop at a fault at last.
for lines in 30 300 3000; do
  for step in 'n = 1' 'n = n + 1' 'n = n - 1' 'n = n - 1\nx = 1 / n'; do
    rare_way_past "$lines" "$step" > program
    timeout 15 "$PROGRAM" program > out
    grep -q '^path    e -> f -> g -> past$' out
  done
done
