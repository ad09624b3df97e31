#!/bin/sh
# Times the search for sample runs in the built program, $PROGRAM. Each command takes a few seconds
# at most, and the timeouts leave room for a slow machine.
set -eu

# 10,000 while loops over six expressions, each with variables of its own.
awk 'BEGIN {
  for (j = 0; j < 10000; j++) {
    printf "top%d:\ni = 0\ngoto head%d\n", j, j
    printf "head%d:\nc%d = i < n\nif c%d goto body%d else top%d\n", j, j, j, j, j + 1
    printf "body%d:\nw%d = a / b\nx%d = a * b\ny%d = a + b\nz%d = a - b\n", j, j, j, j, j
    printf "i = i + 1\ngoto head%d\n", j
  }
  print "top10000:\nreturn i"
}' > loops
for option in "" --rotate-loops; do
  timeout 15 "$PROGRAM" loops $option > out
  grep -Eq '^--- run 1: a=\S+ b=\S+ n=\S+ ---$' out
done
