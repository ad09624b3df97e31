#!/bin/sh
# Tries the built program, $PROGRAM, on real files and pipes. It runs in an empty folder.
set -eu

printf 'top:\n  x = a + b\n  return x\n' > program
"$PROGRAM" - < program | grep -q 'It stays where it is'

code=0
"$PROGRAM" missing 2> err || code=$?
test "$code" = 2
grep -q 'no such file or folder' err
