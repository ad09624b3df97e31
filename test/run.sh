#!/bin/sh
# Tries the built program, $PROGRAM, on real files and pipes. It runs in an empty folder.
set -eu

printf 'top:\n  x = a + b\n  return x\n' > program
"$PROGRAM" - < program | grep -q 'It stays where it is'

code=0
"$PROGRAM" missing 2> err || code=$?
test "$code" = 2
grep -q 'no such file or folder' err

# Output that can't be written exits with 3.
if [ -w /dev/full ]; then
  code=0
  "$PROGRAM" program > /dev/full 2> err || code=$?
  test "$code" = 3
  grep -q 'the output is incomplete' err
fi
