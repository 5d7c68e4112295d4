#!/bin/sh
# Runs the built program, $PROGRAM, on real files.
set -eu

# Runs the program, saves what it prints in the files out and err, and checks its exit code.
exits_with() {
  expected=$1
  shift
  code=0
  "$PROGRAM" "$@" > out 2> err || code=$?
  [ "$code" = "$expected" ] || { echo "$*: exit code $code, not $expected: $(cat err)"; exit 1; }
}

echo 'A^2 B^4(-B3, B1+1)' > book
exits_with 0 count book
grep -Eq '^all +6 +1 +1 +6$' out

exits_with 2 count missing
grep -q 'no such file' err
