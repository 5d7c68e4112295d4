#!/bin/sh
# Runs the built program, $PROGRAM, on real files.
set -eu

# Runs the program, saves what it prints in the files out and err, and checks its exit code.
exits_with() {
  expected=$1
  shift
  code=0
  "$PROGRAM" "$@" > out 2> err || code=$?
  [ "$code" = "$expected" ] || { echo "$*: exit code $code, not $expected: $(cat err)"; exit 1; }
}

echo 'A^2 B^4(-B3, B1+1)' > book
exits_with 0 count book
grep -Eq '^all +6 +1 +1 +6$' out

printf '%s\n' A1r A1v A2r A2v B1r B1v B1+1r B1+1v B2r B2v B4r > scans
exits_with 1 rescan book scans
test "$(cat out)" = 'B4v  no scan'
echo B4v >> scans
exits_with 0 rescan book - < scans

# The byte 377, in octal, is never in UTF-8.
printf 'B\377r\n' >> scans
exits_with 1 rescan book scans
test ! -s out
grep -q "line 13: .* isn't a label" err

exits_with 2 count missing
grep -q 'no such file' err

# README.md's way to save a new formula keeps the old one if insert refuses.
save_with_leaf() { "$PROGRAM" insert book "$1" > book.new 2> err && mv book.new book; }
echo 'A^2' > book
save_with_leaf A1
test "$(cat book)" = 'A^2(A1+1)'
if save_with_leaf A3; then echo "A3 wasn't refused"; exit 1; fi
test "$(cat book)" = 'A^2(A1+1)'

# Without the folder that's built beside it, the program can't start.
cp "$PROGRAM" alone
PROGRAM=./alone
exits_with 2 count book
test ! -s out
grep -q 'foreign.* is missing' err
