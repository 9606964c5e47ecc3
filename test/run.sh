#!/bin/sh
# Runs the built program, $PROGRAM, in an empty folder.
set -eu

"$PROGRAM" --help | grep -q usage
"$PROGRAM" init --book period3.json > /dev/null

# Runs that change one book at the same moment all keep their entries.
for n in 1 2 3 4 5 6 7 8 9 10 11 12; do
  "$PROGRAM" --book period3.json enroll "Student $n" > /dev/null &
done
wait
test "$(grep -c '"kind": "student"' period3.json)" = 12

code=0
"$PROGRAM" --book period3.json enroll "student 1" 2> err || code=$?
test "$code" = 1
grep -q 'is taken' err
