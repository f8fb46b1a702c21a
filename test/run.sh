#!/bin/sh
# Tests the output and exit codes of the built program, $PROGRAM. It runs in an empty folder.
set -eu

printf 'library A\r\nlibrary B\r\nlink A, B\r\nadd B: Emma\r\nfind A: emma\r\n' > script
"$PROGRAM" script > from_file
"$PROGRAM" < script > from_input
diff from_file from_input
grep -qF 'Found at B, 1 hop away.' from_file

code=0
echo 'find A: Emma' | "$PROGRAM" > out 2> err || code=$?
test "$code" = 1
test ! -s out
grep -qF 'line 1' err

# Output that can't be written exits with 3.
code=0
"$PROGRAM" script >&- 2> err || code=$?
test "$code" = 3
grep -qF 'the output is incomplete' err

if test -c /dev/full; then
  code=0
  "$PROGRAM" script > /dev/full 2> err || code=$?
  test "$code" = 3
  grep -qF 'the output is incomplete' err
fi

# A reader that stops early ends it quietly with 141. This report is too long for a pipe to hold.
awk 'BEGIN { for (i = 0; i < 30000; i++) print "find A: Emma" }' >> script
{
  code=0
  "$PROGRAM" script 2> err || code=$?
  echo "$code" > code
} | head -n 1 > /dev/null
test "$(cat code)" = 141
test ! -s err
