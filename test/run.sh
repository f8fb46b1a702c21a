#!/bin/sh
# Tests the output and exit codes of the built program, $PROGRAM. It runs in an empty folder.
set -eu

printf 'library A\r\nlibrary B\r\nlink A, B\r\nadd B: Emma\r\nfind A: emma\r\n' > script
"$PROGRAM" script > from_file
"$PROGRAM" < script > from_input
diff from_file from_input
grep -qF 'Found at B, 1 hop away.' from_file

code=0
echo 'find A: Emma' | "$PROGRAM" > out 2> err || code=$?
test "$code" = 1
test ! -s out
grep -qF 'line 1' err
