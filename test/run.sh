#!/bin/sh
# Runs the built program, $PROGRAM, in an empty folder.
set -eu

printf 'a.x = 10\nb.y = 15%% of a.x\nedit a.x = 0.10\n' > small
printf 'revision   b.y\n       0  1.50\n       1  0.02\n' > expected
"$PROGRAM" calculate small > out
diff expected out

code=0
"$PROGRAM" calculate missing 2> err || code=$?
[ "$code" = 2 ]
grep -q 'no such file or folder' err
