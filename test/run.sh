#!/bin/sh
# Tests the output and exit codes of the built program, $PROGRAM. It runs in an empty folder.
set -eu

printf 'a: 0,0 10,0\r\nb: 3,4 10,0\r\n' > routes
"$PROGRAM" compare routes a b > out
diff - out <<END
b: 5 (squared 25) from a

a         b         gap
1 (0,0)   1 (3,4)   5
2 (10,0)  2 (10,0)  0
END

code=0
"$PROGRAM" compare missing a b 2> err || code=$?
test "$code" = 2
grep -qF 'no such file or folder' err

code=0
printf 'a: 0,0\n\377: 0,0\n' | "$PROGRAM" group - --within 1 2> err || code=$?
test "$code" = 1
grep -qF "line 2: the line isn't UTF-8" err

# Output that can't be written isn't lost silently.
if test -c /dev/full; then
  code=0
  "$PROGRAM" compare routes a b > /dev/full 2> err || code=$?
  test "$code" = 3
  grep -qF 'the output is incomplete' err
fi
