#!/bin/sh
# Tests the output and exit codes of the built program, $PROGRAM. It runs in an empty folder.
set -e

expect_exit() {
  expected=$1
  shift
  code=0
  "$@" > out 2> err || code=$?
  [ "$code" = "$expected" ] || { echo "$*: exited with $code, not $expected: $(cat err)"; exit 1; }
}

printf 'ref 9 AC-GT 12\r\nvar 9 .TA.N 13\r\n' > in

expect_exit 0 "$PROGRAM" diff in
diff - out <<'END'
Reference: ref, positions 9 to 12

var: 1 substitution, 1 insertion, 0 deletions, 2 matches
  substitution  10C>T
  insertion     10_11insA
  unknown       12?
END

# A redrawn file goes through a pipe, and comes back with the same differences.
mv out before
"$PROGRAM" draw in --reference var --width 2 | "$PROGRAM" diff - --reference ref | diff before -

echo 'ref AC-GT 5' > bad
expect_exit 1 "$PROGRAM" pick bad
echo 'genestack: line 1: ref is printed as ending at 5, but ends at 4' | diff - err
[ ! -s out ]

expect_exit 2 "$PROGRAM" check missing
expect_exit 2 "$PROGRAM" check .
expect_exit 0 "$PROGRAM" --help
[ ! -c /dev/full ] || expect_exit 2 sh -c '"$PROGRAM" draw in > /dev/full'
