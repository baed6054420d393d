#!/bin/sh
# Runs every command on 1,001 rows of 12,000 columns. Variant N has a T at position 12 N.
set -e

awk 'BEGIN {
  top = "ACGACGACGACG"; top = top top top top top
  dots = top; gsub(/./, ".", dots)
  for (first = 1; first <= 12000; first += 60) {
    print "ref", first, top, first + 59
    for (n = 1; n <= 1000; n++) {
      at = 12 * n - first + 1
      marks = at >= 1 && at <= 60 ? substr(dots, 1, at - 1) "T" substr(dots, at + 1) : dots
      print "v" n, first, marks, first + 59
    }
    print ""
  }
}' > in

"$PROGRAM" check in > summary
grep -q '^1,001 rows of 12,000 columns' summary

"$PROGRAM" diff in > differences
awk 'BEGIN { for (n = 1; n <= 1000; n++) print "  substitution  " 12 * n "G>T" }' > expected
grep '^  ' differences | diff expected -

"$PROGRAM" draw in --reference v1 --width 97 > redrawn
"$PROGRAM" diff redrawn --reference ref | diff differences -

"$PROGRAM" pick in > picked
grep -q '^Picked: 1,000 positions$' picked

# v1 fits with any other row, and 24 is the leftmost position that tells one of them from the rest.
printf 'position 12\nd1 G/T\n' | "$PROGRAM" type in - > typed
grep -q '^d1: 1,000 matching, 0 possible$' typed
grep -q '^  Test next: 24$' typed
