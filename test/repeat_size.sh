#!/bin/sh
# Runs diff --rightmost on 1,001 rows of 12,000 columns, which are one repeat of AG. Variant N lacks
# the two letters that end at position 11 N.
set -e

awk 'BEGIN {
  for (n = 1; n <= 6000; n++) { top = top "AG"; dots = dots ".." }
  print "ref", top
  for (n = 1; n <= 1000; n++) print "v" n, substr(dots, 1, 11 * n - 2) "--" substr(dots, 11 * n + 1)
}' > in

"$PROGRAM" diff in --rightmost > differences
awk 'BEGIN {
  for (n = 1; n <= 1000; n++) {
    drawn = (11 * n - 1) "_" (11 * n) "del" (n % 2 ? "GA" : "AG")
    print "  deletion      11999_12000delAG  drawn as " drawn
  }
}' > expected
grep '^  ' differences | diff expected -
