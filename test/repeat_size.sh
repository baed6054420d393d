#!/bin/sh
# Runs diff --rightmost, type and pick on 1,001 rows of 12,000 columns, which are one repeat of AG.
# Variant N lacks the two letters that end at position 11 N.
set -e

awk 'BEGIN {
  for (n = 1; n <= 6000; n++) { top = top "AG"; dots = dots ".." }
  print "ref", top
  for (n = 1; n <= 1000; n++) print "v" n, substr(dots, 1, 11 * n - 2) "--" substr(dots, 11 * n + 1)
}' > in

"$PROGRAM" diff in --rightmost > differences
awk 'BEGIN {
  for (n = 1; n <= 1000; n++) {
    drawn = (11 * n - 1) "_" (11 * n) "del" (n % 2 ? "GA" : "AG")
    print "  deletion      11999_12000delAG  drawn as " drawn
  }
}' > expected
grep '^  ' differences | diff expected -

# Every deletion could slide to any position, so each warning names all but the one drawn there.
warnings_at() {
  awk '{
    printf "Warning at %d: a change in this repeat is drawn elsewhere in", $1
    comma = ""
    for (n = 1; n <= 1000; n++) {
      if ($1 != 11 * n - 1 && $1 != 11 * n) { printf "%s v%d", comma, n; comma = "," }
    }
    print "."
  }'
}

printf 'position 12000 1 5500\nd1 ? ? ?\n' | "$PROGRAM" type in - > typed
printf '1\n5500\n12000\n' | warnings_at > expected
grep '^Warning' typed | cmp expected -

"$PROGRAM" pick in > picked
awk 'BEGIN { for (n = 1; n <= 1000; n++) print 11 * n - 1 }' | warnings_at > expected
grep '^Warning' picked | cmp expected -
