#!/bin/sh
# Types 96 samples against 400 rows of 1,100 columns. Row N has a T at position N, and As elsewhere
# up to 400. The other columns are random, with gaps, but the last is a C in every row.
set -e

awk 'BEGIN {
  for (n = 1; n <= 400; n++) {
    row = ""
    for (at = 1; at <= 400; at++) row = row (at == n ? "T" : "A")
    for (at = 401; at < 1100; at++) row = row substr("ACGT-", 1 + int(rand() * (n == 1 ? 4 : 5)), 1)
    print "v" n, row "C"
  }
}' > genes

# Every position is called, and sample N is rows N and N + 300.
awk '{ rows[NR] = $2 } END {
  printf "position"
  for (at = 1; at <= 1100; at++) printf " %d", at
  for (n = 1; n <= 96; n++) {
    printf "\nd%d", n
    for (at = 1; at <= 1100; at++) {
      printf " %s/%s", substr(rows[n], at, 1), substr(rows[n + 300], at, 1)
    }
  }
}' genes > samples

# A run of gaps reaches the next position if the row has the same letter there as the reference, and
# that's also the letter at the run's far end.
awk '
function slide(at, step, size) {
  for (; at in top && row[at] == top[at] && top[at] == top[at - step * size]; at += step) {
    if (latest[at] != NR) named[at] = named[at] (latest[at] ? ", " : "") $1
    latest[at] = NR
  }
}
{
  for (at = 1; at <= 1100; at++) row[at] = substr($2, at, 1)
  if (NR == 1) for (at = 1; at <= 1100; at++) top[at] = row[at]
  for (first = 1; first <= 1100; first = end + 1) {
    for (end = first; row[end] == "-"; end++) {}
    if (end > first) { slide(first - 1, -1, end - first); slide(end, 1, end - first) }
  }
}
END {
  print "Reference: v1, positions 1 to 1100"
  for (at = 1; at <= 1100; at++) {
    if (latest[at]) print "Warning at " at ": a change in this repeat is drawn elsewhere in " named[at] "."
  }
  for (n = 1; n <= 96; n++) print "\nd" n ": 1 matching, 0 possible\n  v" n " + v" n + 300
}' genes > expected

"$PROGRAM" type genes samples > typed
diff expected typed

# Every pair fits, so every column is scored on all of them.
awk 'BEGIN { print "position 1100"; for (n = 1; n <= 96; n++) print "d" n, "C" }' > samples
"$PROGRAM" type genes - < samples > typed
[ "$(grep -c '^d[0-9]*: 80,200 matching, 0 possible$' typed)" = 96 ]
[ "$(grep -c '^  Test next: ' typed)" = 96 ]
