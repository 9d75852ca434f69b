#!/bin/sh
# Runs the built program on a town of 20,000 households and 8 stations, over a bad network. Every
# household moves, every second one moves back, and every third move back is cancelled.
set -eu

awk 'BEGIN {
  print "stations s0 s1 s2 s3 s4 s5 s6 s7"
  for (i = 0; i < 20000; i++) {
    print "household h" i, "p" i
    if (i % 6 == 0) print "at s" (i + 5) % 8, "cancel back" i
    print "at s" i % 8, "move out" i, "for h" i, "from old" i, "to new" i, "on 2027-01-01"
    if (i % 2 == 0)
      print "at s" (i + 3) % 8, "move back" i, "for h" i, "from new" i, "to old" i, "on 2027-06-01"
  }
  print "settle"
  for (i = 0; i < 20000; i++) {
    print "sort p" i, "at old" i, "on 2027-12-20"
    home = (i % 2 == 0 && i % 6 != 0) ? "old" : "new"
    print "  s0, s1, s2, s3, s4, s5, s6, s7: DELIVER to " home i > "expected"
  }
}' > town

# This takes a few seconds, and many minutes if each order or letter costs a pass over a journal.
timeout 60 "$PROGRAM" town --loss 40 --duplicates 20 --crashes 20 > out
grep '^  s' out | diff expected -
