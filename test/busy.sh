#!/bin/sh
# Takes 10,000 orders one at a time, and after each one runs the network, settles it and sorts a
# letter. That's only quick if none of those costs a pass over a journal.
set -eu

awk 'BEGIN {
  print "stations s0 s1 s2 s3 s4 s5 s6 s7"
  for (i = 0; i < 10000; i++) {
    print "household h" i, "p" i
    print "at s" i % 8, "move out" i, "for h" i, "from old" i, "to new" i, "on 2027-01-01"
    print "run 2"
    print "settle"
    print "sort p" i, "at old" i, "on 2027-12-20"
    print "  s0, s1, s2, s3, s4, s5, s6, s7: DELIVER to new" i > "expected"
  }
}' > town

timeout 60 "$PROGRAM" town > out
grep '^  s' out | diff expected -
