#!/bin/sh
# Cuts a station off while the others have only some of its 2,500 orders, which leaves gaps that
# nobody can fill. They then settle after each of 1,000 more orders.
set -eu

for fault in offline crash; do
  awk -v fault=$fault 'BEGIN {
    print "stations s0 s1 s2 s3 s4 s5 s6 s7"
    for (i = 0; i < 3500; i++) {
      if (i == 2500) print "run 4\n" fault " s0"
      print "household h" i, "p" i
      print "at s" (i < 2500 ? 0 : 1 + i % 7), "move F" i, "for h" i, "from old" i, "to new" i, "on 2027-01-01"
      if (i >= 2500) print "run 2\nsettle"
    }
    print "online s0\nrestart s0\nsettle"
    for (i = 0; i < 3500; i++) {
      print "sort p" i, "at old" i, "on 2027-12-20"
      print "  s0, s1, s2, s3, s4, s5, s6, s7: DELIVER to new" i > "expected"
    }
  }' > town

  # Each takes about a second, and minutes if every exchange repeats the entries after a gap.
  for seed in 1 2 3; do
    timeout 30 "$PROGRAM" town --seed $seed > out
    grep '^  s' out | diff expected -
  done
done
