#!/bin/sh
# Lists the holds of 20,000 households at 8 stations, before and after the supervisors rule. Every
# household's move is in dispute, and the first member of each gets a ruling.
set -eu

awk 'BEGIN {
  print "stations s0 s1 s2 s3 s4 s5 s6 s7"
  for (i = 0; i < 20000; i++) {
    print "household h" i, "p" i, "q" i
    print "at s" i % 7, "move a" i, "for h" i, "from old" i, "to east" i, "on 2027-01-01"
    print "at s7 move b" i, "for h" i, "from old" i, "to west" i, "on 2027-01-02"
  }
  print "settle"
  print "holds on 2027-12-20"
  for (i = 0; i < 20000; i++)
    print "at s" i % 8, "rule r" i, "for p" i, "from old" i, "to east" i, "on 2027-12-20"
  print "settle"
  print "holds on 2027-12-20"

  for (is_ruled = 0; is_ruled <= 1; is_ruled++) {
    print "  s0, s1, s2, s3, s4, s5, s6, s7:", (is_ruled ? "20,000" : "40,000"), "holds" > "expected"
    for (i = 0; i < 20000; i++) {
      hold = " at old" i ": concurrent orders a" i ", b" i " lead different ways from old" i
      if (!is_ruled) print "    p" i hold > "expected"
      print "    q" i hold > "expected"
    }
  }
}' > town

# Most of the time goes on settling. Trying every resident at every address would take hours.
timeout 120 "$PROGRAM" town > out
grep '^  ' out | diff expected -

# Each of as many families of five is released by one ruling, but for one in a thousand that has none.
awk 'BEGIN {
  print "stations s0 s1 s2 s3 s4 s5 s6 s7"
  for (i = 0; i < 20000; i++) {
    print "household h" i, "p" i "-0", "p" i "-1", "p" i "-2", "p" i "-3", "p" i "-4"
    print "at s" i % 7, "move a" i, "for h" i, "from old" i, "to east" i, "on 2027-01-01"
    print "at s7 move b" i, "for h" i, "from old" i, "to west" i, "on 2027-01-02"
  }
  print "settle"
  print "  s0, s1, s2, s3, s4, s5, s6, s7: 100 holds" > "expected"
  for (i = 0; i < 20000; i++) {
    hold = " at old" i ": concurrent orders a" i ", b" i " lead different ways from old" i
    if (i % 1000 == 0) for (m = 0; m < 5; m++) print "    p" i "-" m hold > "expected"
    else print "at s" i % 8, "rule r" i, "for h" i, "from old" i, "to east" i, "on 2027-12-20"
  }
  print "settle"
  print "holds on 2027-12-20"
}' > families

timeout 120 "$PROGRAM" families > out
grep '^  ' out | diff expected -

# One resident has 2,000 rulings, and each replaces all the earlier ones.
awk 'BEGIN {
  print "stations north south"
  print "household Rivera Ann"
  print "at north move F1 for Ann from Elm to Pine on 2027-01-01"
  print "at south move F2 for Ann from Elm to Ash on 2027-01-01"
  print "settle"
  for (i = 1; i <= 2000; i++) print "at north rule R" i, "for Ann from Elm to box" i, "on 2027-01-01"
  print "settle"
  print "sort Ann at Elm on 2027-12-20"
}' > rulings

timeout 60 "$PROGRAM" rulings > out
grep -qx '  north, south: DELIVER to box2000' out
