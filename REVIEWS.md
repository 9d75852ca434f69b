# Reviews

## 2027-01-08, at 44e8a27
Each scenario below, but for bug 3's, begins with these lines:

    stations north south
    household Rivera Ann Ben

### What I tried
- Over a million random true stories of up to nine trips, through the built program, against where
  people really were. They mixed stays, shared days, corrections, staying behind, forms filed twice and
  counters that hadn't exchanged. None was misdelivered until I added a dispute that stayed open (bug 1).
- 550,000 one-day loops behind older orders (bug 2), and 80,000 households with random orders, rulings
  and cancellations at three stations. Nothing panicked, and `holds` matched `sort`.
- Stations cut off in the middle of an exchange (bug 3), 1,000 stations, a household of 5,000, and
  extreme options.
- Case in other alphabets (bug 4), CR LF, the years 0 and 9999, empty input, a full disk, and the
  program's own output as input.

### Bugs, worst first
**1. One side of an open dispute decides where a letter is delivered.**

    at north move F1 for Rivera from Elm to Pine on 2027-01-01
    at north move F2 for Ann from Pine to Dorm on 2027-02-01
    at south move F3 for Ann from Pine to Elm on 2027-02-01
    at north move F4 for Rivera from Pine to Elm on 2027-03-01
    at north move F5 for Rivera from Elm to Oak on 2027-04-01
    settle
    sort Ann at Elm on 2027-05-01

It should be held. F2 and F3 are concurrent, and the answer turns on which is true: with F3 cancelled
the program sends this letter through Pine to Dorm, and with F2 cancelled to Oak. SPEC.md and rule 4 say
that such orders always hold the letter. NOTES.md lets off letters that don't reach the dispute's
address, but this one misses Pine only if F3 is right.

The program prints `DELIVER to Oak`, with no mention of F2 or F3, and `holds` lists only Ann at Pine.
After a supervisor rules for Ann from Pine to Dorm, there are no holds, and this letter still goes to Oak.

**2. A loop that dates can't resolve gives Ann two homes.**

    at north move F1 for Ann from Elm to Pine on 2027-01-01
    at north move F2 for Ann from Hotel to Elm on 2027-02-01
    at north move F3 for Rivera from Elm to Oak on 2027-03-01
    at north move F4 for Ann from Oak to Dorm on 2027-04-01
    at north move F5 for Rivera from Elm to Pine on 2027-05-01
    at north move F6 for Rivera from Pine to Elm on 2027-05-01
    at north sort Ann at Elm on 2027-06-01
    at north sort Ann at Pine on 2027-06-01

Both should be held. F5 and F6 are a one-day loop that shows once F1 has ended. Rule 9 forbids two
homes, and NOTES.md says that such a loop's letters are held where they'd go to two addresses. Both are
held if F3 is left out, or if F1 is from Box and so hides nothing.

The program prints `DELIVER to Dorm` for Elm, and `DELIVER to Pine` for Pine, which Ann has left.
`holds` lists only Ben.

**3. One station going offline in the middle of an exchange turns a second's work into minutes.**
This is like test/busy.sh, with a third as many orders, and the default options.

    awk 'BEGIN {
      print "stations s0 s1 s2 s3 s4 s5 s6 s7"
      for (i = 0; i < 3500; i++) {
        if (i == 2500) print "run 4\noffline s0"
        print "household h" i, "p" i
        print "at s" (i < 2500 ? 0 : 1 + i % 7), "move F" i, "for h" i, "from old" i, "to new" i, "on 2027-01-01"
        if (i >= 2500) print "run 2\nsettle"
      }
    }' | tmp/main

It should take seconds, since the other seven stations soon have the same entries. Without `offline s0`
it takes 0.4 s and sends 265,053 packets. With it, it took 4 min 31 s and sent 143,334,075, in about as
many rounds. `--seed 3` took as long, and `crash s0` with `--seed 2` took 3 min 17 s.

**4. A Turkish address in capitals is a different address.** This one is minor.

    at north move F1 for Ann from "Işık Sokak" to Pine on 2027-01-10
    at north sort Ann at "IŞIK SOKAK" on 2027-01-21

It should go to Pine, since NOTES.md says that addresses which differ only in case are the same. The
program prints `DELIVER to IŞIK SOKAK` and `no orders`. German ß and Greek ς do match their capitals.

### For the owner to decide
These follow README.md or NOTES.md, so I don't count them as bugs. I ran each. The first seven
deliver a letter to what's probably the wrong place, with no hold.
- **Should a household's ruling settle a member's own dispute?** Ann's orders from Elm say Dorm and Flat,
  and the household's say Pine and Ash. A ruling for Rivera to Pine sends Ann's letters there too, and
  she drops off the list, though both of her orders say that she lives elsewhere.
- **Should it apply to a member who moves in later?** The household leaves Elm while Ann is at Dorm, and
  that dispute is ruled for Pine. In June she moves from Dorm to Elm, and her letters go to Pine. Had
  the wrong side been cancelled, they'd be delivered at Elm.
- **Should confirming an old move count as a move back?** Elm to Pine is disputed in January, and the
  household moves from Pine to Oak on February 1. A clerk enters Elm to Pine again, dated February 10.
  That ends the move to Oak, and letters are delivered at Pine. Forwarding an office's letters to a
  former home does the same, as README.md warns.
- **Should shortening one side of a dispute let the other win?** A stay at Pine for January 10 to 30 is
  disputed by a move to Ash. A clerk who has both enters the stay again, through the 20th. On the 25th
  the letter goes to Ash, which nobody confirmed. Rule 8 reads as if that couldn't happen.
- **Should a correction that changes a stay's first day still shorten it?** A stay for December 18 to 27
  is entered again for the 19th to the 22nd. On the 25th, letters go to the lodge.
- **Should a move from a hotel outlast the stay?** Ann stays at a hotel and moves from there to Oak. Once
  the stay is over, her letters to Elm are delivered at Elm.
- **Should cancelling both sides of a dispute hold the letter?** It's delivered to the empty house.
- **Should a ruling be able to deliver to an old home?** The household moves from Elm to Pine, on to Oak
  (disputed), and back to Elm. A ruling from Pine to Elm `leads in a circle`, and one from Elm to Elm is
  ignored. No ruling gets their letters to where they live.
- **Should a dispute that's over still block a return?** Ann moves from Elm to Dorm, to Flat (disputed by
  an order to Elm) and home to Elm. The household moves to Dorm, and she moves to Flat again, which
  replaces both sides. Her letters are held as a loop. Without the wrong order they reach her.
- **NOTES.md's open question.** A member whose own order a household's ruling lacked stays held, as it
  says. That's the safe answer.
- **Is one resident with a very long history in scope?** `holds` took 11 s for a chain of 50 ruled
  disputes, and over 40 s for one of 100, or for a chain of 400 moves. Histories of 50 moves took 0.3 s
  at most.
