# Reviews

## 2027-01-08, at 44e8a27
Each scenario below, but for bug 3's, begins with these lines:

    stations north south
    household Rivera Ann Ben

### What I tried
- Over a million random true stories of up to nine trips, through the built program, against where
  people really were. They mixed stays, shared days, corrections, staying behind, forms filed twice and
  counters that hadn't exchanged. None was misdelivered until I added a dispute that stayed open (bug 1).
- 550,000 one-day loops behind older orders (bug 2), and 80,000 households with random orders, rulings
  and cancellations at three stations. Nothing panicked, and `holds` matched `sort`.
- Stations cut off in the middle of an exchange (bug 3), 1,000 stations, a household of 5,000, and
  extreme options.
- Case in other alphabets (bug 4), CR LF, the years 0 and 9999, empty input, a full disk, and the
  program's own output as input.

### Bugs, worst first
**1. One side of an open dispute decides where a letter is delivered.**

    at north move F1 for Rivera from Elm to Pine on 2027-01-01
    at north move F2 for Ann from Pine to Dorm on 2027-02-01
    at south move F3 for Ann from Pine to Elm on 2027-02-01
    at north move F4 for Rivera from Pine to Elm on 2027-03-01
    at north move F5 for Rivera from Elm to Oak on 2027-04-01
    settle
    sort Ann at Elm on 2027-05-01

It should be held. F2 and F3 are concurrent, and the answer turns on which is true: with F3 cancelled
the program sends this letter through Pine to Dorm, and with F2 cancelled to Oak. SPEC.md and rule 4 say
that such orders always hold the letter. NOTES.md lets off letters that don't reach the dispute's
address, but this one misses Pine only if F3 is right.

The program prints `DELIVER to Oak`, with no mention of F2 or F3, and `holds` lists only Ann at Pine.
After a supervisor rules for Ann from Pine to Dorm, there are no holds, and this letter still goes to Oak.

**2. A loop that dates can't resolve gives Ann two homes.**

    at north move F1 for Ann from Elm to Pine on 2027-01-01
    at north move F2 for Ann from Hotel to Elm on 2027-02-01
    at north move F3 for Rivera from Elm to Oak on 2027-03-01
    at north move F4 for Ann from Oak to Dorm on 2027-04-01
    at north move F5 for Rivera from Elm to Pine on 2027-05-01
    at north move F6 for Rivera from Pine to Elm on 2027-05-01
    at north sort Ann at Elm on 2027-06-01
    at north sort Ann at Pine on 2027-06-01

Both should be held. F5 and F6 are a one-day loop that shows once F1 has ended. Rule 9 forbids two
homes, and NOTES.md says that such a loop's letters are held where they'd go to two addresses. Both are
held if F3 is left out, or if F1 is from Box and so hides nothing.

The program prints `DELIVER to Dorm` for Elm, and `DELIVER to Pine` for Pine, which Ann has left.
`holds` lists only Ben.

**3. One station going offline in the middle of an exchange turns a second's work into minutes.**
This is like test/busy.sh, with a third as many orders, and the default options.

    awk 'BEGIN {
      print "stations s0 s1 s2 s3 s4 s5 s6 s7"
      for (i = 0; i < 3500; i++) {
        if (i == 2500) print "run 4\noffline s0"
        print "household h" i, "p" i
        print "at s" (i < 2500 ? 0 : 1 + i % 7), "move F" i, "for h" i, "from old" i, "to new" i, "on 2027-01-01"
        if (i >= 2500) print "run 2\nsettle"
      }
    }' | tmp/main

It should take seconds, since the other seven stations soon have the same entries. Without `offline s0`
it takes 0.4 s and sends 265,053 packets. With it, it took 4 min 31 s and sent 143,334,075, in about as
many rounds. `--seed 3` took as long, and `crash s0` with `--seed 2` took 3 min 17 s.

**4. A Turkish address in capitals is a different address.** This one is minor.

    at north move F1 for Ann from "Işık Sokak" to Pine on 2027-01-10
    at north sort Ann at "IŞIK SOKAK" on 2027-01-21

It should go to Pine, since NOTES.md says that addresses which differ only in case are the same. The
program prints `DELIVER to IŞIK SOKAK` and `no orders`. German ß and Greek ς do match their capitals.

### For the owner to decide
These follow README.md or NOTES.md, so I don't count them as bugs. I ran each. The first seven
deliver a letter to what's probably the wrong place, with no hold.
- **Should a household's ruling settle a member's own dispute?** Ann's orders from Elm say Dorm and Flat,
  and the household's say Pine and Ash. A ruling for Rivera to Pine sends Ann's letters there too, and
  she drops off the list, though both of her orders say that she lives elsewhere.
- **Should it apply to a member who moves in later?** The household leaves Elm while Ann is at Dorm, and
  that dispute is ruled for Pine. In June she moves from Dorm to Elm, and her letters go to Pine. Had
  the wrong side been cancelled, they'd be delivered at Elm.
- **Should confirming an old move count as a move back?** Elm to Pine is disputed in January, and the
  household moves from Pine to Oak on February 1. A clerk enters Elm to Pine again, dated February 10.
  That ends the move to Oak, and letters are delivered at Pine. Forwarding an office's letters to a
  former home does the same, as README.md warns.
- **Should shortening one side of a dispute let the other win?** A stay at Pine for January 10 to 30 is
  disputed by a move to Ash. A clerk who has both enters the stay again, through the 20th. On the 25th
  the letter goes to Ash, which nobody confirmed. Rule 8 reads as if that couldn't happen.
- **Should a correction that changes a stay's first day still shorten it?** A stay for December 18 to 27
  is entered again for the 19th to the 22nd. On the 25th, letters go to the lodge.
- **Should a move from a hotel outlast the stay?** Ann stays at a hotel and moves from there to Oak. Once
  the stay is over, her letters to Elm are delivered at Elm.
- **Should cancelling both sides of a dispute hold the letter?** It's delivered to the empty house.
- **Should a ruling be able to deliver to an old home?** The household moves from Elm to Pine, on to Oak
  (disputed), and back to Elm. A ruling from Pine to Elm `leads in a circle`, and one from Elm to Elm is
  ignored. No ruling gets their letters to where they live.
- **Should a dispute that's over still block a return?** Ann moves from Elm to Dorm, to Flat (disputed by
  an order to Elm) and home to Elm. The household moves to Dorm, and she moves to Flat again, which
  replaces both sides. Her letters are held as a loop. Without the wrong order they reach her.
- **NOTES.md's open question.** A member whose own order a household's ruling lacked stays held, as it
  says. That's the safe answer.
- **Is one resident with a very long history in scope?** `holds` took 11 s for a chain of 50 ruled
  disputes, and over 40 s for one of 100, or for a chain of 400 moves. Histories of 50 moves took 0.3 s
  at most.

## 2027-01-08, second review, at c0df194
The code is as the first review saw it, so its four bugs stand. Both scenarios below begin with the same
two lines as its do.

### What I tried
The first review looked at open disputes, so I looked at what happens once someone has dealt with one.
- 500,000 random true stories with one mistake each, through the built program: a dispute that's settled by
  entering a side again (bug 1) or by a ruling, a one-day loop that's ruled on (bug 2), and a plan that's
  changed, postponed or filed twice. I checked them against where people were, or against cancelling a side.
- 240,000 stories of stays, with early returns or moves filed from home during a stay. The only wrong
  deliveries that I saw were of the kind in the question on visits, below.
- 100,000 random sets of orders and rulings. The printed reasons fitted the verdicts, and a new ruling from
  the hold's address lifted every hold on orders. In 180,000 sets that don't join up, a letter to the
  destination of Ann's latest order was delivered there or held.
- Eight years of weekly moves between two homes, 3,000 stays, a stay extended daily for a year, a dispute
  with 100 sides, and stations that join late. Each took 2 s at most. Settling 20,000 orders took 13 s with
  `--loss 90`, and 14 s and 1.4 GB with `--delay 50`.
- Apostrophes, backslashes, tabs, UTF-16, a link, a folder, and a scenario cut short or given twice.

### Bugs, worst first
**1. Confirming one side of a dispute releases a held letter to the side that was rejected (rule 8).**

    at north move F1 for Ann from Elm to Dorm on 2027-01-01
    at north move F2 for Rivera from Elm to Oak on 2027-03-01
    at north move F3 for Ann from Dorm to Flat on 2027-04-01
    at south move F4 for Ann from Dorm to Elm on 2027-02-01
    settle
    sort Ann at Elm on 2027-05-01
    at north move F5 for Ann from Dorm to Flat on 2027-04-01
    settle
    sort Ann at Elm on 2027-05-01

The first letter is rightly held for F3 and F4. F5 enters F3 again, unchanged, at a counter that has both,
so the second should go through Dorm to Flat. It does if F4 is cancelled, or if a ruling takes F5's place.
Rule 8 says that entering one side again never sends letters to the other.

The program prints `DELIVER to Oak`, which is the answer when F3 and F5 are cancelled and F4 stands. Its
reason names the rejected order: F1 is `ended by the return home from Dorm on 2027-02-01 (F4)`. Her letters
to Dorm go to Flat, with F4 `replaced by F5`, so she has two homes, and `holds` lists nothing.

**2. One side of a loop that dates can't resolve decides where a letter is delivered, even against a ruling.**
This is like the first review's bug 1, but has no dispute in it.

    at north move F1 for Rivera from Elm to Flat on 2027-01-01
    at north move F2 for Ann from Flat to Dorm on 2027-02-01
    at south move F3 for Ann from Dorm to Flat on 2027-02-01
    at north move F4 for Rivera from Flat to Elm on 2027-03-01
    at north move F5 for Rivera from Elm to Oak on 2027-04-01
    settle
    sort Ann at Elm on 2027-05-01
    at north rule R1 for Ann from Flat to Dorm on 2027-05-01
    settle
    sort Ann at Elm on 2027-05-01

The first letter should be held, since SPEC.md says that such a loop always holds a letter. The answer
turns on the loop: with F3 cancelled the letter goes through Flat to Dorm, and with F2 cancelled to Oak.
The second should follow the ruling to Dorm.

The program prints `DELIVER to Oak` both times, with no mention of F2 or F3. Before the ruling, `holds`
lists only Ann at Flat and at Dorm. After it there are no holds, and her letters to Flat go to Dorm while
those to Elm go to Oak.

### For the owner to decide
These follow README.md or NOTES.md, so I don't count them as bugs. I ran each. The first eight deliver a
letter to what's probably the wrong place, with no hold.
- **Should a household's visit be able to take a member's letters for good?** Ann has moved to Dorm. The
  household stays there in March, and goes home early by a move from Dorm to Elm. In September her letters
  to Dorm still go to Elm.
- **Should a household's ruling apply to a member who had already moved out?** The household goes from Elm to
  Pine, Ann leaves for Dorm, and the rest return to Elm. Their next move is disputed, and ruled for Oak. Her
  letters to Elm go to Oak, though they reach Dorm with either side cancelled.
- **Should a side that was ruled against win later?** Ann's stay at Pine through January 20 is disputed by a
  move to Ash. The ruling is for Pine, with no last day. On the 25th her letters go to Ash, though README.md
  calls a ruling the safe way to lift a hold.
- **Should extending a disputed stay count for nothing?** In that dispute, a clerk who has both sides instead
  enters the stay again, through the 30th. On the 25th the new order is `replaced by` the move to Ash.
- **Should cancelling the old copy of a confirmed order let the other side win?** A move to Pine on January 10
  is disputed by one to Ash on the 12th. A clerk enters the first again and cancels its old form. Letters go
  to Ash.
- **Should a ruling settle a dispute that it wasn't about?** Two January stays are in dispute, and so are two
  July stays that are already on file. January's is ruled for Pine, with no last day. In July the letters go
  to Pine, which neither July order names.
- **Should a corrected form come back?** A move to Pnie is corrected to Pine, and Ann cancels the correction
  to call the move off. Her letters go to Pnie. Likewise, a ruling for Ash that's corrected to Pine through
  January 31 is followed again on February 1, which a corrected stay isn't.
- **Should a move that's brought forward replace the old plan?** A move to Pine on March 15 is entered again
  at the same counter as one to Oak on March 1. In April, letters go to Pine.
- **Should apostrophes be more forgiving?** "King's Rd" and "King’s Rd" are different addresses. Without
  quotes, `household Smith D'Arcy O'Neil` declares one resident, `DArcy ONeil`, with no warning.
