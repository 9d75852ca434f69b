# Forwarding orders that chain

This program tells a holiday mail sorter where a letter should go. People move, stay away for a while and
change their minds, and they file those forwarding orders at any station's counter, even one that's offline.
The program simulates the stations, which exchange their orders over a network with losses and crashes. For
each letter, it follows the orders from address to address, and prints where the letter goes and why. If
the orders give no clear answer, it holds the letter for a supervisor.

## Sorting a letter
You describe what happens in a *scenario*. In examples/first.txt, the Riveras move, and Ann later spends
the holidays away. Different stations take those two orders, and `settle` lets them exchange what they have.

    stations north south
    household Rivera Ann Ben
    at north move F1 for Rivera from Elm to Oak on 2027-03-01
    at south stay F2 for Ann from Oak to Lodge on 2027-12-18 through 2027-12-27
    settle
    sort Ann at Elm on 2027-12-20
    sort Ben at Elm on 2027-12-20

Build the program, and run it on that file:

    stet build
    tmp/main examples/first.txt

It prints each letter's destination, and what became of every order on the way:

    Settled after 5 rounds.

    Letter for Ann at Elm, sorted on 2027-12-20
      north, south: DELIVER to Lodge
        From Elm:
          F1 (the Rivera household moves to Oak on 2027-03-01): followed
        From Oak:
          F2 (Ann stays at Lodge from 2027-12-18 through 2027-12-27): followed
        From Lodge: no orders

    Letter for Ben at Elm, sorted on 2027-12-20
      north, south: DELIVER to Oak
        From Elm:
          F1 (the Rivera household moves to Oak on 2027-03-01): followed
        From Oak: no orders

    Network: 5 rounds, 16 packets sent, 3 lost, 1 duplicated, 0 crashes.

examples/holidays.txt is a longer story, with a move back home, a real loop and a crash. To try it on a worse
network, add `--seed 7 --loss 60 --crashes 30`. `--help` lists all the options.

## Scenarios
A scenario is a file, or standard input, with a command on each line. Quote a word that has spaces
or an apostrophe, write dates as 2027-12-24, and begin a comment with `#`.

| Command | What it does |
|-|-|
| `stations NAME...` | Opens stations, which start with no entries. |
| `household NAME RESIDENT...` | Names a household and its members. |
| `at STATION move NUMBER for WHO from ADDRESS to ADDRESS on DATE` | Enters a permanent move. WHO is a resident or a household, and NUMBER is the form's, such as F1. |
| `at STATION stay NUMBER for WHO from ADDRESS to ADDRESS on DATE through DATE` | Enters a temporary stay, which includes both days. |
| `at STATION rule NUMBER for WHO from ADDRESS to ADDRESS on DATE [through DATE]` | Enters a supervisor's ruling on where the held letters of a resident, or of a whole household, go. It's numbered as an order is. |
| `at STATION cancel NUMBER` | Cancels an order or a ruling, which this station needn't have seen. |
| `offline STATION...`, `online STATION...` | Cuts off or reconnects stations. Their counters keep working. |
| `crash STATION...`, `restart STATION...` | Stops or starts stations. They keep their disks and lose their memory. |
| `run ROUNDS` | Runs the network. Nothing is exchanged except by this and `settle`. |
| `settle` | Runs it until the stations that are up and online have the same entries. |
| `sort RESIDENT at ADDRESS on DATE` | Prints every station's answer, or just one's after `at STATION`. |
| `holds on DATE` | Lists the letters that each station would hold, or just one's after `at STATION`. |

The exit code is 0 even if letters are held, 1 if `settle` gives up, and 2 for a bad scenario or option.

## Ruling on a hold
The orders hold a letter for one of three reasons.
- Two counters took orders that lead different ways from one address, and neither knew of the other's. Such
  orders are *concurrent*, and each is one *side* of a *dispute*.
- The orders form a loop, and their dates don't show that someone has simply moved back home.
- The household has left an address without a member, and the orders don't show where that member went.

A letter also waits if a dispute or a loop elsewhere decides where it would go. A supervisor lists the holds,
finds out where people live, and enters a *ruling*. That happens in examples/ruling.txt.

    stations north south
    household Rivera Ann Ben
    at north move F1 for Rivera from Elm to Pine on 2027-01-10
    at south move F2 for Rivera from Elm to Ash on 2027-01-12
    settle
    holds on 2027-01-15

    # The supervisor reaches Ann, but not Ben.
    at north rule R1 for Ann from Elm to Pine on 2027-01-15
    settle
    sort Ann at Elm on 2027-01-15
    holds on 2027-01-15

`tmp/main examples/ruling.txt` prints:

    Settled after 5 rounds.

    Holds on 2027-01-15
      north, south: 2 holds
        Ann at Elm: concurrent orders F1, F2 lead different ways from Elm
        Ben at Elm: concurrent orders F1, F2 lead different ways from Elm

    Settled after 4 rounds.

    Letter for Ann at Elm, sorted on 2027-01-15
      north, south: DELIVER to Pine
        From Elm:
          F1 (the Rivera household moves to Pine on 2027-01-10): conflicts with F2
          F2 (the Rivera household moves to Ash on 2027-01-12): conflicts with F1
        Ruling R1 (Elm to Pine from 2027-01-15): followed
        From Pine: no orders

    Holds on 2027-01-15
      north, south: 1 hold
        Ben at Elm: concurrent orders F1, F2 lead different ways from Elm

    Network: 9 rounds, 28 packets sent, 3 lost, 2 duplicated, 0 crashes.

A ruling for `Rivera` would release the whole family, as it does in examples/family.txt.

- Rule from the address in the hold's words, or from any address of its loop. A ruling that leads to one
  of those delivers the letter there. Otherwise the letter follows the orders from the destination.
- A letter that "depends on the hold at Pine" is released by the same rulings as a letter to Pine.
- Settle first. A ruling lifts no hold while an order that its station lacked is in force out of the
  hold's addresses, so a new order there needs a new ruling. If that order is one member's own, a
  household's ruling still releases the others.
- Rulings that lead different ways hold the letter, until one is entered at a station that has them both.
- A member's own ruling from the hold's addresses overrides the household's for them alone, even if it
  isn't followed. Cancel it to let the household's apply.
- A hold whose words name one of a member's own orders needs a ruling for that member.

## Filing orders
- Ruling is the safest way to lift a hold, within the limits below. Cancelling the wrong side also settles a
  dispute, though cancelling a household's order affects all its members. So does entering the right side
  again, unless the wrong one starts later.
- If "the orders don't show where Ann went from Elm", her own order from Elm lifts the hold too.
- A household that visits a member can go home early by a move that reverses its stay. The member's letters
  stay where they are. To go along, they file their own move.

## Limits
Each of these can misdeliver a letter with no hold, unless it says otherwise.

| Limit | What to file instead |
|-|-|
| Where a member's orders don't join up, the program guesses where they live, and may hold a letter needlessly. Forwarding an office's letters to a former home reads as a move back there. | Each move from the address where the last one left them. |
| Where a member's orders don't join up, a loop that shows only once an older order has ended can have two homes, such as Dorm for letters to Elm and Pine for those to Pine. | The missing move, so that the orders join up. |
| A stay that's over leaves no trace, so a move from a hotel stops forwarding the old home's letters. | The move from the home address. |
| A correction that changes a stay's first day doesn't shorten it, and a move that's brought forward doesn't replace the old plan. | A cancellation of the old form too. |
| A corrected form comes back if its correction is cancelled, or is a household's early return from visiting that member. A corrected ruling does once its correction is over. | A cancellation of the wrong form too. |
| Confirming an old move with a later date can read as a move back. | The move with its own date. |
| Shortening or extending a disputed stay can let the other side win after its last day. So can entering a side again and cancelling its old copy, if the other starts later. | A cancellation of the wrong side. |
| A side that was ruled against wins once the other is over. | A cancellation of the wrong side too. |
| If two people cancel opposite sides, letters go to the empty house. | A ruling, or the right order again. |
| A ruling with no last day settles later disputes at its address too. | A ruling with `through`. |
| A household's ruling applies to a member who had already moved out, or who moves in later. | A ruling for that member. |
| A ruling to an old home whose orders lead back to the dispute is held as a circle. | A cancellation of the wrong side. |
| A Turkish address in capitals is a different address, and so is one with ’ for '. An apostrophe outside quotes joins words. | One spelling, in double quotes. |

One resident's very long history is slow. `holds` can take many seconds for hundreds of moves, or for
fifty disputes.

## What a sorter can rely on
This section is proved, for any orders at all. It's about the answer that one station works out from the entries
that it has. An order or a ruling is *in force* if it covers the sorting date, and the station has no cancellation
for it. A stay also ends early if a correction with the same first day has shortened it.

- A letter moves only by orders and rulings that are in force, and are for that resident or their household.
- It goes the same way in whatever order the entries arrived, so a cancellation works even before its order.
- Other people's orders and rulings change nothing. Nor does a cancelled order, unless one in force repeats it.
- Without a ruling, a letter is never forwarded from, or delivered to, an address that's in dispute. Only a
  member's own order there gets their letter past a dispute of the household's.
- The list of holds has every letter that sorting would hold, at any address, and no other.
- No letter goes round for ever, or follows a ruling twice.
- Nothing that a station does, even crashing, loses or changes an entry that it has accepted or saved.

The rest is proved too, but has exceptions. The first three parts describe a letter's way as far as a hold. A
ruling may then deliver it, even to an address that's in dispute or on a loop, or send it on by the orders again.

### Following orders
- A letter follows an unbroken chain. It never takes an order ahead of one that overrides it or wins by date,
  unless that one may be passed over, for a reason below.
- It isn't delivered to an address that an order leaves, unless someone has filed to stay there, or that order may
  be passed over. For one that's set aside, another order must also lead there on its first day or later, though
  that may be one that was replaced, or a journey that the resident missed.
- The orders hold it only where it has come full circle, where they lead different ways, or where the household
  may have left without the member and no order has led there since.

An order in force is *passed over* only for the four reasons below, and that never hides a dispute. That the right
orders are passed over, so that a move back home is delivered, is only tested.
- It *counts as cancelled* because a clerk who knew of both sides replaced it with an order to where the other
  side leads.
- It counts as cancelled because it's a household's move that reverses one of its uncancelled stays and starts
  within it, and the member's own order in force led there before the stay began.
- It's *set aside* because it's a household's journey that the member may have missed. Either they had left one
  of its addresses and it hadn't fetched them from one of their latest trips, or both left one address that day.
- It's set aside because a later order leads back to its address, from anywhere. A return that was replaced
  doesn't count, unless by a journey that the resident may have missed, or on a later day once they had left home
  again. The household's return ends a member's own order only if it has set out from where one of their latest
  trips led.

The last two reasons, and the points on loops, go by the orders that don't count as cancelled, and that some
series of others links to the letter's address.

### Disputes
- Concurrent orders for one person or household that lead different ways are in dispute while both are in force,
  whichever starts first. That's unless they're overridden, or a clerk who knew of one has entered an order that
  outranks it. Two sides with no destination in common stay in dispute, however each corrects its own orders,
  while each has one in force.
- There's no dispute without two orders that lead different ways, of which neither replaces the other.
- While both sides are in force, entering one again can't make the other win at that address. This covers sides
  that outrank every other order there, with none set aside. Shortening a stay does let the other win afterward.
- Without a ruling, one side of a dispute doesn't decide where the resident's other letters go. The orders wouldn't
  deliver one elsewhere if any one side were cancelled, or two or more that oppose it all were. This covers a
  dispute that holds their letters to its own address, and letters to an address that some order leaves.

### Loops
- A letter that reaches a loop is held, unless the dates leave the resident at exactly one of its addresses. For a
  member with orders of their own, this leaves out two kinds of loop. One has a journey that they may have missed.
  The other has their own order out of an address that they returned to before its last day, and have left again.
- Even at those two kinds, a loop that dates can't resolve never has its letters delivered to two different
  addresses, provided that none of its own is in dispute.
- Both points cover only loops whose orders each come first at their address. Nothing is proved of a loop that
  shows only once another order is set aside, and one can have two homes (see Limits).

### Rulings
- No ruling touches a letter that the orders deliver, unless it waits for a hold elsewhere. It then goes just as a
  letter to that hold does.
- Only a ruling from one of a hold's addresses gets a letter past it. Its station must have had all of the resident's
  and household's orders that the sorting station has in force out of those addresses, except an early return
  that counts as cancelled.
- The household's rulings play no part while the member has their own in force from those addresses, or if the hold
  names one of the member's own orders.
- A ruling drops out if another that plays a part was entered with it on file, or if its
  station lacked one of those orders. For a household's ruling, only the household's orders count here.
- If the remaining rulings lead different ways, the letter is held. Otherwise it follows one that had all of those
  orders, the member's own included. It's held if there's none, or if it comes back to one that it has followed.

### Stations
- A station's reply to a peer is picked from just the entries that it has and the peer lacks, and has them all.
- A new order records that its counter knew of just the orders on file for that person or household and address,
  their counters' earlier ones, and what those knew. Orders are concurrent exactly when neither records the other.
- A new ruling records all the orders and rulings on file for the residents that it's entered for and their
  household, and no entry that the station lacked.

## What's only tested
- **Letters reach people where they really are.** src/life_stories.tests tries every story of a household and one
  member with up to five moves among four addresses, or up to four with stays or shared days. Longer random ones
  among five addresses add corrections. No letter to an address where they have lived goes astray, or is held for
  two homes or for not showing where they went. But a story of six trips or more, with three on one day, may be
  held as a loop. No story has a trip to a place that someone left earlier that day, or one that outlasts the
  stay from which it sets out.
- **Orders that don't join up do little harm.** A member's own move from a hotel reaches them, in stories of up to
  six moves, though from five on it may be held as a loop if they had traveled alone before. An order between
  unrelated addresses changes no story of four moves. Staying behind, and other such returns, have only examples.
- **The right orders count as cancelled.** In every story of up to four moves, a wrong order against any one trip
  misdelivers nothing, whether it's in dispute or has been rejected. After up to three moves and a stay, a visit
  that ends early changes none of the visited member's answers.
- **Disputes end when they should,** by comparison with a plain model. On small and random sets of orders,
  entering a side again delivers no letter by the other side, even when orders are set aside.
- **A loop with two homes is held in the right words, and one with a single home isn't held.** The two kinds of
  loop that the proof leaves out are tried on every ring of up to four orders, with no others on file. A loop behind
  a member's older trip has no two homes, on such rings over three days.
- **The right letters wait for a hold elsewhere, and for the right one.** That includes all that wait for a loop. A
  plain model tries every address, and really cancels each order.
- **Every station ends up with every entry,** despite losses, repeats, delays and crashes. Where nobody moves back,
  each one's answers and its idea of what's concurrent are compared with a plain model.
- **The others' letters would go to the same places if one member had never filed anything.** The proof doesn't
  cover that, since the later entries would be numbered differently.
- **Rulings and the list are explained correctly.** A plain model checks which of several agreeing rulings is
  followed, each one's reason, and the list's order and words, at stations that have missed entries. That a
  household's ruling is entered for all of its members is only tested too.
- **Scenarios are read, and answers are printed, as shown here.** test/transcripts/ has whole scenarios, each with
  what it prints.

No rule is left to a check at run time, apart from the refusal of a bad scenario or option.

The scripts in test/ each take seconds on a large town. They sort and list 20,000 households' letters at 8 stations,
with as many rulings, settle after each of 10,000 orders, and cut a station off in the middle of an exchange.

## Finding your way in the code
NOTES.md has the rules in detail. A module's claims are at the top of its functions, its longer proofs are in
src/proofs/, and its tests are beside it. `stet prove --thorough` checks the claims, and
`stet test --thorough --scripts` runs the tests.

A letter goes through these steps, which `judge` in src/sorting.stet and `sort_letter` in src/passages.stet
put together.

| Step | Modules in src/ |
|-|-|
| Each station keeps a journal that only grows, and asks a random peer for what it lacks. | journal, serials, station, network |
| The resident's orders in force are gathered, and some count as cancelled. | dockets, rejections, early_returns |
| Of those that are linked to the letter's address, some are set aside. | links, homecomings, households |
| The rest are followed, one address at a time. | rivals, disputes, directions, routes |
| A letter that a bad guess would deliver is held. | guesses, loops, whereabouts |
| So is one that depends on a hold elsewhere. | dependence |
| At a hold, a ruling may deliver the letter or send it on. | rulings, reviews, passages |
| The answer is explained, or listed with the other holds. | reasoning, holds, playback |
