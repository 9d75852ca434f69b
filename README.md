# Forwarding orders that chain

`forward` simulates sorting stations that take moves, stays and cancellations offline, and exchange
them over a network with losses and crashes. For each letter, it prints where it goes and why, or
holds it for a supervisor, who can list the holds and rule on them.

    stet build
    tmp/main examples/holidays.txt
    tmp/main examples/holidays.txt --seed 7 --loss 60 --crashes 30

Here are two of that example's letters. `--help` lists the network's options.

    Letter for Ann at 1 Elm St, sorted on 2027-12-20
      north, south, harbor: DELIVER to Ski Lodge
        From 1 Elm St:
          F1 (the Rivera household moves to 9 Oak Ave on 2027-03-01): followed
        From 9 Oak Ave:
          F2 (Ann stays at Ski Lodge from 2027-12-18 through 2027-12-27): followed
        From Ski Lodge: no orders

    Letter for Dagny at 2 Mill Way, sorted on 2027-12-20
      north, south, harbor: HOLD for a supervisor: orders F5, F6 form a loop that dates can't resolve
        From 2 Mill Way:
          F5 (the Lindqvist household moves to 5 Fen Ct on 2027-06-01): followed
        From 5 Fen Ct:
          F6 (the Lindqvist household moves to 2 Mill Way on 2027-06-01): followed

## Scenarios
A scenario is a file, or standard input, with a command on each line. Quote a word that has spaces
or an apostrophe, write dates as 2027-12-24, and begin a comment with `#`.

| Command | What it does |
|-|-|
| `stations NAME...` | Opens stations, which start with no entries. |
| `household NAME RESIDENT...` | Names a household and its members. |
| `at STATION move NUMBER for WHO from ADDRESS to ADDRESS on DATE` | Enters a permanent move. WHO is a resident or a household, and NUMBER is the form's, such as F1. |
| `at STATION stay NUMBER for WHO from ADDRESS to ADDRESS on DATE through DATE` | Enters a temporary stay, which includes both days. |
| `at STATION rule NUMBER for WHO from ADDRESS to ADDRESS on DATE [through DATE]` | Enters a supervisor's ruling on where the held letters of a resident, or of a whole household, go. It's numbered as an order is. |
| `at STATION cancel NUMBER` | Cancels an order or a ruling, which this station needn't have seen. |
| `offline STATION...`, `online STATION...` | Cuts off or reconnects stations. Their counters keep working. |
| `crash STATION...`, `restart STATION...` | Stops or starts stations. They keep their disks and lose their memory. |
| `run ROUNDS` | Runs the network. Nothing is exchanged except by this and `settle`. |
| `settle` | Runs it until the stations that are up and online have the same entries. |
| `sort RESIDENT at ADDRESS on DATE` | Prints every station's answer, or just one's after `at STATION`. |
| `holds on DATE` | Lists the letters that each station would hold, or just one's after `at STATION`. |

The exit code is 0 even if letters are held, 1 if `settle` gives up, and 2 for a bad scenario or option.

## Ruling on a hold
In examples/ruling.txt, a hold is listed, ruled on and released.

    stations north south
    household Rivera Ann Ben
    at north move F1 for Rivera from Elm to Pine on 2027-01-10
    at south move F2 for Rivera from Elm to Ash on 2027-01-12
    settle
    holds on 2027-01-15

    # The supervisor reaches Ann, but not Ben.
    at north rule R1 for Ann from Elm to Pine on 2027-01-15
    settle
    sort Ann at Elm on 2027-01-15
    holds on 2027-01-15

Apart from the lines about the network, it prints:

    Holds on 2027-01-15
      north, south: 2 holds
        Ann at Elm: concurrent orders F1, F2 lead different ways from Elm
        Ben at Elm: concurrent orders F1, F2 lead different ways from Elm

    Letter for Ann at Elm, sorted on 2027-01-15
      north, south: DELIVER to Pine
        From Elm:
          F1 (the Rivera household moves to Pine on 2027-01-10): conflicts with F2
          F2 (the Rivera household moves to Ash on 2027-01-12): conflicts with F1
        Ruling R1 (Elm to Pine from 2027-01-15): followed
        From Pine: no orders

    Holds on 2027-01-15
      north, south: 1 hold
        Ben at Elm: concurrent orders F1, F2 lead different ways from Elm

In examples/family.txt, one ruling releases a whole family.

    stations north south
    household Rivera Ann Ben Cal
    at north move F1 for Rivera from Elm to Pine on 2027-01-10
    at south move F2 for Rivera from Elm to Ash on 2027-01-12
    settle
    holds on 2027-01-15

    at north rule R1 for Rivera from Elm to Pine on 2027-01-15
    settle
    sort Cal at Elm on 2027-01-15
    holds on 2027-01-15

It prints:

    Holds on 2027-01-15
      north, south: 3 holds
        Ann at Elm: concurrent orders F1, F2 lead different ways from Elm
        Ben at Elm: concurrent orders F1, F2 lead different ways from Elm
        Cal at Elm: concurrent orders F1, F2 lead different ways from Elm

    Letter for Cal at Elm, sorted on 2027-01-15
      north, south: DELIVER to Pine
        From Elm:
          F1 (the Rivera household moves to Pine on 2027-01-10): conflicts with F2
          F2 (the Rivera household moves to Ash on 2027-01-12): conflicts with F1
        Ruling R1 (the Rivera household, Elm to Pine from 2027-01-15): followed
        From Pine: no orders

    Holds on 2027-01-15
      north, south: no holds

- Rule from the address in the hold's words, or from any address of its loop. A ruling that leads to one
  of those delivers the letter there. Otherwise the letter follows the orders from the destination.
- A letter that "depends on the hold at Pine" is released by the same rulings as a letter to Pine.
- Settle first. A ruling lifts no hold while an order that its station lacked is in force out of the
  hold's addresses, so a new order there needs a new ruling. If that order is one member's own, a
  household's ruling still releases the others.
- Rulings that lead different ways hold the letter, until one is entered at a station that has them both.
- A member's own ruling from the hold's addresses overrides the household's for them alone, even if it
  isn't followed. Cancel it to let the household's apply.
- A hold whose words name one of a member's own orders needs a ruling for that member.

## Filing orders
- Ruling is the safest way to lift a hold, within the limits below. Cancelling the wrong side also settles a
  dispute, though cancelling a household's order affects all its members. So does entering the right side
  again, unless the wrong one starts later.
- If "the orders don't show where Ann went from Elm", her own order from Elm lifts the hold too.
- A household that visits a member can go home early by a move that reverses its stay. The member's letters
  stay where they are. To go along, they file their own move.

## Limits
Each of these can misdeliver a letter with no hold, unless it says otherwise.

| Limit | What to file instead |
|-|-|
| Where a member's orders don't join up, the program guesses where they live, and may hold a letter needlessly. Forwarding an office's letters to a former home reads as a move back there. | Each move from the address where the last one left them. |
| In spite of rule 7, a loop that shows only once an older order has ended can then have two homes, such as Dorm for letters to Elm and Pine for those to Pine. | The missing move, so that the orders join up. |
| A stay that's over leaves no trace, so a move from a hotel stops forwarding the old home's letters. | The move from the home address. |
| A correction that changes a stay's first day doesn't shorten it, and a move that's brought forward doesn't replace the old plan. | A cancellation of the old form too. |
| A corrected form comes back if its correction is cancelled, or is an early return that counts as cancelled. A corrected ruling does once its correction is over. | A cancellation of the wrong form too. |
| Confirming an old move with a later date can read as a move back. | The move with its own date. |
| Shortening or extending a disputed stay can let the other side win after its last day. So can entering a side again and cancelling its old copy, if the other starts later. | A cancellation of the wrong side. |
| A side that was ruled against wins once the other is over. | A cancellation of the wrong side too. |
| If two people cancel opposite sides, letters go to the empty house. | A ruling, or the right order again. |
| A ruling with no last day settles later disputes at its address too. | A ruling with `through`. |
| A household's ruling applies to a member who had already moved out, or who moves in later. | A ruling for that member. |
| A ruling to an old home whose orders lead back to the dispute is held as a circle. | A cancellation of the wrong side. |
| A Turkish address in capitals is a different address, and so is one with ’ for '. An apostrophe outside quotes joins words. | One spelling, in double quotes. |

One resident's very long history is slow. `holds` can take many seconds for hundreds of moves, or for
fifty disputes.

## How it works
Each station keeps a journal that only grows (src/journal.stet). In each round, it tells a random peer
what it has, and is sent the rest (serials, station, network). To sort a letter (sorting), it takes the
resident's orders in force, less those that count as cancelled (dockets, early_returns), and keeps the ones that are
linked to its address (links). It sets aside those that a move back home has ended (homecomings, households),
and follows the others from address to address (directions, routes). It then holds a letter that would be
delivered on a bad guess (guesses, loops, whereabouts), or that depends on a hold elsewhere (dependence).
At a hold it weighs the resident's rulings, or else their household's (rulings, reviews), and one may send
the letter on for another stretch (passages). The list sorts a letter to each address that a resident's
orders leave (holds). NOTES.md has the rules in detail.

## What's proved
These are about the route that a station works out from the orders in its own journal
(src/sorting.stet). They cover a letter as far as a hold. A ruling may then deliver it, even to an address
that's in dispute or on a loop, or send it on, and then they cover the next stretch. A route that ends in a
delivery may still depend on a hold elsewhere, as the second list says.

An order is *in force* if it covers the sorting date and has no cancellation in the journal. A correction
shortens a stay only if it has the same first day. An order in force may still be *set aside*, as when
someone has moved back home. The proofs limit which orders may be, and don't show that the right ones are.
- A letter follows an unbroken chain of orders from its address. Each is in force, and is for that
  resident or their household.
- The whole route depends on the resident's and household's uncancelled orders, and on nothing else but a
  cancelled form that an order in force repeats exactly. So it doesn't matter in what order entries arrived,
  a cancellation works before its order as well as after, and other people's orders, their cancellations
  and anybody's rulings don't change it.
- An order in force may *count as cancelled* for just two reasons, and that never hides a dispute. The points
  below are about the other orders.
  - Another in force replaced it, knew of an opposing side too, and leads where that side does.
  - It's a household's move that reverses one of its uncancelled stays and starts within it, and the member's
    own order in force led there before the stay began.
- A letter never follows an order past one that overrides it or wins by date, unless that one may be set
  aside.
- A letter isn't delivered to an address that an order leaves, unless an order from that address to itself
  is in force. The one exception is where the order may be set aside, and another leads there on its first
  day or later. That other order may be one that was replaced, or a journey that the resident missed.
- An order may be set aside for just two reasons. They're judged among the orders that are linked to the
  letter's address, which include all those in force out of each address that the letter reaches.
  - It's a household's journey that the member *may have missed*. Either they had left one of its
    addresses and it hadn't fetched them from one of their latest trips, or both left one address that day.
  - A later order leads back to its address, from anywhere. Such a return doesn't count if it was
    replaced, unless by a journey that the resident may have missed, or on a later day once they had left
    home again. The household's return ends a member's own order only if the household has set out from
    where one of that member's latest trips led.
- Two concurrent orders for one subject that lead different ways put their address in dispute while both
  are in force, whichever starts first. That's unless they're overridden, or one is outranked by an order
  whose counter knew of it. Two sides with no destination in common stay in dispute, however each corrects
  its own orders, while each has one in force. There's no dispute without two orders that lead different
  ways, of which neither replaces the other.
- While both sides of a dispute are in force, entering one of them again, any number of times, can't make
  the other win at that address. This covers the case where both outrank every other order there, and none
  is set aside. Entering a stay again with an earlier last day does let the other side win after that day.
- A letter is never forwarded from, or delivered to, an address that's in dispute, even after a move
  back home. Only their own order there gets a member's letter past a dispute of the household's.
- A letter that reaches a loop is held, unless the dates leave the resident at exactly one of its
  addresses. Two kinds of loop are left out, both for a member who has orders of their own as well as the
  household's:
  - one with a journey that they may have missed;
  - one with their own order out of an address that they returned to before the loop's last day, and have
    left again.
- Even at those two kinds, the letters that reach a loop which dates can't resolve are never delivered to
  two different addresses, provided that none of its addresses is in dispute.
- Both rules on loops cover only those whose orders each come first at their address. Nothing is proved of
  a loop that shows only once another order is set aside, and one can have two homes (see Limits).
- A route ends in a hold only where it has come full circle, where orders in force lead different ways, or
  where a household's order that may be set aside leaves and no order has led there since.
- Working out a route never goes on for ever.

These are about a letter's whole way, and the list (src/passages.stet, src/reviews.stet, src/holds.stet).
- A letter that the orders deliver is delivered there, whatever the rulings, unless it depends on a hold. Then
  it goes just as a letter that the orders hold does. That it waits only when it should, and for the right
  hold, is only tested.
- Take an open dispute that holds a resident's letter to its own address. If another of their letters is
  delivered with no ruling, from an address that an order leaves, then the orders wouldn't deliver it
  elsewhere with any one side cancelled. Nor would they if two or more that oppose one side all were.
- Rulings for other households or other residents, even in the same household, and their cancellations,
  change nothing about where a letter goes. Nor does the order in which entries arrived.
- Only a ruling gets a letter past a hold. It's that resident's or their household's, is from one of the
  hold's addresses, covers the sorting date, and has no cancellation. Its station had every order for that
  resident or their household that's in force out of those addresses, as far as the sorting station knows,
  but for an early return that counts as cancelled.
- While a resident's own ruling from those addresses is in force, only their own are weighed, so none of
  the household's is followed or holds the letter. The same goes where the hold's words name one of the
  resident's own orders, so a household's ruling never lifts such a hold. Otherwise the household's are weighed.
- A ruling that's weighed *remains* unless another that's weighed was entered with it on file, or its
  station lacked one of those orders. For a household's ruling, only the household's orders count here.
- If two rulings that remain lead different ways, the letter is held. Otherwise it follows one that remains
  and had all of those orders, the member's own included. It's held if there's none, or for coming back to
  one that it has already followed.
- No letter follows a ruling twice, or goes on for ever.
- The list has every letter that sorting would hold, at any address at all, and no other.

These are about one station (src/station.stet).
- What a counter accepts goes into its journal, and nothing that a station does, including a crash,
  loses or changes an entry there. The entries that a peer picks for its reply are just those that
  it has and the asker lacked.
- A new order records that its counter knew of just the orders for that subject and address in its
  journal, their counters' earlier ones, and what those knew. Two orders are concurrent exactly when
  neither records the other.
- A new ruling records all the orders and rulings in its station's journal for the residents that it's
  entered for and their household, and no entry that the station lacked. That a household's ruling is
  entered for all of its members is only tested.

## What's only tested
- That an order which may be set aside is set aside just when it should be, so that a move back home is
  delivered. src/life_stories.tests checks letters against where a household and one member really
  are. Among four addresses, it tries every story of up to five moves, and every one of up to four with
  stays or shared days. Longer random ones among five mix these with corrections. In a story of six
  trips or more with three on one day, it accepts a hold as a loop, but never a wrong address. No
  story has a trip to a place that someone left earlier that day, or one that outlasts the stay from
  which it sets out.
- That in those stories, the holds for a loop with two homes and for orders that don't show where someone
  went stop no letter to an address where they have lived.
- That a loop with two homes is held in the right words, and one with a single home isn't held. That a
  loop behind a member's older trip has no two homes either, on rings of up to four orders over three days.
- Just which orders end a dispute, against a plain model. That entering a side again delivers no letter by
  the other side even when orders are set aside, on small and random sets of orders.
- That an order counts as cancelled just when it should. In every story of up to four moves, a wrong order
  against any one trip misdelivers nothing, whether it's still in dispute or has been rejected. After up to
  three moves and a stay, a visit that ends early changes none of the visited member's answers.
- Which letters depend on a hold, and on which, including all that depend on a loop. A plain model tries
  every address, and really cancels each order.
- That orders between unrelated addresses change nothing, by adding one to every story of four moves.
- That a member's own move reaches them though it doesn't join up with their other orders, in stories of
  up to six moves. If they had traveled alone before, this accepts a hold as a loop from five moves on.
- The proof's two exceptions for loops, on every ring of up to four orders with no other order on file.
- Staying behind, and other returns whose orders don't join up, by examples.
- That all stations end up with every entry, despite losses, repeats, delays and crashes. Where nobody
  moves back, each station's answers and its idea of what's concurrent are compared with a plain model.
- That the others' letters would go to the same places if one member had never filed anything, which
  would renumber the later entries.
- Which of several agreeing rulings is followed, each ruling's printed reason, and the list's order and
  words. src/passages.tests compares them with a plain model, at stations that have missed entries.
- Reading scenarios, and the printed words.

No rule is left to a check at run time, apart from the refusal of a bad scenario or option.

test/run.sh sorts 20,000 households' letters at 8 stations, and test/busy.sh settles them after each of
10,000 orders. test/cutoff.sh does that after cutting a station off in the middle of an exchange. Each
takes a few seconds. test/holds.sh lists 20,000 households' holds, before and after 20,000 rulings, and
again for families of five with one ruling each. A list takes less time than sorting a letter to each
address that an order leaves.
