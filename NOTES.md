# Notes

## Open questions
- Should an early return that's in open dispute count as cancelled for the member who was visited? The other
  side would then take their letters with no hold, against rules 4 and 18. So it counts until the dispute is
  settled, and their letters are held.
- Should a letter wait for a dispute that no one cancellation would end, as with three sides or a side that
  was filed twice? The ticket tries only single cancellations, but rule 18 asks for more, so it waits.
- Should a form that an early return corrected come back for the member who was visited? It does, as it would
  if the return were really cancelled, and takes their letters until it's cancelled too.

## Rules that must always hold
A ruling is the review that a hold waits for. So the rules on following and holding, here and under
"Other rules", govern each stretch of a letter's way between rulings.

1. My letter follows only orders for me or my household that are in force on the sorting date.
2. A cancelled order never moves a letter, even if the cancellation arrived first.
3. My own order overrides my household's, and changes nothing for anybody else.
4. Concurrent orders to different addresses always hold my letter for a supervisor.
5. When I move back home my letters reach me there. A loop that dates can't resolve is held, and
   no letter goes round for ever.
6. Stations that have the same entries give the same answer, in whatever order those arrived.
7. What a counter has accepted is never lost, and reaches every station once the network allows.
8. Entering one side of my dispute again never sends my letters to the other side.
9. A loop that dates can't resolve never has my letters delivered to two different addresses.
   One limit is accepted: where my orders don't join up, a loop that shows only once an older order has ended
   can have two homes.
10. When my orders tell an unbroken true story, the holds for a loop with two homes, and for orders that
    don't show where I went, never stop a letter that would reach me.
11. My own ruling changes nothing about anybody else's letter, or about one of mine that wouldn't be held.
12. A ruling never gets my letter past a hold unless its station had every order that's in force out of
    that hold's addresses.
13. The list shows exactly the letters that sorting would hold.
14. My household's ruling changes nothing about a letter for anybody outside it, or about one that
    wouldn't be held.
15. My own ruling overrides my household's, for me alone.
16. My household's ruling never lifts a hold that names my own order.
17. My household's early return from visiting me never takes my letters.
18. Without a ruling, one side of my open dispute never decides a delivery.

## Other rules
- Orders are concurrent when neither counter knew of the other's. They hold a letter while both are in
  force out of one address, even if their start dates differ.
- Of two orders for one subject and address that aren't concurrent, the later start wins. On one
  day a stay beats a move, and otherwise the later entry is a correction.
- A stay that has been corrected stays replaced when its correction is over, unless that's cancelled.
- A counter knows of an order if it has it, or has one for that subject and address that knew of it.
- Concurrent orders to the same address agree, and hold nothing.
- A dispute holds the letters that reach its address, and those that depend on it. A household's dispute
  doesn't hold a member whose own order overrides it.
- A letter that the orders would deliver *depends on* a hold of that resident's for a dispute, or for a loop
  that starts all on one day, if cancelling any one order in the hold's words would deliver it elsewhere.
  For a dispute, cancelling all the orders that oppose one of those counts too (rule 18). These trials go by
  the orders alone, with no rulings and no further dependence.
- Such a letter goes as one to the hold's address does: held in the same words, listed, and released by the
  same rulings. Its own reasons print first, then `That depends on the hold at Pine`, then the other letter's.
  Among several addresses, it's the one that those holds' first order leaves, by first day, then station as
  declared, then entry. A letter that has followed a ruling depends on no hold.
- An order whose counter knew of both sides ends their dispute only if it replaces both, or replaces one
  and leads to the same address as the other. Otherwise it waits until the dispute is settled. With three
  or more sides, each pair is judged by itself.
- A dispute also ends when one side is cancelled or over, or is replaced by an order whose counter knew
  of just that side. An order that was already on file doesn't end one, even if it starts later than both.
  A move back home never ends one, and nor, for one member, does a journey to a third address that they missed.
- While an order that ended a dispute by confirming one side is in force, the other side is *rejected*.
  Letters go as if it were cancelled, though it prints as `replaced by` and a ruling still has to have had
  it. If a member missed the confirmed side, a letter that the rejected one would deliver is held.
- An order confirms a side if it knew of both, replaces the other, and leads where that side does. The side
  may since be over, or not have started. If it's cancelled, an order in force has to repeat it exactly.
- An *early return* is a household's move that reverses one of its uncancelled stays, and starts within it.
  It counts as cancelled for a member who was living there before that stay began, by their own order that's
  still in force: `the household was only visiting`. To go along, they file their own move.
- That's judged from the orders in force that start before the stay. One of the member's own leads there and
  isn't replaced or ended, though it may be in dispute, and no order that stands leads away.
- A stay's form that was corrected still counts for that, unless the household has lived at that address
  itself: it had moved there, or gone on a stay from there.
- No order counts as cancelled if that would leave no dispute where there's an open one (rule 4).
- Once a dispute is over, an older plan with a later start wins from its own first day, even if it leads
  where the rejected side did. Rule 8's "other side" is that order, and not its address.
- Shortening a disputed stay ends its dispute after the stay's new last day, even if the correction knew
  of both sides. Letters then follow the other side.
- A move back home ends the older orders out of that home. A stay at an old home suspends them.
- A return counts even if the orders don't join up, provided that it's later than the whole chain
  that led away. A member's own return needn't be later than the household's onward journeys. Such a
  return doesn't cut short a stay.
- Dates resolve a loop that reads as one trip, out and back in date order. They can't resolve one that
  starts all on one day, or whose dates run backward twice. Orders in dispute form no loop.
- A member's letters get past such a loop only if those to all of its addresses would be delivered to the
  same address. Otherwise each that reaches it and would be delivered is held, with the loop's orders
  shown as followed.
- Where a true story looks like such a loop, the letters that reach the member are delivered, and only
  the others are held. In this order: Ann A to B, household A to D, household D to C, Ann B to D,
  household C to B, B to E and E to C. Her letters to B and D reach her at D, and those to C are held.
- A loop that shows only once an older order is set aside is held too. If the member gets past it because
  one of its own orders is set aside as well, their letters are held just where they'd otherwise be
  delivered to two different addresses, but for rule 9's limit.
- Where a letter would be delivered, take each household order out of that address whose reason is that
  the member was living elsewhere. Some order in force, theirs or the household's, has to lead there and
  start on or after its first day, or the letter is held: "the orders don't show where Ann went from Elm".
  An order that was replaced still counts. The hold for a loop comes first.
- Where a member's orders don't join up, the other guesses stand, and a needless hold is acceptable.
- A story is unbroken if the member and the household start at one address, and each order sets out
  from where the earlier ones left its subject.
- What a household does while a member lives apart doesn't divert or end that member's own chain.
- Orders that no series of others links to a letter's address, such as from a dorm to a box, have no
  effect on that letter.
- A member lives apart until the household sets out from where their own orders have left them. That's
  never an address that was corrected, or one that they left again on the day that they got there.
- A member who turns off on a day when the household makes several journeys misses the rest of them.
- Three journeys on one day can tangle a member's orders with the household's into a loop, which is held.
- A person's order overrides the household's only out of the address that it names. If it leads to an
  address that the household later leaves, they go along, even if they move in on the day that it leaves.
  An early return is the exception.
- If the household moves while a member is on holiday, their letters to the new home are delivered there.
- An order from an address to itself keeps letters there, so a member can stay behind. It lasts until
  it's cancelled or they file another, even if the household comes back and leaves again.
- A stay that's over leaves no trace, and an order that it had suspended is followed again.
- A cancellation is final, and voids its order for every date. Form numbers can't be used twice, even
  if the first form was refused, and a scenario that cancels a number which it never uses is refused.
  All of that goes for rulings too, which share their numbers with orders.
- A station answers from the entries that it has, and delivers a letter as addressed if none applies.
- A station that's down refuses orders, rulings and cancellations, and the scenario goes on without them.
- Every station knows who is in which household, and that doesn't change. Names are unique.
- Names, form numbers and addresses are the same if they differ only in case, or in the kind or number
  of spaces around their words.
- A ruling is for one resident or one household. It isn't an order, and plays no part in judging orders.
- A hold's addresses are the one in its words, or all of its loop's. The resident's and their household's
  rulings from those addresses are taken in one list, by first day, then station as declared, then entry.
  Each gets the first reason that fits:
  1. `cancelled`, `not started yet` or `over`. The rest are in force.
  2. `overridden by Ann's own ruling`, for the household's, while one of hers is in force, even one that
     isn't followed. It doesn't matter which was entered first. Overridden rulings play no further part.
  3. `overridden by Ann's own order`, for the household's, where the hold's words name one of her own orders.
  4. `replaced by` the first of them in force whose station had it, even if that one isn't followed.
  5. `made without` the orders in force out of the hold's addresses that its station lacked, in the order
     printed. An order that's overridden, replaced or set aside counts, but a stay that was cut short doesn't,
     nor an early return that counts as cancelled.
     For a household's ruling, only the household's orders count here.
  6. `conflicts with` the remaining rulings that lead elsewhere. The letter is held, naming all that remain.
  7. `made without` the member's own orders that its station lacked, for a household's ruling that would
     otherwise be followed (rule 12). The next one that's left is tried in its place.
  8. `followed` for the first that's left, and `agrees with` it for the others.
- A ruling's station *had* an entry if that was saved in its journal when the ruling was entered. Having a
  later entry that knew of it isn't enough.
- If no ruling is left, the hold stands. A followed ruling that leads to one of the hold's addresses
  delivers the letter there. Otherwise the letter follows the orders from that destination.
- A letter that would follow a ruling twice is held: "ruling R1 leads in a circle".
- The list has residents as declared, and each one's addresses as any line of the scenario first names them.
