# Notes

## Rules that must always hold
A ruling is the review that a hold waits for. So the rules on following and holding, here and under
"Other rules", govern each stretch of a letter's way between rulings.

### Orders
1. My letter follows only orders for me or my household that are in force on the sorting date.
2. A cancelled order never moves a letter, even if the cancellation arrived first.
3. My own order overrides my household's, and changes nothing for anybody else.

### Disputes
4. Concurrent orders to different addresses always hold my letter for a supervisor. Without a ruling, one
   side of my open dispute never decides a delivery, even of a letter that doesn't reach its address.
5. Entering one side of my dispute again never sends my letters to the other side.

### Returns and loops
6. When I move back home my letters reach me there. A loop that dates can't resolve is held, and
   no letter goes round for ever.
7. A loop that dates can't resolve never has my letters delivered to two different addresses.
   One limit is accepted: where my orders don't join up, a loop that shows only once an older order has ended
   can have two homes.
8. When my orders tell an unbroken true story, the holds for a loop with two homes, and for orders that
   don't show where I went, never stop a letter that would reach me.
9. My household's early return from visiting me never takes my letters.
   One limit is accepted: a mistyped form that the early return corrected still takes them, until it's
   cancelled.

### Rulings and the list
10. A ruling changes nothing about a letter for anybody but the resident or household that it names, or
    about one that wouldn't be held.
11. My own ruling overrides my household's, for me alone. Nor does my household's ever lift a hold that
    names my own order.
12. A ruling never gets my letter past a hold unless its station had every order that's in force out of
    that hold's addresses.
13. The list shows exactly the letters that sorting would hold.

### Stations
14. Stations that have the same entries give the same answer, in whatever order those arrived.
15. What a counter has accepted is never lost, and reaches every station once the network allows.

## Other rules

### Names, forms and stations
- Names, form numbers and addresses are the same if they differ only in case, or in the kind or number
  of spaces around their words.
- Every station knows who is in which household, and that doesn't change. Names are unique.
- Orders and rulings share one series of numbers. None can be used twice, even if the first form was refused,
  and a scenario that cancels a number which it never uses is refused.
- A cancellation is final, and applies to every date.
- A station answers from the entries that it has, and delivers a letter as addressed if none applies.
- A station that's down refuses orders, rulings and cancellations, and the scenario goes on without them.

### Which order wins at an address
- A counter *knows of* an order if it has it, or has one for that subject and address that knew of it.
  Orders are *concurrent* when neither counter knew of the other's.
- Of two orders for one subject and address that aren't concurrent, the later start wins, and *replaces* the
  other. On one day a stay beats a move, and otherwise the later entry is a correction.
- A stay that has been corrected stays replaced when its correction is over, unless that's cancelled.
- A person's order overrides the household's only out of the address that it names.
- An order from an address to itself keeps letters there, so a member can stay behind. It lasts until
  it's cancelled or they file another, even if the household comes back and leaves again.

### Disputes
- Concurrent orders for one subject are in dispute while both are in force out of one address, even if their
  start dates differ. Those to the same address agree, and hold nothing. With three or more sides, each pair
  is judged by itself.
- A dispute holds the letters that reach its address, and those that depend on it. A household's dispute
  doesn't hold a member whose own order overrides it.
- A dispute ends in just these ways:
  - One side is cancelled or over. A stay that was shortened is over after its new last day, even if the
    correction knew of both sides.
  - One side is replaced by an order whose counter knew of just that side.
  - An order whose counter knew of both sides replaces both, or replaces one and leads where the other does.
    Any other order that knew of both waits until the dispute is settled.

  So a move back home never ends one, and nor, for one member, does a journey to a third address that they
  missed. Nor does a plan that was already on file, even if it starts later than both sides. Once the dispute
  is over, that plan wins from its own first day, wherever it leads: rule 5's "other side" is an order, and
  not an address.

### Orders that count as cancelled
An order in force counts as cancelled if it's rejected, or is an early return from a visit. But none does
if that would leave no dispute where there's an open one (rule 4). So an early return that's in dispute holds
the member's letters.

- An order *confirms* one side of a dispute if it knew of both, replaces the other, and leads where that side
  does. The side may since be over, or not have started. If it's cancelled, an order in force has to repeat
  it exactly.
- While an order that ended a dispute by confirming one side is in force, the other side is *rejected*. It
  prints as `replaced by`, and a ruling still has to have had it. If a member missed the confirmed side, a
  letter that the rejected one would deliver is held.
- An *early return* is a household's move that reverses one of its uncancelled stays, and starts within it.
  It counts as cancelled for a member who was living there before that stay began, by their own order that's
  still in force, and prints as `the household was only visiting`.
  - Where they were living is judged from the orders in force that start before the stay. One of their own
    leads there and isn't replaced or ended, though it may be in dispute, and no order that stands leads away.
  - A stay's form that was corrected will do, unless the household has lived at that address itself: it had
    moved there, or gone on a stay from there.

### Moving back home
- A move back home ends the older orders out of that home. A stay at an old home suspends them, and they're
  followed again once it's over.
- A return counts even if the orders don't join up, provided that it's later than the whole chain
  that led away. A member's own return needn't be later than the household's onward journeys. Such a
  return doesn't cut short a stay.
- Orders that no series of others links to a letter's address, such as from a dorm to a box, have no
  effect on that letter.

### A member who lives apart
- A member lives apart until the household sets out from where their own orders have left them. They then go
  along, even if they moved in that day, unless it's an early return. An address that was corrected doesn't
  count, and nor does one that they left again on the day that they got there.
- What the household does while they live apart doesn't divert or end their own chain.
- A member who turns off on a day when the household makes several journeys misses the rest of them.
- If the household moves while a member is on holiday, their letters to the new home are delivered there.
- Where a letter would be delivered, take each household order out of that address whose reason is that
  the member was living elsewhere. Some order in force, theirs or the household's, has to lead there and
  start on or after its first day, even one that was replaced. Otherwise the letter is held: "the orders
  don't show where Ann went from Elm". The hold for a loop comes first.

### Loops
- Dates resolve a loop that reads as one trip, out and back in date order. They can't resolve one that
  starts all on one day, or whose dates run backward twice. Orders in dispute form no loop.
- A member's letters get past a loop that dates can't resolve only if those to all of its addresses would be
  delivered to the same address. Otherwise each that reaches it and would be delivered is held, with the
  loop's orders shown as followed.
- A loop that shows only once an older order is set aside is held too. If the member gets past it because
  one of its own orders is set aside as well, their letters are held just where they'd otherwise be
  delivered to two different addresses, but for rule 7's limit.
- A story is *unbroken* if the member and the household start at one address, and each order sets out from
  where the earlier ones left its subject. Where one looks like a loop with two homes, the letters that reach
  the member are delivered, and only the others are held. In this order: Ann A to B, household A to D,
  household D to C, Ann B to D, household C to B, B to E and E to C. Her letters to B and D reach her at D,
  and those to C are held.
- Three journeys on one day can tangle a member's orders with the household's into a loop, which is held.

### Letters that depend on a hold elsewhere
- A letter that the orders would deliver *depends on* a hold of that resident's for a dispute, or for a loop
  that starts all on one day, if cancelling any one order in the hold's words would deliver it elsewhere.
  For a dispute, cancelling all the orders that oppose one of those counts too, so a letter waits for a
  dispute with three sides, or with a side that was filed twice (rule 4). These trials go by the orders
  alone, with no rulings and no further dependence.
- Such a letter goes as one to the hold's address does: held in the same words, listed, and released by the
  same rulings. Its own reasons print first, then `That depends on the hold at Pine`, then the other letter's.
  Among several addresses, it's the one that those holds' first order leaves, by first day, then station as
  declared, then entry. A letter that has followed a ruling depends on no hold.

### Rulings and the list
- A ruling isn't an order, and plays no part in judging orders.
- A ruling's station *had* an entry if that was saved in its journal when the ruling was entered. Having a
  later entry that knew of it isn't enough.
- A hold's addresses are the one in its words, or all of its loop's. The resident's and their household's
  rulings from those addresses are taken in one list, by first day, then station as declared, then entry.
  Each gets the first reason that fits:
  1. `cancelled`, `not started yet` or `over`. The rest are in force.
  2. `overridden by Ann's own ruling`, for the household's, while one of hers is in force, even one that
     isn't followed. It doesn't matter which was entered first. Overridden rulings play no further part.
  3. `overridden by Ann's own order`, for the household's, where the hold's words name one of her own orders.
  4. `replaced by` the first of them in force whose station had it, even if that one isn't followed.
  5. `made without` the orders in force out of the hold's addresses that its station lacked, in the order
     printed. An order that's overridden, replaced or set aside counts, but a stay that was cut short doesn't,
     nor an early return that counts as cancelled.
     For a household's ruling, only the household's orders count here.
  6. `conflicts with` the remaining rulings that lead elsewhere. The letter is held, naming all that remain.
  7. `made without` the member's own orders that its station lacked, for a household's ruling that would
     otherwise be followed (rule 12). The next one that's left is tried in its place.
  8. `followed` for the first that's left, and `agrees with` it for the others. If none is left, the hold
     stands.
- A letter that would follow a ruling twice is held: "ruling R1 leads in a circle".
- The list has residents as declared, and each one's addresses as any line of the scenario first names them.
