# Notes

## Open questions
- **Should an older plan still win once a dispute is over?** Both counters knew of a move to Pine on the
  20th. One entered Pine on the 10th, and the other Ash on the 12th. Entering Ash on the 12th again
  replaces both sides, but from the 20th the plan has the later start, so letters go to Pine. Here the
  plan isn't "the other side", though it has that side's address, and the supervisor has to cancel it.
- **Does shortening a disputed stay end the dispute early?** Here the stay is over when its correction
  is, even if that knew of both sides, and letters then follow the other side. The alternative is to
  hold them through the stay's original last day.
- **What if a true story looks like a loop with two homes?** The rule that holds all of such a loop's
  letters can clash with rule 10. In this order: Ann A to B, household A to D, household D to C, Ann B to
  D, household C to B, B to E and E to C. Her letters to B and D reach her at D, but those to C would stay
  at C. Here rules 9 and 10 win: the letters that reach her are delivered, and the others are held.

## Rules that must always hold
1. My letter follows only orders for me or my household that are in force on the sorting date.
2. A cancelled order never moves a letter, even if the cancellation arrived first.
3. My own order overrides my household's, and changes nothing for anybody else.
4. Concurrent orders to different addresses always hold my letter for a supervisor.
5. When I move back home my letters reach me there. A loop that dates can't resolve is held, and
   no letter goes round for ever.
6. Stations that have the same entries give the same answer, in whatever order those arrived.
7. What a counter has accepted is never lost, and reaches every station once the network allows.
8. Entering one side of my dispute again never sends my letters to the other side.
9. A loop that dates can't resolve never has my letters delivered to two different addresses.
10. When my orders tell an unbroken true story, the holds for a loop with two homes, and for orders that
    don't show where I went, never stop a letter that would reach me.

## Other rules
- Orders are concurrent when neither counter knew of the other's. They hold a letter while both are in
  force out of one address, even if their start dates differ.
- Of two orders for one subject and address that aren't concurrent, the later start wins. On one
  day a stay beats a move, and otherwise the later entry is a correction.
- A stay that has been corrected stays replaced when its correction is over, unless that's cancelled.
- A counter knows of an order if it has it, or has one for that subject and address that knew of it.
- Concurrent orders to the same address agree, and hold nothing.
- A dispute holds only the letters that reach its address. A household's dispute doesn't hold a
  member whose own order overrides it.
- An order whose counter knew of both sides ends their dispute only if it replaces both, or replaces one
  and leads to the same address as the other. Otherwise it waits until the dispute is settled. With three
  or more sides, each pair is judged by itself.
- A dispute also ends when one side is cancelled or over, or is replaced by an order whose counter knew
  of just that side. An order that was already on file doesn't end one, even if it starts later than both.
  A move back home never ends one, and nor, for one member, does a journey that they missed. So if they
  missed the side that was confirmed, a letter that would be delivered by the other side is held.
- A move back home ends the older orders out of that home. A stay at an old home suspends them.
- A return counts even if the orders don't join up, provided that it's later than the whole chain
  that led away. A member's own return needn't be later than the household's onward journeys. Such a
  return doesn't cut short a stay.
- Dates resolve a loop that reads as one trip, out and back in date order. They can't resolve one that
  starts all on one day, or whose dates run backward twice. Orders in dispute form no loop.
- A member's letters get past such a loop only if those to all of its addresses would be delivered to the
  same address. Otherwise each that reaches it and would be delivered is held, with the loop's orders
  shown as followed.
- A loop that shows only once an older order is set aside is held too. If the member gets past it because
  one of its own orders is set aside as well, their letters are held just where they'd otherwise be
  delivered to two different addresses.
- Where a letter would be delivered, take each household order out of that address whose reason is that
  the member was living elsewhere. Some order in force, theirs or the household's, has to lead there and
  start on or after its first day, or the letter is held: "the orders don't show where Ann went from Elm".
  An order that was replaced still counts. The hold for a loop comes first.
- Where a member's orders don't join up, the other guesses stand, and a needless hold is acceptable.
- A story is unbroken if the member and the household start at one address, and each order sets out
  from where the earlier ones left its subject.
- What a household does while a member lives apart doesn't divert or end that member's own chain.
- Orders that no series of others links to a letter's address, such as from a dorm to a box, have no
  effect on that letter.
- A member lives apart until the household sets out from where their own orders have left them. That's
  never an address that was corrected, or one that they left again on the day that they got there.
- A member who turns off on a day when the household makes several journeys misses the rest of them.
- Three journeys on one day can tangle a member's orders with the household's into a loop, which is held.
- A person's order overrides the household's only out of the address that it names. If it leads to an
  address that the household later leaves, they go along, even if they move in on the day that it leaves.
- If the household moves while a member is on holiday, their letters to the new home are delivered there.
- An order from an address to itself keeps letters there, so a member can stay behind. It lasts until
  it's cancelled or they file another, even if the household comes back and leaves again.
- A stay that's over leaves no trace, and an order that it had suspended is followed again.
- A cancellation is final, and voids its order for every date. Form numbers can't be used twice, even
  if the first form was refused, and a scenario that cancels a number which it never uses is refused.
- A station answers from the entries that it has, and delivers a letter as addressed if none applies.
- A station that's down refuses forms and cancellations, and the scenario goes on without them.
- Every station knows who is in which household, and that doesn't change. Names are unique.
- Names, form numbers and addresses are the same if they differ only in case, or in the kind or number
  of spaces around their words.
