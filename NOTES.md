# Notes

## Open questions
- **Should a newer entry with an earlier start win?** Here it doesn't, even in a dispute. If one side
  says B from the 10th and the other C from the 12th, a supervisor who enters B from the 10th again
  lifts the hold, and letters go to C. They have to cancel C. The alternative is to keep holding them.
- **Which loops can dates resolve?** Those that read as one trip, out and back in date order. A
  loop that starts all on one day, or whose dates run backward twice, is held. A household's
  journey that a member missed needn't close a loop for that member, whose letters are then delivered.
  That's right in some true stories, but it also passes Ann A to B, Ann C to A, household B to C, on
  three days in that order: her letters to B stay at B, and the others go to A. The alternative is to
  hold them all, true stories included.
- **What if a member's orders don't join up?** The program guesses, and can be wrong with no warning. If
  Ann once moved out and came back, and forwards her office's letters to the household's next home before
  it moves, she's taken to live there already, and her letters to the old home stay at the old home. In
  other such stories they're needlessly held as a loop. The alternative is to hold letters at every gap.

## Rules that must always hold
1. My letter follows only orders for me or my household that are in force on the sorting date.
2. A cancelled order never moves a letter, even if the cancellation arrived first.
3. My own order overrides my household's, and changes nothing for anybody else.
4. Concurrent orders to different addresses always hold my letter for a supervisor.
5. When I move back home my letters reach me there. A loop that dates can't resolve is held, and
   no letter goes round for ever.
6. Stations that have the same entries give the same answer, in whatever order those arrived.
7. What a counter has accepted is never lost, and reaches every station once the network allows.

## Other rules
- Orders are concurrent when neither counter knew of the other's. They hold a letter while both are in
  force out of one address, even if their start dates differ.
- Of two orders for one subject and address that aren't concurrent, the later start wins. On one
  day a stay beats a move, and otherwise the later entry is a correction.
- A stay that has been corrected stays replaced when its correction is over, unless that's cancelled.
- A counter knows of an order if it has it, or has one for that subject and address that knew of it.
- Concurrent orders to the same address agree, and hold nothing.
- A dispute holds only the letters that reach its address. A household's dispute doesn't hold a
  member whose own order overrides it.
- A dispute ends when one side is cancelled or over, or is replaced by an order whose counter knew
  of it. An order that was already on file doesn't end one, even if it starts later than both sides.
  A move back home never ends one, and nor, for one member, does a journey that they missed.
- A move back home ends the older orders out of that home. A stay at an old home suspends them.
- A return counts even if the orders don't join up, provided that it's later than the whole chain
  that led away. A member's own return needn't be later than the household's onward journeys. Such a
  return doesn't cut short a stay.
- What a household does while a member lives apart doesn't divert or end that member's own chain.
- Orders that no series of others links to a letter's address, such as from a dorm to a box, have no
  effect on that letter.
- A member lives apart until the household sets out from where their own orders have left them. That's
  never an address that was corrected, or one that they left again on the day that they got there.
- A member who turns off on a day when the household makes several journeys misses the rest of them.
- Three journeys on one day can tangle a member's orders with the household's into a loop, which is held.
- A person's order overrides the household's only out of the address that it names. If it leads to an
  address that the household later leaves, they go along, even if they move in on the day that it leaves.
- If the household moves while a member is on holiday, their letters to the new home are delivered there.
- An order from an address to itself keeps letters there, so a member can stay behind. It lasts until
  it's cancelled or they file another, even if the household comes back and leaves again.
- A stay that's over leaves no trace, and an order that it had suspended is followed again.
- A cancellation is final, and voids its order for every date. Form numbers can't be used twice, even
  if the first form was refused, and a scenario that cancels a number which it never uses is refused.
- A station answers from the entries that it has, and delivers a letter as addressed if none applies.
- A station that's down refuses forms and cancellations, and the scenario goes on without them.
- Every station knows who is in which household, and that doesn't change. Names are unique.
- Names, form numbers and addresses are the same if they differ only in case, or in the kind or number
  of spaces around their words.
