# Notes

## Open questions
- **What makes two orders "concurrent"?** Here, neither counter knew of the other's order. They
  hold a letter while both are in force out of one address, even if their start dates differ.
  Orders that only overlap in time, where one clerk saw the other's, are settled by date.
- **Which loops can dates resolve?** Those that read as one trip, out and back in date order. A
  loop that starts all on one day, or whose dates run backward twice, is held.
- **How far does a person's order override the household's?** Only out of the address that it
  names. If it leads to an address that the household later leaves, the person goes along.

## Rules that must always hold
1. My letter follows only orders for me or my household that are in force on the sorting date.
2. A cancelled order never moves a letter, even if the cancellation arrived first.
3. My own order overrides my household's, and changes nothing for anybody else.
4. Concurrent orders to different addresses always hold my letter for a supervisor.
5. When I move back home my letters reach me there. A loop that dates can't resolve is held, and
   no letter goes round for ever.
6. Stations that have the same entries give the same answer, in whatever order those arrived.
7. What a counter has accepted is never lost, and reaches every station once the network allows.
