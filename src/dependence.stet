// An order in dispute or on a loop can steer a letter that never reaches it, by deciding which
// others are set aside. This finds the hold that such a letter has to wait for.
import time { Date }
import ./disputes { has_conflict, is_disputed, opposing }
import ./dockets { Docket }
import ./orders { Order, Serial, StationId }
import ./sorting { route_in }

// With these orders cancelled, the letter to `address` would be delivered somewhere other than
// `end`.
spec fn goes_elsewhere(docket: Docket, cancelled: [Order], address: Str, end: Str) -> Bool {
  opaque

  route_in(docket.cancelling(cancelled), address) returns _
    and route_in(docket.cancelling(cancelled), address).outcome is :deliver(other)
    and other != end
}

// The letter would go elsewhere if the side were cancelled, or all the orders that oppose it.
spec fn turns_on(docket: Docket, side: Order, address: Str, end: Str) -> Bool {
  goes_elsewhere(docket, [side], address, end)
    or goes_elsewhere_on_winning(docket, side, address, end)
}

spec fn goes_elsewhere_on_winning(docket: Docket, side: Order, address: Str, end: Str) -> Bool {
  opaque

  losers = opposing(docket.in_force, side)
  losers.size > 1 and goes_elsewhere(docket, losers, address, end)
}

// A letter to `stop` is held right there for a dispute, and the order is in the hold's words.
spec fn is_side_at(docket: Docket, stop: Str, side: Order) -> Bool {
  opaque

  route_in(docket, stop) returns _
    and route_in(docket, stop).outcome is :hold_disputed(at, sides)
    and at == stop
    and sides.has(side)
}

// A letter to `stop` is held before any ruling is weighed.
pub spec fn is_held_by_orders(docket: Docket, stop: Str) -> Bool {
  opaque

  route_in(docket, stop) returns _ and route_in(docket, stop).outcome is not :deliver(_)
}

// No side of an open dispute decides that the letter to `address` is delivered to `end`.
pub spec fn is_sure(docket: Docket, address: Str, end: Str) -> Bool {
  every stop: Text {
    every side: Order {
      if has_conflict(docket.in_force, stop) and is_side_at(docket, stop, side) {
        not turns_on(docket, side, address, end)
      }
    }
  }
}

// The orders deliver a letter from `address` to `end`. If that turns on any holds, this is the
// address that their first order leaves.
pub fn deciding_hold(docket: Docket, address: Str, end: Str) -> Text? {
  spec is_left = any order in docket.in_force { order.form.from == address }
  claim if result is some(stop) { is_left and is_held_by_orders(docket, stop) }
  claim if result is none and is_left { is_sure(docket, address, end) }

  if not docket.in_force.any(order => order.form.from == address) { return none }

  holds = holds_in(docket)
  deciding = deciding_among(docket, holds, address, end)
  first = try deciding.min_by(hold => hold.ranks_of_departures())
  first.address
}

// A letter to the address is held right there, for a dispute or else for a one-day loop.
data HoldSite { address: Text, named: List<Order>, is_dispute: Bool }

// The lowest comes first.
fn HoldSite.ranks_of_departures(self) -> List<(Date, StationId, Serial)> {
  leaving = @named.filter(order => order.form.from == @address)
  leaving.map(order => (order.form.start, order.stamp.station, order.stamp.serial)).sorted()
}

fn holds_in(docket: Docket) -> List<HoldSite> {
  claim every hold in result { is_held_by_orders(docket, hold.address) }
  claim every stop: Text {
    every side: Order {
      if has_conflict(docket.in_force, stop) and is_side_at(docket, stop, side) {
        any hold in result { hold.is_dispute and hold.named.has(side) }
      }
    }
  }

  possible_holds(docket).filter_map(stop => hold_at(docket, stop))
}

fn hold_at(docket: Docket, address: Str) -> HoldSite? {
  claim if result is some(hold) { is_held_by_orders(docket, hold.address) }
  claim every side: Order {
    if is_side_at(docket, address, side) {
      result is some(hold) and hold.is_dispute and hold.named.has(side)
    }
  }

  route = route_in(docket, address)
  if route.outcome is :hold_disputed(stop, sides) and stop == address {
    return HoldSite { address, named: sides, is_dispute: true }
  }

  is_one_day_loop = route.outcome == :hold_looping(address)
    and route.hops.all(hop => hop.form.start == route.hops[0].form.start)
  if is_one_day_loop { HoldSite { address, named: route.hops, is_dispute: false } } else { none }
}

fn deciding_among(docket: Docket, holds: [HoldSite], address: Str, end: Str) -> List<HoldSite> {
  claim every hold in result { holds.has(hold) }
  claim every hold in holds {
    every side in hold.named {
      if hold.is_dispute and turns_on(docket, side, address, end) { result.has(hold) }
    }
  }

  // A loop is held at each of its addresses, but its orders are tried just once.
  named = Set.of(holds.flat_map(hold => hold.named)).keys()
  decisive = named.filter(order => changes_delivery(docket, [order], address, end))

  prove every order in named {
    decisive.has(order) or not goes_elsewhere(docket, [order], address, end)
  }

  holds.filter(
    hold => hold.named.any(
      order => decisive.has(order)
        or (hold.is_dispute and winning_changes_delivery(docket, order, address, end))
    )
  )
}

fn changes_delivery(docket: Docket, cancelled: [Order], address: Str, end: Str) -> Bool {
  claim result == goes_elsewhere(docket, cancelled, address, end)

  route_in(docket.cancelling(cancelled), address).outcome is :deliver(other) and other != end
}

// With a third side, or one that was filed twice, no single cancellation ends a dispute.
fn winning_changes_delivery(docket: Docket, side: Order, address: Str, end: Str) -> Bool {
  claim result == goes_elsewhere_on_winning(docket, side, address, end)

  losers = opposing(docket.in_force, side)
  losers.size > 1 and changes_delivery(docket, losers, address, end)
}

// Routes are costly, and most residents have no such address. A household's dispute that's over can
// still hold a member who has traveled alone, and missed the order that ended it.
fn possible_holds(docket: Docket) -> List<Text> {
  claim every address: Text {
    result.has(address) or not has_conflict(docket.in_force, address)
  }

  in_force = docket.in_force
  opposed = in_force.filter(order => not opposing(in_force, order).is_empty())
  looping = on_one_day_loops(in_force).map(order => order.form.from)
  if opposed.is_empty() { return Set.of(looping).keys() }

  counted = docket.sift().counted
  disputed =
    Set.of(opposed.map(order => order.form.from)).keys().filter(stop => is_disputed(counted, stop))
  has_own_orders = in_force.any(order => order.is_personal())
  missable = opposed.filter(order => has_own_orders and not order.is_personal())
  Set.of(looping + disputed + missable.map(order => order.form.from)).keys()
}

// This also has the orders that lead to such a loop on its day.
fn on_one_day_loops(in_force: [Order]) -> List<Order> {
  var left = in_force.filter(order => order.form.from != order.form.to)
  loop {
    decreases left.size

    departures = Set.of(left.map(order => (order.form.from, order.form.start)))
    onward = left.filter(order => departures.has((order.form.to, order.form.start)))
    if onward.size == left.size { return onward }
    left = onward
  }
}
