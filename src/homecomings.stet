// Tells a move back home from a real loop.
//
// A move never expires, so someone who moves from A to B and back has two orders in force, which
// form a loop. The second is a homecoming: it ends the older orders out of A. Any loop that's left
// after the homecomings is a real one.
import ./directions { direction_at, dispute_is_local, is_disputed, is_in_household_dispute }
import ./households { is_made_apart, own_addresses }
import ./orders { Order }
import ./routes { follow }

pub data Ended { order: Order, homecoming: Order }

// An order in force that's in neither list is one that the household made without the resident.
pub data Standing { orders: List<Order>, ended: List<Ended> }

pub fn apply_homecomings(in_force: [Order]) -> Standing {
  claim is_fair_selection(in_force, result.orders)

  // What a household does without a member mustn't lead letters off that member's own trail, or
  // count as the member's return to it.
  trail = own_addresses(in_force)
  var standing = without_detours(in_force, trail), ended = List<Ended>()
  arrivals = standing
    .filter(order => not is_made_apart(in_force, order) or not trail.has(order.form.to))
    .sorted_by(order => order.form.start)

  for same_day in arrivals.chunks_by(order => order.form.start) {
    invariant is_fair_selection(in_force, standing)

    // One homecoming can uncover another on the same day, so each search starts again.
    while same_day.first_where(order => is_homecoming(standing, order)) is some(homecoming) {
      invariant is_fair_selection(in_force, standing)
      decreases standing.size

      for order in standing {
        if ends(standing, homecoming, order) { ended.push(Ended { order, homecoming }) }
      }

      prove in_force.has(homecoming)
      prove every order in standing {
        if ends(standing, homecoming, order) { may_be_set_aside(in_force, order) }
      }

      standing = after_homecoming(standing, homecoming)
    }
  }

  Standing { orders: standing, ended }
}

// No order is made up and no dispute is hidden. An order is left out only if a later one leads
// back to where it set out, or if the household made it without the resident.
pub spec fn is_fair_selection(in_force: [Order], standing: [Order]) -> Bool {
  (every order in standing { in_force.has(order) })
    and keeps_disputes(in_force, standing)
    and every order in in_force { standing.has(order) or may_be_set_aside(in_force, order) }
}

pub spec fn may_be_set_aside(in_force: [Order], order: Order) -> Bool {
  (any back in in_force {
    back.form.to == order.form.from and back.form.start > order.form.start
  }) or (not order.is_personal() and is_made_apart(in_force, order))
}

spec fn keeps_disputes(before: [Order], after: [Order]) -> Bool {
  every address: Text {
    if is_disputed(before, address) { is_disputed(after, address) }
  }
}

fn without_detours(in_force: [Order], trail: Set<Text>) -> List<Order> {
  claim is_fair_selection(in_force, result)

  prove every address: Text {
    if is_disputed(in_force, address) {
      is_disputed(in_force.filter(order => not is_detour(in_force, trail, order)), address)
    }
  } by {
    dispute_is_local(in_force, address, order => not is_detour(in_force, trail, order))
  }

  in_force.filter(order => not is_detour(in_force, trail, order))
}

fn is_detour(in_force: [Order], trail: Set<Text>, order: Order) -> Bool {
  is_made_apart(in_force, order)
    and trail.has(order.form.from)
    and not is_disputed(in_force, order.form.from)
    and not is_in_household_dispute(in_force, order)
}

fn after_homecoming(standing: [Order], homecoming: Order) -> List<Order> {
  proved require not is_disputed(standing, homecoming.form.to)
  claim keeps_disputes(standing, result)
  claim if any order in standing { ends(standing, homecoming, order) } {
    result.size < standing.size
  }

  claim every order in result { standing.has(order) }
  claim every order in standing { result.has(order) or ends(standing, homecoming, order) }

  prove every address: Text {
    if is_disputed(standing, address) {
      is_disputed(standing.filter(order => not ends(standing, homecoming, order)), address)
    }
  } by {
    dispute_is_local(standing, address, order => not ends(standing, homecoming, order))
  }

  standing.filter(order => not ends(standing, homecoming, order))
}

fn ends(standing: [Order], homecoming: Order, order: Order) -> Bool {
  order.form.from == homecoming.form.to
    and order.form.start < homecoming.form.start
    and not is_in_household_dispute(standing, order)
}

fn is_homecoming(standing: [Order], arrival: Order) -> Bool {
  claim if result {
    any order in standing { ends(standing, arrival, order) }
  }

  claim if result {
    standing.has(arrival) and not is_disputed(standing, arrival.form.to)
  }

  home = arrival.form.to
  if not standing.any(order => ends(standing, arrival, order)) { return false }

  relevant = orders_to_judge_by(standing, arrival)
  if direction_at(relevant, arrival.form.from) != :forward(arrival) { return false }

  // Dates never settle a dispute, so they mustn't hide one either.
  trip = follow(relevant, home)
  if is_disputed(standing, home) or is_disputed(standing, arrival.form.from) { return false }
  if trip.hops.any(hop => is_disputed(standing, hop.form.to)) { return false }

  match trip.outcome {
    :hold_looping(_) => is_round_trip(trip.hops, arrival)
    :deliver(_) => is_outdated_trip(trip.hops, arrival)
    :hold_disputed(_, _) => false
  }
}

// A later order normally counts, since it may be a change of plan. But if the resident has left
// again, their later travels would hide the trip that brought them back.
fn orders_to_judge_by(standing: [Order], arrival: Order) -> List<Order> {
  day = arrival.form.start
  has_left_again =
    standing.any(order => order.form.from == arrival.form.to and order.form.start >= day)
  standing.filter(order => order.form.start <= day or not has_left_again)
}

// The trip leaves home, goes forward in time, and comes back by `arrival` on a later day.
fn is_round_trip(hops: [Order], arrival: Order) -> Bool {
  hops.last() == arrival
    and hops[0].form.start < arrival.form.start
    and hops.map(hop => hop.form.start).is_sorted()
}

// The resident moved away and is now back, though the orders don't join up, as when they return
// from a stay that's over. A stay away from home has a last day of its own, and runs until then.
fn is_outdated_trip(hops: [Order], arrival: Order) -> Bool {
  departure = hops.first() else return false
  departure.form.term is :move and hops.all(hop => hop.form.start < arrival.form.start)
}
