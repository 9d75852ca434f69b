// Tells a move back home from a real loop.
//
// A move never expires, so someone who moves from A to B and back has two orders in force, which
// form a loop. The second is a homecoming: it ends the older orders out of A. Any loop that's left
// after the homecomings is a real one.
import ./directions { direction_at }
import ./households { is_made_apart, own_addresses }
import ./orders { Order }
import ./routes { follow }

pub data Ended { order: Order, homecoming: Order }

// An order in force that's in neither list is one that the household made without the resident.
pub data Standing { orders: List<Order>, ended: List<Ended> }

pub fn apply_homecomings(in_force: [Order]) -> Standing {
  claim every order in result.orders { in_force.has(order) }

  // What a household does without a member mustn't lead letters off that member's own trail.
  trail = own_addresses(in_force)
  var standing = in_force.filter(
    order => not is_made_apart(in_force, order)
      or not trail.has(order.form.from)
      or is_disputed(in_force, order.form.from)
  )
  arrivals =
    standing.filter(order => not is_made_apart(in_force, order) or not trail.has(order.form.to))

  var ended = List<Ended>()
  for same_day in arrivals
      .sorted_by(order => order.form.start)
      .chunks_by(order => order.form.start) {
    // One homecoming can uncover another on the same day, so each search starts again.
    while same_day.first_where(order => is_homecoming(standing, order)) is some(homecoming) {
      ended.append(standing
        .filter(order => ends(homecoming, order))
        .map(order => Ended { order, homecoming }))
      standing.retain(order => not ends(homecoming, order))
    }
  }

  Standing { orders: standing, ended }
}

fn is_disputed(standing: [Order], address: Str) -> Bool {
  direction_at(standing, address) is :disputed(_)
}

fn ends(homecoming: Order, order: Order) -> Bool {
  order.form.from == homecoming.form.to and order.form.start < homecoming.form.start
}

fn is_homecoming(standing: [Order], arrival: Order) -> Bool {
  home = arrival.form.to
  if not standing.any(order => ends(arrival, order)) { return false }

  relevant = orders_to_judge_by(standing, arrival)
  if direction_at(relevant, arrival.form.from) != :forward(arrival) { return false }

  // Dates never settle a dispute, so they mustn't hide one either.
  trip = follow(relevant, home)
  if is_disputed(standing, home) or is_disputed(standing, arrival.form.from) { return false }
  if trip.hops.any(hop => is_disputed(standing, hop.form.to)) { return false }

  match trip.outcome {
    :hold_looping(_) => is_round_trip(trip.hops, arrival)
    :deliver(_) => is_outdated_trip(trip.hops, arrival)
    :hold_disputed(_, _) => false
  }
}

// A later order normally counts, since it may be a change of plan. But if the resident has left
// again, their later travels would hide the trip that brought them back.
fn orders_to_judge_by(standing: [Order], arrival: Order) -> List<Order> {
  day = arrival.form.start
  has_left_again =
    standing.any(order => order.form.from == arrival.form.to and order.form.start >= day)
  standing.filter(order => order.form.start <= day or not has_left_again)
}

// The trip leaves home, goes forward in time, and comes back by `arrival` on a later day.
fn is_round_trip(hops: [Order], arrival: Order) -> Bool {
  hops.last() == arrival
    and hops[0].form.start < arrival.form.start
    and hops.map(hop => hop.form.start).is_sorted()
}

// The resident moved away and is now back, though the orders don't join up, as when they return
// from a stay that's over. A stay away from home has a last day of its own, and runs until then.
fn is_outdated_trip(hops: [Order], arrival: Order) -> Bool {
  departure = hops.first() else return false
  departure.form.term is :move and hops.all(hop => hop.form.start < arrival.form.start)
}
