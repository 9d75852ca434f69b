// Tells a move back home from a real loop.
//
// A move never expires, so someone who moves from A to B and back has two orders in force, which
// form a loop. The second is a homecoming: it ends the older orders out of A. Any loop that's left
// after the homecomings is a real one.
part proofs/homecomings

import ./directions { direction_at }
import ./disputes {
  conflict_remains, has_conflict, is_contested, is_disputed, is_in_household_dispute,
}
import ./households { has_rejoined, is_made_apart, may_be_apart, own_addresses }
import ./loops {
  dates_resolve, is_loop, leaves, loop_has_no_exit, loop_remains, round_trip_resolves,
}
import ./orders { Order }
import ./rivals { outranks }
import ./routes { follow }

pub data Ended { order: Order, homecoming: Order }

// An order in force that's in neither list is one that the household made without the resident.
pub data Standing { orders: List<Order>, ended: List<Ended> }

// The household's order was made without the resident, and nothing else explains passing it over.
pub fn Standing.was_living_elsewhere(self, order: Order) -> Bool {
  not order.is_personal()
    and not @orders.has(order)
    and not @ended.any(ended => ended.order == order)
    and not @orders.any(own => own.is_personal() and own.form.from == order.form.from)
}

spec fn names_returns(in_force: [Order], ended: [Ended]) -> Bool {
  every each in ended {
    in_force.has(each.homecoming) and leads_back(each.homecoming, each.order)
  }
}

pub fn apply_homecomings(in_force: [Order]) -> Standing {
  claim is_fair_selection(in_force, result.orders)
  claim keeps_real_loops(in_force, result.orders)
  claim names_returns(in_force, result.ended)

  // What a household does without a member mustn't lead letters off that member's own trail, or
  // count as the member's return to it.
  trail = own_addresses(in_force)
  var standing = without_detours(in_force, trail), ended = List<Ended>()
  arrivals = in_order_of_trial(
    standing.filter(order => not is_made_apart(in_force, order) or not trail.has(order.form.to))
  )

  for same_day in arrivals.chunks_by(order => order.form.start) {
    invariant is_fair_selection(in_force, standing) and keeps_replacements(in_force, standing)
    invariant keeps_real_loops(in_force, standing) and names_returns(in_force, ended)

    // One homecoming can uncover another on the same day, so each search starts again.
    while same_day.first_where(order => is_homecoming(standing, order)) is some(homecoming) {
      decreases standing.size

      prove arrivals.has(homecoming)
      prove standing.has(homecoming) and in_force.has(homecoming)
      for order in standing {
        if ends(standing, homecoming, order) { ended.push(Ended { order, homecoming }) }
      }

      prove not is_made_apart(in_force, homecoming) or not trail.has(homecoming.form.to)
      spec before = standing
      standing = after_homecoming(standing, homecoming)
      proof homecoming_is_fair(in_force, before, standing, homecoming)
      proof homecoming_keeps_real_loops(in_force, before, standing, homecoming)
    }
  }

  Standing { orders: standing, ended }
}

// The household's later moves can hide a member's return behind a loop, so the member's arrivals
// are tried again once the household's loops are resolved.
fn in_order_of_trial(arrivals: [Order]) -> List<Order> {
  claim every order in result { arrivals.has(order) }

  by_date = arrivals.sorted_by(order => order.form.start)
  by_date + by_date.filter(order => order.is_personal())
}

// No order is made up, and none is left out without a reason, or if that might hide a dispute.
pub spec fn is_fair_selection(in_force: [Order], standing: [Order]) -> Bool {
  (every order in standing { in_force.has(order) }) and every order in in_force {
    standing.has(order) or (may_be_set_aside(in_force, order) and not is_contested(in_force, order))
  }
}

pub spec fn may_be_set_aside(in_force: [Order], order: Order) -> Bool {
  may_be_apart(in_force, order) or any back in in_force {
    leads_back(back, order) and is_made_together(in_force, back) and went_ahead(in_force, back)
  }
}

spec fn leads_back(back: Order, order: Order) -> Bool {
  back.form.to == order.form.from
    and back.form.from != order.form.from
    and back.form.start > order.form.start
}

// The household can't come back for a member who moved out, unless it has fetched them.
spec fn is_made_together(in_force: [Order], back: Order) -> Bool {
  back.is_personal()
    or has_rejoined(in_force, back.form.start)
    or every own in in_force { not (own.is_personal() and leads_back(back, own)) }
}

// Nothing replaced the return, except perhaps a journey that the resident missed, or an order of a
// later day once they had left home again.
spec fn went_ahead(in_force: [Order], back: Order) -> Bool {
  every newer in in_force {
    if outranks(newer, back) {
      may_be_apart(in_force, newer) or is_later_travel(in_force, newer, back)
    }
  }
}

spec fn is_later_travel(in_force: [Order], order: Order, back: Order) -> Bool {
  order.form.start > back.form.start and any onward in in_force {
    onward.form.from == back.form.to and onward.form.start >= back.form.start
  }
}

// Dates can't resolve the loop, and the resident was on each of its journeys.
pub spec fn is_real_loop(in_force: [Order], ring: [Order]) -> Bool {
  is_loop(in_force, ring) and not dates_resolve(ring) and every order in ring {
    not may_be_apart(in_force, order) and not is_from_earlier_trip(in_force, ring, order)
  }
}

// A member's order still comes first after they've returned and left again with the household. If
// they returned before the loop's last day, that order belongs to a trip that's over.
spec fn is_from_earlier_trip(in_force: [Order], ring: [Order], own: Order) -> Bool {
  own.is_personal() and any back in in_force {
    leads_back(back, own) and any later in ring { is_later_travel(in_force, later, back) }
  }
}

// Neither exception applies unless the resident has orders of both kinds in force.
pub proof fn unmixed_loops_are_real(in_force: [Order], ring: [Order], is_personal: Bool) {
  require every order in in_force { order.is_personal() == is_personal }
  claim is_real_loop(in_force, ring) == (is_loop(in_force, ring) and not dates_resolve(ring))
}

pub spec fn keeps_real_loops(in_force: [Order], standing: [Order]) -> Bool {
  every ring: List<Order> {
    if is_real_loop(in_force, ring) {
      every order in ring { standing.has(order) }
    }
  }
}

fn without_detours(in_force: [Order], trail: Set<Text>) -> List<Order> {
  claim every order in result { in_force.has(order) }
  claim every order in in_force {
    result.has(order) or (may_be_apart(in_force, order) and not is_contested(in_force, order))
  }

  in_force.filter(order => not is_detour(in_force, trail, order))
}

fn is_detour(in_force: [Order], trail: Set<Text>, order: Order) -> Bool {
  is_made_apart(in_force, order)
    and trail.has(order.form.from)
    and not is_disputed(in_force, order.form.from)
    and not is_in_household_dispute(in_force, order)
}

fn after_homecoming(standing: [Order], homecoming: Order) -> List<Order> {
  proved require is_valid_return(standing, homecoming)
  claim if any order in standing { ends(standing, homecoming, order) } {
    result.size < standing.size
  }

  claim every order: Order {
    result.has(order)
      == (standing.has(order)
        and not (leads_back(homecoming, order) and not is_contested(standing, order)))
  }

  standing.filter(order => not ends(standing, homecoming, order))
}

fn ends(standing: [Order], homecoming: Order, order: Order) -> Bool {
  order.form.from == homecoming.form.to
    and order.form.start < homecoming.form.start
    and not is_in_household_dispute(standing, order)
}

fn is_homecoming(standing: [Order], arrival: Order) -> Bool {
  claim if result {
    any order in standing { ends(standing, arrival, order) }
  }

  claim if result { is_valid_return(standing, arrival) }
  claim if result { respects_loops(standing, arrival) }

  home = arrival.form.to
  if not standing.any(order => ends(standing, arrival, order)) { return false }

  relevant = orders_to_judge_by(standing, arrival)
  if direction_at(relevant, arrival.form.from) != :forward(arrival) { return false }

  // Dates never settle a dispute, so they mustn't hide one either.
  trip = follow(relevant, home)
  if is_disputed(standing, home) or is_disputed(standing, arrival.form.from) { return false }
  if trip.hops.any(hop => is_disputed(standing, hop.form.to)) { return false }

  prove every ring: List<Order> {
    if is_judged_with(standing, ring, arrival) {
      trip.outcome is not :deliver(_)
        and (dates_resolve(ring) or not is_round_trip(trip.hops, arrival))
    }
  } by {
    loop_remains(standing, relevant, ring)
    loop_has_no_exit(relevant, ring, home, trip)
    if is_round_trip(trip.hops, arrival) { round_trip_resolves(relevant, ring, home, trip.hops) }
  }

  match trip.outcome {
    :hold_looping(_) => is_round_trip(trip.hops, arrival)
    :deliver(_) => is_outdated_trip(trip.hops, arrival)
    :hold_disputed(_, _) | :hold_untraced(_) => false
  }
}

// A later order normally counts, since it may be a change of plan. But if the resident has left
// again, their later travels would hide the trip that brought them back.
fn orders_to_judge_by(standing: [Order], arrival: Order) -> List<Order> {
  day = arrival.form.start
  has_left_again =
    standing.any(order => order.form.from == arrival.form.to and order.form.start >= day)
  standing.filter(order => order.form.start <= day or not has_left_again)
}

// The trip leaves home, goes forward in time, and comes back by `arrival` on a later day.
fn is_round_trip(hops: [Order], arrival: Order) -> Bool {
  hops.last() == arrival
    and hops[0].form.start < arrival.form.start
    and hops.map(hop => hop.form.start).is_sorted()
}

// The resident moved away and is now back, though the orders don't join up, as when they return
// from a stay that's over. A stay away from home has a last day of its own, and runs until then.
// Where the household goes after a member's own return is no part of that member's trip.
fn is_outdated_trip(hops: [Order], arrival: Order) -> Bool {
  departure = hops.first() else return false
  day = arrival.form.start
  departure.form.term is :move
    and departure.form.start < day
    and hops.all(hop => hop.form.start < day or (arrival.is_personal() and not hop.is_personal()))
}
