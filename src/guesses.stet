// Setting an order aside is a guess about where a member lives. These rules stop a letter that a
// bad guess would deliver. None of them sends a letter anywhere else, or changes one that's held.
part proofs/guesses

import ./homecomings { Standing, apply_homecomings }
import ./loops {
  closed_loop_holds, exit_was_set_aside, is_loop, is_unresolved_loop, loop_remains, reaches_loop,
  same_way_onward, unresolved_loop_at,
}
import ./orders { Order }
import ./rejections { is_confirmed_over }
import ./rivals { departures }
import ./routes { Outcome, Route, follow, is_route, passes_through }
import ./whereabouts { end_of_story }

// A route, and the orders that it was sorted by.
pub data Judgment { standing: Standing, route: Route, has_missed_confirmed_side: Bool = false }

// Follows the orders that stand. If that would deliver the letter past a loop with two homes, or by
// the rejected side of a dispute, then the orders that were set aside there are put back, and hold
// it.
pub fn judge(live: [Order], first_address: Str) -> Judgment {
  spec guess = apply_homecomings(live)

  claim identical(result.route, follow(result.standing.orders, first_address))
  claim is_route(result.standing.orders, first_address, result.route)
  claim every order in result.standing.orders { live.has(order) }
  claim every order in guess.orders { result.standing.orders.has(order) }
  claim if result.route.outcome is :deliver(end) {
    identical(result.standing, guess)
      and not result.has_missed_confirmed_side
      and (end_of_story(live) == end
        or loops_agree(live, guess.orders, first_address, result.route))
  }

  standing = apply_homecomings(live)
  route = follow(standing.orders, first_address)
  :deliver(end) = route.outcome else return Judgment { standing, route }

  // A true story can look like such a loop, and then only its other letters would go astray.
  if loop_to_hold(live, standing, first_address, route) is some(ring)
      and end_of_story(live) != end {
    restored = put_back(live, standing, ring)
    held = follow(restored.orders, first_address)
    proof restored_loop_holds(standing.orders, restored.orders, ring, first_address, route)
    return Judgment { standing: restored, route: held }
  }

  confirmed = live.filter(side => route.hops.any(hop => is_confirmed_over(live, side, hop)))
  if not confirmed.is_empty() {
    restored = put_back(live, standing, confirmed)
    held = follow(restored.orders, first_address)
    if held.outcome is :hold_disputed(_, _) {
      return Judgment { standing: restored, route: held, has_missed_confirmed_side: true }
    }
  }

  Judgment { standing, route }
}

fn loop_to_hold(
  live: [Order],
  standing: Standing,
  first_address: Str,
  route: Route,
) -> List<Order>? {
  proved require is_route(standing.orders, first_address, route), route.outcome is :deliver(_)
  proved require every order in standing.orders { live.has(order) }
  claim if result is some(ring) {
    is_loop(standing.orders + ring, ring)
      and reaches_loop(first_address, route.hops, ring)
      and every order in ring { live.has(order) }
  } else {
    loops_agree(live, standing.orders, first_address, route)
  }

  split_loop(live, standing.orders, first_address, route)
    else hidden_loop(live, standing, first_address, route)
}

// Where the route reaches a loop that dates can't resolve, the letters to all of that loop's
// addresses end up as it does.
spec fn loops_agree(live: [Order], standing: [Order], first_address: Str, route: Route) -> Bool {
  every ring: List<Order> {
    if is_unresolved_loop(live, ring) and reaches_loop(first_address, route.hops, ring) {
      every order in ring { leads_to(standing, order.form.from, route.outcome) }
    }
  }
}

// The first loop on a delivered letter's route that dates can't resolve, and whose letters wouldn't
// all be delivered where this one is.
fn split_loop(live: [Order], standing: [Order], first_address: Str, route: Route) -> List<Order>? {
  proved require is_route(standing, first_address, route), route.outcome is :deliver(_)
  proved require every order in standing { live.has(order) }
  claim if result is some(ring) {
    is_loop(live, ring) and reaches_loop(first_address, route.hops, ring)
  } else {
    loops_agree(live, standing, first_address, route)
  }

  exits = possible_exits(live, standing, first_address, route)
  for at, stop in exits {
    invariant every ring: List<Order> {
      if is_unresolved_loop(live, ring) and any exit in ring { exits[..at].has(exit.form.from) } {
        every order in ring { leads_to(standing, order.form.from, route.outcome) }
      }
    }

    ring = unresolved_loop_at(live, stop) else continue
    if ring.any(order => not has_outcome(standing, order.form.from, route.outcome)) { return ring }
  }

  prove every ring: List<Order> {
    if is_unresolved_loop(live, ring) and reaches_loop(first_address, route.hops, ring) {
      any exit in ring { exits.has(exit.form.from) }
    }
  } by {
    exit_was_set_aside(live, standing, ring, first_address, route)
  }

  none
}

// A loop on the route that shows only once an older order is set aside, if dates can't resolve it
// and the other holds would still let its letters go to two addresses.
fn hidden_loop(
  live: [Order],
  standing: Standing,
  first_address: Str,
  route: Route,
) -> List<Order>? {
  proved require every order in standing.orders { live.has(order) }
  claim if result is some(ring) {
    is_loop(standing.orders + ring, ring)
      and reaches_loop(first_address, route.hops, ring)
      and every order in ring { live.has(order) }
  }

  shown =
    live.filter(order => standing.orders.has(order) or not hides_another(live, standing, order))
  for stop in possible_exits(shown, standing.orders, first_address, route) {
    ring = unresolved_loop_at(shown, stop) else continue
    homes = Set.of(ring.filter_map(order => delivery(live, standing, order.form.from)))
    proof loop_remains(shown, standing.orders + ring, ring)
    if homes.size > 1 { return ring }
  }

  none
}

// Another order out of this one's address stands, or starts after the return that ended this one.
fn hides_another(live: [Order], standing: Standing, order: Order) -> Bool {
  ending = standing.ended.first_where(ended => ended.order == order)
  departures(live, order.form.from).any(
    other => standing.orders.has(other)
      or (ending is some(ended) and other.form.start >= ended.homecoming.form.start)
  )
}

// Where a letter to the address would be delivered, if no loop were hidden.
fn delivery(live: [Order], standing: Standing, address: Str) -> Text? {
  proved require every order in standing.orders { live.has(order) }

  route = follow(standing.orders, address)
  :deliver(end) = route.outcome else return none
  if split_loop(live, standing.orders, address, route) is not none
      or is_untraced(live, standing, end) {
    return none
  }

  end
}

// A letter can only get off a loop at a stop where an order was set aside.
fn possible_exits(
  shown: [Order],
  standing: [Order],
  first_address: Str,
  route: Route,
) -> List<Text> {
  claim every stop in result { passes_through(first_address, route.hops, stop) }
  claim every order in shown {
    if passes_through(first_address, route.hops, order.form.from) and not standing.has(order) {
      result.has(order.form.from)
    }
  }

  stops: List<Text> = [first_address] + route.hops.map(hop => hop.form.to)
  stops.filter(stop => shown.any(order => order.form.from == stop and not standing.has(order)))
}

fn has_outcome(standing: [Order], address: Str, outcome: Outcome) -> Bool {
  claim if result { leads_to(standing, address, outcome) }

  follow(standing, address).outcome == outcome
}

spec fn leads_to(standing: [Order], address: Str, outcome: Outcome) -> Bool {
  opaque

  any route: Route {
    is_route(standing, address, route) and route.outcome == outcome
  }
}

fn put_back(live: [Order], standing: Standing, restored: [Order]) -> Standing {
  claim every order: Order {
    result.orders.has(order)
      == (live.has(order) and (standing.orders.has(order) or restored.has(order)))
  }

  Standing {
    orders: live.filter(order => standing.orders.has(order) or restored.has(order)),
    ended: standing.ended.filter(ended => not restored.has(ended.order)),
  }
}

// The household left this address without the member, and no order has led there since.
pub fn is_untraced(live: [Order], standing: Standing, address: Str) -> Bool {
  claim result == any journey in live {
    journey.form.from == address
      and standing.was_living_elsewhere(journey)
      and not has_arrival_since(live, journey)
  }

  live.any(
    journey => journey.form.from == address
      and standing.was_living_elsewhere(journey)
      and not live.any(order => order.form.to == address and order.form.start >= journey.form.start)
  )
}

pub spec fn has_arrival_since(live: [Order], departure: Order) -> Bool {
  any arrival in live {
    arrival.form.to == departure.form.from and arrival.form.start >= departure.form.start
  }
}
