// Setting an order aside is a guess about where a member lives. Each `hold_for_` function here
// stops a letter that a bad guess would deliver, and none sends one anywhere else. `judge`, in
// sorting.stet, says when each is tried.
part proofs/guesses

import ./dockets { Reason, Sifted }
import ./homecomings { Standing, apply_homecomings }
import ./links { linked_orders }
import ./loops {
  closed_loop_holds, exit_was_set_aside, is_loop, is_unresolved_loop, loop_remains, reaches_loop,
  same_way_onward, unresolved_loop_at,
}
import ./orders { Order }
import ./rejections { is_confirmed_over }
import ./rivals { departures }
import ./routes { Outcome, Route, follow, is_route, passes_through }
import ./whereabouts { end_of_story }

// A letter's route, and what became of the orders in force on the way to it.
pub data Judgment {
  as_cancelled: Map<Order, Reason>,
  live: List<Order>,   // The counted orders that are linked to the letter's address.
  standing: Standing,  // Which of the live orders stand, and which are set aside.
  route: Route,
}

// Follows the orders that stand, and takes it on trust that the right ones were set aside.
pub fn first_guess(take sifted: Sifted, address: Str) -> Judgment {
  claim identical(result.live, linked_orders((old sifted).counted, address))
  claim identical(result.standing, apply_homecomings(result.live))
  claim identical(result.route, follow(result.standing.orders, address))

  live = linked_orders(sifted.counted, address)
  standing = apply_homecomings(live)
  route = follow(standing.orders, address)
  Judgment { as_cancelled: sifted.as_cancelled, live, standing, route }
}

pub spec fn Judgment.is_among(self, sifted: Sifted, address: Str) -> Bool {
  linked_orders(sifted.counted, address) returns _
    and identical(@live, linked_orders(sifted.counted, address))
}

pub spec fn Judgment.is_followed_from(self, address: Str) -> Bool {
  is_route(@standing.orders, address, @route)
    and every order in @standing.orders { @live.has(order) }
}

// The letter goes by this route, except that it's held if that ends where the member is untraced.
pub spec fn Judgment.takes(self, route: Route) -> Bool {
  identical(@route, route)
    or (route.outcome is :deliver(end)
      and is_untraced(@live, @standing, end)
      and identical(@route, Route { hops: route.hops, outcome: :hold_untraced(end) }))
}

// Only live orders have been put back, and they hold the letter.
spec fn Judgment.stops(self, guess: Judgment) -> Bool {
  identical(@live, guess.live)
    and (every order in guess.standing.orders { @standing.orders.has(order) })
    and (every order in @standing.orders { @live.has(order) })
    and @route.outcome is not :deliver(_)
}

// The letter got past a loop whose letters would go to two addresses. The loop is put back.
pub fn hold_for_two_homes(guess: Judgment, address: Str) -> Judgment? {
  proved require guess.is_followed_from(address)
  claim if result is some(held) {
    held.stops(guess) and identical(held.route, follow(held.standing.orders, address))
  }

  claim if result is none and guess.route.outcome is :deliver(end) {
    end_of_story(guess.live) == end
      or loops_agree(guess.live, guess.standing.orders, address, guess.route)
  }

  :deliver(end) = guess.route.outcome else return none
  ring = try loop_to_hold(guess.live, guess.standing, address, guess.route)

  // A true story can look like such a loop, and then only its other letters would go astray.
  if end_of_story(guess.live) == end { return none }

  held = put_back(guess, ring, address)
  proof restored_loop_holds(guess.standing.orders, held.standing.orders, ring, address, guess.route)
  held
}

// The letter followed one side of a dispute, only because the member is taken to have missed the
// side that a clerk confirmed. That side is put back (rule 5).
pub fn hold_for_missed_side(guess: Judgment, address: Str) -> Judgment? {
  proved require guess.is_followed_from(address)
  claim if result is some(held) {
    held.stops(guess) and identical(held.route, follow(held.standing.orders, address))
  }

  if guess.route.outcome is not :deliver(_) { return none }

  confirmed =
    guess.live.filter(side => guess.route.hops.any(hop => is_confirmed_over(guess.live, side, hop)))
  if confirmed.is_empty() { return none }

  held = put_back(guess, confirmed, address)
  if held.route.outcome is :hold_disputed(_, _) { held } else { none }
}

// The letter would be delivered where its own reasons say that the member doesn't live.
pub fn hold_for_untraced(guess: Judgment) -> Judgment? {
  :deliver(end) = guess.route.outcome else return none
  if not is_untraced(guess.live, guess.standing, end) { return none }

  Judgment { ..guess, route: Route { hops: guess.route.hops, outcome: :hold_untraced(end) } }
}

// Judges the letter again, with these orders no longer set aside.
fn put_back(guess: Judgment, restored: [Order], address: Str) -> Judgment {
  claim identical(result.live, guess.live)
  claim every order: Order {
    result.standing.orders.has(order)
      == (guess.live.has(order) and (guess.standing.orders.has(order) or restored.has(order)))
  }

  claim identical(result.route, follow(result.standing.orders, address))

  standing = Standing {
    orders: guess.live.filter(order => guess.standing.orders.has(order) or restored.has(order)),
    ended: guess.standing.ended.filter(ended => not restored.has(ended.order)),
  }

  route = follow(standing.orders, address)
  Judgment { ..guess, standing, route }
}

fn loop_to_hold(
  live: [Order],
  standing: Standing,
  first_address: Str,
  route: Route,
) -> List<Order>? {
  proved require is_route(standing.orders, first_address, route), route.outcome is :deliver(_)
  proved require every order in standing.orders { live.has(order) }
  claim if result is some(ring) {
    is_loop(standing.orders + ring, ring)
      and reaches_loop(first_address, route.hops, ring)
      and every order in ring { live.has(order) }
  } else {
    loops_agree(live, standing.orders, first_address, route)
  }

  split_loop(live, standing.orders, first_address, route)
    else hidden_loop(live, standing, first_address, route)
}

// Where the route reaches a loop that dates can't resolve, the letters to all of that loop's
// addresses end up as it does.
pub spec fn loops_agree(
  live: [Order],
  standing: [Order],
  first_address: Str,
  route: Route,
) -> Bool {
  every ring: List<Order> {
    if is_unresolved_loop(live, ring) and reaches_loop(first_address, route.hops, ring) {
      every order in ring { leads_to(standing, order.form.from, route.outcome) }
    }
  }
}

// The first loop on a delivered letter's route that dates can't resolve, and whose letters wouldn't
// all be delivered where this one is.
fn split_loop(live: [Order], standing: [Order], first_address: Str, route: Route) -> List<Order>? {
  proved require is_route(standing, first_address, route), route.outcome is :deliver(_)
  proved require every order in standing { live.has(order) }
  claim if result is some(ring) {
    is_loop(live, ring) and reaches_loop(first_address, route.hops, ring)
  } else {
    loops_agree(live, standing, first_address, route)
  }

  exits = possible_exits(live, standing, first_address, route)
  for at, stop in exits {
    invariant every ring: List<Order> {
      if is_unresolved_loop(live, ring) and any exit in ring { exits[..at].has(exit.form.from) } {
        every order in ring { leads_to(standing, order.form.from, route.outcome) }
      }
    }

    ring = unresolved_loop_at(live, stop) else continue
    if ring.any(order => not has_outcome(standing, order.form.from, route.outcome)) { return ring }
  }

  prove every ring: List<Order> {
    if is_unresolved_loop(live, ring) and reaches_loop(first_address, route.hops, ring) {
      any exit in ring { exits.has(exit.form.from) }
    }
  } by {
    exit_was_set_aside(live, standing, ring, first_address, route)
  }

  none
}

// A loop on the route that shows only once an older order is set aside, if dates can't resolve it
// and the other holds would still let its letters go to two addresses.
fn hidden_loop(
  live: [Order],
  standing: Standing,
  first_address: Str,
  route: Route,
) -> List<Order>? {
  proved require every order in standing.orders { live.has(order) }
  claim if result is some(ring) {
    is_loop(standing.orders + ring, ring)
      and reaches_loop(first_address, route.hops, ring)
      and every order in ring { live.has(order) }
  }

  shown =
    live.filter(order => standing.orders.has(order) or not hides_another(live, standing, order))
  for stop in possible_exits(shown, standing.orders, first_address, route) {
    ring = unresolved_loop_at(shown, stop) else continue
    homes = Set.of(ring.filter_map(order => undoubted_home(live, standing, order.form.from)))
    proof loop_remains(shown, standing.orders + ring, ring)
    if homes.size > 1 { return ring }
  }

  none
}

// Another order out of this one's address stands, or starts after the return that ended this one.
fn hides_another(live: [Order], standing: Standing, order: Order) -> Bool {
  ending = standing.ended.first_where(ended => ended.order == order)
  departures(live, order.form.from).any(
    other => standing.orders.has(other)
      or (ending is some(ended) and other.form.start >= ended.homecoming.form.start)
  )
}

// The home that the orders give a letter to the address. One that's in plain doubt, being past a
// split loop or untraced, isn't a home that a hidden loop has to answer for.
fn undoubted_home(live: [Order], standing: Standing, address: Str) -> Text? {
  proved require every order in standing.orders { live.has(order) }

  route = follow(standing.orders, address)
  :deliver(end) = route.outcome else return none
  if split_loop(live, standing.orders, address, route) is not none
      or is_untraced(live, standing, end) {
    return none
  }

  end
}

// A letter can only get off a loop at a stop where an order was set aside.
fn possible_exits(
  shown: [Order],
  standing: [Order],
  first_address: Str,
  route: Route,
) -> List<Text> {
  claim every stop in result { passes_through(first_address, route.hops, stop) }
  claim every order in shown {
    if passes_through(first_address, route.hops, order.form.from) and not standing.has(order) {
      result.has(order.form.from)
    }
  }

  stops: List<Text> = [first_address] + route.hops.map(hop => hop.form.to)
  stops.filter(stop => shown.any(order => order.form.from == stop and not standing.has(order)))
}

fn has_outcome(standing: [Order], address: Str, outcome: Outcome) -> Bool {
  claim if result { leads_to(standing, address, outcome) }

  follow(standing, address).outcome == outcome
}

spec fn leads_to(standing: [Order], address: Str, outcome: Outcome) -> Bool {
  opaque

  any route: Route {
    is_route(standing, address, route) and route.outcome == outcome
  }
}

// The household left this address without the member, and no order has led there since.
pub fn is_untraced(live: [Order], standing: Standing, address: Str) -> Bool {
  claim result == any journey in live {
    journey.form.from == address
      and standing.was_living_elsewhere(journey)
      and not has_arrival_since(live, journey)
  }

  live.any(
    journey => journey.form.from == address
      and standing.was_living_elsewhere(journey)
      and not live.any(order => order.form.to == address and order.form.start >= journey.form.start)
  )
}

pub spec fn has_arrival_since(live: [Order], departure: Order) -> Bool {
  any arrival in live {
    arrival.form.to == departure.form.from and arrival.form.start >= departure.form.start
  }
}
