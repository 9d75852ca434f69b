// Where a letter goes, according to one station's journal.
import time { Date }
import ./directions { direction_at }
import ./disputes { conflict_remains, has_conflict, has_household_conflict }
import ./dockets { Docket, Sifted }
import ./guesses {
  Judgment, first_guess, has_arrival_since, hold_for_missed_side, hold_for_two_homes,
  hold_for_untraced, is_untraced, loop_has_one_exit, loops_agree,
}
import ./homecomings { apply_homecomings, is_fair_selection, is_real_loop, may_be_set_aside }
import ./journal { Journal, have_same_orders, only_own_orders_matter, same_docket }
import ./links { conflict_is_linked, has_departures, linked_orders, one_link_joins_all }
import ./loops { is_unresolved_loop, leaves, loop_has_no_exit, loop_remains, reaches_loop }
import ./orders { Order, Resident }
import ./rivals { is_leading, outranks }
import ./routes { Route, end_of, follow, is_chain, is_route }
import ./whereabouts { end_of_story }

pub data Letter { resident: Resident, address: Text, date: Date }

// Tries every hold that a letter's own route can give, in order. One that's delivered here may
// still depend on a hold elsewhere, which `sort_letter` looks for next.
pub fn judge(docket: Docket, address: Str) -> Judgment {
  claim any sifted: Sifted { docket.is_fair(sifted) and result.is_among(sifted, address) }
  claim if result.route.outcome is :deliver(_) {
    docket.sift() returns _ and result.is_among(docket.sift(), address)
  }

  claim apply_homecomings(result.live) returns _
    and follow(result.standing.orders, address) returns _
  claim every order in apply_homecomings(result.live).orders { result.standing.orders.has(order) }
  claim result.takes(follow(result.standing.orders, address))
  claim result.is_followed_from(address)
  claim if result.route.outcome is :deliver(end) {
    identical(result.standing, apply_homecomings(result.live))
      and not is_untraced(result.live, result.standing, end)
      and (end_of_story(result.live) == end
        or loops_agree(result.live, result.standing.orders, address, result.route))
  }

  sifted = docket.sift()

  // A rejected order counts just here, to hold the letter of a member who missed the confirmed
  // side. If a loop would hold that letter first, it's judged without the rejected order instead.
  if sifted.has_rejected() {
    trial = first_guess(docket.resift_with_rejected(sifted), address)
    if hold_for_missed_side(trial, address) is some(held)
        and hold_for_two_homes(trial, address) is none {
      return held
    }
  }

  // The guess is already held if it reaches a dispute or comes full circle.
  guess = first_guess(sifted, address)
  hold_for_two_homes(guess, address)
    else hold_for_missed_side(guess, address)
    else hold_for_untraced(guess)
    else guess
}

pub fn orders_bearing_on(journal: Journal, letter: Letter) -> List<Order> {
  judge(journal.docket(letter.resident, letter.date), letter.address).live
}

pub fn route_letter(journal: Journal, letter: Letter) -> Route {
  claim terminates
  claim every hop in result.hops { journal.applies(hop, letter.resident, letter.date) }

  // So each of route_in's claims holds of the letter.
  claim result == route_in(journal.docket(letter.resident, letter.date), letter.address)

  route_in(journal.docket(letter.resident, letter.date), letter.address)
}

// The docket needn't be any journal's.
pub fn route_in(docket: Docket, first_address: Str) -> Route {
  spec live = judge(docket, first_address).live

  claim is_chain(first_address, result.hops)
  claim every hop in result.hops { live.has(hop) }
  claim every hop in result.hops { docket.in_force.has(hop) }

  // The letter isn't forwarded from, or delivered to, an address whose orders are in dispute.
  claim every hop in result.hops { not has_conflict(live, hop.form.from) }
  claim if result.outcome is :deliver(end) { not has_conflict(live, end) }

  // Only the resident's own order gets it past a dispute of the household's.
  claim every hop in result.hops {
    hop.is_personal() or not has_household_conflict(live, hop.form.from)
  }

  claim if result.outcome is :deliver(end) and has_household_conflict(live, end) {
    any own in live {
      own.is_personal() and own.form.from == end and own.form.to == end
    }
  }

  claim every hop in result.hops { comes_first(live, hop) }

  // It isn't delivered to an address that the resident has left for good.
  claim if result.outcome is :deliver(end) {
    end == end_of(first_address, result.hops)
      and ((any order in live {
        order.form.from == end and order.form.to == end and comes_first(live, order)
      }) or every order in live { order.form.from != end or may_be_set_aside(live, order) })
  }

  // Unless an order keeps letters there, someone has arrived since anyone last left.
  claim if result.outcome is :deliver(end) {
    (any order in live { order.form.from == end and order.form.to == end })
      or every order in live { order.form.from != end or has_arrival_since(live, order) }
  }

  // It's held only if it has come full circle, if orders in force lead different ways from there,
  // or if the household may have left there without the resident and nobody has arrived since.
  claim if result.outcome is :hold_looping(end) {
    end == end_of(first_address, result.hops) and leaves(result.hops, end)
  }

  claim if result.outcome is :hold_disputed(end, rivals) {
    end == end_of(first_address, result.hops)
      and (every rival in rivals { live.has(rival) and rival.form.from == end })
      and any a in rivals {
        any b in rivals { a.form.to != b.form.to }
      }
  }

  claim if result.outcome is :hold_untraced(end) {
    end == end_of(first_address, result.hops) and any journey in live {
      journey.form.from == end
        and not journey.is_personal()
        and may_be_set_aside(live, journey)
        and not has_arrival_since(live, journey)
    }
  }

  judgment = judge(docket, first_address)
  spec standing = judgment.standing.orders
  prove is_fair_selection(live, standing)
  prove every address: Text {
    (has_conflict(standing, address) or not has_conflict(live, address))
      and (has_household_conflict(standing, address) or not has_household_conflict(live, address))
  } by {
    conflict_remains(live, standing, address)
  }

  prove if judgment.route.outcome is :hold_disputed(end, rivals) {
    direction_at(standing, end) == :disputed(rivals)
      and every rival in rivals { standing.has(rival) and rival.form.from == end }
  }

  prove if judgment.route.outcome is :deliver(_) {
    every ended in judgment.standing.ended { has_arrival_since(live, ended.order) }
  }

  prove identical(live, judgment.live) and is_route(standing, first_address, judgment.route)
  prove if judgment.route.outcome is :deliver(end) {
    not has_conflict(standing, end) and direction_at(standing, end) is :no_order | :keep(_)
  }

  prove if judgment.route.outcome is :deliver(end) and has_household_conflict(standing, end) {
    any own in standing {
      own.is_personal() and own.form.from == end and own.form.to == end
    }
  }

  prove every order in standing { comes_first(live, order) or not is_leading(standing, order) }
  prove if judgment.route.outcome is :deliver(end) {
    (every order in standing { order.form.from != end }) or any order in standing {
      order.form.from == end and order.form.to == end and is_leading(standing, order)
    }
  }

  prove every order in live { standing.has(order) or may_be_set_aside(live, order) }
  prove if judgment.route.outcome is :deliver(end)
      and every order in standing { order.form.from != end } {
    every order in live { order.form.from != end or has_arrival_since(live, order) }
  }

  judgment.route
}

// Whatever would override this order, or win by its date, has a reason to be set aside.
spec fn comes_first(live: [Order], order: Order) -> Bool {
  every other in live {
    if outranks(other, order)
        or (other.form.from == order.form.from
          and other.is_personal()
          and not order.is_personal()) {
      may_be_set_aside(live, other)
    }
  }
}

// At each address that a letter reaches, the claims above take in every order in force that
// doesn't count as cancelled, and every dispute.
pub proof fn nothing_on_route_is_overlooked(journal: Journal, letter: Letter, address: Text) {
  spec docket = journal.docket(letter.resident, letter.date)
  spec in_force = docket.in_force
  spec live = orders_bearing_on(journal, letter)
  spec route = route_letter(journal, letter)

  require address == letter.address or any hop in route.hops { hop.form.to == address }

  claim every order in in_force {
    order.form.from != address or live.has(order) or docket.may_count_as_cancelled(order)
  }

  claim if has_conflict(in_force, address) { has_conflict(live, address) }
  claim if has_household_conflict(in_force, address) { has_household_conflict(live, address) }

  judgment = judge(docket, letter.address)
  prove every sifted: Sifted {
    if docket.is_fair(sifted) and judgment.is_among(sifted, letter.address) {
      has_departures(live, sifted.counted, address)
        and (has_conflict(live, address) or not has_conflict(in_force, address))
        and (has_household_conflict(live, address) or not has_household_conflict(in_force, address))
    }
  } by {
    prove has_departures(live, sifted.counted, address)
    conflict_is_linked(live, sifted.counted, address)
  }
}

// A letter can only be held if an order in force leaves its own address.
pub proof fn held_letter_has_departure(journal: Journal, letter: Letter) {
  claim route_letter(journal, letter).outcome is :deliver(_) or any order: Order {
    journal.applies(order, letter.resident, letter.date) and order.form.from == letter.address
  }

  live = orders_bearing_on(journal, letter)
  prove every order in live { journal.applies(order, letter.resident, letter.date) }
  route = route_letter(journal, letter)
  prove if route.hops.size > 0 {
    live.has(route.hops[0]) and route.hops[0].form.from == letter.address
  }

  prove route.outcome is :deliver(_) or any order in live { order.form.from == letter.address }
}

// A letter that's addressed to a real loop, or is forwarded to one, is always held.
pub proof fn real_loop_holds_letter(journal: Journal, letter: Letter, ring: List<Order>) {
  spec live = orders_bearing_on(journal, letter)
  spec route = route_letter(journal, letter)

  require is_real_loop(live, ring)
  require leaves(ring, letter.address) or any hop in route.hops { leaves(ring, hop.form.to) }

  claim route.outcome is not :deliver(_)

  standing = judge(journal.docket(letter.resident, letter.date), letter.address).standing.orders
  loop_remains(live, standing, ring)
  loop_has_no_exit(standing, ring, letter.address, route)
}

// Whatever journeys the resident may have missed, two letters that reach a loop which dates can't
// resolve aren't delivered to different addresses.
pub proof fn loop_never_gives_two_homes(journal: Journal, a: Letter, b: Letter, ring: List<Order>) {
  spec one = route_letter(journal, a)
  spec other = route_letter(journal, b)

  require a.resident == b.resident, a.date == b.date
  require is_unresolved_loop(orders_bearing_on(journal, a), ring),
    reaches_loop(a.address, one.hops, ring)
  require is_unresolved_loop(orders_bearing_on(journal, b), ring),
    reaches_loop(b.address, other.hops, ring)

  claim if one.outcome is :deliver(here) and other.outcome is :deliver(there) { here == there }

  prove orders_bearing_on(journal, a).has(ring[0]) and orders_bearing_on(journal, b).has(ring[0])
  if one.outcome is :deliver(_) and other.outcome is :deliver(_) {
    docket = journal.docket(a.resident, a.date)
    (first, second) = (judge(docket, a.address), judge(docket, b.address))
    counted = docket.sift().counted
    prove identical(first.live, linked_orders(counted, a.address))
    prove identical(second.live, linked_orders(counted, b.address))
    one_link_joins_all(counted, a.address, b.address, ring[0])
    prove identical(first.live, second.live)
    prove identical(first.standing, second.standing)
    loop_has_one_exit(first.live, first.standing.orders, ring, a.address, one, b.address, other)

    // Either letter may end at the story's end.
    loop_has_one_exit(first.live, first.standing.orders, ring, b.address, other, a.address, one)
  }
}

// An order for someone else has no effect on any part of a route, and nor has a cancelled one that
// no order in force repeats.
pub proof fn same_orders_same_route(a: Journal, b: Journal, letter: Letter) {
  require have_same_orders(a, b, letter.resident, letter.date)

  claim route_letter(a, letter) == route_letter(b, letter)

  same_docket(a, b, letter.resident, letter.date)
}

// `after` has gained any number of other people's orders, cancellations of them, and anybody's
// rulings.
pub proof fn others_change_nothing(before: Journal, after: Journal, letter: Letter) {
  require every stamp, entry in before.entries { after.entries.get(stamp) == entry }
  require every stamp, entry in after.entries {
    before.entries.has(stamp) or match entry {
      :order(order) => is_for_others(order, letter.resident)
      :ruling(_) => true
      :cancellation(_, number) => every order: Order {
        if before.has_order(order) and order.form.number == number {
          is_for_others(order, letter.resident)
        }
      }
    }
  }

  claim route_letter(before, letter) == route_letter(after, letter)

  only_own_orders_matter(before, after, letter.resident, letter.date)
  same_orders_same_route(before, after, letter)
}

spec fn is_for_others(order: Order, resident: Resident) -> Bool {
  (order.form.subject is :person(name) and name != resident.name)
    or (order.form.subject is :household(family) and family != resident.household)
}

// `==` ignores the order in which the entries arrived.
pub proof fn same_entries_same_route(a: Journal, b: Journal, letter: Letter) {
  require a.entries == b.entries
  claim route_letter(a, letter) == route_letter(b, letter)

  only_own_orders_matter(a, b, letter.resident, letter.date)
  same_orders_same_route(a, b, letter)
}
