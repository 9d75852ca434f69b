// Which of a household's journeys one member took part in, judging by that member's own orders.
//
// Dates don't order the trips that share a day, so four rules here go by where those trips lead:
// joins_on, is_last_leg, turns_off_before and may_turn_off. Each gives a story that needs it, and
// households.tests tries that story.
import time { Date }
import ./orders { Order }
import ./rivals { is_corrected, supersedes }

// A member whose own order takes them from one of the household's addresses lives apart, until the
// household next sets out from the address where they are.
pub fn is_made_apart(in_force: [Order], order: Order) -> Bool {
  claim if result and in_force.has(order) { may_be_apart(in_force, order) }
  claim if not order.is_personal() and in_force.has(order) {
    every own in in_force {
      if own.is_personal()
          and own.form.from == order.form.to
          and own.form.start < order.form.start {
        result or has_rejoined(in_force, order.form.start)
      }
    }
  }

  if order.is_personal() { return false }

  lives_apart(in_force, order.form.start) or turns_off_before(in_force, order)
}

// The member has left one of the household's addresses. Either the household hasn't fetched them
// since their last earlier trip, or both set out from one address on the day of this order.
pub spec fn may_be_apart(in_force: [Order], order: Order) -> Bool {
  opaque

  day = order.form.start
  not order.is_personal() and (is_left_somewhere(in_force, day) or parts_on(in_force, day))
}

spec fn is_left_somewhere(in_force: [Order], day: Date) -> Bool {
  (any own in in_force {
    own.is_personal() and own.form.start <= day and any journey in in_force {
      not journey.is_personal()
        and (journey.form.from == own.form.from or journey.form.to == own.form.from)
    }
  })
    and any own in in_force {
      own.form.start < day and is_latest(in_force, own, day) and not is_fetched(in_force, own, day)
    }
}

spec fn parts_on(in_force: [Order], day: Date) -> Bool {
  any own in in_force {
    own.is_personal()
      and own.form.start == day
      and household_leaves(in_force, own.form.from, day, day)
  }
}

// The household has set out from where one of the member's latest trips took them.
pub spec fn has_rejoined(in_force: [Order], day: Date) -> Bool {
  opaque

  any own in in_force {
    is_latest(in_force, own, day) and is_fetched(in_force, own, day)
  }
}

// It's the member's own, and starts on this day, or on the last day before it that any of theirs
// did.
spec fn is_latest(in_force: [Order], own: Order, day: Date) -> Bool {
  own.is_personal() and own.form.start <= day and every other in in_force {
    not (other.is_personal() and own.form.start < other.form.start < day)
  }
}

spec fn is_fetched(in_force: [Order], own: Order, day: Date) -> Bool {
  own.form.from != own.form.to
    and household_leaves(in_force, own.form.to, own.form.start, day)
    and every other in in_force {
      other.form.start != own.form.start or not supersedes(other, own)
    }
}

spec fn household_leaves(in_force: [Order], address: Str, first_day: Date, last_day: Date) -> Bool {
  any journey in in_force {
    not journey.is_personal()
      and journey.form.from == address
      and first_day <= journey.form.start <= last_day
  }
}

// The member has set off alone before this day, and the household hasn't fetched them by its end.
fn lives_apart(in_force: [Order], day: Date) -> Bool {
  claim if result { is_left_somewhere(in_force, day) }
  claim every trip in in_force {
    if trip.is_personal()
        and trip.form.start < day
        and is_household_address(in_force, trip.form.from) {
      result or has_rejoined(in_force, day)
    }
  }

  own = in_force.filter(trip => trip.is_personal() and trip.form.start <= day)
  parted = own.map(trip => trip.form.start).filter(start => start < day).max() else return false
  if not own.any(trip => is_household_address(in_force, trip.form.from)) { return false }
  if joins_on(in_force, day) { return false }

  latest = own.filter(trip => trip.form.start == parted)
  prove every trip in latest { in_force.has(trip) and is_latest(in_force, trip, day) }
  prove latest.has(latest[0])
  not is_fetched_after(in_force, latest, day)
}

// The member made these trips on one day. The household has since set out from where one of them
// led, and from the end of each that's known to have come last.
fn is_fetched_after(in_force: [Order], trips: [Order], day: Date) -> Bool {
  trips.any(trip => is_picked_up(in_force, trip, day))
    and trips
      .filter(trip => is_last_leg(in_force, trip))
      .all(trip => is_picked_up(in_force, trip, day))
}

// The member arrives on this day where the household leaves on it, and is taken to be in time.
//
// Ann has moved from A to K. She comes back on the day that the household moves from A to B, and
// goes along. Judging by her earlier trips alone would leave her letters at A.
fn joins_on(in_force: [Order], day: Date) -> Bool {
  in_force.any(
    own => own.is_personal() and own.form.start == day and is_picked_up(in_force, own, day)
  )
}

// The member got to where this order starts on its own day, and went no further alone.
//
// Ann moves from A to K and on to L, both on one day. When the household later passes through K,
// it doesn't fetch her, since her last leg led to L. A trip that no other leads up to isn't a last
// leg, as it may only forward an office's letters.
fn is_last_leg(in_force: [Order], own: Order) -> Bool {
  same_day = in_force.filter(leg => leg.form.start == own.form.start)
  same_day.any(leg => leg.form.to == own.form.from)
    and not same_day.any(
      leg => leg.is_personal() and leg.form.from == own.form.to and leg.form.to != own.form.to
    )
    and not is_corrected(same_day, own)
}

// Traces the household's journeys of one day back to where the member last left it or joined it.
//
// On one day, Ann moves from B to K, and the household from B to A and on to C. She has no order
// out of A to override that second journey, but turned off before it, so it doesn't take her
// letters.
fn turns_off_before(in_force: [Order], journey: Order) -> Bool {
  spec is_households = in_force.has(journey) and not journey.is_personal()
  claim if result and is_households { parts_on(in_force, journey.form.start) }

  day = journey.form.start
  own = in_force.filter(
    trip => trip.is_personal() and trip.form.start == day and not is_corrected(in_force, trip)
  )
  if own.is_empty() { return false }

  var address: Str = journey.form.from
  for _ in in_force {  // More steps than this would be going round a loop.
    invariant if is_households { household_leaves(in_force, address, day, day) }

    if own.any(trip => trip.form.from == address) { return true }
    if own.any(trip => trip.form.to == address) { return false }
    earlier = in_force.first_where(
      leg => leg.form.start == day and leg.form.to == address and not is_corrected(in_force, leg)
    ) else return false
    address = earlier.form.from
  }

  false
}

fn is_household_address(in_force: [Order], address: Str) -> Bool {
  in_force.any(
    order => not order.is_personal() and (order.form.from == address or order.form.to == address)
  )
}

fn is_picked_up(in_force: [Order], own: Order, day: Date) -> Bool {
  claim result == is_fetched(in_force, own, day)

  in_force.any(journey => journey.form.start <= day and picks_up(journey, own))
    and not is_corrected(in_force, own)
}

fn picks_up(journey: Order, own: Order) -> Bool {
  stays_behind = own.form.from == own.form.to
  not journey.is_personal()
    and not stays_behind
    and journey.form.from == own.form.to
    and journey.form.start >= own.form.start
}

// The addresses that the member has left, or is at now. A household's destination isn't one of them
// just because the household went there, since the member may have turned off on the way.
pub fn own_addresses(in_force: [Order]) -> Set<Text> {
  claim every own in in_force { result.has(own.form.from) or not own.is_personal() }

  var addresses = Set<Text>()
  for order in in_force {
    if is_made_apart(in_force, order) { continue }
    addresses.add(order.form.from)
    if order.is_personal() or not may_turn_off(in_force, order.form.start) {
      addresses.add(order.form.to)
    }
  }

  addresses
}

// The member's last order starts after this day, or on it without bringing them to the household.
// So they may never have got to where the household went that day.
//
// The household moves from A to B, Ann then files a move from A to K, and the household goes back
// to A. If B were one of her addresses, that return would be set aside, and her letters to B would
// be held there. As it isn't, they follow it to A, and on to K.
fn may_turn_off(in_force: [Order], day: Date) -> Bool {
  last =
    in_force.filter(own => own.is_personal()).map(own => own.form.start).max() else return false
  last > day or (last == day and not joins_on(in_force, day))
}
