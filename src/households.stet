// Which of a household's journeys one member took part in, judging by that member's own orders.
import time { Date }
import ./directions { is_corrected }
import ./orders { Order }

// A member whose own order takes them from one of the household's addresses lives apart, until the
// household next sets out from the address where they are.
pub fn is_made_apart(in_force: [Order], order: Order) -> Bool {
  if order.is_personal() { return false }

  lives_apart(in_force, order.form.start) or turns_off_before(in_force, order)
}

fn lives_apart(in_force: [Order], day: Date) -> Bool {
  own = in_force.filter(trip => trip.is_personal() and trip.form.start <= day)
  parted = own.map(trip => trip.form.start).filter(start => start < day).max() else return false
  if not own.any(trip => is_household_address(in_force, trip.form.from)) { return false }
  if own.any(trip => trip.form.start == day and is_picked_up(in_force, trip, day)) { return false }

  latest = own.filter(trip => trip.form.start == parted)
  not latest.any(trip => is_picked_up(in_force, trip, day))
    or latest.any(trip => is_last_leg(in_force, trip) and not is_picked_up(in_force, trip, day))
}

// The member got to where this order starts on its own day, and went no further alone.
fn is_last_leg(in_force: [Order], own: Order) -> Bool {
  same_day = in_force.filter(leg => leg.form.start == own.form.start)
  same_day.any(leg => leg.form.to == own.form.from)
    and not same_day.any(
      leg => leg.is_personal() and leg.form.from == own.form.to and leg.form.to != own.form.to
    )
    and not is_corrected(same_day, own)
}

// Dates don't order one day's journeys, so this traces the household's back to where the member
// last left it or joined it that day.
fn turns_off_before(in_force: [Order], journey: Order) -> Bool {
  day = journey.form.start
  own = in_force.filter(
    trip => trip.is_personal() and trip.form.start == day and not is_corrected(in_force, trip)
  )
  if own.is_empty() { return false }

  var address: Str = journey.form.from
  for _ in in_force {  // More steps than this would be going round a loop.
    if own.any(trip => trip.form.from == address) { return true }
    if own.any(trip => trip.form.to == address) { return false }
    earlier = in_force.first_where(
      leg => leg.form.start == day and leg.form.to == address and not is_corrected(in_force, leg)
    ) else return false
    address = earlier.form.from
  }

  false
}

fn is_household_address(in_force: [Order], address: Str) -> Bool {
  in_force.any(
    order => not order.is_personal() and (order.form.from == address or order.form.to == address)
  )
}

fn is_picked_up(in_force: [Order], own: Order, day: Date) -> Bool {
  in_force.any(journey => journey.form.start <= day and picks_up(journey, own))
    and not is_corrected(in_force, own)
}

fn picks_up(journey: Order, own: Order) -> Bool {
  stays_behind = own.form.from == own.form.to
  not journey.is_personal()
    and not stays_behind
    and journey.form.from == own.form.to
    and journey.form.start >= own.form.start
}

// The addresses that the member has left, or is at now. A household's destination isn't one of them
// just because the household went there, since the member may have turned off on the way.
pub fn own_addresses(in_force: [Order]) -> Set<Text> {
  var addresses = Set<Text>()
  for order in in_force {
    if is_made_apart(in_force, order) { continue }
    addresses.add(order.form.from)
    has_turned_off = in_force.any(own => own.is_personal() and own.form.start > order.form.start)
    if order.is_personal() or not has_turned_off { addresses.add(order.form.to) }
  }

  addresses
}
