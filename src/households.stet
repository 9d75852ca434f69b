// Which of a household's journeys one member took part in, judging by that member's own orders.
import ./orders { Order }

// A member who leaves by their own order lives apart until the household next sets out from the
// address that they went to.
pub fn is_made_apart(in_force: [Order], order: Order) -> Bool {
  if order.is_personal() { return false }

  day = order.form.start
  own = in_force.filter(trip => trip.is_personal() and trip.form.start <= day)
  parted = own.map(trip => trip.form.start).filter(start => start < day).max() else return false
  not own.any(
    trip => trip.form.start >= parted
      and in_force.any(other => other.form.start <= day and picks_up(other, trip))
  )
}

fn picks_up(journey: Order, own: Order) -> Bool {
  stays_behind = own.form.from == own.form.to
  not journey.is_personal()
    and not stays_behind
    and journey.form.from == own.form.to
    and journey.form.start >= own.form.start
}

// Every address where the member has lived or stayed.
pub fn own_addresses(in_force: [Order]) -> Set<Text> {
  var addresses = Set<Text>()
  for order in in_force {
    if not is_made_apart(in_force, order) { addresses.extend([order.form.from, order.form.to]) }
  }

  addresses
}
