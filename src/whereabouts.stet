// Where a member is, when the orders leave nothing to guess.
//
// This is a second opinion. A letter's route comes from setting orders aside (homecomings.stet),
// which copes with orders that don't join up, but can take a true story for a loop with two homes.
// Replaying the trips makes no such mistake, but works only for an unbroken story.
//
// The route always chooses the address. This is asked only when such a loop is about to hold a
// letter (hold_for_two_homes). If the two agree, the letter is delivered (rule 8), and otherwise
// it's held.
import ./orders { Order }
import ./rivals { is_corrected }

// In an unbroken story, the member and the household start together, and each order sets out from
// where the earlier ones left its subject. The result is none for any other story.
pub fn end_of_story(in_force: [Order]) -> Text? {
  var trips = in_force.filter(order => not is_corrected(in_force, order))
  first = try trips.min_by(trip => (trip.form.start, awaits_arrival(trips, trip)))
  var member: Text = first.form.from, household: Text = first.form.from, stays_behind = false
  loop {
    decreases trips.size

    day = trips.map(trip => trip.form.start).min()
    same_day = trips.filter(trip => trip.form.start == day)

    // Within a day, a member arrives before the household leaves, or leaves before it does.
    next = same_day.min_by(trip => {
      is_elsewhere = trip.form.from != if trip.is_personal() { member } else { household }
      (is_elsewhere, awaits_arrival(same_day, trip), not trip.is_personal())
    }) else return member

    if next.form.from != if next.is_personal() { member } else { household } { return none }
    if next.is_personal() {
      member = next.form.to
      stays_behind = next.form.from == next.form.to
    } else {
      if member == household and not stays_behind { member = next.form.to }
      household = next.form.to
    }

    trips = trips.filter(trip => not is_same_trip(trip, next))
  }
}

fn awaits_arrival(trips: [Order], trip: Order) -> Bool {
  trips.any(
    other => other.form.start == trip.form.start
      and other.form.to == trip.form.from
      and other.form.from != trip.form.from
  )
}

// One trip may have been filed at two counters.
fn is_same_trip(a: Order, b: Order) -> Bool {
  a.is_personal() == b.is_personal()
    and a.form.start == b.form.start
    and a.form.from == b.form.from
    and a.form.to == b.form.to
}
