// Which loops dates can resolve, and what becomes of a route that meets one.
part proofs/loops

import ./disputes { has_conflict }
import ./orders { Order }
import ./rivals { is_leading }
import ./routes { Route, end_of, follow, is_chain, is_route, may_be_followed, passes_through }

// The orders that lead from the address round to it again, unless dates resolve that loop.
pub fn unresolved_loop_at(in_force: [Order], address: Str) -> List<Order>? {
  claim if result is some(found) { is_loop(in_force, found) and leaves(found, address) }
  claim every ring: List<Order> {
    if is_unresolved_loop(in_force, ring) and leaves(ring, address) {
      result is some(found) and covers(found, ring)
    }
  }

  trip = follow(in_force, address)
  prove every ring: List<Order> {
    if is_unresolved_loop(in_force, ring) and leaves(ring, address) {
      trip.outcome is :hold_looping(end)
        and end == address
        and covers(trip.hops, ring)
        and not dates_resolve(trip.hops)
    }
  } by {
    hops_keep_to_loop(in_force, ring, trip.hops)
    chain_stays_on(ring, address, trip.hops)
    prove trip.outcome is not :deliver(_) by { loop_has_no_exit(in_force, ring, address, trip) }
    chain_goes_round(ring, address, trip.hops)
    same_dates(ring, trip.hops)
  }

  if trip.outcome != :hold_looping(address) or is_resolved_by_dates(trip.hops) { return none }

  trip.hops
}

// dates_resolve is the spec of this, and is written separately so that one slip can't change both.
fn is_resolved_by_dates(ring: [Order]) -> Bool {
  claim result == dates_resolve(ring)

  returns = ring.filter(
    back => ring.any(out => out.form.from == back.form.to and out.form.start < back.form.start)
  )
  first = returns.first() else return false
  returns.all(back => back.form.to == first.form.to)
}

// The orders lead round a circle, and each comes first among those out of its address.
pub spec fn is_loop(in_force: [Order], ring: [Order]) -> Bool {
  is_circle(ring) and every order in ring {
    is_leading(in_force, order) and order.form.from != order.form.to
  }
}

// Dates can't resolve the loop, and no dispute leaves it open where one of its addresses leads.
pub spec fn is_unresolved_loop(in_force: [Order], ring: [Order]) -> Bool {
  is_loop(in_force, ring)
    and not dates_resolve(ring)
    and every order in ring { not has_conflict(in_force, order.form.from) }
}

spec fn is_circle(ring: [Order]) -> Bool {
  ring.size > 0
    and ring[0].form.from == ring[ring.size - 1].form.to
    and every at in 1..ring.size { ring[at].form.from == ring[at - 1].form.to }
}

// There's exactly one address where the resident arrived after they last left it.
pub spec fn dates_resolve(ring: [Order]) -> Bool {
  opaque

  any back in ring {
    is_arrival_home(ring, back) and every other in ring {
      other.form.to == back.form.to or not is_arrival_home(ring, other)
    }
  }
}

spec fn is_arrival_home(ring: [Order], back: Order) -> Bool {
  any out in ring {
    out.form.from == back.form.to and out.form.start < back.form.start
  }
}

pub spec fn leaves(ring: [Order], address: Str) -> Bool {
  any order in ring { order.form.from == address }
}

pub spec fn reaches_loop(first: Str, hops: [Order], ring: [Order]) -> Bool {
  leaves(ring, first) or any hop in hops { leaves(ring, hop.form.to) }
}

spec fn covers(hops: [Order], ring: [Order]) -> Bool {
  every order in ring { leaves(hops, order.form.from) }
}
