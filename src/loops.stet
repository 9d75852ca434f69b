// Which loops dates can resolve, and what becomes of a route that meets one. This is only for
// claims.
import ./directions { has_conflict, is_leading }
import ./orders { Order }
import ./routes { Route, end_of, is_chain, is_route, may_be_followed }

// The orders lead round a circle, and each comes first among those out of its address.
pub spec fn is_loop(in_force: [Order], ring: [Order]) -> Bool {
  is_circle(ring) and every order in ring {
    is_leading(in_force, order) and order.form.from != order.form.to
  }
}

// Dates can't resolve the loop, and no dispute leaves it open where one of its addresses leads.
pub spec fn is_unresolved_loop(in_force: [Order], ring: [Order]) -> Bool {
  is_loop(in_force, ring) and not dates_resolve(ring) and every order in ring {
    not has_conflict(in_force, order.form.from)
  }
}

spec fn is_circle(ring: [Order]) -> Bool {
  ring.size > 0
    and ring[0].form.from == ring[ring.size - 1].form.to
    and every at in 1..ring.size { ring[at].form.from == ring[at - 1].form.to }
}

// There's exactly one address where the resident arrived after they last left it.
pub spec fn dates_resolve(ring: [Order]) -> Bool {
  opaque

  any back in ring {
    is_arrival_home(ring, back) and every other in ring {
      other.form.to == back.form.to or not is_arrival_home(ring, other)
    }
  }
}

spec fn is_arrival_home(ring: [Order], back: Order) -> Bool {
  any out in ring {
    out.form.from == back.form.to and out.form.start < back.form.start
  }
}

pub spec fn leaves(ring: [Order], address: Str) -> Bool {
  any order in ring { order.form.from == address }
}

// Concurrent orders may agree, so a route can take the twin of an order in the ring.
spec fn are_twins(a: Order, b: Order) -> Bool {
  a.form.from == b.form.from and a.form.to == b.form.to and a.form.start == b.form.start
}

// Wherever a hop starts on the ring, it does as the ring does.
spec fn keeps_to(ring: [Order], hops: [Order]) -> Bool {
  every hop in hops {
    every order in ring { order.form.from != hop.form.from or are_twins(order, hop) }
  }
}

pub proof fn loop_remains(in_force: [Order], kept: [Order], ring: [Order]) {
  require is_loop(in_force, ring)
  require every order in kept { in_force.has(order) }
  require every order in ring { kept.has(order) }
  claim is_loop(kept, ring)
}

pub proof fn loop_has_no_exit(standing: [Order], ring: [Order], first: Str, route: Route) {
  require is_loop(standing, ring), is_route(standing, first, route)
  claim if route.outcome is :deliver(_) {
    not leaves(ring, first) and every hop in route.hops { not leaves(ring, hop.form.to) }
  }

  hops_keep_to_loop(standing, ring, route.hops)
  chain_stays_on(ring, first, route.hops)
  if route.outcome is :deliver(end) {
    prove every order in standing {
      if order.form.from == end and order.form.to == end and may_be_followed(standing, order) {
        not leaves(ring, end)
      }
    } by {
      hops_keep_to_loop(standing, ring, [order])
    }
  }
}

pub proof fn round_trip_resolves(standing: [Order], ring: [Order], home: Str, hops: [Order]) {
  require is_loop(standing, ring), leaves(ring, home)
  require is_chain(home, hops), hops.size > 0, end_of(home, hops) == home
  require every hop in hops { may_be_followed(standing, hop) }
  require every at in 1..hops.size { hops[at - 1].form.start <= hops[at].form.start }
  require hops[0].form.start < hops[hops.size - 1].form.start
  claim dates_resolve(ring)

  hops_keep_to_loop(standing, ring, hops)
  chain_stays_on(ring, home, hops)
  circle_goes_on(hops)
  prove every order in ring {
    leaves(hops, order.form.to) or not leaves(hops, order.form.from)
  }

  circle_is_covered(ring, hops)
  same_circle_resolves(ring, hops)
}

proof fn same_circle_resolves(ring: [Order], hops: [Order]) {
  require is_circle(hops), keeps_to(ring, hops)
  require every order in ring { leaves(hops, order.form.from) }
  require every hop in hops { leaves(ring, hop.form.from) }
  require every at in 1..hops.size { hops[at - 1].form.start <= hops[at].form.start }
  require hops[0].form.start < hops[hops.size - 1].form.start
  claim dates_resolve(ring)

  last = hops[hops.size - 1]
  prove every back in ring {
    if is_arrival_home(ring, back) { back.form.to == last.form.to }
  } by {
    if hops.find_where(hop => hop.form.from == back.form.from) is some(at) and at + 1 < hops.size {
      prove are_twins(back, hops[at])
      prove hops[at + 1].form.from == back.form.to and hops[at + 1].form.start >= back.form.start
    }
  }

  prove leaves(ring, hops[0].form.from) and leaves(ring, last.form.from)
  if ring.first_where(order => order.form.from == last.form.from) is some(back) {
    prove are_twins(back, last) and is_arrival_home(ring, back)
  }
}

proof fn hops_keep_to_loop(standing: [Order], ring: [Order], hops: [Order]) {
  require every order in ring { is_leading(standing, order) }
  require every hop in hops { may_be_followed(standing, hop) }
  claim keeps_to(ring, hops)
}

proof fn circle_goes_on(ring: [Order]) {
  require is_circle(ring)
  claim every order in ring { leaves(ring, order.form.to) }
}

proof fn chain_stays_on(ring: [Order], first: Str, hops: [Order]) {
  require is_chain(first, hops), keeps_to(ring, hops)
  require every order in ring { leaves(ring, order.form.to) }
  claim if leaves(ring, first) or any hop in hops { leaves(ring, hop.form.to) } {
    leaves(ring, end_of(first, hops))
  }

  claim if leaves(ring, first) {
    every hop in hops { leaves(ring, hop.form.from) }
  }

  if hops.size > 0 { chain_stays_on(ring, first, hops[..hops.size - 1]) }
}

proof fn circle_is_covered(ring: [Order], hops: [Order]) {
  require is_circle(ring), any order in ring { leaves(hops, order.form.from) }
  require every order in ring {
    leaves(hops, order.form.to) or not leaves(hops, order.form.from)
  }

  claim every order in ring { leaves(hops, order.form.from) }

  if ring.find_where(order => leaves(hops, order.form.from)) is some(met) {
    arc_is_covered(ring, hops, met, ring.size - 1)
  }
}

proof fn arc_is_covered(ring: [Order], hops: [Order], first: Int, last: Int) {
  require is_circle(ring), 0 <= first <= last < ring.size, leaves(hops, ring[first].form.from)
  require every order in ring {
    leaves(hops, order.form.to) or not leaves(hops, order.form.from)
  }

  claim leaves(hops, ring[last].form.from)

  if first < last { arc_is_covered(ring, hops, first, last - 1) }
}
