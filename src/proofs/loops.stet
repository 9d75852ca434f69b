// How a route behaves once it's on a loop, and where it can get off.
part of loops

// Concurrent orders may agree, so a route can take the twin of an order in the ring.
spec fn are_twins(a: Order, b: Order) -> Bool {
  a.form.from == b.form.from and a.form.to == b.form.to and a.form.start == b.form.start
}

// Wherever a hop starts on the ring, it does as the ring does.
spec fn keeps_to(ring: [Order], hops: [Order]) -> Bool {
  every hop in hops {
    every order in ring { order.form.from != hop.form.from or are_twins(order, hop) }
  }
}

pub proof fn loop_remains(in_force: [Order], subset: [Order], ring: [Order]) {
  require is_loop(in_force, ring)
  require every order in subset { in_force.has(order) }
  require every order in ring { subset.has(order) }
  claim is_loop(subset, ring)
}

pub proof fn loop_has_no_exit(standing: [Order], ring: [Order], first: Str, route: Route) {
  require is_loop(standing, ring), is_route(standing, first, route)
  claim if route.outcome is :deliver(_) { not reaches_loop(first, route.hops, ring) }

  trap_has_no_exit(standing, ring, first, route)
}

// A delivered letter that reaches a loop gets off it where one of its orders was set aside.
pub proof fn exit_was_set_aside(
  in_force: [Order],
  standing: [Order],
  ring: [Order],
  first: Str,
  route: Route,
) {
  require is_loop(in_force, ring), reaches_loop(first, route.hops, ring)
  require is_route(standing, first, route), route.outcome is :deliver(_)
  require every order in standing { in_force.has(order) }
  claim any order in ring {
    passes_through(first, route.hops, order.form.from) and not standing.has(order)
  }

  met = ring.filter(order => passes_through(first, route.hops, order.form.from))
  if every order in met { standing.has(order) } {
    circle_goes_on(ring)
    prove every order in met { is_leading(standing, order) }
    prove every order in met { passes_through(first, route.hops, order.form.to) } by {
      route_goes_on(standing, first, route, order)
    }

    trap_has_no_exit(standing, met, first, route)
  }
}

// `after` has a loop that `hops` reach, and leads the same way as they do until then.
pub proof fn closed_loop_holds(
  after: [Order],
  ring: [Order],
  first: Str,
  hops: [Order],
  route: Route,
) {
  require is_loop(after, ring), is_route(after, first, route), is_chain(first, hops)
  require every hop in hops { is_leading(after, hop) or leaves(ring, hop.form.from) }
  claim if route.outcome is :deliver(_) {
    passes_through(first, route.hops, end_of(first, hops)) and not reaches_loop(first, hops, ring)
  }

  loop_has_no_exit(after, ring, first, route)
  if route.outcome is :deliver(_) and hops.last() is some(last) {
    closed_loop_holds(after, ring, first, hops[..hops.size - 1], route)
    route_goes_on(after, first, route, last)
  }
}

// A letter that's addressed to a stop on another's route is delivered with it.
pub proof fn same_way_onward(
  standing: [Order],
  first: Str,
  route: Route,
  stop: Str,
  onward: Route,
) {
  require is_route(standing, first, route),
    passes_through(first, route.hops, stop),
    is_route(standing, stop, onward)
  claim if route.outcome is :deliver(here) and onward.outcome is :deliver(there) { here == there }

  if route.outcome is :deliver(_) and onward.outcome is :deliver(there) {
    chain_is_taken(standing, first, route, stop, onward.hops)
    stop_is_left(first, route.hops, there)
    prove every order in standing {
      if order.form.from == there and order.form.to == there and may_be_followed(standing, order) {
        not leaves(route.hops, there)
      }
    } by {
      hops_keep_to_loop(standing, [order], route.hops)
    }
  }
}

proof fn chain_is_taken(standing: [Order], first: Str, route: Route, stop: Str, hops: [Order]) {
  require is_route(standing, first, route), route.outcome is :deliver(_)
  require passes_through(first, route.hops, stop), is_chain(stop, hops)
  require every hop in hops { is_leading(standing, hop) }
  claim passes_through(first, route.hops, end_of(stop, hops))

  if hops.last() is some(last) {
    chain_is_taken(standing, first, route, stop, hops[..hops.size - 1])
    route_goes_on(standing, first, route, last)
  }
}

proof fn route_goes_on(standing: [Order], first: Str, route: Route, order: Order) {
  require is_route(standing, first, route), route.outcome is :deliver(_)
  require is_leading(standing, order), passes_through(first, route.hops, order.form.from)
  claim passes_through(first, route.hops, order.form.to)

  prove every other in standing {
    if other.form.from == order.form.from and may_be_followed(standing, other) {
      other.form.to == order.form.to
    }
  } by {
    hops_keep_to_loop(standing, [order], [other])
  }

  stop_is_left(first, route.hops, order.form.from)
}

proof fn stop_is_left(first: Str, hops: [Order], address: Str) {
  require is_chain(first, hops)
  claim passes_through(first, hops, address)
    == (leaves(hops, address) or address == end_of(first, hops))

  if hops.size > 0 { stop_is_left(first, hops[..hops.size - 1], address) }
}

proof fn chain_goes_round(ring: [Order], first: Str, hops: [Order]) {
  require is_circle(ring), is_chain(first, hops), keeps_to(ring, hops), covers(ring, hops)
  require leaves(hops, end_of(first, hops))
  require every at in 1..hops.size { hops[at].form.from != first }
  claim end_of(first, hops) == first and covers(hops, ring)

  if hops.find_where(hop => hop.form.from == end_of(first, hops)) is some(at) {
    circle = hops[at..]
    circle_goes_on(circle)
    prove every order in ring {
      leaves(circle, order.form.to) or not leaves(circle, order.form.from)
    }

    circle_is_covered(ring, circle)
    prove hops[0].form.from == first and leaves(circle, first)
  }
}

proof fn same_dates(ring: [Order], hops: [Order]) {
  require keeps_to(ring, hops), covers(ring, hops), covers(hops, ring)
  claim if dates_resolve(hops) { dates_resolve(ring) }

  prove every order in ring {
    every hop in hops {
      if are_twins(order, hop) { is_arrival_home(ring, order) == is_arrival_home(hops, hop) }
    }
  }
}

proof fn trap_has_no_exit(standing: [Order], ring: [Order], first: Str, route: Route) {
  require is_route(standing, first, route)
  require every order in ring {
    is_leading(standing, order) and order.form.from != order.form.to and leaves(ring, order.form.to)
  }

  claim if route.outcome is :deliver(_) { not reaches_loop(first, route.hops, ring) }

  hops_keep_to_loop(standing, ring, route.hops)
  chain_stays_on(ring, first, route.hops)
  if route.outcome is :deliver(end) {
    prove every order in standing {
      if order.form.from == end and order.form.to == end and may_be_followed(standing, order) {
        not leaves(ring, end)
      }
    } by {
      hops_keep_to_loop(standing, ring, [order])
    }
  }
}

pub proof fn round_trip_resolves(standing: [Order], ring: [Order], home: Str, hops: [Order]) {
  require is_loop(standing, ring), leaves(ring, home)
  require is_chain(home, hops), hops.size > 0, end_of(home, hops) == home
  require every hop in hops { may_be_followed(standing, hop) }
  require every at in 1..hops.size { hops[at - 1].form.start <= hops[at].form.start }
  require hops[0].form.start < hops[hops.size - 1].form.start
  claim dates_resolve(ring)

  hops_keep_to_loop(standing, ring, hops)
  chain_stays_on(ring, home, hops)
  circle_goes_on(hops)
  prove every order in ring {
    leaves(hops, order.form.to) or not leaves(hops, order.form.from)
  }

  circle_is_covered(ring, hops)
  same_circle_resolves(ring, hops)
}

proof fn same_circle_resolves(ring: [Order], hops: [Order]) {
  require is_circle(hops), keeps_to(ring, hops)
  require every order in ring { leaves(hops, order.form.from) }
  require every hop in hops { leaves(ring, hop.form.from) }
  require every at in 1..hops.size { hops[at - 1].form.start <= hops[at].form.start }
  require hops[0].form.start < hops[hops.size - 1].form.start
  claim dates_resolve(ring)

  last = hops[hops.size - 1]
  prove every back in ring {
    if is_arrival_home(ring, back) { back.form.to == last.form.to }
  } by {
    if hops.find_where(hop => hop.form.from == back.form.from) is some(at) and at + 1 < hops.size {
      prove are_twins(back, hops[at])
      prove hops[at + 1].form.from == back.form.to and hops[at + 1].form.start >= back.form.start
    }
  }

  prove leaves(ring, hops[0].form.from) and leaves(ring, last.form.from)
  if ring.first_where(order => order.form.from == last.form.from) is some(back) {
    prove are_twins(back, last) and is_arrival_home(ring, back)
  }
}

proof fn hops_keep_to_loop(standing: [Order], ring: [Order], hops: [Order]) {
  require every order in ring { is_leading(standing, order) }
  require every hop in hops { may_be_followed(standing, hop) }
  claim keeps_to(ring, hops)
}

proof fn circle_goes_on(ring: [Order]) {
  require is_circle(ring)
  claim every order in ring { leaves(ring, order.form.to) }
}

proof fn chain_stays_on(ring: [Order], first: Str, hops: [Order]) {
  require is_chain(first, hops), keeps_to(ring, hops)
  require every order in ring { leaves(ring, order.form.to) }
  claim if leaves(ring, first) or any hop in hops { leaves(ring, hop.form.to) } {
    leaves(ring, end_of(first, hops))
  }

  claim if leaves(ring, first) {
    every hop in hops { leaves(ring, hop.form.from) }
  }

  if hops.size > 0 { chain_stays_on(ring, first, hops[..hops.size - 1]) }
}

proof fn circle_is_covered(ring: [Order], hops: [Order]) {
  require is_circle(ring), any order in ring { leaves(hops, order.form.from) }
  require every order in ring {
    leaves(hops, order.form.to) or not leaves(hops, order.form.from)
  }

  claim every order in ring { leaves(hops, order.form.from) }

  if ring.find_where(order => leaves(hops, order.form.from)) is some(met) {
    arc_is_covered(ring, hops, met, ring.size - 1)
  }
}

proof fn arc_is_covered(ring: [Order], hops: [Order], first: Int, last: Int) {
  require is_circle(ring), 0 <= first <= last < ring.size, leaves(hops, ring[first].form.from)
  require every order in ring {
    leaves(hops, order.form.to) or not leaves(hops, order.form.from)
  }

  claim leaves(hops, ring[last].form.from)

  if first < last { arc_is_covered(ring, hops, first, last - 1) }
}
