// Why putting a loop back holds a letter, and why the letters that get past one go to one address.
part of guesses

proof fn restored_loop_holds(
  before: [Order],
  after: [Order],
  ring: [Order],
  first: Str,
  route: Route,
) {
  require is_loop(before + ring, ring),
    is_route(before, first, route),
    reaches_loop(first, route.hops, ring)
  require every order: Order { after.has(order) == (before.has(order) or ring.has(order)) }
  claim every other: Route {
    if is_route(after, first, other) { other.outcome is not :deliver(_) }
  }

  loop_remains(before + ring, after, ring)
  prove every other: Route {
    if is_route(after, first, other) { other.outcome is not :deliver(_) }
  } by {
    closed_loop_holds(after, ring, first, route.hops, other)
  }
}

pub proof fn loop_has_one_exit(
  live: [Order],
  standing: [Order],
  ring: List<Order>,
  first: Str,
  one: Route,
  second: Str,
  other: Route,
) {
  require is_unresolved_loop(live, ring)
  require is_route(standing, first, one), reaches_loop(first, one.hops, ring)
  require is_route(standing, second, other), reaches_loop(second, other.hops, ring)

  claim if one.outcome is :deliver(here) and other.outcome is :deliver(there) {
    here == there or not loops_agree(live, standing, first, one)
  }

  if one.outcome is :deliver(_)
      and other.outcome is :deliver(_)
      and loops_agree(live, standing, first, one)
      and ring.first_where(order => passes_through(second, other.hops, order.form.from))
        is some(met) {
    prove leads_to(standing, met.form.from, one.outcome)
    prove every onward: Route {
      if is_route(standing, met.form.from, onward) and onward.outcome == one.outcome {
        one.outcome == other.outcome
      }
    } by {
      same_way_onward(standing, second, other, met.form.from, onward)
    }
  }
}
