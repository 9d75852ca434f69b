// Why putting a loop back holds a letter, and why the letters that get past one go to one address.
part of guesses

proof fn restored_loop_holds(
  before: [Order],
  after: [Order],
  ring: [Order],
  first: Str,
  route: Route,
) {
  require is_loop(before + ring, ring),
    is_route(before, first, route),
    reaches_loop(first, route.hops, ring)
  require every order: Order { after.has(order) == (before.has(order) or ring.has(order)) }
  claim every other: Route {
    if is_route(after, first, other) { other.outcome is not :deliver(_) }
  }

  loop_remains(before + ring, after, ring)
  prove every other: Route {
    if is_route(after, first, other) { other.outcome is not :deliver(_) }
  } by {
    closed_loop_holds(after, ring, first, route.hops, other)
  }
}

pub proof fn loop_has_one_exit(live: [Order], ring: List<Order>, first: Str, second: Str) {
  spec one = judge(live, first).route
  spec other = judge(live, second).route

  require is_unresolved_loop(live, ring)
  require reaches_loop(first, one.hops, ring), reaches_loop(second, other.hops, ring)

  claim if one.outcome is :deliver(here) and other.outcome is :deliver(there) {
    here == there or end_of_story(live) == here
  }

  guess = apply_homecomings(live).orders
  if one.outcome is :deliver(here)
      and other.outcome is :deliver(_)
      and end_of_story(live) != here
      and ring.first_where(order => passes_through(second, other.hops, order.form.from))
        is some(met) {
    prove leads_to(guess, met.form.from, one.outcome)
    prove every onward: Route {
      if is_route(guess, met.form.from, onward) and onward.outcome == one.outcome {
        one.outcome == other.outcome
      }
    } by {
      same_way_onward(guess, second, other, met.form.from, onward)
    }
  }
}
