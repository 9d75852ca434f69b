// Why each homecoming keeps the claims of apply_homecomings true.
part of homecomings

// Leaving orders out doesn't revive one that they replaced, unless the resident missed them.
spec fn keeps_replacements(in_force: [Order], standing: [Order]) -> Bool {
  every order in standing {
    every newer in in_force {
      if outranks(newer, order) { standing.has(newer) or may_be_apart(in_force, newer) }
    }
  }
}

spec fn is_valid_return(standing: [Order], back: Order) -> Bool {
  standing.has(back)
    and back.form.from != back.form.to
    and not has_conflict(standing, back.form.to)
    and every newer in standing {
      not outranks(newer, back) or is_later_travel(standing, newer, back)
    }
}

proof fn homecoming_is_fair(in_force: [Order], before: [Order], after: [Order], back: Order) {
  require is_fair_selection(in_force, before), keeps_replacements(in_force, before)
  require is_valid_return(before, back), is_made_together(in_force, back)
  require every order: Order {
    after.has(order)
      == (before.has(order) and not (leads_back(back, order) and not is_contested(before, order)))
  }

  claim is_fair_selection(in_force, after)
  claim keeps_replacements(in_force, after)

  conflict_remains(in_force, before, back.form.to)
  prove in_force.has(back) and went_ahead(in_force, back)
}

// The return breaks a loop only if dates resolve it, or the loop takes in later travels.
spec fn respects_loops(standing: [Order], back: Order) -> Bool {
  every ring: List<Order> {
    if is_judged_with(standing, ring, back) { dates_resolve(ring) }
  }
}

spec fn is_judged_with(standing: [Order], ring: [Order], back: Order) -> Bool {
  is_loop(standing, ring)
    and leaves(ring, back.form.to)
    and every order in ring { not is_later_travel(standing, order, back) }
}

proof fn homecoming_keeps_real_loops(
  in_force: [Order],
  before: [Order],
  after: [Order],
  back: Order,
) {
  require keeps_real_loops(in_force, before), respects_loops(before, back), before.has(back)
  require every order in before {
    in_force.has(order) and (after.has(order) or leads_back(back, order))
  }

  claim keeps_real_loops(in_force, after)

  prove every ring: List<Order> {
    if is_real_loop(in_force, ring) {
      every order in ring { after.has(order) }
    }
  } by {
    loop_remains(in_force, before, ring)
    prove not is_judged_with(before, ring, back)
    if ring.first_where(order => leads_back(back, order)) is some(out) {
      prove any later in ring { is_later_travel(in_force, later, back) }
      prove out.is_personal()
      prove is_from_earlier_trip(in_force, ring, out)
    }
  }
}
