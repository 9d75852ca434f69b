// When a dispute is sure to be open, and when it survives leaving some orders out.
part of disputes

// Whatever else is on file, two concurrent orders are in dispute until a clerk who knew of one of
// them enters an order that outranks it.
pub proof fn unanswered_orders_conflict(in_force: [Order], address: Str, a: Order, b: Order) {
  spec leaving = contenders(in_force, address)

  require leaving.has(a), leaving.has(b), are_concurrent(a, b), a.form.to != b.form.to
  require every other in leaving {
    not (other.knew_of(a) and outranks(other, a)) and not (other.knew_of(b) and outranks(other, b))
  }

  claim has_conflict(in_force, address)

  prove are_in_dispute(in_force, a, b)
}

// If two sides knew nothing of each other and name no destination in common, then no choice of
// dates or corrections lets either of them win.
pub proof fn separate_sides_conflict(in_force: [Order], address: Str, side: fn(Order) -> Bool) {
  spec leaving = contenders(in_force, address)

  require any order in leaving { side(order) }
  require any order in leaving { not side(order) }
  require every a in leaving {
    every b in leaving {
      side(a) == side(b) or (are_concurrent(a, b) and a.form.to != b.form.to)
    }
  }

  claim has_conflict(in_force, address)

  if leaving.filter(order => side(order)).max_by(rank) is some(ours)
      and leaving.filter(order => not side(order)).max_by(rank) is some(theirs) {
    leader_is_unreplaced(in_force, address, ours)
    leader_is_unreplaced(in_force, address, theirs)
    prove are_in_dispute(in_force, ours, theirs)
  }
}

proof fn leader_is_unreplaced(in_force: [Order], address: Str, leader: Order) {
  spec leaving = contenders(in_force, address)

  require leaving.has(leader)
  require every other in leaving { rank(other) <= rank(leader) or are_concurrent(other, leader) }

  claim every newer in in_force { not supersedes(newer, leader) }
}

pub proof fn only_rivals_matter(in_force: [Order], subset: [Order]) {
  require every order in subset { in_force.has(order) }
  require every order in subset {
    every other in in_force { subset.has(other) or not are_rivals(order, other) }
  }

  claim every a in subset {
    every b in subset {
      are_in_dispute(subset, a, b) == are_in_dispute(in_force, a, b)
    }
  }
}

pub proof fn disputes_are_mutual(in_force: [Order]) {
  claim every a in in_force {
    every b in in_force {
      are_in_dispute(in_force, a, b) == are_in_dispute(in_force, b, a)
    }
  }
}

pub proof fn conflict_remains(in_force: [Order], subset: [Order], address: Str) {
  require every order in subset { in_force.has(order) }
  require every order in in_force { subset.has(order) or not is_contested(in_force, order) }
  claim if has_conflict(in_force, address) { has_conflict(subset, address) }
  claim if has_household_conflict(in_force, address) { has_household_conflict(subset, address) }
}

proof fn other_disputes_remain(in_force: [Order], subset: [Order], left_out: Order) {
  require every order: Order {
    subset.has(order) == (in_force.has(order) and order != left_out)
  }

  require has_dispute_beside(subset, left_out)
    or every other in in_force { not are_in_dispute(in_force, left_out, other) }

  claim every a in in_force {
    every b in in_force {
      has_dispute_beside(subset, a) or not are_in_dispute(in_force, a, b)
    }
  }

  prove every a in subset {
    every b in subset {
      are_in_dispute(subset, a, b) or not are_in_dispute(in_force, a, b)
    }
  }
}

proof fn rivals_keep_disputes(in_force: [Order], subset: [Order]) {
  require every order in subset { in_force.has(order) }
  require every a in in_force {
    every b in in_force {
      has_dispute_beside(subset, a) or not are_in_dispute(in_force, a, b)
    }
  }

  claim keeps_disputes(in_force, subset)
}
