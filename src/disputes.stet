// When concurrent orders put an address in dispute, and what ends that. The orders here are all in
// force, and all for one resident.
part proofs/disputes

import ./orders { Order, are_concurrent }
import ./rivals {
  are_rivals, contenders, departures, highest_first, is_overridden, outranks, rank, replaces,
  supersedes,
}

// They lead different ways, and neither replaces the other.
pub spec fn are_opposed(a: Order, b: Order) -> Bool {
  a.form.to != b.form.to and not supersedes(a, b) and not supersedes(b, a)
}

pub fn clash(a: Order, b: Order) -> Bool {
  claim if are_rivals(a, b) { result == are_opposed(a, b) }

  a.form.to != b.form.to and not replaces(a, b) and not replaces(b, a)
}

// This includes those whose dispute with the order is over.
pub fn opposing(in_force: [Order], order: Order) -> List<Order> {
  claim every other: Order {
    result.has(other)
      == (in_force.has(other) and are_rivals(other, order) and are_opposed(other, order))
  }

  in_force.filter(other => are_rivals(other, order) and clash(other, order))
}

// The two are opposed out of one address, and no order in force has ended that.
pub spec fn are_in_dispute(in_force: [Order], a: Order, b: Order) -> Bool {
  opaque

  claim if result { are_rivals(a, b) and are_opposed(a, b) }

  are_rivals(a, b)
    and are_opposed(a, b)
    and every newer in in_force { not withdraws(newer, a, b) and not withdraws(newer, b, a) }
}

// `newer` takes `side` out of its dispute with `other`. An order that wins by date but was entered
// first says nothing about a dispute that arose later. One that knew of both sides mustn't leave
// the other to win by its date, against what the clerk entered.
pub fn withdraws(newer: Order, side: Order, other: Order) -> Bool {
  are_rivals(newer, side)
    and newer.knew_of(side)
    and replaces(newer, side)
    and (not newer.knew_of(other) or replaces(newer, other) or newer.form.to == other.form.to)
}

pub fn opponents(in_force: [Order], order: Order) -> List<Order> {
  claim every other: Order {
    result.has(other) == (in_force.has(other) and are_in_dispute(in_force, order, other))
  }

  in_force.filter(other => is_opponent(in_force, order, other))
}

fn is_opponent(in_force: [Order], order: Order, other: Order) -> Bool {
  claim result == are_in_dispute(in_force, order, other)

  clash(order, other)
    and are_rivals(order, other)
    and not in_force.any(newer => withdraws(newer, order, other) or withdraws(newer, other, order))
}

pub fn has_opponent(rivals: [Order], order: Order) -> Bool {
  claim result == any other in rivals { are_in_dispute(rivals, order, other) }

  rivals.any(other => is_opponent(rivals, order, other))
}

// The order is one side of a dispute at the address, and isn't overridden.
pub spec fn is_side(in_force: [Order], address: Str, order: Order) -> Bool {
  order.form.from == address
    and not is_overridden(in_force, order)
    and any other in in_force { are_in_dispute(in_force, order, other) }
}

pub spec fn has_conflict(in_force: [Order], address: Str) -> Bool {
  any order in in_force { is_side(in_force, address, order) }
}

pub fn is_disputed(in_force: [Order], address: Str) -> Bool {
  claim result == has_conflict(in_force, address)

  by_rank = highest_first(contenders(in_force, address))
  proof only_rivals_matter(in_force, by_rank)
  prove every order in by_rank {
    has_opponent(by_rank, order) == is_side(in_force, address, order)
  }

  by_rank.any(order => has_opponent(by_rank, order))
}

// The resident's own order may be overriding the conflict for now.
pub spec fn has_household_conflict(in_force: [Order], address: Str) -> Bool {
  any a in in_force {
    a.form.from == address
      and not a.is_personal()
      and any b in in_force { are_in_dispute(in_force, a, b) }
  }
}

pub fn is_in_household_dispute(in_force: [Order], order: Order) -> Bool {
  claim result == (not order.is_personal() and has_household_conflict(in_force, order.form.from))

  if order.is_personal() { return false }

  address = order.form.from
  leaving = departures(in_force, address).filter(other => not other.is_personal())
  proof only_rivals_matter(in_force, leaving)

  is_disputed(leaving, address)
}

// Leaving this order out might hide a conflict.
pub spec fn is_contested(in_force: [Order], order: Order) -> Bool {
  has_conflict(in_force, order.form.from)
    or (not order.is_personal() and has_household_conflict(in_force, order.form.from))
}

// Every address that was in dispute still is, and so is each where the household's orders were.
pub spec fn keeps_disputes(in_force: [Order], subset: [Order]) -> Bool {
  every address: Text {
    (has_conflict(subset, address) or not has_conflict(in_force, address))
      and (has_household_conflict(subset, address) or not has_household_conflict(in_force, address))
  }
}

// The other orders, or none if leaving this one out would end the last open dispute among its
// rivals (rule 4).
pub fn safely_without(in_force: [Order], left_out: Order) -> List<Order>? {
  claim if result is some(rest) {
    (every order: Order {
      rest.has(order) == (in_force.has(order) and order != left_out)
    }) and keeps_disputes(in_force, rest)
  }

  rest = in_force.filter(order => order != left_out)
  if has_opponent(in_force, left_out) and not is_disputed_beside(rest, left_out) { return none }

  proof other_disputes_remain(in_force, rest, left_out)
  proof rivals_keep_disputes(in_force, rest)
  rest
}

// Two orders for this one's subject are in dispute at its address.
spec fn has_dispute_beside(in_force: [Order], order: Order) -> Bool {
  any a in in_force {
    are_rivals(a, order) and any b in in_force { are_in_dispute(in_force, a, b) }
  }
}

fn is_disputed_beside(in_force: [Order], order: Order) -> Bool {
  claim if result { has_dispute_beside(in_force, order) }

  rivals = in_force.filter(other => are_rivals(other, order))
  proof only_rivals_matter(in_force, rivals)

  is_disputed(rivals, order.form.from)
}
