// How the orders out of one address rank: a person's own overrides the household's, and a later one
// replaces an earlier. The orders here are all for one resident.
import time { Date }
import ./orders { Order, are_concurrent }

// They lead out of one address, and are both the resident's own or both the household's.
pub fn are_rivals(a: Order, b: Order) -> Bool {
  a.form.from == b.form.from and a.is_personal() == b.is_personal()
}

// The later start ranks higher. On one day, a stay outranks a move, which outlasts it anyway, and
// otherwise the later entry is a correction.
pub fn rank(order: Order) -> (Date, Bool, Int) {
  (order.form.start, order.form.term is :stay(_), order.revision)
}

// An order of high rank has usually ended an old dispute, so a search for one stops early.
pub fn highest_first(take rivals: List<Order>) -> List<Order> {
  claim every order: Order { result.has(order) == (old rivals).has(order) }

  rivals.sort_by(rank)
  rivals.reverse()
  rivals
}

// Of two orders for one subject and address, neither can replace the other unless a clerk saw both.
pub fn replaces(newer: Order, older: Order) -> Bool {
  claim if result { newer != older and newer.form.start >= older.form.start }
  claim (result and are_rivals(newer, older)) == supersedes(newer, older)

  rank(older) < rank(newer) and not are_concurrent(newer, older)
}

pub spec fn supersedes(newer: Order, older: Order) -> Bool {
  outranks(newer, older) and not are_concurrent(newer, older)
}

// Both are for one subject and address, and `newer` wins by NOTES.md's rules on dates.
pub spec fn outranks(newer: Order, older: Order) -> Bool {
  newer.form.from == older.form.from
    and newer.is_personal() == older.is_personal()
    and if newer.form.start != older.form.start {
      newer.form.start > older.form.start
    } else if (newer.form.term is :move) != (older.form.term is :move) {
      older.form.term is :move
    } else {
      newer.revision > older.revision
    }
}

// The order is replaced from its first day, so nobody has gone where it leads.
pub fn is_corrected(in_force: [Order], order: Order) -> Bool {
  claim result == any other in in_force {
    other.form.start == order.form.start and supersedes(other, order)
  }

  in_force.any(
    other => other.form.start == order.form.start
      and are_rivals(other, order)
      and replaces(other, order)
  )
}

pub fn departures(in_force: [Order], address: Str) -> List<Order> {
  in_force.filter(order => order.form.from == address)
}

// The resident's own orders out of the address, or if there are none, the household's.
pub fn contenders(in_force: [Order], address: Str) -> List<Order> {
  spec has_own_order = any own in in_force { own.form.from == address and own.is_personal() }
  claim every order: Order {
    result.has(order)
      == (in_force.has(order)
        and order.form.from == address
        and order.is_personal() == has_own_order)
  }

  leaving = departures(in_force, address)
  has_own = leaving.any(order => order.is_personal())
  leaving.filter(order => order.is_personal() == has_own)
}

pub spec fn is_overridden(in_force: [Order], order: Order) -> Bool {
  not order.is_personal()
    and any own in in_force { own.is_personal() and own.form.from == order.form.from }
}

// No order out of its address comes before this one.
pub spec fn is_leading(in_force: [Order], order: Order) -> Bool {
  in_force.has(order)
    and not is_overridden(in_force, order)
    and every other in in_force { not outranks(other, order) }
}
