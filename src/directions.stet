// Which order applies at one address. The orders here are all in force, and all for one resident.
import time { Date }
import ./orders { Order, are_concurrent }

pub type Direction =
  | no_order
  | keep(Order)  // An order from the address to itself, for someone who stays behind.
  | forward(Order)
  | disputed(List<Order>)

// The later start ranks higher. On one day, a stay outranks a move, which outlasts it anyway, and
// otherwise the later entry is a correction.
fn rank(order: Order) -> (Date, Bool, Int) {
  (order.form.start, order.form.term is :stay(_), order.revision)
}

// Of two orders for one subject and address, neither can replace the other unless a clerk saw both.
pub fn replaces(newer: Order, older: Order) -> Bool {
  claim if result { newer != older and newer.form.start >= older.form.start }

  rank(older) < rank(newer) and not are_concurrent(newer, older)
}

// They lead out of one address, and are both the resident's own or both the household's.
pub fn are_rivals(a: Order, b: Order) -> Bool {
  a.form.from == b.form.from and a.is_personal() == b.is_personal()
}

// The order is replaced from its first day, so nobody has gone where it leads.
pub fn is_corrected(in_force: [Order], order: Order) -> Bool {
  in_force.any(
    other => other.form.start == order.form.start
      and are_rivals(other, order)
      and replaces(other, order)
  )
}

pub fn departures(in_force: [Order], address: Str) -> List<Order> {
  in_force.filter(order => order.form.from == address)
}

// The resident's own orders out of the address, or if there are none, the household's.
pub fn contenders(in_force: [Order], address: Str) -> List<Order> {
  spec is_overridden = any own in in_force { own.form.from == address and own.is_personal() }
  claim every order: Order {
    result.has(order)
      == (in_force.has(order)
        and order.form.from == address
        and order.is_personal() == is_overridden)
  }

  leaving = departures(in_force, address)
  has_own = leaving.any(order => order.is_personal())
  leaving.filter(order => order.is_personal() == has_own)
}

// A household's order is never followed past the resident's own. And no order is followed past a
// rival that leads somewhere else, unless that rival has been replaced.
pub spec fn may_be_followed(in_force: [Order], chosen: Order) -> Bool {
  in_force.has(chosen) and every other in in_force {
    if other.form.from != chosen.form.from {
      true
    } else if other.is_personal() != chosen.is_personal() {
      chosen.is_personal()
    } else {
      other.form.to == chosen.form.to or is_replaced(in_force, other)
    }
  }
}

spec fn is_replaced(in_force: [Order], order: Order) -> Bool {
  any newer in in_force {
    newer != order
      and newer.form.from == order.form.from
      and newer.is_personal() == order.is_personal()
      and newer.form.start >= order.form.start
      and not are_concurrent(newer, order)
  }
}

pub fn direction_at(in_force: [Order], address: Str) -> Direction {
  claim (result is :no_order) == every order in in_force { order.form.from != address }
  claim if result is :keep(chosen) { chosen.form.to == address }
  claim if result is :forward(chosen) | :keep(chosen) {
    chosen.form.from == address and may_be_followed(in_force, chosen)
  }

  claim if result is :disputed(rivals) {
    (every rival in rivals { in_force.has(rival) and rival.form.from == address })
      and any a in rivals {
        any b in rivals { a.form.to != b.form.to }
      }
  }

  leaving = contenders(in_force, address)
  leader = leaving.max_by(rank) else return :no_order
  unreplaced = leaving.filter(order => not leaving.any(other => replaces(other, order)))
  prove every order in leaving { unreplaced.has(order) or is_replaced(in_force, order) }
  if unreplaced.any(order => order.form.to != leader.form.to) { return :disputed(unreplaced) }
  if leader.form.to == address { :keep(leader) } else { :forward(leader) }
}

pub fn is_disputed(in_force: [Order], address: Str) -> Bool {
  direction_at(in_force, address) is :disputed(_)
}

// The resident's own order may be overriding the dispute for now.
pub fn is_in_household_dispute(in_force: [Order], order: Order) -> Bool {
  address = order.form.from
  not order.is_personal()
    and is_disputed(departures(in_force, address).filter(other => not other.is_personal()), address)
}

// Setting aside orders out of other addresses neither starts nor ends a dispute at this one.
pub proof fn dispute_is_local(in_force: [Order], address: Str, is_kept: fn(Order) -> Bool) {
  require every order in in_force { order.form.from != address or is_kept(order) }
  claim is_disputed(in_force.filter(is_kept), address) == is_disputed(in_force, address)

  narrower_filter_wins(in_force, is_kept, order => order.form.from == address)
}

proof fn narrower_filter_wins(all: [Order], wide: fn(Order) -> Bool, narrow: fn(Order) -> Bool) {
  require every order in all { wide(order) or not narrow(order) }
  claim identical(all.filter(wide).filter(narrow), all.filter(narrow))

  if all.size > 0 { narrower_filter_wins(all[..all.size - 1], wide, narrow) }
}
