// Which order applies at one address. The orders here are all in force, and all for one resident.
import time { Date }
import ./orders { Order, are_concurrent }

pub type Direction =
  | no_order
  | keep(Order)  // An order from the address to itself, for someone who stays behind.
  | forward(Order)
  | disputed(List<Order>)

// The later start ranks higher. On one day, a stay outranks a move, which outlasts it anyway, and
// otherwise the later entry is a correction.
fn rank(order: Order) -> (Date, Bool, Int) {
  (order.form.start, order.form.term is :stay(_), order.revision)
}

// Of two orders for one subject and address, neither can replace the other unless a clerk saw both.
pub fn replaces(newer: Order, older: Order) -> Bool {
  rank(older) < rank(newer) and not are_concurrent(newer, older)
}

// The resident's own orders out of the address, or if there are none, the household's.
pub fn contenders(in_force: [Order], address: Str) -> List<Order> {
  has_own = in_force.any(order => order.form.from == address and order.is_personal())
  in_force.filter(order => order.form.from == address and order.is_personal() == has_own)
}

pub fn direction_at(in_force: [Order], address: Str) -> Direction {
  leaving = contenders(in_force, address)
  leader = leaving.max_by(rank) else return :no_order
  unreplaced = leaving.filter(order => not leaving.any(other => replaces(other, order)))
  if unreplaced.any(order => order.form.to != leader.form.to) { return :disputed(unreplaced) }
  if leader.form.to == address { :keep(leader) } else { :forward(leader) }
}
