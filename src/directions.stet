// Which order applies at one address. The orders here are all in force, and all for one resident.
part proofs/directions

import ./disputes {
  are_in_dispute, disputes_are_mutual, has_conflict, has_opponent, is_side, only_rivals_matter,
  withdraws,
}
import ./orders { Order, are_concurrent }
import ./rivals { contenders, highest_first, is_leading, outranks, rank }

pub type Direction =
  | no_order
  | keep(Order)  // An order from the address to itself, for someone who stays behind.
  | forward(Order)
  | disputed(List<Order>)

pub fn direction_at(in_force: [Order], address: Str) -> Direction {
  claim (result is :no_order) == every order in in_force { order.form.from != address }
  claim (result is :disputed(_)) == has_conflict(in_force, address)
  claim if result is :forward(chosen) | :keep(chosen) {
    chosen.form.from == address
      and is_leading(in_force, chosen)
      and (chosen.form.to == address) == (result is :keep(_))
  }

  claim if result is :disputed(rivals) {
    every order: Order {
      rivals.has(order) == (in_force.has(order) and is_side(in_force, address, order))
    }
  }

  claim if result is :disputed(rivals) {
    any a in rivals {
      any b in rivals { a.form.to != b.form.to }
    }
  }

  leaving = contenders(in_force, address)
  leader = leaving.max_by(rank) else return :no_order
  prove is_leading(in_force, leader)
  by_rank = highest_first(leaving)
  proof only_rivals_matter(in_force, by_rank)
  proof disputes_are_mutual(in_force)
  sides = leaving.filter(order => has_opponent(by_rank, order))
  prove every order in leaving { sides.has(order) == is_side(in_force, address, order) }
  prove if not sides.is_empty() { sides.has(sides[0]) and has_conflict(in_force, address) }
  if not sides.is_empty() { return :disputed(sides) }
  if leader.form.to == address { :keep(leader) } else { :forward(leader) }
}
