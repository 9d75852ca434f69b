// Which orders have a bearing on an address. Someone may also forward a dorm's or an office's
// letters, and that says nothing about where they live.
import ./disputes { has_conflict, has_household_conflict }
import ./orders { Order }

// The orders that are joined to the address by a series of others, whichever way those lead.
pub fn linked_orders(in_force: [Order], address: Str) -> List<Order> {
  claim every order in result { in_force.has(order) }

  // None is left out that a letter to the address could meet.
  claim has_departures(result, in_force, address)
  claim every link in result { has_departures(result, in_force, link.form.to) }
  claim is_group(result, in_force)
  claim every group: List<Order> {
    if is_group(group, in_force) {
      every link in result { group.has(link) == touches(group, address) }
    }
  }

  var linked = Set.of([address])
  while in_force.first_where(order => linked.has(order.form.from) != linked.has(order.form.to))
      is some(link) {
    invariant linked.has(address)
    invariant every group: List<Order> {
      if is_group(group, in_force) {
        every other in linked { touches(group, other) == touches(group, address) }
      }
    }

    decreases in_force.count(
      order => not (linked.has(order.form.from) and linked.has(order.form.to))
    )

    linked.add(link.form.from)
    linked.add(link.form.to)
  }

  in_force.filter(order => linked.has(order.form.from))
}

// Some of the orders in force, in the same sequence, that share no address with the others.
spec fn is_group(group: [Order], in_force: [Order]) -> Bool {
  identical(group, in_force.filter(order => group.has(order))) and every order in in_force {
    group.has(order) == touches(group, order.form.from)
      and group.has(order) == touches(group, order.form.to)
  }
}

spec fn touches(group: [Order], address: Str) -> Bool {
  any order in group { order.form.from == address or order.form.to == address }
}

pub proof fn one_link_joins_all(in_force: [Order], first: Str, second: Str, link: Order) {
  spec one = linked_orders(in_force, first)
  spec other = linked_orders(in_force, second)

  require one.has(link), other.has(link)

  claim identical(one, other)

  filter_same(in_force, order => one.has(order), order => other.has(order))
}

pub spec fn has_departures(linked: [Order], in_force: [Order], address: Str) -> Bool {
  every order in in_force { order.form.from != address or linked.has(order) }
}

pub proof fn conflict_is_linked(linked: [Order], in_force: [Order], address: Str) {
  require every order in linked { in_force.has(order) }
  require has_departures(linked, in_force, address)
  claim if has_conflict(in_force, address) { has_conflict(linked, address) }
  claim if has_household_conflict(in_force, address) { has_household_conflict(linked, address) }
}
