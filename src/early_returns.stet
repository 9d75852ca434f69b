// Tells a household's early return from visiting a member from a move that takes them along.
import time { Date }
import ./directions { direction_at }
import ./homecomings { apply_homecomings }
import ./links { linked_orders }
import ./orders { Order }
import ./rivals { are_rivals, is_corrected, replaces }

// `uncancelled` has the household's stays, even those that are over.
pub fn is_return_from_visit(in_force: [Order], uncancelled: [Order], order: Order) -> Bool {
  claim if result { may_return_from_visit(in_force, uncancelled, order) }

  uncancelled.any(
    stay => is_early_return(order, stay)
      and not (is_own_home(uncancelled, order) and is_corrected(uncancelled, stay))
      and lived_at(in_force, stay.form.to, stay.form.start)
  )
}

pub spec fn may_return_from_visit(in_force: [Order], uncancelled: [Order], back: Order) -> Bool {
  not back.is_personal() and back.form.term is :move and any stay in uncancelled {
    not stay.is_personal()
      and stay.form.from == back.form.to
      and stay.form.to == back.form.from
      and (stay.form.term is :stay(last_day) and stay.form.start <= back.form.start <= last_day)
      and any own in in_force {
        own.is_personal() and own.form.to == stay.form.to and own.form.start < stay.form.start
      }
  }
}

fn is_early_return(back: Order, stay: Order) -> Bool {
  stay.form.term is :stay(_)
    and back.form.term is :move
    and not (stay.is_personal() or back.is_personal())
    and back.form.from == stay.form.to
    and back.form.to == stay.form.from
    and stay.timing(back.form.start) == :in_force
}

// The household had moved to the address that it's leaving, or gone on a stay from there. It then
// needs no stay to be there, so a form that was corrected is no sign of a visit.
fn is_own_home(uncancelled: [Order], leaving: Order) -> Bool {
  uncancelled.any(order => {
    home = if order.form.term is :move { order.form.to } else { order.form.from }
    not order.is_personal() and home == leaving.form.from and order.form.start <= leaving.form.start
  })
}

// Going by the orders that start before the day, one of the member's own has brought them to the
// address, and none has taken them away. Theirs may be in dispute, so that a ruling for it works.
fn lived_at(in_force: [Order], address: Str, day: Date) -> Bool {
  claim if result {
    any own in in_force {
      own.is_personal() and own.form.to == address and own.form.start < day
    }
  }

  if not in_force.any(own => own.is_personal() and own.form.to == address) { return false }

  earlier = linked_orders(in_force.filter(order => order.form.start < day), address)
  standing = apply_homecomings(earlier).orders
  direction_at(standing, address) is :no_order | :keep(_)
    and standing.any(
      own => own.is_personal()
        and own.form.to == address
        and not standing.any(newer => are_rivals(newer, own) and replaces(newer, own))
    )
}
