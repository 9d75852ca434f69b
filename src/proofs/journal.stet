// Why journals that agree on a resident's entries agree on what's in force for them.
part of journal

// It's enough that they have the same orders for the resident, and the same of those are cancelled.
pub proof fn only_own_orders_matter(a: Journal, b: Journal, resident: Resident, date: Date) {
  require every order: Order {
    if order.covers(resident) and (a.has_order(order) or b.has_order(order)) {
      a.has_order(order)
        and b.has_order(order)
        and a.has_cancellation(order.form.number) == b.has_cancellation(order.form.number)
    }
  }

  claim have_same_orders(a, b, resident, date)

  prove every order: Order {
    a.applies(order, resident, date) == b.applies(order, resident, date)
  }
}

pub proof fn same_docket(a: Journal, b: Journal, resident: Resident, date: Date) {
  spec one = a.docket(resident, date)
  spec other = b.docket(resident, date)

  require have_same_orders(a, b, resident, date)

  claim identical(one, other)

  same_members_sorted(one.in_force, other.in_force, is_listed_before)
  same_members_sorted(one.dormant, other.dormant, is_listed_before)
  same_members_sorted(one.old_copies, other.old_copies, is_listed_before)
}

pub proof fn same_rulings_in_force(a: Journal, b: Journal, resident: Resident, date: Date) {
  require every ruling: Ruling {
    a.upholds(ruling, resident, date) == b.upholds(ruling, resident, date)
  }

  claim identical(a.rulings_in_force(resident, date), b.rulings_in_force(resident, date))

  same_members_sorted(
    a.rulings_in_force(resident, date),
    b.rulings_in_force(resident, date),
    is_taken_before,
  )
}
