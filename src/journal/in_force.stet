// Which of a resident's orders and rulings are in force on a date.
part of journal

// The order is here, is for this resident, covers this date even as corrected, and has no
// cancellation.
pub spec fn Journal.applies(self, order: Order, resident: Resident, date: Date) -> Bool {
  @has_order(order)
    and order.covers(resident)
    and order.form.start <= date
    and (if order.form.term is :stay(last_day) { date <= last_day } else { true })
    and not @is_cut_short(order, date)
    and not @has_cancellation(order.form.number)
}

// The order is a stay, and a correction of it has an earlier last day than this date.
spec fn Journal.is_cut_short(self, order: Order, date: Date) -> Bool {
  order.form.term is :stay(_) and any newer: Order {
    @has_order(newer)
      and newer.form.subject == order.form.subject
      and newer.form.start == order.form.start
      and supersedes(newer, order)
      and (newer.form.term is :stay(last_day) and last_day < date)
      and not @has_cancellation(newer.form.number)
  }
}

// The order is here, is for this resident and has no cancellation, but isn't in force.
spec fn Journal.is_dormant(self, order: Order, resident: Resident, date: Date) -> Bool {
  @has_order(order)
    and order.covers(resident)
    and not @has_cancellation(order.form.number)
    and not @applies(order, resident, date)
}

// The order is here and is cancelled, but one that's in force for this resident repeats it.
spec fn Journal.is_old_copy(self, order: Order, resident: Resident, date: Date) -> Bool {
  @has_order(order)
    and order.covers(resident)
    and @has_cancellation(order.form.number)
    and any newer: Order { @applies(newer, resident, date) and newer.repeats(order) }
}

// The journals may differ in other people's orders, and in cancelled ones that nothing repeats.
pub spec fn have_same_orders(a: Journal, b: Journal, resident: Resident, date: Date) -> Bool {
  every order: Order {
    a.applies(order, resident, date) == b.applies(order, resident, date)
      and a.is_dormant(order, resident, date) == b.is_dormant(order, resident, date)
      and a.is_old_copy(order, resident, date) == b.is_old_copy(order, resident, date)
  }
}

pub fn Journal.docket(self, resident: Resident, date: Date) -> Docket {
  claim every order: Order {
    result.in_force.has(order) == @applies(order, resident, date)
  }

  claim every order: Order {
    result.dormant.has(order) == @is_dormant(order, resident, date)
  }

  claim every order: Order {
    result.old_copies.has(order) == @is_old_copy(order, resident, date)
  }

  claim result.in_force.strictly_sorted(is_listed_before)
  claim result.dormant.strictly_sorted(is_listed_before)
  claim result.old_copies.strictly_sorted(is_listed_before)

  known = @orders_for(resident)
  in_force = known.filter(order => @is_in_force(order, date))
  prove every order: Order { in_force.has(order) == @applies(order, resident, date) }
  old_copies = known.filter(
    order => @cancelled.has(order.form.number) and in_force.any(newer => newer.repeats(order))
  )

  // A long history is mostly dormant, so those orders aren't copied.
  var dormant = known
  dormant.retain(order => not @cancelled.has(order.form.number) and not in_force.has(order))
  Docket { in_force, dormant, old_copies }
}

fn Journal.is_in_force(self, order: Order, date: Date) -> Bool {
  order.timing(date) == :in_force
    and not @cancelled.has(order.form.number)
    and @finished_correction(order, date) is none
}

// A correction that's over is no longer in force to replace its stay, so it takes the stay with it.
pub fn Journal.finished_correction(self, order: Order, date: Date) -> Order? {
  claim if order.form.start <= date { (result is not none) == @is_cut_short(order, date) }

  if order.form.term is :move { return none }

  known = @orders_of(order.form.subject)
  known.first_where(
    newer => newer.form.from == order.form.from
      and newer.form.start == order.form.start
      and replaces(newer, order)
      and newer.timing(date) == :over
      and not @cancelled.has(newer.form.number)
  )
}

// The ruling is here, is for this resident or their household, covers this date, and has no
// cancellation.
pub spec fn Journal.upholds(self, ruling: Ruling, resident: Resident, date: Date) -> Bool {
  @has_ruling(ruling)
    and ruling.covers(resident)
    and ruling.form.start <= date
    and (if ruling.form.last_day is some(last_day) { date <= last_day } else { true })
    and not @has_cancellation(ruling.form.number)
}

pub fn Journal.rulings_in_force(self, resident: Resident, date: Date) -> List<Ruling> {
  claim every ruling: Ruling { result.has(ruling) == @upholds(ruling, resident, date) }
  claim result.strictly_sorted(is_taken_before)

  @rulings_for(resident)
    .filter(ruling => ruling.timing(date) == :in_force and not @cancelled.has(ruling.form.number))
}
