// One resident's orders on one date, and which of those in force count as cancelled for them.
import ./disputes { keeps_disputes, without_void }
import ./early_returns { is_return_from_visit, may_return_from_visit }
import ./orders { Order }
import ./rejections { is_rejected, may_be_rejected }
import ./rivals { highest_first }

pub data Docket {
  in_force: List<Order>,
  dormant: List<Order>,     // These aren't cancelled, but are over or haven't started.
  old_copies: List<Order>,  // These are cancelled, but an order in force repeats each.
}

// What the docket would be if these orders in force were cancelled.
pub fn Docket.cancelling(self, cancelled: [Order]) -> Docket {
  claim every order: Order {
    result.in_force.has(order) == (@in_force.has(order) and not cancelled.has(order))
  }

  in_force = @in_force.filter(order => not cancelled.has(order))
  old_copies =
    (@old_copies + cancelled).filter(order => in_force.any(newer => newer.repeats(order)))
  Docket { in_force, dormant: @dormant, old_copies }
}

// The order is in force, and might count as cancelled all the same.
pub spec fn Docket.may_be_void(self, order: Order) -> Bool {
  may_be_rejected(@in_force, @in_force + @dormant + @old_copies, order)
    or may_return_from_visit(@in_force, @in_force + @dormant, order)
}

// No order is made up, none is left out without a reason, and every dispute remains.
pub spec fn Docket.is_fairly_reduced(self, kept: [Order]) -> Bool {
  (every order in kept { @in_force.has(order) })
    and (every order in @in_force { kept.has(order) or @may_be_void(order) })
    and keeps_disputes(@in_force, kept)
}

// An order that's rejected no longer replaces any, so those that it outranks are judged after it.
pub fn Docket.without_rejected(self) -> List<Order> {
  claim @is_fairly_reduced(result)

  if @in_force.size < 2 { return @in_force }

  on_record = @in_force + @dormant + @old_copies
  var kept = @in_force
  for order in highest_first(@in_force) {
    if is_rejected(kept, on_record, order) { kept = without_void(kept, order) }
  }

  kept
}

// The orders in force that don't count as cancelled. The rejected ones go first, since an early
// return may be what confirmed a side.
pub fn Docket.counted(self) -> List<Order> {
  claim @is_fairly_reduced(result)

  @without_visits(@without_rejected())
}

// One visit mustn't make the member seem to have left before the next, so they go by date.
pub fn Docket.without_visits(self, orders: [Order]) -> List<Order> {
  proved require @is_fairly_reduced(orders)
  claim @is_fairly_reduced(result)
  claim every order in orders {
    result.has(order) or may_return_from_visit(@in_force, @in_force + @dormant, order)
  }

  if not orders.any(order => order.is_personal()) { return orders }

  uncancelled = @in_force + @dormant
  var kept = copy orders
  for order in @in_force.sorted_by(order => order.form.start) {
    invariant @is_fairly_reduced(kept)
    invariant every other in orders {
      kept.has(other) or may_return_from_visit(@in_force, uncancelled, other)
    }

    if is_return_from_visit(kept, uncancelled, order) { kept = without_void(kept, order) }
  }

  kept
}

// The household's early returns that count as cancelled for this member.
pub fn Docket.visits(self) -> List<Order> {
  claim every order in result {
    may_return_from_visit(@in_force, @in_force + @dormant, order)
  }

  accepted = @without_rejected()
  counted = @without_visits(accepted)
  accepted.filter(order => not counted.has(order))
}
