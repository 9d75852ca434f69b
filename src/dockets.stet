// One resident's orders on one date, and which of those in force count as cancelled for them.
import ./directions {
  has_conflict, has_household_conflict, highest_first, is_disputed, is_in_household_dispute,
  is_rejected, may_be_rejected, other_conflicts_remain,
}
import ./orders { Order }

pub data Docket {
  in_force: List<Order>,
  dormant: List<Order>,     // These aren't cancelled, but are over or haven't started.
  old_copies: List<Order>,  // These are cancelled, but an order in force repeats each.
}

// The order is in force, and might count as cancelled all the same.
pub spec fn Docket.may_be_void(self, order: Order) -> Bool {
  may_be_rejected(@in_force, @in_force + @dormant + @old_copies, order)
}

// No order is made up, none is left out without a reason, and every dispute remains.
pub spec fn Docket.is_fairly_reduced(self, kept: [Order]) -> Bool {
  (every order in kept { @in_force.has(order) })
    and (every order in @in_force { kept.has(order) or @may_be_void(order) })
    and keeps_disputes(@in_force, kept)
}

spec fn keeps_disputes(in_force: [Order], kept: [Order]) -> Bool {
  every address: Text {
    (has_conflict(kept, address) or not has_conflict(in_force, address))
      and (has_household_conflict(kept, address) or not has_household_conflict(in_force, address))
  }
}

// An order that's rejected no longer replaces any, so those that it outranks are judged after it.
pub fn Docket.without_rejected(self) -> List<Order> {
  claim @is_fairly_reduced(result)

  if @in_force.size < 2 { return @in_force }

  on_record = @in_force + @dormant + @old_copies
  var kept = @in_force
  for order in highest_first(@in_force) {
    invariant @is_fairly_reduced(kept)

    if is_rejected(kept, on_record, order) { kept = without(kept, order) }
  }

  kept
}

// By NOTES.md's rule 4, the order stays if an open dispute would go with it.
fn without(in_force: [Order], void: Order) -> List<Order> {
  claim every order in result { in_force.has(order) }
  claim every order in in_force { result.has(order) or order == void }
  claim keeps_disputes(in_force, result)

  rest = in_force.filter(order => order != void)
  address = void.form.from
  hides_dispute = (is_disputed(in_force, address) and not is_disputed(rest, address))
    or (is_in_household_dispute(in_force, void) and not is_in_household_dispute(rest, void))
  if hides_dispute { return in_force }

  prove every other: Text {
    (has_conflict(rest, other) or not has_conflict(in_force, other))
      and (has_household_conflict(rest, other) or not has_household_conflict(in_force, other))
  } by {
    other_conflicts_remain(in_force, rest, void, other)
  }

  rest
}
