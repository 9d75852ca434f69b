// One resident's orders on one date, and which of those in force count as cancelled for them.
import ./disputes { keeps_disputes, safely_without }
import ./early_returns { is_return_from_visit, may_return_from_visit }
import ./orders { Order }
import ./rejections { is_rejected, may_be_rejected }
import ./rivals { highest_first }

pub data Docket {
  in_force: List<Order>,
  dormant: List<Order>,     // These aren't cancelled, but are over or haven't started.
  old_copies: List<Order>,  // These are cancelled, but an order in force repeats each.
}

// What the docket would be if these orders in force were cancelled.
pub fn Docket.cancelling(self, cancelled: [Order]) -> Docket {
  claim every order: Order {
    result.in_force.has(order) == (@in_force.has(order) and not cancelled.has(order))
  }

  in_force = @in_force.filter(order => not cancelled.has(order))
  old_copies =
    (@old_copies + cancelled).filter(order => in_force.any(newer => newer.repeats(order)))
  Docket { in_force, dormant: @dormant, old_copies }
}

// Why an order in force counts as cancelled.
pub type Reason =
  | rejected      // A clerk has confirmed the other side of its dispute.
  | early_return  // The household was only visiting this member.

// Each order in force is either counted, or counts as cancelled.
pub data Sifted { counted: List<Order>, as_cancelled: Map<Order, Reason> = Map() }

pub fn Sifted.has_early_return(self, order: Order) -> Bool {
  @as_cancelled.get(order) == Reason.early_return
}

spec fn Docket.allows(self, order: Order, reason: Reason) -> Bool {
  match reason {
    :rejected => may_be_rejected(@in_force, @in_force + @dormant + @old_copies, order)
    :early_return => may_return_from_visit(@in_force, @in_force + @dormant, order)
  }
}

pub spec fn Docket.may_count_as_cancelled(self, order: Order) -> Bool {
  @allows(order, :rejected) or @allows(order, :early_return)
}

// No order is made up, each that isn't counted has a reason that fits it, and every dispute
// remains.
pub spec fn Docket.is_fair(self, sifted: Sifted) -> Bool {
  (every order in sifted.counted { @in_force.has(order) })
    and (every order in @in_force { sifted.counted.has(order) or sifted.as_cancelled.has(order) })
    and (every order, reason in sifted.as_cancelled { @allows(order, reason) })
    and keeps_disputes(@in_force, sifted.counted)
}

// The rejected orders go first, since an early return may be what confirmed a side.
pub fn Docket.sift(self) -> Sifted {
  claim @is_fair(result)

  var sifted = Sifted { counted: @in_force }
  @find_rejected(edit sifted)
  @find_early_returns(edit sifted)
  sifted
}

// Sifts again as if no order were rejected. One that's left out all the same, as an early return,
// keeps the reason that it had in `usual`.
pub fn Docket.resift_with_rejected(self, usual: Sifted) -> Sifted {
  proved require @is_fair(usual)
  claim @is_fair(result)

  var sifted = Sifted { counted: @in_force }
  @find_early_returns(edit sifted)
  for order, reason in usual.as_cancelled {
    if sifted.as_cancelled.has(order) { sifted.as_cancelled[order] = reason }
  }

  sifted
}

pub fn Sifted.has_rejected(self) -> Bool { @as_cancelled.any((_, reason) => reason == :rejected) }

// An order that's rejected no longer replaces any, so those that it outranks are judged after it.
fn Docket.find_rejected(self, edit sifted: Sifted) {
  proved require @is_fair(sifted)
  claim @is_fair(sifted)

  if @in_force.size < 2 { return }

  on_record = @in_force + @dormant + @old_copies
  for order in highest_first(sifted.counted) {
    invariant @is_fair(sifted)

    if is_rejected(sifted.counted, on_record, order) { sifted.treat_as_cancelled(order, :rejected) }
  }
}

// One visit mustn't make the member seem to have left before the next, so they go by date.
fn Docket.find_early_returns(self, edit sifted: Sifted) {
  proved require @is_fair(sifted)
  claim @is_fair(sifted)

  if not sifted.counted.any(order => order.is_personal()) { return }

  uncancelled = @in_force + @dormant
  for order in sifted.counted.sorted_by(order => order.form.start) {
    invariant @is_fair(sifted)

    if is_return_from_visit(sifted.counted, uncancelled, order) {
      sifted.treat_as_cancelled(order, :early_return)
    }
  }
}

// The order stays counted if a dispute would vanish with it.
fn Sifted.treat_as_cancelled(edit self, order: Order, reason: Reason) {
  @counted = safely_without(@counted, order) else return
  @as_cancelled[order] = reason
}
