// A clerk can end a dispute by confirming one side. The other side is then rejected.
import ./disputes { are_opposed, clash, opposing, withdraws }
import ./orders { Order }
import ./rivals { are_rivals, supersedes }

// `newer` knew of both sides, and replaces `other` with an order to where `side` leads.
fn confirms(newer: Order, side: Order, other: Order) -> Bool {
  newer.form.to == side.form.to and newer.knew_of(side) and withdraws(newer, other, side)
}

// An order that knew of both sides has ended their dispute in favor of `side`.
pub fn is_confirmed_over(in_force: [Order], side: Order, other: Order) -> Bool {
  are_rivals(side, other)
    and clash(side, other)
    and in_force.any(newer => confirms(newer, side, other))
}

// An order in force ended this one's dispute by confirming the other side, which is on record.
pub fn is_rejected(in_force: [Order], on_record: [Order], order: Order) -> Bool {
  claim if result { may_be_rejected(in_force, on_record, order) }

  sides = opposing(on_record, order)
  in_force.any(
    newer => sides.any(
      side => confirms(newer, side, order) and was_open(in_force, newer, side, order)
    )
  )
}

// The two sides share a day, and neither time nor another order had ended their dispute before
// `newer`.
fn was_open(in_force: [Order], newer: Order, side: Order, other: Order) -> Bool {
  other.timing(side.form.start) != :over
    and side.timing(newer.form.start) != :over
    and not in_force.any(
      earlier => newer.knew_of(earlier)
        and (withdraws(earlier, side, other) or withdraws(earlier, other, side))
    )
}

pub spec fn may_be_rejected(in_force: [Order], on_record: [Order], order: Order) -> Bool {
  any newer in in_force {
    supersedes(newer, order) and newer.knew_of(order) and any side in on_record {
      are_rivals(side, order)
        and are_opposed(side, order)
        and newer.knew_of(side)
        and newer.form.to == side.form.to
    }
  }
}
