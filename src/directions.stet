// Which order applies at one address. The orders here are all in force, and all for one resident.
import time { Date }
import ./orders { Order, are_concurrent }

pub type Direction =
  | no_order
  | keep(Order)  // An order from the address to itself, for someone who stays behind.
  | forward(Order)
  | disputed(List<Order>)

// The later start ranks higher. On one day, a stay outranks a move, which outlasts it anyway, and
// otherwise the later entry is a correction.
fn rank(order: Order) -> (Date, Bool, Int) {
  (order.form.start, order.form.term is :stay(_), order.revision)
}

// Of two orders for one subject and address, neither can replace the other unless a clerk saw both.
pub fn replaces(newer: Order, older: Order) -> Bool {
  claim if result { newer != older and newer.form.start >= older.form.start }
  claim (result and are_rivals(newer, older)) == supersedes(newer, older)

  rank(older) < rank(newer) and not are_concurrent(newer, older)
}

// They lead out of one address, and are both the resident's own or both the household's.
pub fn are_rivals(a: Order, b: Order) -> Bool {
  a.form.from == b.form.from and a.is_personal() == b.is_personal()
}

// The order is replaced from its first day, so nobody has gone where it leads.
pub fn is_corrected(in_force: [Order], order: Order) -> Bool {
  claim result == any other in in_force {
    other.form.start == order.form.start and supersedes(other, order)
  }

  in_force.any(
    other => other.form.start == order.form.start
      and are_rivals(other, order)
      and replaces(other, order)
  )
}

pub fn departures(in_force: [Order], address: Str) -> List<Order> {
  in_force.filter(order => order.form.from == address)
}

// The resident's own orders out of the address, or if there are none, the household's.
pub fn contenders(in_force: [Order], address: Str) -> List<Order> {
  spec has_own_order = any own in in_force { own.form.from == address and own.is_personal() }
  claim every order: Order {
    result.has(order)
      == (in_force.has(order)
        and order.form.from == address
        and order.is_personal() == has_own_order)
  }

  leaving = departures(in_force, address)
  has_own = leaving.any(order => order.is_personal())
  leaving.filter(order => order.is_personal() == has_own)
}

spec fn is_overridden(in_force: [Order], order: Order) -> Bool {
  not order.is_personal()
    and any own in in_force { own.is_personal() and own.form.from == order.form.from }
}

// They lead different ways, and neither replaces the other.
spec fn are_opposed(a: Order, b: Order) -> Bool {
  a.form.to != b.form.to and not supersedes(a, b) and not supersedes(b, a)
}

fn clash(a: Order, b: Order) -> Bool {
  claim if are_rivals(a, b) { result == are_opposed(a, b) }

  a.form.to != b.form.to and not replaces(a, b) and not replaces(b, a)
}

// This includes those whose dispute with the order is over.
pub fn opposing(in_force: [Order], order: Order) -> List<Order> {
  claim every other: Order {
    result.has(other)
      == (in_force.has(other) and are_rivals(other, order) and are_opposed(other, order))
  }

  in_force.filter(other => are_rivals(other, order) and clash(other, order))
}

// The two are opposed out of one address, and no order in force has ended that.
spec fn are_in_dispute(in_force: [Order], a: Order, b: Order) -> Bool {
  opaque

  claim if result { are_rivals(a, b) and are_opposed(a, b) }

  are_rivals(a, b)
    and are_opposed(a, b)
    and every newer in in_force { not withdraws(newer, a, b) and not withdraws(newer, b, a) }
}

// `newer` takes `side` out of its dispute with `other`. An order that wins by date but was entered
// first says nothing about a dispute that arose later. One that knew of both sides mustn't leave
// the other to win by its date, against what the clerk entered.
fn withdraws(newer: Order, side: Order, other: Order) -> Bool {
  are_rivals(newer, side)
    and newer.knew_of(side)
    and replaces(newer, side)
    and (not newer.knew_of(other) or replaces(newer, other) or newer.form.to == other.form.to)
}

// `newer` knew of both sides, and replaces `other` with an order to where `side` leads.
fn confirms(newer: Order, side: Order, other: Order) -> Bool {
  newer.form.to == side.form.to and newer.knew_of(side) and withdraws(newer, other, side)
}

// An order that knew of both sides has ended their dispute in favor of `side`.
pub fn is_confirmed_over(in_force: [Order], side: Order, other: Order) -> Bool {
  are_rivals(side, other)
    and clash(side, other)
    and in_force.any(newer => confirms(newer, side, other))
}

// An order in force ended this one's dispute by confirming the other side, which is on record.
pub fn is_rejected(in_force: [Order], on_record: [Order], order: Order) -> Bool {
  claim if result { may_be_rejected(in_force, on_record, order) }

  sides = opposing(on_record, order)
  in_force.any(
    newer => sides.any(
      side => confirms(newer, side, order) and was_open(in_force, newer, side, order)
    )
  )
}

// The two sides share a day, and neither time nor another order had ended their dispute before
// `newer`.
fn was_open(in_force: [Order], newer: Order, side: Order, other: Order) -> Bool {
  other.timing(side.form.start) != :over
    and side.timing(newer.form.start) != :over
    and not in_force.any(
      earlier => newer.knew_of(earlier)
        and (withdraws(earlier, side, other) or withdraws(earlier, other, side))
    )
}

pub spec fn may_be_rejected(in_force: [Order], on_record: [Order], order: Order) -> Bool {
  any newer in in_force {
    supersedes(newer, order) and newer.knew_of(order) and any side in on_record {
      are_rivals(side, order)
        and are_opposed(side, order)
        and newer.knew_of(side)
        and newer.form.to == side.form.to
    }
  }
}

proof fn only_rivals_matter(in_force: [Order], kept: [Order]) {
  require every order in kept { in_force.has(order) }
  require every order in kept {
    every other in in_force { kept.has(other) or not are_rivals(order, other) }
  }

  claim every a in kept {
    every b in kept { are_in_dispute(kept, a, b) == are_in_dispute(in_force, a, b) }
  }
}

proof fn disputes_are_mutual(in_force: [Order]) {
  claim every a in in_force {
    every b in in_force {
      are_in_dispute(in_force, a, b) == are_in_dispute(in_force, b, a)
    }
  }
}

pub fn opponents(in_force: [Order], order: Order) -> List<Order> {
  claim every other: Order {
    result.has(other) == (in_force.has(other) and are_in_dispute(in_force, order, other))
  }

  in_force.filter(other => is_opponent(in_force, order, other))
}

fn is_opponent(in_force: [Order], order: Order, other: Order) -> Bool {
  claim result == are_in_dispute(in_force, order, other)

  clash(order, other)
    and are_rivals(order, other)
    and not in_force.any(newer => withdraws(newer, order, other) or withdraws(newer, other, order))
}

pub spec fn supersedes(newer: Order, older: Order) -> Bool {
  outranks(newer, older) and not are_concurrent(newer, older)
}

// Both are for one subject and address, and `newer` wins by NOTES.md's rules on dates.
pub spec fn outranks(newer: Order, older: Order) -> Bool {
  newer.form.from == older.form.from
    and newer.is_personal() == older.is_personal()
    and if newer.form.start != older.form.start {
      newer.form.start > older.form.start
    } else if (newer.form.term is :move) != (older.form.term is :move) {
      older.form.term is :move
    } else {
      newer.revision > older.revision
    }
}

// No order out of its address comes before this one.
pub spec fn is_leading(in_force: [Order], order: Order) -> Bool {
  in_force.has(order)
    and not is_overridden(in_force, order)
    and every other in in_force { not outranks(other, order) }
}

// The order is one side of a dispute at the address, and isn't overridden.
spec fn is_side(in_force: [Order], address: Str, order: Order) -> Bool {
  order.form.from == address
    and not is_overridden(in_force, order)
    and any other in in_force { are_in_dispute(in_force, order, other) }
}

pub spec fn has_conflict(in_force: [Order], address: Str) -> Bool {
  any order in in_force { is_side(in_force, address, order) }
}

pub fn direction_at(in_force: [Order], address: Str) -> Direction {
  claim (result is :no_order) == every order in in_force { order.form.from != address }
  claim (result is :disputed(_)) == has_conflict(in_force, address)
  claim if result is :forward(chosen) | :keep(chosen) {
    chosen.form.from == address
      and is_leading(in_force, chosen)
      and (chosen.form.to == address) == (result is :keep(_))
  }

  claim if result is :disputed(rivals) {
    every order: Order {
      rivals.has(order) == (in_force.has(order) and is_side(in_force, address, order))
    }
  }

  claim if result is :disputed(rivals) {
    any a in rivals {
      any b in rivals { a.form.to != b.form.to }
    }
  }

  leaving = contenders(in_force, address)
  leader = leaving.max_by(rank) else return :no_order
  prove is_leading(in_force, leader)
  by_rank = highest_first(leaving)
  proof only_rivals_matter(in_force, by_rank)
  proof disputes_are_mutual(in_force)
  sides = leaving.filter(order => has_opponent(by_rank, order))
  prove every order in leaving { sides.has(order) == is_side(in_force, address, order) }
  prove if not sides.is_empty() { sides.has(sides[0]) and has_conflict(in_force, address) }
  if not sides.is_empty() { return :disputed(sides) }
  if leader.form.to == address { :keep(leader) } else { :forward(leader) }
}

// An order of high rank has usually ended an old dispute, so a search for one stops early.
pub fn highest_first(take rivals: List<Order>) -> List<Order> {
  claim every order: Order { result.has(order) == (old rivals).has(order) }

  rivals.sort_by(rank)
  rivals.reverse()
  rivals
}

fn has_opponent(rivals: [Order], order: Order) -> Bool {
  claim result == any other in rivals { are_in_dispute(rivals, order, other) }

  rivals.any(other => is_opponent(rivals, order, other))
}

pub fn is_disputed(in_force: [Order], address: Str) -> Bool {
  claim result == has_conflict(in_force, address)

  by_rank = highest_first(contenders(in_force, address))
  proof only_rivals_matter(in_force, by_rank)
  prove every order in by_rank {
    has_opponent(by_rank, order) == is_side(in_force, address, order)
  }

  by_rank.any(order => has_opponent(by_rank, order))
}

// Whatever else is on file, two concurrent orders are in dispute until a clerk who knew of one of
// them enters an order that outranks it.
pub proof fn unanswered_orders_conflict(in_force: [Order], address: Str, a: Order, b: Order) {
  spec leaving = contenders(in_force, address)

  require leaving.has(a), leaving.has(b), are_concurrent(a, b), a.form.to != b.form.to
  require every other in leaving {
    not (other.knew_of(a) and outranks(other, a)) and not (other.knew_of(b) and outranks(other, b))
  }

  claim has_conflict(in_force, address)

  prove are_in_dispute(in_force, a, b)
}

// If two sides knew nothing of each other and name no destination in common, then no choice of
// dates or corrections lets either of them win.
pub proof fn separate_sides_conflict(in_force: [Order], address: Str, side: fn(Order) -> Bool) {
  spec leaving = contenders(in_force, address)

  require any order in leaving { side(order) }
  require any order in leaving { not side(order) }
  require every a in leaving {
    every b in leaving {
      side(a) == side(b) or (are_concurrent(a, b) and a.form.to != b.form.to)
    }
  }

  claim has_conflict(in_force, address)

  if leaving.filter(order => side(order)).max_by(rank) is some(ours)
      and leaving.filter(order => not side(order)).max_by(rank) is some(theirs) {
    leader_is_unreplaced(in_force, address, ours)
    leader_is_unreplaced(in_force, address, theirs)
    prove are_in_dispute(in_force, ours, theirs)
  }
}

// If every order entered since `theirs`, or without knowing of it, leads to one other address, then
// letters go there or are held, whatever the dates.
pub proof fn confirmed_side_never_loses(
  in_force: [Order],
  address: Str,
  ours: Order,
  theirs: Order,
) {
  spec leaving = contenders(in_force, address)

  require leaving.has(ours), leaving.has(theirs)
  require are_concurrent(ours, theirs), ours.form.to != theirs.form.to
  require every other in leaving {
    other == theirs
      or (other.form.to == ours.form.to and not theirs.knew_of(other))
      or (outranks(ours, other) and outranks(theirs, other))
  }

  claim if direction_at(in_force, address) is :forward(chosen) | :keep(chosen) {
    chosen.form.to == ours.form.to
  }

  unaware = leaving.filter(order => order.form.to == ours.form.to and are_concurrent(order, theirs))
  prove unaware.has(ours)
  if is_leading(in_force, theirs) and unaware.max_by(rank) is some(side) {
    prove every newer in in_force { not withdraws(newer, side, theirs) }
    prove are_in_dispute(in_force, side, theirs)
  }
}

proof fn leader_is_unreplaced(in_force: [Order], address: Str, leader: Order) {
  spec leaving = contenders(in_force, address)

  require leaving.has(leader)
  require every other in leaving { rank(other) <= rank(leader) or are_concurrent(other, leader) }

  claim every newer in in_force { not supersedes(newer, leader) }
}

// The resident's own order may be overriding the conflict for now.
pub spec fn has_household_conflict(in_force: [Order], address: Str) -> Bool {
  any a in in_force {
    a.form.from == address
      and not a.is_personal()
      and any b in in_force { are_in_dispute(in_force, a, b) }
  }
}

pub fn is_in_household_dispute(in_force: [Order], order: Order) -> Bool {
  claim result == (not order.is_personal() and has_household_conflict(in_force, order.form.from))

  if order.is_personal() { return false }

  address = order.form.from
  leaving = departures(in_force, address).filter(other => not other.is_personal())
  proof only_rivals_matter(in_force, leaving)

  is_disputed(leaving, address)
}

// Leaving this order out might hide a conflict.
pub spec fn is_contested(in_force: [Order], order: Order) -> Bool {
  has_conflict(in_force, order.form.from)
    or (not order.is_personal() and has_household_conflict(in_force, order.form.from))
}

pub proof fn conflict_remains(in_force: [Order], kept: [Order], address: Str) {
  require every order in kept { in_force.has(order) }
  require every order in in_force { kept.has(order) or not is_contested(in_force, order) }
  claim if has_conflict(in_force, address) { has_conflict(kept, address) }
  claim if has_household_conflict(in_force, address) { has_household_conflict(kept, address) }
}

// Two orders for this one's subject are in dispute at its address.
spec fn has_dispute_beside(in_force: [Order], order: Order) -> Bool {
  any a in in_force {
    are_rivals(a, order) and any b in in_force { are_in_dispute(in_force, a, b) }
  }
}

// Every address that was in dispute still is, and so is each where the household's orders were.
pub spec fn keeps_disputes(in_force: [Order], kept: [Order]) -> Bool {
  every address: Text {
    (has_conflict(kept, address) or not has_conflict(in_force, address))
      and (has_household_conflict(kept, address) or not has_household_conflict(in_force, address))
  }
}

// Leaves the order out, unless that would end the last open dispute among its rivals (rule 4).
pub fn without_void(in_force: [Order], void: Order) -> List<Order> {
  claim every order in result { in_force.has(order) }
  claim every order in in_force { result.has(order) or order == void }
  claim keeps_disputes(in_force, result)

  rest = in_force.filter(order => order != void)
  if has_opponent(in_force, void) and not is_disputed_beside(rest, void) { return in_force }

  proof other_disputes_remain(in_force, rest, void)
  proof rivals_keep_disputes(in_force, rest)
  rest
}

fn is_disputed_beside(in_force: [Order], order: Order) -> Bool {
  claim if result { has_dispute_beside(in_force, order) }

  rivals = in_force.filter(other => are_rivals(other, order))
  proof only_rivals_matter(in_force, rivals)

  is_disputed(rivals, order.form.from)
}

proof fn other_disputes_remain(in_force: [Order], kept: [Order], void: Order) {
  require every order: Order { kept.has(order) == (in_force.has(order) and order != void) }
  require has_dispute_beside(kept, void)
    or every other in in_force { not are_in_dispute(in_force, void, other) }

  claim every a in in_force {
    every b in in_force {
      has_dispute_beside(kept, a) or not are_in_dispute(in_force, a, b)
    }
  }

  prove every a in kept {
    every b in kept {
      are_in_dispute(kept, a, b) or not are_in_dispute(in_force, a, b)
    }
  }
}

proof fn rivals_keep_disputes(in_force: [Order], kept: [Order]) {
  require every order in kept { in_force.has(order) }
  require every a in in_force {
    every b in in_force {
      has_dispute_beside(kept, a) or not are_in_dispute(in_force, a, b)
    }
  }

  claim keeps_disputes(in_force, kept)
}
