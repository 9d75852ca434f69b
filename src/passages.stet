// A letter's whole way: it follows the orders to a hold, a ruling sends it on, and so forth.
import ./dependence { deciding_hold, is_held_by_orders, is_sure }
import ./journal {
  Journal, have_same_orders, only_own_orders_matter, same_docket, same_rulings_in_force,
}
import ./orders { Order, Resident }
import ./reviews { Decision, Review, has_own_ruling }
import ./routes { Route }
import ./rulings { Ruling }
import ./sorting { Letter, route_letter }

// The route that the orders give from one address, and what the rulings make of its end.
pub data Stretch { address: Text, route: Route, decision: Decision }

pub data Passage {
  earlier: List<Stretch>,  // A ruling sent the letter on from each of these.
  last: Stretch,

  // The orders would deliver the letter by this route, but that depends on a hold elsewhere. The
  // stretches are then those of a letter to the hold's address.
  unsure_route: Route? = none,
}

pub fn Passage.first_address(self) -> Str { @earlier.first()?.address else @last.address }

// This is none if the letter is held.
pub fn Passage.destination(self) -> Str? {
  // A letter that the orders hold is delivered only by a ruling, and where that leads.
  claim if @last.route.outcome is not :deliver(_) {
    if @last.decision is :deliver(ruling) { result == ruling.form.to } else { result is none }
  }

  match (@last.decision, @last.route.outcome) {
    (:deliver(ruling), _) => ruling.form.to
    (:no_ruling, :deliver(address)) => address
    else => none
  }
}

pub fn sort_letter(journal: Journal, letter: Letter) -> Passage {
  spec docket = journal.docket(letter.resident, letter.date)

  claim terminates

  // So each of passage_of's claims holds, of this letter or of one to the hold that it depends on.
  claim if result.unsure_route is some(route) {
    spec onward = Letter { ..letter, address: result.first_address() }
    result == Passage { ..passage_of(journal, onward), unsure_route: route }
      and route == route_letter(journal, letter)
      and route.outcome is :deliver(_)
      and is_held_by_orders(docket, onward.address)
      and any order in docket.in_force { order.form.from == letter.address }
  } else {
    result == passage_of(journal, letter)
  }

  // It goes as a letter to another address does just when deciding_hold names one.
  claim passage_of(journal, letter) returns _
  claim if route_letter(journal, letter).outcome is :deliver(end) {
    deciding_hold(docket, letter.address, end) returns _
      and if deciding_hold(docket, letter.address, end) is some(address) {
        passage_of(journal, Letter { ..letter, address }) returns _
          and result.unsure_route is not none
          and result.first_address() == address
      } else {
        result.unsure_route is none
      }
  }

  // Without a ruling, one side of an open dispute never decides a delivery.
  claim if result.earlier.is_empty()
      and result.last.decision is :no_ruling
      and result.destination() is some(end)
      and any order in docket.in_force { order.form.from == letter.address } {
    is_sure(docket, letter.address, end)
  }

  direct = passage_of(journal, letter)
  if direct.earlier.is_empty()
      and direct.last.route.outcome is :deliver(end)
      and deciding_hold(journal.docket(letter.resident, letter.date), letter.address, end)
        is some(address) {
    return Passage {
      ..passage_of(journal, Letter { ..letter, address }),
      unsure_route: direct.last.route,
    }
  }

  direct
}

fn passage_of(journal: Journal, letter: Letter) -> Passage {
  claim terminates
  claim result.unsure_route is none and result.first_address() == letter.address
  claim (result.earlier.first() else result.last).route == route_letter(journal, letter)

  // So each of next_stretch's claims holds of every stretch.
  claim is_sent_on(journal, letter, result.earlier)
  claim is_next(journal, letter, result.earlier, result.last)
  claim result.last.decision is not :send_on(_)

  // No ruling touches a letter that the orders deliver.
  claim route_letter(journal, letter) returns _
  claim if route_letter(journal, letter).outcome is :deliver(end) {
    result.earlier.is_empty() and result.last.decision is :no_ruling and result.destination() == end
  }

  var earlier = List<Stretch>()
  loop {
    // The first stretch is the orders' own route.
    invariant earlier.is_empty() or route_letter(journal, letter) returns _
    decreases journal.rulings_for(letter.resident)
      .count(ruling => not was_followed(earlier, ruling))

    last = next_stretch(journal, letter, earlier)
    if last.decision is not :send_on(_) { return Passage { earlier, last } }
    earlier.push(last)
  }
}

spec fn is_sent_on(journal: Journal, letter: Letter, stretches: [Stretch]) -> Bool {
  every at in 0..stretches.size {
    stretches[at].decision is :send_on(_)
      and is_next(journal, letter, stretches[..at], stretches[at])
  }
}

spec fn is_next(journal: Journal, letter: Letter, earlier: [Stretch], stretch: Stretch) -> Bool {
  next_stretch(journal, letter, earlier) returns _
    and next_stretch(journal, letter, earlier) == stretch
}

spec fn was_followed(earlier: [Stretch], ruling: Ruling) -> Bool {
  any stretch in earlier { stretch.decision == :send_on(ruling) }
}

fn next_stretch(journal: Journal, letter: Letter, earlier: [Stretch]) -> Stretch {
  claim if earlier.is_empty() { result.address == letter.address }
  claim if earlier.last() is some(before) and before.decision is :send_on(ruling) {
    result.address == ruling.form.to
  }

  claim result.route == route_letter(journal, Letter { ..letter, address: result.address })
  claim if Review(
    journal,
    Letter { ..letter, address: result.address },
    result.route,
  ) returns review {
    result.decision == review.decide(followed_in(earlier))
  }

  // A ruling that gets the letter past a hold is the resident's or their household's, is in force
  // out of one of the hold's addresses, and was made with every order that's in force out of any
  // of them, but for an early return that counts as cancelled.
  claim if result.decision is :deliver(ruling) | :send_on(ruling) {
    journal.upholds(ruling, letter.resident, letter.date)
      and result.route.is_held_at(ruling.form.from)
      and not was_followed(earlier, ruling)
      and every order: Order {
        if journal.applies(order, letter.resident, letter.date)
            and result.route.is_held_at(order.form.from)
            and not journal.docket(letter.resident, letter.date).sift().has_early_return(order) {
          ruling.had.has(order.stamp)
        }
      }
  }

  // While the resident has a ruling of their own there, the household's neither move the letter
  // nor hold it.
  claim if has_own_ruling(journal, letter, result.route) {
    match result.decision {
      :no_ruling => true
      :conflict(rivals) => every rival in rivals {
        rival.form.subject == :person(letter.resident.name)
      }
      :deliver(ruling) | :send_on(ruling) | :circle(ruling) =>
        ruling.form.subject == :person(letter.resident.name)
    }
  }

  // The household's ruling never lifts a hold that names the resident's own order.
  claim if result.decision is :deliver(ruling) | :send_on(ruling) {
    every order: Order {
      if result.route.names(order) and order.form.subject == :person(letter.resident.name) {
        ruling.form.subject == :person(letter.resident.name)
      }
    }
  }

  followed = followed_in(earlier)
  onward = Letter { ..letter, address: followed.last()?.form.to else letter.address }
  route = route_letter(journal, onward)
  decision = if route.outcome is :deliver(_) or journal.rulings_for(letter.resident).is_empty() {
    Decision.no_ruling
  } else {
    Review(journal, onward, route).decide(followed)
  }

  Stretch { address: onward.address, route, decision }
}

fn followed_in(earlier: [Stretch]) -> List<Ruling> {
  claim every ruling: Ruling { result.has(ruling) == was_followed(earlier, ruling) }

  earlier.filter_map(stretch => if stretch.decision is :send_on(ruling) { ruling } else { none })
}

// A letter's whole passage depends on just its resident's docket and rulings in force.
pub proof fn same_in_force_same_passage(a: Journal, b: Journal, letter: Letter) {
  require are_alike_for(a, b, letter)

  claim sort_letter(a, letter) == sort_letter(b, letter)

  same_docket(a, b, letter.resident, letter.date)

  // They agree on a letter to its own address, and on one to any hold that it depends on.
  same_stretches(a, b, letter)
  if route_letter(a, letter).outcome is :deliver(end)
      and deciding_hold(a.docket(letter.resident, letter.date), letter.address, end)
        is some(address) {
    same_stretches(a, b, Letter { ..letter, address })
  }
}

proof fn same_stretches(a: Journal, b: Journal, letter: Letter) {
  require are_alike_for(a, b, letter)

  claim passage_of(a, letter) == passage_of(b, letter)

  // The two agree as far as the shorter goes, so they end together.
  one = passage_of(a, letter)
  other = passage_of(b, letter)
  shared = min(one.earlier.size, other.earlier.size)
  same_first_stretches(a, b, letter, one.earlier, other.earlier, shared)
  same_next_stretch(a, b, letter, one.earlier[..shared])
  prove is_next(a, letter, one.earlier[..shared], one.earlier.get(shared) else one.last)
  prove is_next(b, letter, other.earlier[..shared], other.earlier.get(shared) else other.last)
}

spec fn are_alike_for(a: Journal, b: Journal, letter: Letter) -> Bool {
  have_same_orders(a, b, letter.resident, letter.date) and every ruling: Ruling {
    a.upholds(ruling, letter.resident, letter.date)
      == b.upholds(ruling, letter.resident, letter.date)
  }
}

proof fn same_first_stretches(
  a: Journal,
  b: Journal,
  letter: Letter,
  one: [Stretch],
  other: [Stretch],
  count: Int,
) {
  require are_alike_for(a, b, letter), is_sent_on(a, letter, one), is_sent_on(b, letter, other)
  require 0 <= count <= min(one.size, other.size)

  claim identical(one[..count], other[..count])

  if count > 0 {
    same_first_stretches(a, b, letter, one, other, count - 1)
    same_next_stretch(a, b, letter, one[..count - 1])
  }
}

proof fn same_next_stretch(a: Journal, b: Journal, letter: Letter, earlier: [Stretch]) {
  require are_alike_for(a, b, letter)

  claim next_stretch(a, letter, earlier) == next_stretch(b, letter, earlier)

  same_docket(a, b, letter.resident, letter.date)
  same_rulings_in_force(a, b, letter.resident, letter.date)
}

// `after` has gained any number of rulings for other residents or other households, and
// cancellations of them.
pub proof fn others_rulings_change_nothing(before: Journal, after: Journal, letter: Letter) {
  require every stamp, entry in before.entries { after.entries.get(stamp) == entry }
  require every stamp, entry in after.entries {
    before.entries.has(stamp) or match entry {
      :order(_) => false
      :ruling(ruling) => ruling.form.subject != :person(letter.resident.name)
        and ruling.form.subject != :household(letter.resident.household)
      :cancellation(_, number) => not has_form_for(before, letter.resident, number)
    }
  }

  claim sort_letter(before, letter) == sort_letter(after, letter)

  only_own_orders_matter(before, after, letter.resident, letter.date)
  same_in_force_same_passage(before, after, letter)
}

spec fn has_form_for(journal: Journal, resident: Resident, number: Str) -> Bool {
  (any order: Order {
    journal.has_order(order) and order.covers(resident) and order.form.number == number
  })
    or any ruling: Ruling {
      journal.has_ruling(ruling) and ruling.covers(resident) and ruling.form.number == number
    }
}

// `==` ignores the order in which the entries arrived.
pub proof fn same_entries_same_passage(a: Journal, b: Journal, letter: Letter) {
  require a.entries == b.entries
  claim sort_letter(a, letter) == sort_letter(b, letter)

  // These are all that decides which entries are in force.
  prove every order: Order { a.has_order(order) == b.has_order(order) }
  prove every ruling: Ruling { a.has_ruling(ruling) == b.has_ruling(ruling) }
  prove every number: Text { a.has_cancellation(number) == b.has_cancellation(number) }

  only_own_orders_matter(a, b, letter.resident, letter.date)
  same_in_force_same_passage(a, b, letter)
}
