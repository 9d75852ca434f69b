// What a resident's and their household's rulings make of one hold.
import ./journal { Journal }
import ./orders { Order }
import ./rivals { departures }
import ./routes { Route }
import ./rulings { Ruling }
import ./sorting { Letter }

// What overrides the household's rulings, for one member.
pub type Override =
  | own_ruling  // One of theirs is in force out of the hold's addresses.
  | own_order   // The hold's words name one of their orders.

// A hold's addresses, and what's in force out of them for one resident.
pub data Review {
  addresses: List<Text>,
  orders: List<Order>,
  // The resident's own if there's an override, and otherwise the household's.
  rulings: List<Ruling>,
  override: Override?,
}

pub fn Review.new(journal: Journal, letter: Letter, route: Route) -> Review {
  claim every address: Text { result.addresses.has(address) == route.is_held_at(address) }
  claim every order: Order {
    result.orders.has(order)
      == (journal.applies(order, letter.resident, letter.date)
        and route.is_held_at(order.form.from)
        and not journal.docket(letter.resident, letter.date).sift().has_early_return(order))
  }

  claim every ruling: Ruling {
    result.rulings.has(ruling)
      == (journal.upholds(ruling, letter.resident, letter.date)
        and route.is_held_at(ruling.form.from)
        and (ruling.is_personal()
          or not (has_own_ruling(journal, letter, route) or names_own_order(route))))
  }

  addresses = route.hold_addresses()
  var rulings = journal.rulings_in_force(letter.resident, letter.date)
  rulings.retain(ruling => addresses.has(ruling.form.from))
  override = override_at(route, rulings)
  if override is not none { rulings.retain(ruling => ruling.is_personal()) }

  docket = journal.docket(letter.resident, letter.date)
  sifted = docket.sift()
  orders =
    orders_out_of(docket.in_force.filter(order => not sifted.has_early_return(order)), addresses)
  Review { addresses, orders, rulings, override }
}

fn override_at(hold: Route, rulings: [Ruling]) -> Override? {
  if rulings.any(ruling => ruling.is_personal()) { return :own_ruling }
  if hold.named_orders().any(order => order.is_personal()) { :own_order } else { none }
}

// A ruling for the resident by name is in force out of one of the hold's addresses.
pub spec fn has_own_ruling(journal: Journal, letter: Letter, route: Route) -> Bool {
  any own: Ruling {
    own.form.subject == :person(letter.resident.name)
      and journal.upholds(own, letter.resident, letter.date)
      and route.is_held_at(own.form.from)
  }
}

spec fn names_own_order(route: Route) -> Bool {
  any own: Order { own.is_personal() and route.names(own) }
}

// These are listed as a letter's reasons print them.
fn orders_out_of(in_force: [Order], addresses: [Text]) -> List<Order> {
  claim every order: Order {
    result.has(order) == (in_force.has(order) and addresses.has(order.form.from))
  }

  by_date = in_force.sorted_by(order => order.form.start)
  var leaving = List<Order>()
  for at, address in addresses {
    invariant every order: Order {
      leaving.has(order) == (in_force.has(order) and addresses[..at].has(order.form.from))
    }

    leaving += departures(by_date, address)
  }

  leaving
}

pub fn Review.replacement(self, ruling: Ruling) -> read Ruling? {
  @rulings.first_where(newer => newer.had.has(ruling.stamp))
}

// A ruling is followed only if there are none of these.
pub fn Review.all_orders_lacked_by(self, ruling: Ruling) -> List<Order> {
  @orders.filter(order => not ruling.had.has(order.stamp))
}

// Lacking one of these takes a ruling out of the review. A household's ruling that lacked only a
// member's own order can't be followed for that member, but still agrees or conflicts with others.
pub fn Review.disqualifying_orders_lacked_by(self, ruling: Ruling) -> List<Order> {
  @all_orders_lacked_by(ruling).filter(order => ruling.is_personal() or not order.is_personal())
}

pub fn Review.remaining(self) -> List<Ruling> {
  claim every ruling: Ruling { result.has(ruling) == @is_remaining(ruling) }

  @rulings.filter(
    ruling => @replacement(ruling) is none and @disqualifying_orders_lacked_by(ruling).is_empty()
  )
}

pub spec fn Review.is_remaining(self, ruling: Ruling) -> Bool {
  @rulings.has(ruling)
    and (every newer in @rulings { not newer.had.has(ruling.stamp) })
    and every order in @orders {
      ruling.had.has(order.stamp)
        or (ruling.form.subject is :household(_) and order.form.subject is :person(_))
    }
}

spec fn Review.is_informed(self, ruling: Ruling) -> Bool {
  every order in @orders { ruling.had.has(order.stamp) }
}

pub type Decision =
  | no_ruling               // The orders have the last word.
  | conflict(List<Ruling>)  // These remain, and lead different ways.
  | deliver(Ruling)         // It leads to one of the hold's addresses.
  | send_on(Ruling)
  | circle(Ruling)  // The letter has followed it already.

// `followed` has the rulings that sent the letter on from its earlier holds.
pub fn Review.decide(self, followed: [Ruling]) -> Decision {
  claim (result is :no_ruling)
    == (result is not :conflict(_) and every ruling in @rulings {
      not (@is_remaining(ruling) and (@is_informed(ruling) or followed.has(ruling)))
    })

  claim (result is :conflict(_)) == any a in @rulings {
    any b in @rulings {
      @is_remaining(a) and @is_remaining(b) and a.form.to != b.form.to
    }
  }

  claim if result is :deliver(ruling) | :send_on(ruling) | :circle(ruling) {
    @is_remaining(ruling)
      and (result is :circle(_)) == followed.has(ruling)
      and (result is :circle(_) or (result is :deliver(_)) == @addresses.has(ruling.form.to))
  }

  claim if result is :deliver(ruling) | :send_on(ruling) { @is_informed(ruling) }
  claim if result is :conflict(rivals) {
    every rival in rivals { @is_remaining(rival) }
  }

  remaining = @remaining()
  if remaining.any(other => other.form.to != remaining[0].form.to) { return :conflict(remaining) }

  // By NOTES.md's rule 12, not even a household's ruling lifts a hold without all of its orders.
  first = remaining.first_where(
    ruling => followed.has(ruling) or @all_orders_lacked_by(ruling).is_empty()
  ) else return :no_ruling
  if followed.has(first) { return :circle(first) }
  if @addresses.has(first.form.to) { :deliver(first) } else { :send_on(first) }
}
