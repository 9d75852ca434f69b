// Explains a letter's passage in a sorter's words. Nothing here decides where a letter goes.
import ./directions { Direction, direction_at }
import ./disputes { opponents }
import ./guesses { Judgment }
import ./homecomings { Standing }
import ./journal { Journal, is_taken_before }
import ./orders { Form, Order, Subject }
import ./passages { Passage, Stretch }
import ./reviews { Decision, Review }
import ./rivals { are_rivals, contenders, replaces }
import ./routes { Route }
import ./rulings { Ruling, RulingForm }
import ./sorting { Letter, judge }

pub fn verdict(letter: Letter, passage: Passage) -> Text {
  if passage.destination() is some(address) { return "DELIVER to {address}" }
  "HOLD for a supervisor: {hold_words(letter, passage)}"
}

pub fn hold_words(letter: Letter, passage: Passage) -> Text {
  last = passage.last
  if last.decision is :conflict(rivals) {
    return "concurrent rulings {ruling_numbers(rivals)} lead different ways"
  }

  if last.decision is :circle(ruling) { return "ruling {ruling.form.number} leads in a circle" }

  match last.route.outcome {
    :hold_disputed(address, rivals) =>
      "concurrent orders {numbers(rivals)} lead different ways from {address}"
    :hold_looping(address) =>
      "orders {numbers(last.route.loop_from(address))} form a loop that dates can't resolve"
    :hold_untraced(address) =>
      "the orders don't show where {letter.resident.name} went from {address}"
    :deliver(_) => panic("only a held letter has a hold's words")
  }
}

pub fn reasons(journal: Journal, letter: Letter, passage: Passage) -> List<Text> {
  var lines = List<Text>()
  if passage.unsure_route is some(route) {
    lines += order_reasons(journal, letter, route)
    lines.push("That depends on the hold at {passage.first_address()}")
  }

  for stretch in passage.earlier { lines += stretch_reasons(journal, letter, stretch) }
  lines + stretch_reasons(journal, letter, passage.last)
}

fn stretch_reasons(journal: Journal, letter: Letter, stretch: Stretch) -> List<Text> {
  onward = Letter { ..letter, address: stretch.address }
  order_reasons(journal, onward, stretch.route) + ruling_reasons(journal, onward, stretch)
}

// Lists each address on the route, with what became of every known order out of it.
fn order_reasons(journal: Journal, letter: Letter, route: Route) -> List<Text> {
  known = journal.orders_for(letter.resident).sorted_by(order => order.form.start)
  docket = journal.docket(letter.resident, letter.date)
  Judgment { as_cancelled, standing, .. } = judge(docket, letter.address)
  var addresses = Set.of([letter.address])
  for hop in route.hops { addresses.add(hop.form.to) }

  var lines = List<Text>()
  for address in addresses {
    leaving = known.filter(order => order.form.from == address)
    lines.push(if leaving.is_empty() { "From {address}: no orders" } else { "From {address}:" })
    direction = direction_at(standing.orders, address)
    for order in leaving {
      fate: Text = match order.timing(letter.date) {
        _ if journal.cancelled.has(order.form.number) => "cancelled"
        :not_started => "not started yet"
        :over => "over"
        :in_force if journal.finished_correction(order, letter.date) is some(newer) =>
          "replaced by {newer.form.number}"
        :in_force => match as_cancelled.get(order) {
          some(:rejected) => "replaced by {replacement_of(order, standing, docket.in_force)}"
          some(:early_return) => "the household was only visiting"
          none => fate_if_counted(standing, direction, order, letter.resident.name)
        }
      }

      lines.push("  {order.form.number} ({describe(order.form)}): {fate}")
    }
  }

  lines
}

// One that stands is named, if there is one.
fn replacement_of(rejected: Order, standing: Standing, in_force: [Order]) -> Text {
  newer = in_force
      .filter(other => are_rivals(other, rejected) and replaces(other, rejected))
      .min_by(other => not standing.orders.has(other))
    else panic("the order that rejects another replaces it")
  newer.form.number
}

fn fate_if_counted(standing: Standing, direction: Direction, order: Order, resident: Str) -> Text {
  if standing.ended.first_where(ended => ended.order == order) is some(ended) {
    back = ended.homecoming.form
    return "ended by the return home from {back.from} on {back.start} ({back.number})"
  }

  if standing.was_living_elsewhere(order) { return "{resident} was living elsewhere" }

  leaving = contenders(standing.orders, order.form.from)
  if not leaving.has(order) { return "overridden by {resident}'s own order" }

  if direction is :disputed(rivals) and rivals.has(order) {
    return "conflicts with {numbers(opponents(leaving, order))}"
  }

  if leaving.first_where(other => replaces(other, order)) is some(newer)
      and not knew_of_open_dispute(leaving, direction, order) {
    return "replaced by {newer.form.number}"
  }

  match direction {
    :disputed(rivals) => "waits until the dispute between {numbers(rivals)} is settled"
    :forward(chosen) | :keep(chosen) if chosen == order => "followed"
    :forward(chosen) | :keep(chosen) => "agrees with {chosen.form.number}"
    :no_order => panic("an address with a contender has a direction")
  }
}

fn knew_of_open_dispute(leaving: [Order], direction: Direction, order: Order) -> Bool {
  :disputed(sides) = direction else return false
  known = sides.filter(side => order.knew_of(side))
  known.any(side => opponents(leaving, side).any(other => known.has(other)))
}

fn describe_subject(subject: Subject) -> Text {
  match subject {
    :person(name) => name
    :household(name) => "the {name} household"
  }
}

fn describe(form: Form) -> Text {
  who = describe_subject(form.subject)
  match form.term {
    :move if form.to == form.from => "{who} remains here from {form.start}"
    :move => "{who} moves to {form.to} on {form.start}"
    :stay(last_day) => "{who} stays at {form.to} from {form.start} through {last_day}"
  }
}

fn numbers(listed: [Order]) -> Text { listed.map(order => order.form.number).join(", ") }

// Lists what became of every known ruling from the addresses of the stretch's hold.
fn ruling_reasons(journal: Journal, letter: Letter, stretch: Stretch) -> List<Text> {
  addresses = stretch.route.hold_addresses()
  known = journal.rulings_for(letter.resident).filter(ruling => addresses.has(ruling.form.from))
  if known.is_empty() { return [] }

  review = Review(journal, letter, stretch.route)
  known.map(ruling => {
    fate: Text = match ruling.timing(letter.date) {
      _ if journal.cancelled.has(ruling.form.number) => "cancelled"
      :not_started => "not started yet"
      :over => "over"
      :in_force => ruling_fate_in_force(review, stretch.decision, ruling, letter.resident.name)
    }

    "Ruling {ruling.form.number} ({describe_ruling(ruling.form)}): {fate}"
  })
}

fn ruling_fate_in_force(review: Review, decision: Decision, ruling: Ruling, resident: Str) -> Text {
  if not ruling.is_personal() and review.override is some(override) {
    return match override {
      :own_ruling => "overridden by {resident}'s own ruling"
      :own_order => "overridden by {resident}'s own order"
    }
  }

  if review.replacement(ruling) is some(newer) { return "replaced by {newer.form.number}" }

  missed = review.disqualifying_orders_lacked_by(ruling)
  if not missed.is_empty() { return "made without {numbers(missed)}" }

  match decision {
    :conflict(rivals) =>
      "conflicts with {ruling_numbers(rivals.filter(other => other.form.to != ruling.form.to))}"
    :deliver(chosen) | :send_on(chosen) if chosen == ruling => "followed"
    :circle(chosen) if chosen == ruling => "already followed"
    :deliver(chosen) | :send_on(chosen) | :circle(chosen) if is_taken_before(chosen, ruling) =>
      "agrees with {chosen.form.number}"
    // It's the household's, and would have been followed but for the member's own orders.
    else => "made without {numbers(review.all_orders_lacked_by(ruling))}"
  }
}

fn describe_ruling(form: RulingForm) -> Text {
  who: Text = if form.subject is :household(_) { "{describe_subject(form.subject)}, " } else { "" }
  end: Text = if form.last_day is some(last_day) { " through {last_day}" } else { "" }
  "{who}{form.from} to {form.to} from {form.start}{end}"
}

fn ruling_numbers(listed: [Ruling]) -> Text { listed.map(ruling => ruling.form.number).join(", ") }
