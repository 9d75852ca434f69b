// Three stations take orders and rulings and pass them on, some singly and out of turn. Each one's
// answers are compared with a plain model of NOTES.md's rules on rulings, and on letters that
// depend on a hold elsewhere.
import ./holds { held_letters }
import ./journal { Entry }
import ./orders { Form, Subject, are_concurrent }
import ./reasoning
import ./rulings { RulingForm }
import ./samples {
  Day, DrawnForm, Place, ann, ann_or_household, ben, day, just_ann, just_ben, move, residents_of,
  riveras, rule, with_cancelled,
}
import ./station { Station }

type Counter = Int where 0 <= it <= 2

type Event =
  | order(Counter, DrawnForm, is_personal: Bool)
  | rule_for_ann(Counter, DrawnForm)
  | rule_after_exchange(Counter, DrawnForm, is_for_ben: Bool)
  | rule_for_household(Counter, DrawnForm, is_after_exchange: Bool)
  | rule_during_own_dispute(Counter, DrawnForm, second: Counter, to: Place)
  | rule_after_own_trip(Counter, DrawnForm, trip_at: Counter)
  | cancel(Counter, form: u8)
  | pass_one(from: Counter, to: Counter, entry: u8)
  | exchange

type Events = List<Event> where it.size <= 24

// The test's own record of a ruling, with the numbers of all the forms that its station had.
data Ruled { form: RulingForm, counter: Counter, had: Set<Text> }

data Town { stations: List<Station>, ruled: List<Ruled> = [] }

fn numbers_in(journal: Journal) -> Set<Text> {
  Set.of(journal.entries.filter_map((_, entry) => match entry {
    :order(order) => order.form.number
    :ruling(ruling) => ruling.form.number
    :cancellation(_, _) => none
  }))
}

fn Town.deliver(edit self, to: Counter, entries: [Entry]) {
  for entry in entries { _ = @stations[to].receive(:entry(entry)) }
  @stations[to].save_inbox()
}

fn Town.exchange(edit self) {
  entries = @stations.flat_map(station => station.journal.entries.values())
  for id in 0..3 { @deliver(id, entries) }
}

fn Town.order(edit self, counter: Counter, form: Form) { @stations[counter].accept_order(form) }

fn Town.rule(edit self, counter: Counter, form: RulingForm) {
  @ruled.push(Ruled { form, counter, had: numbers_in(@stations[counter].journal) })
  @stations[counter].accept_ruling(form, residents_of(form.subject))
}

// It starts with a dispute at a, and a loop between b and c.
fn town_after(events: [Event]) -> Town {
  var town = Town { stations: List.filled_by(3, id => Station(id)) }
  town.order(0, move("D1", "a", "b", 1))
  town.order(1, move("D2", "a", "d", 1))
  town.order(1, move("L1", "b", "c", 1))
  town.order(2, move("L2", "c", "b", 1))
  for index, event in events {
    number = "N{index}"
    match event {
      :order(id, drawn, is_personal) =>
        town.order(id, drawn.as_order(number, ann_or_household(is_personal)))
      :rule_for_ann(id, drawn) => town.rule(id, drawn.as_ruling(number, just_ann))
      :rule_after_exchange(id, drawn, is_for_ben) => {
        town.exchange()
        town.rule(id, drawn.as_ruling(number, if is_for_ben { just_ben } else { just_ann }))
      }
      :rule_for_household(id, drawn, is_after_exchange) => {
        if is_after_exchange { town.exchange() }
        town.rule(id, drawn.as_ruling(number, riveras))
      }
      // Ann files at two counters, and the second rules for her household.
      :rule_during_own_dispute(id, drawn, second, to) => {
        town.exchange()
        town.order(id, drawn.as_order("P{index}", just_ann))
        town.order(second, DrawnForm { ..drawn, to }.as_order("Q{index}", just_ann))
        town.rule(second, drawn.as_ruling(number, riveras))
        town.exchange()
      }
      // Ann has been away and is back, which the counter that rules may not have heard.
      :rule_after_own_trip(id, drawn, trip_at) => {
        town.exchange()
        town.order(trip_at, move("P{index}", drawn.from.name, "d", -1, just_ann))
        town.order(trip_at, move("Q{index}", "d", drawn.from.name, 0, just_ann))
        town.rule(id, drawn.as_ruling(number, riveras))
        town.exchange()
      }
      :cancel(id, form) => town.stations[id].accept_cancellation("N{Int(form) % events.size}")
      :pass_one(from, to, entry) => {
        entries = town.stations[from].journal.entries.values()
        town.deliver(to, [entries[Int(entry) % entries.size]])
      }
      :exchange => town.exchange()
    }
  }

  town
}

fn model_addresses(route: Route) -> List<Text> {
  match route.outcome {
    :deliver(_) => []
    :hold_disputed(address, _) | :hold_untraced(address) => [address]
    :hold_looping(address) => {
      var ring = route.hops.map(hop => hop.form.from)
      while ring[0] != address { ring.remove(0) }
      ring
    }
  }
}

fn model_named(route: Route) -> List<Order> {
  if route.outcome is :hold_disputed(_, rivals) { return rivals }
  route.hops.filter(hop => model_addresses(route).has(hop.form.from))
}

fn joined(listed: [Ruled]) -> Text { listed.map(ruled => ruled.form.number).join(", ") }

// The orders in force out of the addresses that the ruling's station lacked.
fn Ruled.lacked(self, journal: Journal, letter: Letter, addresses: [Text]) -> List<Order> {
  journal.docket(letter.resident, letter.date).in_force
    .filter(order => addresses.has(order.form.from) and not @had.has(order.form.number))
    .sorted_by(order => (addresses.find(order.form.from) else 0, order.form.start))
}

fn made_without(lacked: [Order]) -> Text {
  "made without {lacked.map(order => order.form.number).join(", ")}"
}

// Each ruling's reason, by its number, for the first five kinds of reason.
fn model_objections(
  journal: Journal,
  letter: Letter,
  addresses: [Text],
  named: [Order],
  taken: [Ruled],
) -> Map<Text, Text> {
  var reasons = Map<Text, Text>()
  for ruled in taken {
    form = ruled.form
    if journal.cancelled.has(form.number) {
      reasons[form.number] = "cancelled"
    } else if letter.date < form.start {
      reasons[form.number] = "not started yet"
    } else if (form.last_day else letter.date) < letter.date {
      reasons[form.number] = "over"
    }
  }

  in_force = taken.filter(ruled => not reasons.has(ruled.form.number))
  for ruled in in_force {
    number = ruled.form.number
    subject = ruled.form.subject
    lacked = ruled.lacked(journal, letter, addresses)
      .filter(order => subject != riveras or order.form.subject == riveras)
    if subject == riveras and in_force.any(other => other.form.subject != riveras) {
      reasons[number] = "overridden by {letter.resident.name}'s own ruling"
    } else if subject == riveras and named.any(order => order.form.subject != riveras) {
      reasons[number] = "overridden by {letter.resident.name}'s own order"
    } else if in_force.first_where(other => other.form.subject == subject and other.had.has(number))
        is some(newer) {
      reasons[number] = "replaced by {newer.form.number}"
    } else if not lacked.is_empty() {
      reasons[number] = made_without(lacked)
    }
  }

  reasons
}

// Each ruling's number and reason, and then the verdict. The orders' routes are taken as given.
fn Town.model(self, journal: Journal, letter: Letter, followed: [Text]) -> List<Text> {
  route = route_letter(journal, letter)
  addresses = model_addresses(route)
  saved = numbers_in(journal)
  taken = @ruled
    .filter(
      ruled => saved.has(ruled.form.number)
        and [Subject.person(letter.resident.name), riveras].has(ruled.form.subject)
        and addresses.has(ruled.form.from)
    )
    .sorted_by(ruled => (ruled.form.start, ruled.counter))
  var reasons = model_objections(journal, letter, addresses, model_named(route), taken)
  var left = taken.filter(ruled => not reasons.has(ruled.form.number))

  // Rule 12 stops just a ruling that would otherwise be followed.
  while left.first() is some(next) and left.all(other => other.form.to == next.form.to) {
    lacked = next.lacked(journal, letter, addresses)
    if lacked.is_empty() or followed.has(next.form.number) { break }
    reasons[next.form.number] = made_without(lacked)
    left.remove(0)
  }

  for at, ruled in left {
    elsewhere = left.filter(other => other.form.to != ruled.form.to)
    reasons[ruled.form.number] = match at {
      _ if not elsewhere.is_empty() => "conflicts with {joined(elsewhere)}"
      0 => if followed.has(ruled.form.number) { "already followed" } else { "followed" }
      else => "agrees with {left[0].form.number}"
    }
  }

  lines = taken.map(ruled => "{ruled.form.number}: {reasons[ruled.form.number]}")
  first = left.first() else {
    unruled = Stretch { address: letter.address, route, decision: :no_ruling }
    return lines + [reasoning.verdict(letter, Passage { earlier: [], last: unruled })]
  }

  (number, to) = (first.form.number, first.form.to)
  ending: List<Text> = match reasons[number][..] {
    "followed" if addresses.has(to) => ["DELIVER to {to}"]
    "followed" => @model(journal, Letter { ..letter, address: to }, followed + [number])
    "already followed" => ["HOLD for a supervisor: ruling {number} leads in a circle"]
    else => ["HOLD for a supervisor: concurrent rulings {joined(left)} lead different ways"]
  }

  lines + ending
}

// The orders to cancel, for each way in which the hold might be settled.
fn model_settlements(journal: Journal, letter: Letter, hold: Route) -> List<List<Order>> {
  named = model_named(hold)
  singly = named.map(order => List.filled(1, order))
  if hold.outcome is :hold_looping(_) {
    return if named.all(order => order.form.start == named[0].form.start) { singly } else { [] }
  }

  singly + named.map(
    side => journal.docket(letter.resident, letter.date).in_force.filter(
      other => (other.form.subject, other.form.from) == (side.form.subject, side.form.from)
        and other.form.to != side.form.to
        and are_concurrent(other, side)
    )
  )
}

// The address of the hold that the letter depends on. This tries a letter to every address, and
// really cancels the orders.
fn model_dependence(journal: Journal, letter: Letter) -> Text? {
  :deliver(end) = route_letter(journal, letter).outcome else return none
  var named = List<Order>()
  for place in Place.all {
    hold = route_letter(journal, Letter { ..letter, address: place.name })
    for cancelled in model_settlements(journal, letter, hold) {
      settled = with_cancelled(journal, cancelled.map(order => order.form.number))
      if route_letter(settled, letter).outcome is :deliver(other) and other != end {
        named += model_named(hold)
      }
    }
  }

  first = try named.min_by(order => (order.form.start, order.stamp.station, order.stamp.serial))
  first.form.from
}

fn Town.whole_model(self, journal: Journal, letter: Letter) -> List<Text> {
  address = model_dependence(journal, letter) else return @model(journal, letter, [])
  line: Text = "That depends on the hold at {address}"
  [line] + @model(journal, Letter { ..letter, address }, [])
}

fn is_never_held(journal: Journal, letter: Letter) -> Bool {
  route_letter(journal, letter).outcome is :deliver(_) and model_dependence(journal, letter) is none
}

fn printed(journal: Journal, letter: Letter) -> List<Text> {
  passage = sort_letter(journal, letter)
  reasoning.reasons(journal, letter, passage) + [reasoning.verdict(letter, passage)]
}

// Shortens "Ruling R1 (…): followed" to the model's "R1: followed", and leaves out the orders.
fn abridged(lines: [Text]) -> List<Text> {
  lines.filter(line => not line.starts_with("From ") and not line.starts_with(" ")).map(line => {
    (number, some(rest)) = line.trim_prefix("Ruling ").cut_text(" (") else return "{line}"
    "{number}{rest.cut(')').1 else ""}"
  })
}

fn letters_on(on: Int) -> List<Letter> {
  [ann, ben].flat_map(resident => Place.all.map(place => Letter {
    resident,
    address: place.name,
    date: day(on),
  }))
}

test "each station follows and explains rulings as the model does" (events: Events) {
  town = town_after(events)
  for station in town.stations {
    for letter in letters_on(2) + letters_on(3) + letters_on(4) {
      expect abridged(printed(station.journal, letter)) == town.whole_model(station.journal, letter)
    }
  }
}

fn without_rulings_for(journal: Journal, subject: Subject) -> Journal {
  var without = Journal()
  for _, entry in journal.entries {
    if not (entry is :ruling(ruling) and ruling.form.subject == subject) { without.add(entry) }
  }

  without
}

test "Ann's rulings change nothing that's printed for Ben, or for a letter that isn't held" (
  events: Events,
) {
  journal = town_after(events + [Event.exchange]).stations[0].journal
  without = without_rulings_for(journal, just_ann)
  for letter in letters_on(3) + letters_on(4) {
    if letter.resident == ben or is_never_held(without, letter) {
      expect printed(journal, letter) == printed(without, letter)
    }
  }
}

test "a household's rulings change nothing that's printed for a neighbor, or for a letter that isn't held" (
  events: Events,
) {
  var town = town_after(events)
  okafors = Subject.household("Okafor")
  town.order(0, move("O1", "a", "b", 1, okafors))
  town.order(1, move("O2", "a", "d", 1, okafors))
  town.exchange()
  town.rule(2, rule("last", "a", "d", subject: riveras))

  journal = town.stations[2].journal
  without = without_rulings_for(journal, riveras)
  for letter in letters_on(3) + letters_on(4) {
    next_door = Letter { ..letter, resident: Resident { name: "Dee", household: "Okafor" } }
    expect printed(journal, next_door) == printed(without, next_door)
    if is_never_held(without, letter) {
      expect printed(journal, letter) == printed(without, letter)
    }
  }
}

test "the list has just the letters that sorting holds, in the same words" (
  events: Events,
  on: Day,
) {
  ranks = Map.of(Place.all, place => ("{place.name}", Int(place)))
  for station in town_after(events).stations {
    listed = held_letters(station.journal, [ann, ben], ranks, day(on)).map(
      held => (
        held.letter,
        "HOLD for a supervisor: {reasoning.hold_words(held.letter, held.passage)}",
      )
    )
    verdicts = letters_on(on)
      .map(letter => (letter, reasoning.verdict(letter, sort_letter(station.journal, letter))))
    expect listed == verdicts.filter(((_, verdict)) => verdict.starts_with("HOLD"))
  }
}
