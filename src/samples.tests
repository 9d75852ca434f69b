// Short ways for the tests to write residents, dates and orders.
import time { Date }
import ./journal { Journal }
import ./orders { Form, Order, Resident, Stamp, StationId, Subject }
import ./passages { sort_letter }
import ./routes { Route }
import ./rulings { Ruling, RulingForm }
import ./sorting { Letter, route_letter }

pub type Place = a | b | c | d

pub const ann = Resident { name: "Ann", household: "Rivera" }
pub const ben = Resident { name: "Ben", household: "Rivera" }
pub const just_ann = Subject.person("Ann")
pub const just_ben = Subject.person("Ben")
pub const riveras = Subject.household("Rivera")

pub fn residents_of(subject: Subject) -> List<Resident> {
  [ann, ben].filter(resident => subject.covers(resident))
}

// Day 1 is the first of January 2027.
pub fn day(number: Int) -> Date {
  Date { year: 2026, month: 12, day: 31 }.plus_days(number) else panic("no such day")
}

pub fn move(number: Str, from: Str, to: Str, start: Int, subject: Subject = riveras) -> Form {
  Form { number, subject, from, to, start: day(start), term: :move }
}

pub fn stay(
  number: Str,
  from: Str,
  to: Str,
  start: Int,
  last: Int,
  subject: Subject = riveras,
) -> Form {
  Form { number, subject, from, to, start: day(start), term: :stay(day(last)) }
}

pub fn rule(
  number: Str,
  from: Str,
  to: Str,
  start: Int = 1,
  last: Int? = none,
  subject: Subject = just_ann,
) -> RulingForm {
  RulingForm { number, subject, from, to, start: day(start), last_day: last.map(day) }
}

pub fn is_under_way(trip: Form, date: Date) -> Bool {
  trip.start <= date and not (trip.term is :stay(last_day) and last_day < date)
}

// Enters the forms one after another at one counter.
pub fn entered(forms: [Form], station: StationId = 0) -> List<Order> {
  var known = List<Order>()
  for form in forms {
    known.push(Order(form, Stamp { station, serial: known.size + 1 }, known))
  }

  known
}

// A ruling from a station of its own, which had the entries in `known`.
pub fn ruled(form: RulingForm, station: StationId, known: Journal) -> Ruling {
  had = known.snapshot_for(residents_of(form.subject))
  Ruling { form, stamp: Stamp { station, serial: 1 }, had }
}

pub fn numbers(listed: [Order]) -> Text { listed.map(order => order.form.number).join(" ") }

pub fn journal_with(known: [Order]) -> Journal {
  var journal = Journal()
  for order in known { journal.add(:order(order)) }
  journal
}

// There are no rulings here, so a letter that depends on a hold is held with it.
pub fn destination(known: [Order], address: Str, resident: Resident = ann, on: Int = 1000) -> Text {
  answer(sort_letter(journal_with(known), Letter { resident, address, date: day(on) }).last.route)
}

pub fn sorted_to(journal: Journal, address: Str, resident: Resident, on: Int) -> Text {
  answer(route_letter(journal, Letter { resident, address, date: day(on) }))
}

fn answer(route: Route) -> Text {
  match route.outcome {
    :deliver(final) => final
    :hold_disputed(_, _) => "disputed"
    :hold_looping(_) => "loop"
    :hold_untraced(_) => "untraced"
  }
}
