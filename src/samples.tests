// Short ways for the tests to write residents, dates and orders.
import time { Date }
import ./journal { Journal }
import ./orders { Form, Order, Resident, Stamp, StationId, Subject }
import ./passages { sort_letter }
import ./routes { Route }
import ./rulings { Ruling, RulingForm }
import ./sorting { Letter, route_letter }

pub type Place = a | b | c | d

pub const ann = Resident { name: "Ann", household: "Rivera" }
pub const ben = Resident { name: "Ben", household: "Rivera" }
pub const just_ann = Subject.person("Ann")
pub const just_ben = Subject.person("Ben")
pub const riveras = Subject.household("Rivera")

pub fn ann_or_household(is_personal: Bool) -> Subject {
  if is_personal { just_ann } else { riveras }
}

pub fn residents_of(subject: Subject) -> List<Resident> {
  [ann, ben].filter(resident => subject.covers(resident))
}

// Day 1 is the first of January 2027.
pub fn day(number: Int) -> Date {
  Date { year: 2026, month: 12, day: 31 }.plus_days(number) else panic("no such day")
}

pub fn move(number: Str, from: Str, to: Str, start: Int, subject: Subject = riveras) -> Form {
  Form { number, subject, from, to, start: day(start), term: :move }
}

pub fn stay(
  number: Str,
  from: Str,
  to: Str,
  start: Int,
  last: Int,
  subject: Subject = riveras,
) -> Form {
  Form { number, subject, from, to, start: day(start), term: :stay(day(last)) }
}

pub fn rule(
  number: Str,
  from: Str,
  to: Str,
  start: Int = 1,
  last: Int? = none,
  subject: Subject = just_ann,
) -> RulingForm {
  RulingForm { number, subject, from, to, start: day(start), last_day: last.map(day) }
}

pub type Day = Int where 1 <= it <= 4
type Nights = Int where 0 <= it <= 4

// A form for a test to generate. It has few places and days, so that two of them often meet.
pub data DrawnForm { from: Place, to: Place, start: Day, nights: Nights? = none }

pub fn DrawnForm.as_order(self, number: Str, subject: Subject) -> Form {
  nights = @nights else return move(number, @from.name, @to.name, @start, subject)
  stay(number, @from.name, @to.name, @start, @start + nights, subject)
}

pub fn DrawnForm.as_ruling(self, number: Str, subject: Subject) -> RulingForm {
  rule(number, @from.name, @to.name, @start, @nights.map(nights => @start + nights), subject)
}

pub fn is_under_way(trip: Form, date: Date) -> Bool {
  trip.start <= date and not (trip.term is :stay(last_day) and last_day < date)
}

// Enters the forms one after another, at a counter that has the orders in `knowing` and no others.
pub fn entered(forms: [Form], station: StationId = 0, knowing: [Order] = []) -> List<Order> {
  var known = copy knowing, serial = knowing.count(order => order.stamp.station == station)
  for form in forms {
    serial += 1
    known.push(Order(form, Stamp { station, serial }, known))
  }

  known.split_off(knowing.size)
}

// The known orders, and then those that a counter enters once it has them all.
pub fn then_entered(known: [Order], forms: [Form], station: StationId = 0) -> List<Order> {
  known + entered(forms, station, knowing: known)
}

// A third counter, which has all the known orders, takes a copy of one side's form.
pub fn entered_again(known: [Order], side: Order) -> List<Order> {
  then_entered(known, [Form { ..side.form, number: "again" }], station: 2)
}

// A ruling from a station of its own, which had the entries in `known`.
pub fn ruled(form: RulingForm, station: StationId, known: Journal) -> Ruling {
  had = known.snapshot_for(residents_of(form.subject))
  Ruling { form, stamp: Stamp { station, serial: 1 }, had }
}

pub fn numbers(listed: [Order]) -> Text { listed.map(order => order.form.number).join(" ") }

pub fn journal_with(known: [Order]) -> Journal {
  var journal = Journal()
  for order in known { journal.add(:order(order)) }
  journal
}

// The cancellations come from a station of their own.
pub fn with_cancelled(take journal: Journal, cancelled: [Text]) -> Journal {
  for number in cancelled {
    stamp = Stamp { station: 9, serial: journal.unbroken_count(9) + 1 }
    journal.add(:cancellation(stamp, number))
  }

  journal
}

// Where the letter is delivered, or the kind of its hold. There are no rulings here, so a letter
// that depends on a hold elsewhere is held with it.
pub fn final_answer(
  known: [Order],
  address: Str,
  resident: Resident = ann,
  on: Int = 1000,
) -> Text {
  answer(sort_letter(journal_with(known), Letter { resident, address, date: day(on) }).last.route)
}

// This goes by just the letter's own route, and waits for no hold elsewhere.
pub fn answer_ignoring_other_holds(
  journal: Journal,
  address: Str,
  resident: Resident,
  on: Int,
) -> Text {
  answer(route_letter(journal, Letter { resident, address, date: day(on) }))
}

fn answer(route: Route) -> Text {
  match route.outcome {
    :deliver(final) => final
    :hold_disputed(_, _) => "disputed"
    :hold_looping(_) => "loop"
    :hold_untraced(_) => "untraced"
  }
}
