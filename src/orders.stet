// Forwarding orders: whose they are, when they're in force, and what their counter knew.
import time { Date }

pub data Resident { name: Text, household: Text }

pub type Subject = person(Text) | household(Text)

pub type Term = move | stay(last_day: Date)

// What a customer fills in. Forms are numbered in advance, so that any counter can take a
// cancellation for one, even if it hasn't heard of the order.
pub data Form { number: Text, subject: Subject, from: Text, to: Text, start: Date, term: Term }

pub type StationId = Size
pub type Serial = Int where it >= 1

// Identifies an entry. Each station numbers its own entries from 1, so it needs no network.
pub data Stamp { station: StationId, serial: Serial }

// A form that a counter has accepted. The last two fields are about the other orders for the same
// subject out of the same address.
pub data Order {
  form: Form,
  stamp: Stamp,
  seen: List<Stamp>,  // The latest one from each station that the counter knew of.
  revision: Int,      // This is higher than the revision of each one that it knew of.
}

// Makes the order for a form, at a counter that has the orders in `known`.
pub fn Order.new(take form: Form, stamp: Stamp, known: [Order]) -> Order {
  var latest = Map<StationId, Serial>(), revision = 0
  for earlier in known {
    if earlier.form.subject != form.subject or earlier.form.from != form.from { continue }
    revision = max(revision, earlier.revision + 1)
    for mark in earlier.seen + [earlier.stamp] {
      edit serial = latest.get_or_insert(mark.station, mark.serial)
      serial = max(serial, mark.serial)
    }
  }

  Order { form, stamp, seen: latest.map((station, serial) => Stamp { station, serial }), revision }
}

pub fn Order.is_personal(self) -> Bool { @form.subject is :person(_) }

pub fn Order.covers(self, resident: Resident) -> Bool {
  match @form.subject {
    :person(name) => name == resident.name
    :household(name) => name == resident.household
  }
}

pub type Timing = not_started | in_force | over

pub fn Order.timing(self, date: Date) -> Timing {
  if date < @form.start { return :not_started }
  if @form.term is :stay(last_day) and last_day < date { :over } else { :in_force }
}

fn Order.knew_of(self, other: Order) -> Bool {
  @seen.any(mark => mark.station == other.stamp.station and mark.serial >= other.stamp.serial)
}

pub fn are_concurrent(a: Order, b: Order) -> Bool { not a.knew_of(b) and not b.knew_of(a) }
