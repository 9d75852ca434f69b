// Forwarding orders: whose they are, when they're in force, and what their counter knew.
import time { Date }

pub data Resident { name: Text, household: Text }

pub type Subject = person(Text) | household(Text)

pub fn Subject.covers(self, resident: Resident) -> Bool {
  claim result == (self == :person(resident.name) or self == :household(resident.household))

  match self {
    :person(name) => name == resident.name
    :household(name) => name == resident.household
  }
}

pub type Term = move | stay(last_day: Date)

// What a customer fills in. Forms are numbered in advance, so that any counter can take a
// cancellation for one, even if it hasn't heard of the order.
pub data Form { number: Text, subject: Subject, from: Text, to: Text, start: Date, term: Term }

pub type StationId = Size
pub type Serial = Int where it >= 1

// Identifies an entry. Each station numbers its own entries from 1, so it needs no network.
pub data Stamp { station: StationId, serial: Serial }

// A form that a counter has accepted. The last two fields are about the other orders for the same
// subject out of the same address.
pub data Order {
  form: Form,
  stamp: Stamp,
  seen: List<Stamp>,  // The latest one from each station that the counter knew of.
  revision: Int,      // This is higher than the revision of each one that it knew of.
}

// The order knew of its rivals in `known`, and of what they knew, and of nothing else. It has a
// higher revision than each of them.
pub spec fn Order.records(self, known: [Order]) -> Bool {
  (every stamp: Stamp { has_mark_for(@seen, stamp) == is_known(known, @form, stamp) })
    and every earlier in known { earlier.revision < @revision or not is_rival(earlier, @form) }
}

spec fn is_known(known: [Order], form: Form, stamp: Stamp) -> Bool {
  any earlier in known {
    is_rival(earlier, form)
      and (is_at_or_after(earlier.stamp, stamp) or has_mark_for(earlier.seen, stamp))
  }
}

spec fn is_rival(order: Order, form: Form) -> Bool {
  order.form.subject == form.subject and order.form.from == form.from
}

spec fn has_mark_for(marks: [Stamp], stamp: Stamp) -> Bool {
  any mark in marks { is_at_or_after(mark, stamp) }
}

// A counter knows all of its own earlier entries, so a mark stands for those too.
spec fn is_at_or_after(mark: Stamp, stamp: Stamp) -> Bool {
  mark.station == stamp.station and mark.serial >= stamp.serial
}

spec fn is_marked(latest: Map<StationId, Serial>, stamp: Stamp) -> Bool {
  latest.get(stamp.station) is some(serial) and serial >= stamp.serial
}

// Makes the order for a form, at a counter that has the orders in `known`.
pub fn Order.new(take form: Form, stamp: Stamp, known: [Order]) -> Order {
  claim result.form == old form and result.stamp == stamp
  claim result.records(known)

  var latest = Map<StationId, Serial>(), revision = 0
  for at, earlier in known {
    invariant every other: Stamp {
      is_marked(latest, other) == is_known(known[..at], form, other)
    }

    invariant every done in known[..at] { done.revision < revision or not is_rival(done, form) }

    if earlier.form.subject != form.subject or earlier.form.from != form.from { continue }
    revision = max(revision, earlier.revision + 1)
    marks = earlier.seen + [earlier.stamp]
    spec before = latest
    for count, mark in marks {
      invariant every other: Stamp {
        is_marked(latest, other)
          == (is_marked(before, other) or has_mark_for(marks[..count], other))
      }

      edit serial = latest.get_or_insert(mark.station, mark.serial)
      serial = max(serial, mark.serial)
    }
  }

  seen = latest.map((station, serial) => Stamp { station, serial })
  prove every other: Stamp { has_mark_for(seen, other) == is_marked(latest, other) }
  Order { form, stamp, seen, revision }
}

pub fn Order.is_personal(self) -> Bool { @form.subject is :person(_) }

pub fn Order.covers(self, resident: Resident) -> Bool { @form.subject.covers(resident) }

// The two forms differ in nothing but their numbers.
pub fn Order.repeats(self, other: Order) -> Bool {
  Form { ..@form, number: other.form.number } == other.form
}

pub type Timing = not_started | in_force | over

pub fn Order.timing(self, date: Date) -> Timing {
  if date < @form.start { return :not_started }
  if @form.term is :stay(last_day) and last_day < date { :over } else { :in_force }
}

pub fn Order.knew_of(self, other: Order) -> Bool {
  claim result == has_mark_for(@seen, other.stamp)

  @seen.any(mark => mark.station == other.stamp.station and mark.serial >= other.stamp.serial)
}

pub fn are_concurrent(a: Order, b: Order) -> Bool {
  claim result == not (has_mark_for(a.seen, b.stamp) or has_mark_for(b.seen, a.stamp))

  not a.knew_of(b) and not b.knew_of(a)
}
