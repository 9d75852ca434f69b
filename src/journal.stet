// All the entries that one station has. A journal only grows, so two are merged by their union.
part journal/exchange, journal/in_force, journal/snapshots, proofs/journal

import time { Date }
import ./dockets { Docket }
import ./orders { Order, Resident, Stamp, StationId, Subject }
import ./rivals { replaces, supersedes }
import ./rulings { Ruling, Snapshot }
import ./serials { Serials }

// A cancellation is an entry of its own, and never removes its order or ruling. That's why it
// doesn't matter which of the two arrives first.
pub type Entry = order(Order) | ruling(Ruling) | cancellation(stamp: Stamp, number: Text)

pub fn Entry.stamp(self) -> Stamp {
  match self {
    :order(order) => order.stamp
    :ruling(ruling) => ruling.stamp
    :cancellation(stamp, _) => stamp
  }
}

fn Entry.order_for(self, subject: Subject) -> Order? {
  if self is :order(order) and order.form.subject == subject { order } else { none }
}

fn Entry.ruling_for(self, subject: Subject) -> Ruling? {
  if self is :ruling(ruling) and ruling.form.subject == subject { ruling } else { none }
}

pub type Journal {
  pub readonly entries: Map<Stamp, Entry>,
  pub readonly cancelled: Set<Text>,  // The numbers of the cancelled forms.

  // These are kept so that nothing has to search all the entries.
  orders_by_subject: Map<Subject, Set<Stamp>> = Map(),
  rulings_by_subject: Map<Subject, Set<Stamp>> = Map(),
  pub readonly digest: Digest = Map(),
}
  claim every _, entry in @entries {
    if entry is :cancellation(_, number) { @cancelled.has(number) }
  }
  claim every number in @cancelled {
    any _, entry in @entries { entry is :cancellation(_, named) and named == number }
  }
  claim every stamp, entry in @entries { entry.stamp() == stamp }
  claim every stamp, entry in @entries {
    if entry is :order(order) {
      @orders_by_subject.get(order.form.subject) is some(stamps) and stamps.has(stamp)
    }
  }
  claim every stamp, entry in @entries {
    if entry is :ruling(ruling) {
      @rulings_by_subject.get(ruling.form.subject) is some(stamps) and stamps.has(stamp)
    }
  }
  claim every stamp: Stamp { @entries.has(stamp) == lists(@digest, stamp) }

pub fn Journal.new() -> Journal { Journal { entries: Map(), cancelled: Set() } }

pub spec fn Journal.has_order(self, order: Order) -> Bool {
  @entries.get(order.stamp) == Entry.order(order)
}

pub spec fn Journal.has_ruling(self, ruling: Ruling) -> Bool {
  @entries.get(ruling.stamp) == Entry.ruling(ruling)
}

pub spec fn Journal.has_cancellation(self, number: Str) -> Bool {
  any _, entry in @entries { entry is :cancellation(_, named) and named == number }
}

// An entry that's already here changes nothing.
pub fn Journal.add(edit self, take entry: Entry) {
  claim every key: Stamp {
    @entries.get(key)
      == if key == (old entry).stamp() and not (old @entries).has(key) {
        old entry
      } else {
        (old @entries).get(key)
      }
  }

  stamp = entry.stamp()
  if @entries.has(stamp) { return }

  match entry {
    :order(order) => @orders_by_subject.get_or_insert(order.form.subject, Set()).add(stamp)
    :ruling(ruling) => @rulings_by_subject.get_or_insert(ruling.form.subject, Set()).add(stamp)
    :cancellation(_, number) => @cancelled.add(number)
  }

  @entries[stamp] = entry
  @digest.get_or_insert(stamp.station, Serials()).add(stamp.serial)
}

// How many of a station's entries are here before the first one that's missing.
pub fn Journal.unbroken_count(self, station: StationId) -> Size {
  claim every stamp: Stamp {
    if stamp.station == station and stamp.serial <= result + 1 {
      @entries.has(stamp) == (stamp.serial <= result)
    }
  }

  @digest.get(station)?.unbroken_count() else 0
}

// What `pick` finds in the entries that the index lists for the subject.
fn Journal.look_up<T: Equal + Copy>(
  self,
  index: Map<Subject, Set<Stamp>>,
  subject: Subject,
  pick: fn(Entry) -> T?,
  stamp_of: fn(T) -> Stamp,
) -> List<T> {
  proved require every stamp, entry in @entries {
    if pick(entry) is some(item) {
      stamp_of(item) == stamp and index.get(subject) is some(stamps) and stamps.has(stamp)
    }
  }

  claim every item: T {
    result.has(item) == (@entries.get(stamp_of(item)) is some(entry) and pick(entry) == item)
  }

  claim result.all_distinct(stamp_of)

  var found = List<T>()
  stamps = index.get(subject) else return found
  for stamp in stamps {
    invariant every item: T {
      found.has(item)
        == (@entries.get(stamp_of(item)) is some(entry)
          and pick(entry) == item
          and not _rest.has(stamp_of(item)))
    }

    invariant found.all_distinct(stamp_of)

    if @entries.get(stamp) is some(entry) and pick(entry) is some(item) { found.push(item) }
  }

  found
}

// These are sorted by stamp, so that nothing can depend on the order in which they arrived.
pub fn Journal.orders_of(self, subject: Subject) -> List<Order> {
  claim every order: Order {
    result.has(order) == (@has_order(order) and order.form.subject == subject)
  }

  claim result.strictly_sorted(is_stamped_before)

  var found =
    @look_up(@orders_by_subject, subject, entry => entry.order_for(subject), order => order.stamp)
  found.sort_with(is_stamped_before)
  found
}

fn is_stamped_before(a: Order, b: Order) -> Bool {
  (a.stamp.station, a.stamp.serial) < (b.stamp.station, b.stamp.serial)
}

fn is_listed_before(a: Order, b: Order) -> Bool {
  if a.is_personal() == b.is_personal() { is_stamped_before(a, b) } else { b.is_personal() }
}

pub fn Journal.orders_for(self, resident: Resident) -> List<Order> {
  claim result.strictly_sorted(is_listed_before)

  @orders_of(:household(resident.household)) + @orders_of(:person(resident.name))
}

fn Journal.rulings_of(self, subject: Subject) -> List<Ruling> {
  claim every ruling: Ruling {
    result.has(ruling) == (@has_ruling(ruling) and ruling.form.subject == subject)
  }

  claim result.all_distinct(ruling => ruling.stamp)

  @look_up(@rulings_by_subject, subject, entry => entry.ruling_for(subject), ruling => ruling.stamp)
}

// The resident's and their household's, sorted together by first day, then station, then entry.
pub fn Journal.rulings_for(self, resident: Resident) -> List<Ruling> {
  claim every ruling: Ruling {
    result.has(ruling) == (@has_ruling(ruling) and ruling.covers(resident))
  }

  claim result.strictly_sorted(is_taken_before)

  var found = @rulings_of(:household(resident.household)) + @rulings_of(:person(resident.name))
  found.sort_with(is_taken_before)
  found
}

pub fn is_taken_before(a: Ruling, b: Ruling) -> Bool {
  (a.form.start, a.stamp.station, a.stamp.serial) < (b.form.start, b.stamp.station, b.stamp.serial)
}
