// All the entries that one station has. A journal only grows, so two are merged by their union.
import time { Date }
import ./orders { Order, Resident, Stamp, StationId, Subject }

// A cancellation is an entry of its own, and never removes its order. That's why it doesn't matter
// which of the two arrives first.
pub type Entry = order(Order) | cancellation(stamp: Stamp, number: Text)

pub fn Entry.stamp(self) -> Stamp {
  match self {
    :order(order) => order.stamp
    :cancellation(stamp, _) => stamp
  }
}

pub type Journal {
  pub readonly entries: Map<Stamp, Entry>,
  pub readonly cancelled: Set<Text>,  // The numbers of the cancelled forms.
}
  claim every _, entry in @entries {
    if entry is :cancellation(_, number) { @cancelled.has(number) }
  }

pub fn Journal.new() -> Journal { Journal { entries: Map(), cancelled: Set() } }

// An entry that's already here changes nothing.
pub fn Journal.add(edit self, take entry: Entry) {
  stamp = entry.stamp()
  if @entries.has(stamp) { return }
  if entry is :cancellation(_, number) { @cancelled.add(number) }
  @entries[stamp] = entry
}

// How many of a station's entries are here before the first one that's missing.
pub fn Journal.unbroken_count(self, station: StationId) -> Size {
  var count: Size = 0
  while @entries.has(Stamp { station, serial: count + 1 }) { count += 1 }
  count
}

// These are sorted by stamp, so that nothing can depend on the order in which they arrived.
pub fn Journal.orders_of(self, subject: Subject) -> List<Order> {
  var found = List<Order>()
  for _, entry in @entries {
    if entry is :order(order) and order.form.subject == subject { found.push(order) }
  }

  found.sorted_by(order => (order.stamp.station, order.stamp.serial))
}

pub fn Journal.orders_for(self, resident: Resident) -> List<Order> {
  @orders_of(:household(resident.household)) + @orders_of(:person(resident.name))
}

pub fn Journal.orders_in_force(self, resident: Resident, date: Date) -> List<Order> {
  @orders_for(resident)
    .filter(order => order.timing(date) == :in_force and not @cancelled.has(order.form.number))
}
