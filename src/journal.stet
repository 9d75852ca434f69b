// All the entries that one station has. A journal only grows, so two are merged by their union.
import time { Date }
import ./dockets { Docket }
import ./orders { Order, Resident, Stamp, StationId, Subject }
import ./rivals { replaces, supersedes }
import ./rulings { Ruling, Snapshot }
import ./serials { Serials }

// A cancellation is an entry of its own, and never removes its order or ruling. That's why it
// doesn't matter which of the two arrives first.
pub type Entry = order(Order) | ruling(Ruling) | cancellation(stamp: Stamp, number: Text)

pub fn Entry.stamp(self) -> Stamp {
  match self {
    :order(order) => order.stamp
    :ruling(ruling) => ruling.stamp
    :cancellation(stamp, _) => stamp
  }
}

// Which entries a journal has, by the station that accepted them.
pub type Digest = Map<StationId, Serials>

pub spec fn lists(digest: Digest, stamp: Stamp) -> Bool {
  digest.get(stamp.station) is some(serials) and serials.includes(stamp.serial)
}

pub type Journal {
  pub readonly entries: Map<Stamp, Entry>,
  pub readonly cancelled: Set<Text>,  // The numbers of the cancelled forms.

  // These are kept so that nothing has to search all the entries.
  by_subject: Map<Subject, Set<Stamp>> = Map(),
  rulings_by_subject: Map<Subject, Set<Stamp>> = Map(),
  pub readonly digest: Digest = Map(),
}
  claim every _, entry in @entries {
    if entry is :cancellation(_, number) { @cancelled.has(number) }
  }
  claim every number in @cancelled {
    any _, entry in @entries { entry is :cancellation(_, named) and named == number }
  }
  claim every stamp, entry in @entries { entry.stamp() == stamp }
  claim every stamp, entry in @entries {
    if entry is :order(order) {
      @by_subject.get(order.form.subject) is some(stamps) and stamps.has(stamp)
    }
  }
  claim every stamp, entry in @entries {
    if entry is :ruling(ruling) {
      @rulings_by_subject.get(ruling.form.subject) is some(stamps) and stamps.has(stamp)
    }
  }
  claim every stamp: Stamp { @entries.has(stamp) == lists(@digest, stamp) }

pub fn Journal.new() -> Journal { Journal { entries: Map(), cancelled: Set() } }

pub spec fn Journal.has_order(self, order: Order) -> Bool {
  @entries.get(order.stamp) == Entry.order(order)
}

pub spec fn Journal.has_ruling(self, ruling: Ruling) -> Bool {
  @entries.get(ruling.stamp) == Entry.ruling(ruling)
}

pub spec fn Journal.has_cancellation(self, number: Str) -> Bool {
  any _, entry in @entries { entry is :cancellation(_, named) and named == number }
}

// The order is a stay, and a correction of it has an earlier last day than this date.
spec fn Journal.is_cut_short(self, order: Order, date: Date) -> Bool {
  order.form.term is :stay(_) and any newer: Order {
    @has_order(newer)
      and newer.form.subject == order.form.subject
      and newer.form.start == order.form.start
      and supersedes(newer, order)
      and (newer.form.term is :stay(last_day) and last_day < date)
      and not @has_cancellation(newer.form.number)
  }
}

// The order is here, is for this resident, covers this date even as corrected, and has no
// cancellation.
pub spec fn Journal.applies(self, order: Order, resident: Resident, date: Date) -> Bool {
  @has_order(order)
    and order.covers(resident)
    and order.form.start <= date
    and (if order.form.term is :stay(last_day) { date <= last_day } else { true })
    and not @is_cut_short(order, date)
    and not @has_cancellation(order.form.number)
}

// The order is here, is for this resident and has no cancellation, but isn't in force.
spec fn Journal.is_dormant(self, order: Order, resident: Resident, date: Date) -> Bool {
  @has_order(order)
    and order.covers(resident)
    and not @has_cancellation(order.form.number)
    and not @applies(order, resident, date)
}

// The order is here and is cancelled, but one that's in force for this resident repeats it.
spec fn Journal.is_old_copy(self, order: Order, resident: Resident, date: Date) -> Bool {
  @has_order(order)
    and order.covers(resident)
    and @has_cancellation(order.form.number)
    and any newer: Order { @applies(newer, resident, date) and newer.repeats(order) }
}

// The ruling is here, is for this resident or their household, covers this date, and has no
// cancellation.
pub spec fn Journal.upholds(self, ruling: Ruling, resident: Resident, date: Date) -> Bool {
  @has_ruling(ruling)
    and ruling.covers(resident)
    and ruling.form.start <= date
    and (if ruling.form.last_day is some(last_day) { date <= last_day } else { true })
    and not @has_cancellation(ruling.form.number)
}

// An entry that's already here changes nothing.
pub fn Journal.add(edit self, take entry: Entry) {
  claim every key: Stamp {
    @entries.get(key)
      == if key == (old entry).stamp() and not (old @entries).has(key) {
        old entry
      } else {
        (old @entries).get(key)
      }
  }

  stamp = entry.stamp()
  if @entries.has(stamp) { return }

  match entry {
    :order(order) => @by_subject.get_or_insert(order.form.subject, Set()).add(stamp)
    :ruling(ruling) => @rulings_by_subject.get_or_insert(ruling.form.subject, Set()).add(stamp)
    :cancellation(_, number) => @cancelled.add(number)
  }

  @entries[stamp] = entry
  @digest.get_or_insert(stamp.station, Serials()).add(stamp.serial)
}

// How many of a station's entries are here before the first one that's missing.
pub fn Journal.unbroken_count(self, station: StationId) -> Size {
  claim every stamp: Stamp {
    if stamp.station == station and stamp.serial <= result + 1 {
      @entries.has(stamp) == (stamp.serial <= result)
    }
  }

  @digest.get(station)?.unbroken_count() else 0
}

// Only one entry is ever made with each stamp, so it's enough to compare those.
pub fn Journal.has_same_stamps(self, other: Journal) -> Bool {
  claim result == every stamp: Stamp { @entries.has(stamp) == other.entries.has(stamp) }

  @stamps_beyond(other.digest).is_empty() and other.stamps_beyond(@digest).is_empty()
}

// The entries that are here and not in another journal's digest.
pub fn Journal.entries_beyond(self, digest: Digest) -> List<Entry> {
  claim every stamp, entry in @entries { result.has(entry) or lists(digest, stamp) }
  claim every entry in result {
    @entries.has(entry.stamp()) and not lists(digest, entry.stamp())
  }

  @stamps_beyond(digest).map(stamp => @entries[stamp])
}

fn Journal.stamps_beyond(self, digest: Digest) -> List<Stamp> {
  claim every stamp: Stamp {
    result.has(stamp) == (@entries.has(stamp) and not lists(digest, stamp))
  }

  var stamps = List<Stamp>()
  for station, ours in @digest {
    invariant every stamp: Stamp {
      stamps.has(stamp)
        == (@entries.has(stamp) and not lists(digest, stamp) and not _rest.has(stamp.station))
    }

    theirs = digest.get(station) else Serials()
    if ours == theirs { continue }
    stamps += ours.beyond(theirs).map(serial => Stamp { station, serial })
  }

  stamps
}

// These are sorted by stamp, so that nothing can depend on the order in which they arrived.
pub fn Journal.orders_of(self, subject: Subject) -> List<Order> {
  claim every order: Order {
    result.has(order) == (@has_order(order) and order.form.subject == subject)
  }

  claim result.strictly_sorted(is_stamped_before)

  var found = List<Order>()
  stamps = @by_subject.get(subject) else return found
  for stamp in stamps {
    invariant every order: Order {
      found.has(order)
        == (@has_order(order) and order.form.subject == subject and not _rest.has(order.stamp))
    }

    invariant found.all_distinct(order => order.stamp)

    if @entries.get(stamp) is some(:order(order)) and order.form.subject == subject {
      found.push(order)
    }
  }

  found.sort_with(is_stamped_before)
  found
}

fn is_stamped_before(a: Order, b: Order) -> Bool {
  (a.stamp.station, a.stamp.serial) < (b.stamp.station, b.stamp.serial)
}

fn is_listed_before(a: Order, b: Order) -> Bool {
  if a.is_personal() == b.is_personal() { is_stamped_before(a, b) } else { b.is_personal() }
}

pub fn Journal.orders_for(self, resident: Resident) -> List<Order> {
  claim result.strictly_sorted(is_listed_before)

  @orders_of(:household(resident.household)) + @orders_of(:person(resident.name))
}

pub fn Journal.orders_in_force(self, resident: Resident, date: Date) -> List<Order> {
  claim every order: Order { result.has(order) == @applies(order, resident, date) }
  claim result.strictly_sorted(is_listed_before)

  @orders_for(resident).filter(order => @is_live(order, date))
}

pub fn Journal.docket(self, resident: Resident, date: Date) -> Docket {
  claim every order: Order {
    result.in_force.has(order) == @applies(order, resident, date)
  }

  claim every order: Order {
    result.dormant.has(order) == @is_dormant(order, resident, date)
  }

  claim every order: Order {
    result.old_copies.has(order) == @is_old_copy(order, resident, date)
  }

  claim result.in_force.strictly_sorted(is_listed_before)
  claim result.dormant.strictly_sorted(is_listed_before)
  claim result.old_copies.strictly_sorted(is_listed_before)

  known = @orders_for(resident)
  in_force = known.filter(order => @is_live(order, date))
  prove every order: Order { in_force.has(order) == @applies(order, resident, date) }
  dormant = known.filter(order => not @cancelled.has(order.form.number) and not in_force.has(order))
  old_copies = known.filter(
    order => @cancelled.has(order.form.number) and in_force.any(newer => newer.repeats(order))
  )

  Docket { in_force, dormant, old_copies }
}

fn Journal.is_live(self, order: Order, date: Date) -> Bool {
  order.timing(date) == :in_force
    and not @cancelled.has(order.form.number)
    and @finished_correction(order, date) is none
}

// A correction that's over is no longer in force to replace its stay, so it takes the stay with it.
pub fn Journal.finished_correction(self, order: Order, date: Date) -> Order? {
  claim if order.form.start <= date { (result is not none) == @is_cut_short(order, date) }

  if order.form.term is :move { return none }

  known = @orders_of(order.form.subject)
  known.first_where(
    newer => newer.form.from == order.form.from
      and newer.form.start == order.form.start
      and replaces(newer, order)
      and newer.timing(date) == :over
      and not @cancelled.has(newer.form.number)
  )
}

fn Journal.rulings_of(self, subject: Subject) -> List<Ruling> {
  claim every ruling: Ruling {
    result.has(ruling) == (@has_ruling(ruling) and ruling.form.subject == subject)
  }

  claim result.all_distinct(ruling => ruling.stamp)

  var found = List<Ruling>()
  stamps = @rulings_by_subject.get(subject) else return found
  for stamp in stamps {
    invariant every ruling: Ruling {
      found.has(ruling)
        == (@has_ruling(ruling) and ruling.form.subject == subject and not _rest.has(ruling.stamp))
    }

    invariant found.all_distinct(ruling => ruling.stamp)

    if @entries.get(stamp) is some(:ruling(ruling)) and ruling.form.subject == subject {
      found.push(ruling)
    }
  }

  found
}

// The resident's and their household's, sorted together by first day, then station, then entry.
pub fn Journal.rulings_for(self, resident: Resident) -> List<Ruling> {
  claim every ruling: Ruling {
    result.has(ruling) == (@has_ruling(ruling) and ruling.covers(resident))
  }

  claim result.strictly_sorted(is_taken_before)

  var found = @rulings_of(:household(resident.household)) + @rulings_of(:person(resident.name))
  found.sort_with(is_taken_before)
  found
}

pub fn is_taken_before(a: Ruling, b: Ruling) -> Bool {
  (a.form.start, a.stamp.station, a.stamp.serial) < (b.form.start, b.stamp.station, b.stamp.serial)
}

pub fn Journal.rulings_in_force(self, resident: Resident, date: Date) -> List<Ruling> {
  claim every ruling: Ruling { result.has(ruling) == @upholds(ruling, resident, date) }
  claim result.strictly_sorted(is_taken_before)

  @rulings_for(resident)
    .filter(ruling => ruling.timing(date) == :in_force and not @cancelled.has(ruling.form.number))
}

pub fn Journal.snapshot_for(self, residents: [Resident]) -> Snapshot {
  claim @is_shown_by(result, residents)

  // The members of a household share its entries, which are gathered just once.
  var subjects = Set<Subject>()
  for at, resident in residents {
    invariant every done in residents[..at] {
      subjects.has(:household(done.household)) and subjects.has(:person(done.name))
    }

    subjects.add(:household(resident.household))
    subjects.add(:person(resident.name))
  }

  @snapshot_of(@stamps_of(subjects.keys()))
}

fn Journal.stamps_of(self, subjects: [Subject]) -> List<Stamp> {
  claim every stamp in result { @entries.has(stamp) }
  claim every stamp, entry in @entries {
    match entry {
      :order(order) => result.has(stamp) or not subjects.has(order.form.subject)
      :ruling(ruling) => result.has(stamp) or not subjects.has(ruling.form.subject)
      :cancellation(_, _) => true
    }
  }

  orders = subjects.flat_map(subject => @orders_of(subject))
  rulings = subjects.flat_map(subject => @rulings_of(subject))
  prove every order: Order {
    orders.has(order) == (@has_order(order) and subjects.has(order.form.subject))
  }

  prove every ruling: Ruling {
    rulings.has(ruling) == (@has_ruling(ruling) and subjects.has(ruling.form.subject))
  }

  orders.map(order => order.stamp) + rulings.map(ruling => ruling.stamp)
}

fn Journal.snapshot_of(self, stamps: [Stamp]) -> Snapshot {
  proved require every stamp in stamps { @entries.has(stamp) }
  claim every stamp in stamps { result.has(stamp) }
  claim every stamp: Stamp { @entries.has(stamp) or not result.has(stamp) }

  stations = Set.of(stamps.map(stamp => stamp.station)).keys()
  Snapshot {
    unbroken_counts: stations.map(station => (station, @unbroken_count(station))),
    past_gaps: stamps.filter(stamp => stamp.serial > @unbroken_count(stamp.station)),
  }
}

// The snapshot has no entry that isn't here, and has all the orders and rulings for the residents
// and their households.
pub spec fn Journal.is_shown_by(self, snapshot: Snapshot, residents: [Resident]) -> Bool {
  every stamp: Stamp {
    match @entries.get(stamp) {
      none => not snapshot.has(stamp)
      some(:order(order)) => snapshot.has(stamp)
        or every resident in residents { not order.covers(resident) }
      some(:ruling(ruling)) => snapshot.has(stamp)
        or every resident in residents { not ruling.covers(resident) }
      some(:cancellation(_, _)) => true
    }
  }
}

// The journals may differ in other people's orders, and in cancelled ones that nothing repeats.
pub spec fn have_same_orders(a: Journal, b: Journal, resident: Resident, date: Date) -> Bool {
  every order: Order {
    a.applies(order, resident, date) == b.applies(order, resident, date)
      and a.is_dormant(order, resident, date) == b.is_dormant(order, resident, date)
      and a.is_old_copy(order, resident, date) == b.is_old_copy(order, resident, date)
  }
}

// It's enough that they have the same orders for the resident, and the same of those are cancelled.
pub proof fn only_own_orders_matter(a: Journal, b: Journal, resident: Resident, date: Date) {
  require every order: Order {
    if order.covers(resident) and (a.has_order(order) or b.has_order(order)) {
      a.has_order(order)
        and b.has_order(order)
        and a.has_cancellation(order.form.number) == b.has_cancellation(order.form.number)
    }
  }

  claim have_same_orders(a, b, resident, date)

  prove every order: Order {
    a.applies(order, resident, date) == b.applies(order, resident, date)
  }
}

pub proof fn same_docket(a: Journal, b: Journal, resident: Resident, date: Date) {
  spec one = a.docket(resident, date)
  spec other = b.docket(resident, date)

  require have_same_orders(a, b, resident, date)

  claim identical(one, other)

  same_members_sorted(one.in_force, other.in_force, is_listed_before)
  same_members_sorted(one.dormant, other.dormant, is_listed_before)
  same_members_sorted(one.old_copies, other.old_copies, is_listed_before)
}

pub proof fn same_rulings_in_force(a: Journal, b: Journal, resident: Resident, date: Date) {
  require every ruling: Ruling {
    a.upholds(ruling, resident, date) == b.upholds(ruling, resident, date)
  }

  claim identical(a.rulings_in_force(resident, date), b.rulings_in_force(resident, date))

  same_members_sorted(
    a.rulings_in_force(resident, date),
    b.rulings_in_force(resident, date),
    is_taken_before,
  )
}
