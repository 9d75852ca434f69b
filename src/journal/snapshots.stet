// What a new ruling records of the entries that its station had.
part of journal

// The snapshot has no entry that isn't here, and has all the orders and rulings for the residents
// and their households.
pub spec fn Journal.is_shown_by(self, snapshot: Snapshot, residents: [Resident]) -> Bool {
  every stamp: Stamp {
    match @entries.get(stamp) {
      none => not snapshot.has(stamp)
      some(:order(order)) => snapshot.has(stamp)
        or every resident in residents { not order.covers(resident) }
      some(:ruling(ruling)) => snapshot.has(stamp)
        or every resident in residents { not ruling.covers(resident) }
      some(:cancellation(_, _)) => true
    }
  }
}

pub fn Journal.snapshot_for(self, residents: [Resident]) -> Snapshot {
  claim @is_shown_by(result, residents)

  // The members of a household share its entries, which are gathered just once.
  var subjects = Set<Subject>()
  for at, resident in residents {
    invariant every done in residents[..at] {
      subjects.has(:household(done.household)) and subjects.has(:person(done.name))
    }

    subjects.add(:household(resident.household))
    subjects.add(:person(resident.name))
  }

  @snapshot_of(@stamps_of(subjects.keys()))
}

fn Journal.stamps_of(self, subjects: [Subject]) -> List<Stamp> {
  claim every stamp in result { @entries.has(stamp) }
  claim every stamp, entry in @entries {
    match entry {
      :order(order) => result.has(stamp) or not subjects.has(order.form.subject)
      :ruling(ruling) => result.has(stamp) or not subjects.has(ruling.form.subject)
      :cancellation(_, _) => true
    }
  }

  orders = subjects.flat_map(subject => @orders_of(subject))
  rulings = subjects.flat_map(subject => @rulings_of(subject))
  prove every order: Order {
    orders.has(order) == (@has_order(order) and subjects.has(order.form.subject))
  }

  prove every ruling: Ruling {
    rulings.has(ruling) == (@has_ruling(ruling) and subjects.has(ruling.form.subject))
  }

  orders.map(order => order.stamp) + rulings.map(ruling => ruling.stamp)
}

fn Journal.snapshot_of(self, stamps: [Stamp]) -> Snapshot {
  proved require every stamp in stamps { @entries.has(stamp) }
  claim every stamp in stamps { result.has(stamp) }
  claim every stamp: Stamp { @entries.has(stamp) or not result.has(stamp) }

  stations = Set.of(stamps.map(stamp => stamp.station)).keys()
  Snapshot {
    unbroken_counts: stations.map(station => (station, @unbroken_count(station))),
    past_gaps: stamps.filter(stamp => stamp.serial > @unbroken_count(stamp.station)),
  }
}
