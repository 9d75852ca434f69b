// The rules that each station follows.
//
// Stations pull from each other: one sends a digest of what it has, and the other replies with the
// rest. Nobody keeps track of what was sent, so a loss or a crash needs no repair of its own. The
// next digest simply asks again.
import ./journal { Digest, Entry, Journal, lists }
import ./orders { Form, Order, Resident, Stamp, StationId }
import ./rulings { Ruling, RulingForm }

pub type Message = digest(Digest) | entry(Entry)

pub type Station {
  pub readonly id: StationId,
  pub readonly journal: Journal,    // On disk. Only this is used for sorting, or passed on.
  pub readonly inbox: List<Entry>,  // In memory: entries that were received and aren't saved yet.
}
  // Nothing that's on disk is ever lost or changed.
  claim every method {
    every stamp, entry in old @journal.entries { @journal.entries.get(stamp) == entry }
  }

pub fn Station.new(id: StationId) -> Station { Station { id, journal: Journal(), inbox: [] } }

// A counter writes straight to disk, since nobody else has a copy yet.
pub fn Station.accept_order(edit self, take form: Form) {
  claim any _, entry in @journal.entries { entry is :order(order) and order.form == old form }

  // That order is the only new entry, and records just what was on this station's disk.
  claim every stamp, entry in @journal.entries {
    (old @journal.entries).has(stamp)
      or (stamp.station == @id
        and entry is :order(order)
        and order.form == old form
        and order.records(old @journal.orders_of(form.subject)))
  }

  known = @journal.orders_of(form.subject)
  @journal.add(:order(Order(form, @next_stamp(), known)))
}

// `residents` are those whom the form is for: one, or all of a household's members.
pub fn Station.accept_ruling(edit self, take form: RulingForm, residents: [Resident]) {
  claim any _, entry in @journal.entries { entry is :ruling(ruling) and ruling.form == old form }

  // That ruling is the only new entry, and records just what was on this station's disk.
  claim every stamp, entry in @journal.entries {
    (old @journal.entries).has(stamp)
      or (stamp.station == @id
        and entry is :ruling(ruling)
        and ruling.form == old form
        and (old @journal).is_shown_by(ruling.had, residents))
  }

  had = @journal.snapshot_for(residents)
  @journal.add(:ruling(Ruling { form, stamp: @next_stamp(), had }))
}

pub fn Station.accept_cancellation(edit self, number: Str) {
  claim @journal.has_cancellation(number)
  claim every stamp, entry in @journal.entries {
    (old @journal.entries).has(stamp)
      or (stamp.station == @id and entry is :cancellation(_, named) and named == number)
  }

  @journal.add(:cancellation(@next_stamp(), number))
}

// This comes from the disk, so that a crash can't make a station use a stamp twice.
fn Station.next_stamp(self) -> Stamp {
  Stamp { station: @id, serial: @journal.unbroken_count(@id) + 1 }
}

pub fn Station.digest(self) -> Digest {
  claim every stamp: Stamp { lists(result, stamp) == @journal.entries.has(stamp) }

  @journal.digest
}

pub proof fn replies_fill_every_gap(asker: Station, peer: Station) {
  claim if peer.journal.entries_beyond(asker.digest()) returns replies {
    every stamp, entry in peer.journal.entries {
      asker.journal.entries.has(stamp) or replies.has(entry)
    }
  }
}

// So a gap that nobody can fill costs no traffic.
pub proof fn replies_repeat_nothing(asker: Station, peer: Station) {
  claim if peer.journal.entries_beyond(asker.digest()) returns replies {
    every entry in replies { not asker.journal.entries.has(entry.stamp()) }
  }
}

// Returns the replies. Each entry travels by itself, so they may arrive in any order.
pub fn Station.receive(edit self, take message: Message) -> List<Message> {
  match take message {
    :digest(digest) => @journal.entries_beyond(digest).map(entry => Message.entry(entry))
    :entry(entry) => {
      @inbox.push(entry)
      []
    }
  }
}

pub fn Station.save_inbox(edit self) {
  claim every entry in old @inbox { @journal.entries.has(entry.stamp()) }

  for entry in @inbox { @journal.add(entry) }
  @inbox.clear()
}

pub fn Station.crash(edit self) { @inbox.clear() }
