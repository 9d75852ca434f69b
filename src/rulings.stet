// A supervisor's rulings: where a resident's or a household's held letters go, and what the
// supervisor had to go by. A ruling isn't an order, and plays no part in judging orders.
import time { Date }
import ./orders { Resident, Stamp, StationId, Subject, Timing }

// What a supervisor fills in. Its number comes from the same series as the orders'.
pub data RulingForm {
  number: Text,
  subject: Subject,
  from: Text,
  to: Text,
  start: Date,
  last_day: Date?,
}

// A form that a station has accepted.
pub data Ruling { form: RulingForm, stamp: Stamp, had: Snapshot }

// Which of some residents' orders and rulings a journal had. The latest from each station wouldn't
// do, since a later entry can arrive while an earlier one is lost.
pub data Snapshot {
  unbroken_counts: List<(StationId, Size)>,  // It had this many of the station's first entries.
  past_gaps: List<Stamp>,
}

pub fn Snapshot.has(self, stamp: Stamp) -> Bool {
  @unbroken_counts.any(((station, count)) => station == stamp.station and stamp.serial <= count)
    or @past_gaps.has(stamp)
}

pub fn Ruling.is_personal(self) -> Bool { @form.subject is :person(_) }

pub fn Ruling.covers(self, resident: Resident) -> Bool { @form.subject.covers(resident) }

pub fn Ruling.timing(self, date: Date) -> Timing {
  if date < @form.start { return :not_started }
  if @form.last_day is some(last_day) and last_day < date { :over } else { :in_force }
}
