// A supervisor's rulings: where one resident's held letters go, and what the supervisor had to go
// by. A ruling isn't an order, and plays no part in judging orders.
import time { Date }
import ./orders { Resident, Stamp, Timing }

// What a supervisor fills in. Its number comes from the same series as the orders'.
pub data RulingForm {
  number: Text,
  resident: Resident,
  from: Text,
  to: Text,
  start: Date,
  last_day: Date?,
}

// A form that a station has accepted.
pub data Ruling {
  form: RulingForm,
  stamp: Stamp,

  // Each order and ruling for the resident that the station had. The latest from each station
  // wouldn't do, since a later entry can arrive while an earlier one is lost.
  had: List<Stamp>,
}

pub fn Ruling.timing(self, date: Date) -> Timing {
  if date < @form.start { return :not_started }
  if @form.last_day is some(last_day) and last_day < date { :over } else { :in_force }
}
