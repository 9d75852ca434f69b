// Which of one station's entries a journal has. A later entry can arrive while an earlier one is
// lost, and the gap stays for as long as the only station that has it is cut off.
import ./orders { Serial }

pub type Serials { last: Size, gaps: List<Serial> }
  claim every gap in @gaps { gap < @last }
  claim every later in 0..@gaps.size {
    every earlier in 0..later { @gaps[earlier] < @gaps[later] }
  }

pub fn Serials.new() -> Serials { Serials { last: 0, gaps: [] } }

pub spec fn Serials.includes(self, serial: Int) -> Bool {
  1 <= serial <= @last and every gap in @gaps { gap != serial }
}

fn Serials.has(self, serial: Serial) -> Bool {
  claim result == @includes(serial)

  serial <= @last and @find_gap(serial) is none
}

fn Serials.find_gap(self, serial: Serial) -> Int? {
  claim if result is some(at) { @gaps.get(at) == serial } else { not @gaps.has(serial) }

  at = @gaps.partition_point(gap => gap < serial)
  if @gaps.get(at) == serial { at } else { none }
}

pub fn Serials.add(edit self, serial: Serial) {
  claim every other: Int {
    @includes(other) == (other == serial or (old self).includes(other))
  }

  if serial > @last {
    @gaps += List.filled_by(serial - @last - 1, at => Serial(@last + 1 + at))
    @last = serial
  } else if @find_gap(serial) is some(at) {
    @gaps.remove(at)
  }
}

// How many come before the first that's missing.
pub fn Serials.unbroken_count(self) -> Size {
  claim every serial in 1..=result + 1 { @includes(serial) == (serial <= result) }

  if @gaps.first() is some(gap) { gap - 1 } else { @last }
}

// The ones that are here and not in `other`.
pub fn Serials.beyond(self, other: Serials) -> List<Serial> {
  claim every serial: Serial {
    result.has(serial) == (@includes(serial) and not other.includes(serial))
  }

  // Stations soon come to have the same gaps, and then there's no need to look at each.
  filled = if @gaps == other.gaps { List<Serial>() } else { other.gaps.filter(gap => @has(gap)) }
  later = List.filled_by(max(@last - other.last, 0), at => Serial(other.last + 1 + at))
  prove every serial in other.last + 1..=@last { later[serial - other.last - 1] == serial }
  filled + later.filter(serial => @has(serial))
}
