// The letters that one station would hold.
import time { Date }
import ./journal { Journal }
import ./orders { Resident }
import ./passages { Passage, sort_letter }
import ./sorting { Letter, held_letter_has_departure, route_letter }

pub data HeldLetter { letter: Letter, passage: Passage }

// Residents keep their order, and each one's addresses come by rank.
pub fn held_letters(
  journal: Journal,
  residents: [Resident],
  address_ranks: Map<Text, Int>,
  date: Date,
) -> List<HeldLetter> {
  claim every held in result {
    residents.has(held.letter.resident) and held.letter.date == date and is_right(journal, held)
  }

  // No held letter is left out, whatever its address.
  claim every letter: Letter {
    if residents.has(letter.resident) and letter.date == date and ends_up_held(journal, letter) {
      any held in result { held.letter == letter }
    }
  }

  var listed = List<HeldLetter>()
  for at, resident in residents {
    invariant every letter: Letter {
      if residents[..at].has(letter.resident)
          and letter.date == date
          and ends_up_held(journal, letter) {
        any held in listed { held.letter == letter }
      }
    }

    addresses = addresses_left(journal, resident, date).sorted_by(left => address_ranks[left])
    listed += held_at(journal, resident, addresses, date)
  }

  listed
}

// The letter is still held once the rulings have been weighed.
spec fn ends_up_held(journal: Journal, letter: Letter) -> Bool {
  opaque

  sort_letter(journal, letter) returns _ and sort_letter(journal, letter).destination() is none
}

spec fn is_right(journal: Journal, held: HeldLetter) -> Bool {
  opaque

  ends_up_held(journal, held.letter) and held.passage == sort_letter(journal, held.letter)
}

fn held_at(
  journal: Journal,
  resident: Resident,
  addresses: [Text],
  date: Date,
) -> List<HeldLetter> {
  claim every held in result {
    held.letter.resident == resident and held.letter.date == date and is_right(journal, held)
  }

  claim every address in addresses {
    spec letter = Letter { resident, address, date }
    not ends_up_held(journal, letter) or any held in result { held.letter == letter }
  }

  addresses.filter_map(address => if_held(journal, Letter { resident, address, date }))
}

fn if_held(journal: Journal, letter: Letter) -> HeldLetter? {
  claim if result is some(held) {
    held.letter == letter and is_right(journal, held)
  } else {
    not ends_up_held(journal, letter)
  }

  passage = sort_letter(journal, letter)
  if passage.destination() is none { HeldLetter { letter, passage } } else { none }
}

// A letter to any other address is delivered there.
fn addresses_left(journal: Journal, resident: Resident, date: Date) -> List<Text> {
  claim every letter: Letter {
    if letter.resident == resident and letter.date == date and ends_up_held(journal, letter) {
      result.has(letter.address)
    }
  }

  in_force = journal.docket(resident, date).in_force
  prove every letter: Letter {
    if letter.resident == resident and letter.date == date and ends_up_held(journal, letter) {
      any order in in_force { order.form.from == letter.address }
    }
  } by {
    held_letter_has_departure(journal, letter)
  }

  Set.of(in_force.map(order => order.form.from)).keys()
}
