// The letters that one station would hold.
import time { Date }
import ./journal { Journal }
import ./orders { Resident }
import ./passages { Passage, sort_letter }
import ./sorting { Letter }

pub data Held { letter: Letter, passage: Passage }

// Residents keep their order, and each one's addresses come by rank.
pub fn held_letters(
  journal: Journal,
  residents: [Resident],
  address_ranks: Map<Text, Int>,
  date: Date,
) -> List<Held> {
  var held = List<Held>()
  for resident in residents {
    for address in addresses_left(journal, resident, date).sorted_by(left => address_ranks[left]) {
      letter = Letter { resident, address, date }
      passage = sort_letter(journal, letter)
      if passage.destination() is none { held.push(Held { letter, passage }) }
    }
  }

  held
}

// A letter to any other address is delivered there.
fn addresses_left(journal: Journal, resident: Resident, date: Date) -> List<Text> {
  Set.of(journal.orders_in_force(resident, date).map(order => order.form.from)).keys()
}
