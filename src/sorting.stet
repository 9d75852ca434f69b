// Where a letter goes, according to one station's journal.
import time { Date }
import ./homecomings { apply_homecomings }
import ./journal { Journal, same_entries_same_in_force }
import ./orders { Resident }
import ./routes { Route, follow, is_chain }

pub data Letter { resident: Resident, address: Text, date: Date }

pub fn route_letter(journal: Journal, letter: Letter) -> Route {
  claim is_chain(letter.address, result.hops)
  claim every hop in result.hops { journal.applies(hop, letter.resident, letter.date) }

  in_force = journal.orders_in_force(letter.resident, letter.date)
  follow(apply_homecomings(in_force).orders, letter.address)
}

// `==` ignores the order in which the entries arrived.
pub proof fn same_entries_same_route(a: Journal, b: Journal, letter: Letter) {
  require a.entries == b.entries
  claim route_letter(a, letter) == route_letter(b, letter)

  same_entries_same_in_force(a, b, letter.resident, letter.date)
}
