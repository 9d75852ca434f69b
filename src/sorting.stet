// Where a letter goes, according to one station's journal.
import time { Date }
import ./homecomings { apply_homecomings }
import ./journal { Journal }
import ./orders { Resident }
import ./routes { Route, follow }

pub data Letter { resident: Resident, address: Text, date: Date }

pub fn route_letter(journal: Journal, letter: Letter) -> Route {
  in_force = journal.orders_in_force(letter.resident, letter.date)
  follow(apply_homecomings(in_force).orders, letter.address)
}
