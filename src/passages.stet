// A letter's whole way: it follows the orders to a hold, a ruling sends it on, and so forth.
import ./journal { Journal }
import ./reviews { Decision, Review }
import ./routes { Route }
import ./rulings { Ruling }
import ./sorting { Letter, route_letter }

// The route that the orders give from one address, and what the rulings make of its end.
pub data Stretch { address: Text, route: Route, decision: Decision }

// A ruling sent the letter on from each of the earlier stretches.
pub data Passage { earlier: List<Stretch>, last: Stretch }

// This is none if the letter is held.
pub fn Passage.destination(self) -> Str? {
  match (@last.decision, @last.route.outcome) {
    (:deliver(ruling), _) => ruling.form.to
    (:no_ruling, :deliver(address)) => address
    else => none
  }
}

pub fn sort_letter(journal: Journal, letter: Letter) -> Passage {
  var earlier = List<Stretch>(), followed = List<Ruling>(), onward = letter
  loop {
    stretch = stretch_for(journal, onward, followed)
    :send_on(ruling) = stretch.decision else return Passage { earlier, last: stretch }
    onward.address = ruling.form.to
    followed.push(ruling)
    earlier.push(stretch)
  }
}

fn stretch_for(journal: Journal, letter: Letter, followed: [Ruling]) -> Stretch {
  route = route_letter(journal, letter)
  decision = if route.outcome is :deliver(_) or journal.rulings_for(letter.resident).is_empty() {
    Decision.no_ruling
  } else {
    Review(journal, letter, route).decide(followed)
  }

  Stretch { address: letter.address, route, decision }
}
