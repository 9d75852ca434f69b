import ./journal { Journal }
import ./orders { Form }
import ./passages { Passage, sort_letter }
import ./samples { ann, day, entered, final_answer, journal_with, just_ann, move, rule, ruled }
import ./sorting { Letter }

// Whether Ann goes on to Oak turns on what she did at Pine, where the household lived in between.
fn household_moves() -> List<Order> {
  entered([move("1", "Elm", "Pine", 1), move("2", "Pine", "Elm", 5), move("3", "Elm", "Oak", 7)])
}

fn own(number: Str, from: Str, to: Str, start: Int = 2) -> Form {
  move(number, from, to, start, just_ann)
}

fn Journal.passage_from(self, address: Str) -> Passage {
  sort_letter(self, Letter { resident: ann, address, date: day(9) })
}

test "a letter depends on a dispute with a third side, or with one that was filed twice" {
  both = entered([own("N", "Pine", "Dorm")], station: 1)
  more = each(
    entered([own("S", "Pine", "Elm")], station: 2)
      + entered([own("E", "Pine", "Flat")], station: 3),
    entered([own("S", "Pine", "Elm"), own("again", "Pine", "Elm")], station: 2),
  )
  expect final_answer(household_moves() + both + more, "Elm") == "disputed"
}

test "a letter that every side would deliver to one address isn't held" {
  known = household_moves()
    + entered([own("N", "Oak", "Dorm", 8)], station: 1)
    + entered([own("S", "Oak", "Flat", 8), own("box", "Office", "Dorm", 8)], station: 2)
  expect final_answer(known, "Office") == "Dorm"
}

test "a letter waits at the address that a loop's first order leaves, by station and then entry" {
  (out, back) = (own("out", "Pine", "Dorm"), own("back", "Dorm", "Pine"))
  (ring, expected) = each(
    (entered([out, back], station: 1), "Pine"),
    (entered([back, out], station: 1), "Dorm"),
    (entered([out], station: 2) + entered([back], station: 1), "Dorm"),
  )
  passage = journal_with(household_moves() + ring).passage_from("Elm")
  expect passage.unsure_route is not none and passage.last.address == expected
}

test "once a letter has followed a ruling, it depends on no hold" {
  north = entered([own("N", "Pine", "Dorm"), own("boxN", "Box", "Elm", 0)], station: 1)
  south = entered([own("S", "Pine", "Elm"), own("boxS", "Box", "Hut", 0)], station: 2)
  var journal = journal_with(household_moves() + north + south)
  journal.add(:ruling(ruled(rule("R", "Box", "Elm"), 3, journal)))
  expect journal.passage_from("Elm").destination() is none
  expect journal.passage_from("Box").destination() == "Oak"
}

test "where orders don't join up, a hidden loop that holds no letter can still have two homes" {
  known = entered([
    own("1", "Elm", "Pine", 1),
    own("2", "Hotel", "Elm", 2),
    move("3", "Elm", "Oak", 3),
    own("4", "Oak", "Dorm", 4),
    move("5", "Elm", "Pine", 5),
    move("6", "Pine", "Elm", 5),
  ])
  expect final_answer(known, "Elm") == "Dorm" and final_answer(known, "Pine") == "Pine"
}
