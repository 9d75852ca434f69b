import ./orders { Form }
import ./passages { sort_letter }
import ./samples {
  ann, ben, day, entered, final_answer, journal_with, just_ann, move, rule, ruled, stay,
  then_entered,
}
import ./sorting { Letter }

// The household stays at K from day 10 through day 20.
fn visit(back: Int = 15) -> List<Form> { [stay("S", "A", "K", 10, 20), move("E", "K", "A", back)] }

fn moves_out(start: Int = 1) -> Form { move("own", "A", "K", start, just_ann) }

test "a return is early from the stay's first day through its last" {
  (back, expected) = each((9, "A"), (10, "K"), (20, "K"), (21, "A"))
  expect final_answer(entered([moves_out()] + visit(back)), "K") == expected
  expect final_answer(entered([moves_out()] + visit(back)), "K", ben) == "A"
}

test "a return is early within a stay's first form, even if that was shortened" {
  known = entered([moves_out()] + visit() + [stay("short", "A", "K", 10, 12)])
  expect final_answer(known, "K") == "K"
}

test "a household's move from a visit to anywhere but home takes Ann along" {
  known = entered([moves_out(), stay("S", "A", "K", 10, 20), move("E", "K", "B", 15)])
  expect final_answer(known, "K") == "B"
}

test "a stay is a visit only if Ann was there before it began" {
  (start, expected) = each((9, "K"), (10, "A"))
  expect final_answer(entered([moves_out(start)] + visit()), "K") == expected
}

test "an early return counts as cancelled only while Ann's own order is in force" {
  known = entered([stay("own", "A", "K", 1, 30, just_ann)] + visit())
  expect final_answer(known, "K", on: 30) == "K"
  expect final_answer(known, "K", on: 31) == "A"
}

test "a stay isn't a visit if Ann had replaced her move there, or gone back on it" {
  later = each(
    move("next", "A", "A", each(1, 2), just_ann),
    move("next", "K", "A", 2, just_ann),
    move("next", "Hotel", "A", 2, just_ann),
  )
  journal = journal_with(entered([moves_out(), later] + visit()))
  expect journal.docket(ann, day(16)).sift().as_cancelled.is_empty()
}

test "forwarding between two other addresses doesn't mean that Ann has left before a visit" {
  known = entered([moves_out(), move("box", "Office", "Box", 2, just_ann)] + visit())
  expect final_answer(known, each("A", "K")) == "K"
}

fn disputed_return() -> List<Order> {
  entered([moves_out()] + visit()) + entered([move("other", "K", "B", 15)], station: 1)
}

test "an early return that's in dispute doesn't leave the other side to take Ann's letters" {
  expect final_answer(disputed_return(), each("A", "K")) == "disputed"
}

test "an early return that a clerk has confirmed leaves Ann's letters with her" {
  both = disputed_return()
  known = then_entered(both, [move("again", "K", "A", 15)], station: 2)
  expect final_answer(known, each("A", "K")) == "K"
}

test "a ruling for Ann's side of a dispute gets her letters to where the household visited" {
  var journal = journal_with(
    entered([moves_out()] + visit()) + entered([move("other", "A", "B", 1, just_ann)], station: 1)
  )
  journal.add(:ruling(ruled(rule("R", "A", "K"), 2, journal)))
  expect sort_letter(journal, Letter { resident: ann, address: "A", date: day(30) }).destination()
    == "K"
}

test "Ann's ruling needn't have had an early return that counts as cancelled" {
  north = entered([moves_out(), move("N", "K", "B", 25, just_ann)] + visit())
  south = entered([move("other", "K", "C", 25, just_ann)], station: 1)
  var journal = journal_with(north + south)
  journal.add(:ruling(ruled(rule("R", "K", "B"), 2, journal_with(north[..2] + south))))
  expect sort_letter(journal, Letter { resident: ann, address: "K", date: day(30) }).destination()
    == "B"
}
