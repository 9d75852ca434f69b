import ./journal { Journal }
import ./orders { Form }
import ./samples {
  ann, day, entered, entered_again, journal_with, just_ann, move, numbers, stay, then_entered,
  with_cancelled,
}

// North takes one form and south the other. A third counter has both, and then takes the rest.
fn dispute(north: Form, south: Form, later: [Form]) -> Journal {
  journal_with(then_entered(entered([north]) + entered([south], station: 1), later, station: 2))
}

fn Journal.counted_on(self, on: Int) -> Text { numbers(@docket(ann, day(on)).sift().counted) }

test "a side is rejected just while the order that confirmed the other is in force" {
  journal =
    dispute(stay("N", "A", "B", 2, 20), move("S", "A", "C", 1), [stay("again", "A", "B", 5, 9)])
  expect journal.counted_on(each(4, 10)) == "N S"
  expect journal.counted_on(each(5, 9)) == "N again"
  expect with_cancelled(journal, ["again"]).counted_on(5) == "N S"
}

test "a side is rejected even if the confirmed side is over, or hasn't started" {
  south = move("S", "A", "C", 1)
  expect dispute(stay("N", "A", "B", 2, 5), south, [stay("again", "A", "B", 2, 9)]).counted_on(7)
    == "again"
  expect dispute(move("N", "A", "B", 9), south, [move("again", "A", "B", 5)]).counted_on(7)
    == "again"
}

test "a cancelled side can be confirmed only by the same form" {
  start = each(2, 5)
  journal =
    dispute(move("N", "A", "B", 2), move("S", "A", "C", 1), [move("again", "A", "B", start)])
  expect with_cancelled(journal, ["N"]).counted_on(9)
    == if start == 2 { "again" } else { "S again" }
}

test "an order to a third address rejects neither side" {
  journal = dispute(move("N", "A", "B", 2), move("S", "A", "C", 1), [move("new", "A", "D", 3)])
  expect journal.counted_on(9) == "N S new"
}

test "an order rejects nothing once the dispute is over, though it leads where a side did" {
  (south, later) = (move("S", "A", "C", 1), move("later", "A", "B", 8))
  expect dispute(stay("N", "A", "B", 2, 5), south, [later]).counted_on(9) == "S later"
  expect dispute(move("N", "A", "B", 2), south, [move("again", "A", "C", 3), later]).counted_on(9)
    == "S again later"
}

test "a side that was filed twice is rejected twice, and Ann's own order isn't a side" {
  south = [move("S1", "A", "C", 1), move("S2", "A", "C", 1), move("own", "A", "C", 1, just_ann)]
  both = entered([move("N", "A", "B", 2)]) + entered(south, station: 1)
  expect journal_with(entered_again(both, both[0])).counted_on(9) == "N again own"
}

test "a rejected side drops out of a dispute with a third, unless none would be left" {
  last_day = each(5, 20)
  sides = entered([stay("N", "A", "B", 2, last_day)])
    + entered([move("S", "A", "C", 1)], station: 1)
    + entered([move("E", "A", "D", 4)], station: 2)
  known = then_entered(sides, [stay("again", "A", "B", 2, 30)], station: 3)
  expect journal_with(known).counted_on(9) == if last_day == 20 { "N E again" } else { "S E again" }
}

test "sifting records why each order counts as cancelled" {
  journal = dispute(move("N", "A", "K", 1, just_ann), move("S", "A", "C", 1, just_ann), [
    move("again", "A", "K", 1, just_ann),
    stay("visit", "A", "K", 3, 6),
    move("back", "K", "A", 5),
  ])
  sifted = journal.docket(ann, day(9)).sift()
  expect numbers(sifted.counted) == "N again"
  expect sifted.as_cancelled.map((order, reason) => "{order.form.number} {reason.name}")
    == ["S rejected", "back early_return"]
}

test "an early return that was rejected is still called that, when the rejected are counted again" {
  journal = dispute(move("N", "K", "B", 5), move("back", "K", "A", 5), [
    move("again", "K", "B", 5),
    move("own", "A", "K", 1, just_ann),
    stay("visit", "A", "K", 3, 6),
  ])
  docket = journal.docket(ann, day(9))
  resifted = docket.resift_with_rejected(docket.sift())
  expect resifted.as_cancelled.map((order, reason) => "{order.form.number} {reason.name}")
    == ["back rejected"]
}
