import ./samples {
  ann, day, entered, journal_with, just_ann, just_ben, move, numbers, riveras, rule, ruled, stay,
}
import ./sorting { route_letter }

fn dispute() -> List<Order> {
  entered([move("F0", "Q", "A", 1), move("F1", "A", "B", 2)])
    + entered([move("F2", "A", "C", 3)], station: 1)
}

fn Journal.plus(take self, added: [Ruling]) -> Journal {
  for ruling in added { @add(:ruling(ruling)) }
  self
}

fn review_at(journal: Journal, address: Str) -> Review {
  letter = Letter { resident: ann, address, date: day(9) }
  Review(journal, letter, route_letter(journal, letter))
}

test "only Ann's rulings from the hold's address count, and only while they're in force" {
  known = journal_with(dispute())
  form = each(
    rule("R", "Q", "B"),
    rule("R", "A", "B", subject: just_ben),
    rule("R", "A", "B", 10),
    rule("R", "A", "B", 1, 8),
  )
  expect review_at(known.plus([ruled(form, 2, known)]), "Q").decide([]) == :no_ruling

  ruling = ruled(rule("R", "A", "B", 9, 9), 2, known)
  expect review_at(known.plus([ruling]), "Q").decide([]) == :send_on(ruling)
  expect review_at(known.plus([ruling]), "Q").decide([ruling]) == :circle(ruling)
}

test "a loop's addresses leave out the way in, and a ruling to one of them delivers" {
  known = journal_with(entered([
    move("F0", "Q", "B", 1),
    move("F1", "A", "B", 2),
    move("F2", "B", "A", 2),
  ]))
  ruling = ruled(rule("R", each("A", "B"), each("A", "B")), 2, known)
  review = review_at(known.plus([ruling]), "Q")
  expect review.addresses == ["B", "A"]
  expect numbers(review.orders) == "F2 F1"
  expect review.decide([]) == :deliver(ruling)
}

test "an overridden or replaced order is in force, and a stay that was cut short isn't" {
  north = entered([
    move("replaced", "A", "B", 2, just_ann),
    move("side", "A", "B", 4, just_ann),
    move("overridden", "A", "D", 3),
    stay("long", "A", "H", 1, 20, just_ann),
    stay("short", "A", "H", 1, 2, just_ann),
  ])
  known = journal_with(north + entered([move("other", "A", "C", 1, just_ann)], station: 1))
  ruling = ruled(rule("R", "A", "B"), 2, Journal())
  review = review_at(known.plus([ruling]), "A")
  expect numbers(review.all_orders_lacked_by(ruling)) == "other replaced overridden side"
  expect review.decide([]) == :no_ruling
}

test "rulings that knew nothing of each other agree or conflict by where they lead" {
  known = journal_with(dispute())
  (first, same, other) = (
    ruled(rule("R1", "A", "B"), 2, known),
    ruled(rule("R2", "A", "B"), 3, known),
    ruled(rule("R3", "A", "C"), 4, known),
  )
  expect review_at(known.plus([same, first]), "A").decide([]) == :send_on(first)
  expect review_at(known.plus([other, same, first]), "A").decide([])
    == :conflict([first, same, other])
}

test "a ruling replaces those that its station had, even if it was made without an order" {
  known = journal_with(dispute())
  older = ruled(rule("R1", "A", "B", 5), 2, known)
  newer = ruled(rule("R2", "A", "C", 1), 3, known.plus([older]))
  expect review_at(known.plus([older, newer]), "A").decide([]) == :send_on(newer)

  uninformed = ruled(newer.form, 3, Journal().plus([older]))
  expect review_at(known.plus([older, uninformed]), "A").decide([]) == :no_ruling
}

test "Ann's own ruling overrides the household's only from the hold's address, while it's in force" {
  known = journal_with(dispute())
  shared = ruled(rule("R1", "A", "B", subject: riveras), 2, known)
  form = each(
    rule("R2", "Q", "C"),
    rule("R2", "A", "C", subject: just_ben),
    rule("R2", "A", "C", 10),
    rule("R2", "A", "C", 1, 8),
  )
  idle = ruled(form, 3, known.plus([shared]))
  expect review_at(known.plus([shared, idle]), "Q").decide([]) == :send_on(shared)
}

test "Ann's own ruling overrides a later one of the household's, even if hers isn't followed" {
  known = journal_with(dispute())
  is_informed = each(true, false)
  own = ruled(rule("R1", "A", "C"), 2, if is_informed { known } else { Journal() })
  shared = ruled(rule("R2", "A", "B", 5, subject: riveras), 3, known.plus([own]))
  expect review_at(known.plus([own, shared]), "A").decide([])
    == if is_informed { :send_on(own) } else { :no_ruling }
}
