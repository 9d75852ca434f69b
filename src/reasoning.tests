import ./passages { sort_letter }
import ./samples {
  ann, day, entered, journal_with, just_ann, move, riveras, rule, ruled, stay, then_entered,
  with_cancelled,
}

// The verdict and the reasons for Ann's letter to A on day 9.
fn explained(journal: Journal) -> List<Text> {
  letter = Letter { resident: ann, address: "A", date: day(9) }
  passage = sort_letter(journal, letter)
  [verdict(letter, passage)] + reasons(journal, letter, passage)
}

test "every order that's passed over has its reason" {
  north = entered([
    move("F1", "A", "B", 1),
    move("F2", "A", "C", 2, just_ann),
    stay("F3", "A", "D", 3, 4, just_ann),
    move("F4", "A", "E", 5, just_ann),
    move("F6", "A", "F", 7, just_ann),
    move("F7", "A", "G", 10, just_ann),
  ])
  journal = journal_with(north + entered([move("F5", "A", "E", 6, just_ann)], station: 1))
  expect explained(with_cancelled(journal, ["F6"])) == [
    "DELIVER to E",
    "From A:",
    "  F1 (the Rivera household moves to B on 2027-01-01): overridden by Ann's own order",
    "  F2 (Ann moves to C on 2027-01-02): replaced by F4",
    "  F3 (Ann stays at D from 2027-01-03 through 2027-01-04): over",
    "  F4 (Ann moves to E on 2027-01-05): agrees with F5",
    "  F5 (Ann moves to E on 2027-01-06): followed",
    "  F6 (Ann moves to F on 2027-01-07): cancelled",
    "  F7 (Ann moves to G on 2027-01-10): not started yet",
    "From E: no orders",
  ]
}

test "a stay's correction is named even when it's over, unless it was cancelled" {
  journal = journal_with(entered([
    stay("F1", "A", "H", 1, 20, just_ann),
    stay("F2", "A", "G", 1, 5, just_ann),
  ]))
  expect explained(journal) == [
    "DELIVER to A",
    "From A:",
    "  F1 (Ann stays at H from 2027-01-01 through 2027-01-20): replaced by F2",
    "  F2 (Ann stays at G from 2027-01-01 through 2027-01-05): over",
  ]

  expect explained(with_cancelled(journal, ["F2"]))[0] == "DELIVER to H"
}

test "a move back home is named" {
  expect explained(journal_with(entered([
    move("F1", "A", "B", 1, just_ann),
    move("F2", "B", "A", 2, just_ann),
  ])))
    == [
      "DELIVER to A",
      "From A:",
      "  F1 (Ann moves to B on 2027-01-01): ended by the return home from B on 2027-01-02 (F2)",
    ]
}

test "a household's journey without the resident is named" {
  known =
    entered([move("F1", "A", "B", 1), move("F2", "B", "B", 2, just_ann), move("F3", "A", "C", 3)])
  expect explained(journal_with(known)) == [
    "DELIVER to B",
    "From A:",
    "  F1 (the Rivera household moves to B on 2027-01-01): followed",
    "  F3 (the Rivera household moves to C on 2027-01-03): Ann was living elsewhere",
    "From B:",
    "  F2 (Ann remains here from 2027-01-02): followed",
  ]
}

test "a hold names just the orders that a supervisor has to look at" {
  north = entered([move("F1", "A", "B", 1), move("F2", "B", "C", 2)])
  expect explained(journal_with(north + entered([move("F3", "C", "B", 2)], station: 1)))[0]
    == "HOLD for a supervisor: orders F2, F3 form a loop that dates can't resolve"

  disputed = explained(journal_with(north + entered([move("F3", "B", "D", 3)], station: 1)))
  expect disputed[0] == "HOLD for a supervisor: concurrent orders F2, F3 lead different ways from B"
  expect disputed.last()
    == "  F3 (the Rivera household moves to D on 2027-01-03): conflicts with F2"
}

test "an older plan is neither followed nor blamed while later orders are in dispute" {
  planned = entered([move("F1", "A", "B", 8, just_ann)])
  north = entered([move("F2", "A", "C", 2, just_ann)], knowing: planned)
  south = entered([move("F3", "A", "D", 3, just_ann)], station: 1, knowing: planned)
  expect explained(journal_with(planned + north + south)) == [
    "HOLD for a supervisor: concurrent orders F2, F3 lead different ways from A",
    "From A:",
    "  F2 (Ann moves to C on 2027-01-02): conflicts with F3",
    "  F3 (Ann moves to D on 2027-01-03): conflicts with F2",
    "  F1 (Ann moves to B on 2027-01-08): waits until the dispute between F2, F3 is settled",
  ]
}

test "each order that knew of both sides waits, and one that knew of just one is replaced" {
  south = entered([move("F2", "A", "C", 5), move("F3", "A", "B", 1)], station: 1)
  later = [move("F4", "A", "C", 2), move("F5", "A", "B", 3), move("F6", "A", "D", 4)]
  known = then_entered(entered([move("F1", "A", "B", 3)]) + south, later)
  waits = "waits until the dispute between F1, F2 is settled"
  expect explained(journal_with(known)) == [
    "HOLD for a supervisor: concurrent orders F1, F2 lead different ways from A",
    "From A:",
    "  F3 (the Rivera household moves to B on 2027-01-01): replaced by F4",
    "  F4 (the Rivera household moves to C on 2027-01-02): {waits}",
    "  F1 (the Rivera household moves to B on 2027-01-03): conflicts with F2",
    "  F5 (the Rivera household moves to B on 2027-01-03): {waits}",
    "  F6 (the Rivera household moves to D on 2027-01-04): {waits}",
    "  F2 (the Rivera household moves to C on 2027-01-05): conflicts with F1",
  ]
}

fn dispute_at_a() -> Journal {
  journal_with(entered([move("F1", "A", "B", 3)]) + entered([move("F2", "A", "C", 2)], station: 1))
}

test "every ruling that's passed over has the first reason that fits" {
  known = dispute_at_a()
  var journal = with_cancelled(known, ["R1"])
  journal.add(:ruling(ruled(rule("R1", "A", "C", 11), 2, Journal())))
  journal.add(:ruling(ruled(rule("R2", "A", "C", 10), 3, Journal())))
  journal.add(:ruling(ruled(rule("R3", "A", "C", 1, 8), 4, Journal())))
  journal.add(:ruling(ruled(rule("R4", "A", "C", 2), 5, Journal())))
  journal.add(:ruling(ruled(rule("R5", "A", "B", 4), 6, journal)))
  journal.add(:ruling(ruled(rule("R6", "A", "C", 3), 7, Journal())))
  journal.add(:ruling(ruled(rule("R7", "A", "B", 4), 8, known)))
  expect explained(journal) == [
    "DELIVER to B",
    "From A:",
    "  F2 (the Rivera household moves to C on 2027-01-02): conflicts with F1",
    "  F1 (the Rivera household moves to B on 2027-01-03): conflicts with F2",
    "Ruling R3 (A to C from 2027-01-01 through 2027-01-08): over",
    "Ruling R4 (A to C from 2027-01-02): replaced by R5",
    "Ruling R6 (A to C from 2027-01-03): made without F2, F1",
    "Ruling R5 (A to B from 2027-01-04): followed",
    "Ruling R7 (A to B from 2027-01-04): agrees with R5",
    "Ruling R2 (A to C from 2027-01-10): not started yet",
    "Ruling R1 (A to C from 2027-01-11): cancelled",
    "From B: no orders",
  ]
}

test "a conflict names all the rulings that remain, and each names those that lead elsewhere" {
  known = dispute_at_a()
  var journal = copy known
  for at, to in ["B", "C", "B"] {
    journal.add(:ruling(ruled(rule("R{at + 1}", "A", to), at + 2, known)))
  }

  lines = explained(journal)
  expect lines[0] == "HOLD for a supervisor: concurrent rulings R1, R2, R3 lead different ways"
  expect lines[4..] == [
    "Ruling R1 (A to B from 2027-01-01): conflicts with R2",
    "Ruling R2 (A to C from 2027-01-01): conflicts with R1, R3",
    "Ruling R3 (A to B from 2027-01-01): conflicts with R2",
  ]
}

test "a ruling whose destination is forwarded back to the hold leads in a circle" {
  var known = dispute_at_a()
  known.add(:order(entered([move("F3", "Q", "A", 1)], station: 2)[0]))
  var journal = copy known
  journal.add(:ruling(ruled(rule("R1", "A", "Q"), 3, known)))
  journal.add(:ruling(ruled(rule("R2", "A", "Q"), 4, known)))
  lines = explained(journal)
  expect lines[0] == "HOLD for a supervisor: ruling R1 leads in a circle"
  expect lines[1..].filter(line => not line.starts_with(" ")) == [
    "From A:",
    "Ruling R1 (A to Q from 2027-01-01): followed",
    "Ruling R2 (A to Q from 2027-01-01): agrees with R1",
    "From Q:",
    "From A:",
    "Ruling R1 (A to Q from 2027-01-01): already followed",
    "Ruling R2 (A to Q from 2027-01-01): agrees with R1",
  ]
}

test "a household's ruling is named as theirs, and is overridden only while it's in force" {
  known = dispute_at_a()
  var journal = copy known
  journal.add(:ruling(ruled(rule("R1", "A", "C", 1, 8, riveras), 2, known)))
  journal.add(:ruling(ruled(rule("R2", "A", "C", 2, subject: riveras), 3, Journal())))
  journal.add(:ruling(ruled(rule("R3", "A", "B", 3), 4, journal)))
  journal.add(:ruling(ruled(rule("R4", "A", "B", 4, subject: riveras), 5, journal)))
  expect explained(journal)[4..] == [
    "Ruling R1 (the Rivera household, A to C from 2027-01-01 through 2027-01-08): over",
    "Ruling R2 (the Rivera household, A to C from 2027-01-02): overridden by Ann's own ruling",
    "Ruling R3 (A to B from 2027-01-03): followed",
    "Ruling R4 (the Rivera household, A to B from 2027-01-04): overridden by Ann's own ruling",
    "From B: no orders",
  ]
}

// Ann's own orders P1 and P2 leave A too, but she has come back, so they aren't in the hold's
// words.
fn dispute_after_own_trip() -> Journal {
  var journal = dispute_at_a()
  trip = [
    move("P1", "A", "D", -1, just_ann),
    move("P2", "A", "E", 0, just_ann),
    move("P3", "E", "A", 1, just_ann),
  ]
  for order in entered(trip, station: 8) { journal.add(:order(order)) }
  journal
}

// The verdict, and each ruling's reason. A household's ruling is given by its destination and what
// its station had.
fn fates(made: [(Str, Journal)]) -> List<Text> {
  var journal = dispute_after_own_trip()
  for at, (to, known) in made {
    journal.add(:ruling(ruled(rule("R{at + 1}", "A", to, subject: riveras), at + 2, known)))
  }

  lines = explained(journal)
  [lines[0]] + lines.filter_map(line => if line.starts_with("Ruling") {
    line.cut_text("): ").1.map(fate => "{fate}")
  } else {
    none
  })
}

const still_held = "HOLD for a supervisor: concurrent orders F1, F2 lead different ways from A"

test "a household's ruling that lacked the household's orders names only those" {
  expect fates([("B", Journal())]) == [still_held, "made without F2, F1"]
}

test "a household's ruling isn't followed for a member whose own orders it lacked" {
  (unaware, aware) = (dispute_at_a(), dispute_after_own_trip())
  expect fates([("B", aware)]) == ["DELIVER to B", "followed"]
  expect fates([("B", unaware)]) == [still_held, "made without P1, P2"]
  expect fates([("B", unaware), ("B", aware)])
    == ["DELIVER to B", "made without P1, P2", "followed"]
}

test "a household's ruling that lacked a member's own orders still agrees and conflicts" {
  (unaware, aware) = (dispute_at_a(), dispute_after_own_trip())
  expect fates([("B", aware), ("B", unaware)]) == ["DELIVER to B", "followed", "agrees with R1"]
  expect fates([("B", unaware), ("C", each(aware, unaware))]) == [
    "HOLD for a supervisor: concurrent rulings R1, R2 lead different ways",
    "conflicts with R2",
    "conflicts with R1",
  ]
}
