import ./samples {
  ann, answer_ignoring_other_holds, entered, final_answer, journal_with, just_ann, move, stay,
}

test "a move back home takes effect on its day" {
  known = entered([move("1", "A", "B", 1), move("2", "B", "A", 5)])
  expect final_answer(known, each("A", "B"), on: 4) == "B"
  expect final_answer(known, each("A", "B"), on: 5) == "A"
}

test "a stay at the old home lasts only until its last day" {
  known = entered([move("1", "A", "B", 1), stay("2", "B", "A", 5, 7)])
  expect final_answer(known, each("A", "B"), on: 7) == "A"
  expect final_answer(known, each("A", "B"), on: 8) == "B"
}

test "two counters needn't know of each other for a move back home to count" {
  known = entered([move("1", "A", "B", 1)]) + entered([move("2", "B", "A", 5)], station: 1)
  expect final_answer(known, each("A", "B")) == "A"
}

test "a return counts even if the orders don't join up" {
  known = entered([move("1", "A", "B", 1), stay("2", "B", "H", 5, 7), move("3", "H", "A", 7)])
  expect final_answer(known, each("A", "H"), on: each(7, 8)) == "A"
}

test "a return that doesn't join up has to be later than every order of the chain that led away" {
  (out, onward, back) = (each(1..=3), each(1..=3), each(1..=3))
  known =
    entered([move("1", "A", "B", out), move("2", "B", "C", onward), move("3", "H", "A", back)])
  away = if out > onward { "B" } else { "C" }  // If it's later, the move to B is a return too.
  expect final_answer(known, each("A", "H")) == if back > max(out, onward) { "A" } else { away }
}

test "moving in doesn't cut short a stay away from the new address" {
  known = entered([stay("1", "B", "H", 1, 9), move("2", "A", "B", 5)])
  expect final_answer(known, each("A", "B"), on: 9) == "H"
  expect final_answer(known, each("A", "B"), on: 10) == "B"
}

test "a return that was replaced by another move doesn't count" {
  known = entered([move("1", "A", "B", 1), move("2", "B", "A", 5), move("3", "B", "C", each(5, 6))])
  expect final_answer(known, each("A", "B")) == "C"
}

test "a move back home never hides a dispute" {
  north = entered([move("1", "A", "B", 1), move("2", "B", "A", 5)])
  south = entered([move("3", each("A", "B"), "C", each(1, 3, 5, 9))], station: 1)
  expect final_answer(north + south, each("A", "B")) == "disputed"
}

test "a return doesn't hide a later dispute along its trip, once the household has left home again" {
  north = entered([
    move("1", "A", "B", 1, just_ann),
    move("2", "B", "C", 2, just_ann),
    move("3", each("C", "H"), "A", 3, just_ann),
    move("4", "A", "D", 4),
  ])
  south = entered([move("5", "B", "E", 6, just_ann)], station: 1)
  expect final_answer(north, "A") == "D"
  expect final_answer(north + south, "A") == "disputed"
}

test "a return that's in dispute ends nothing, and the letter that it would turn waits for it" {
  north = entered([
    move("1", "A", "B", 1, just_ann),
    move("2", "H", "A", 3, just_ann),
    move("3", "A", "D", 4),
  ])
  south = entered([move("4", "H", "E", each(2, 3, 6), just_ann)], station: 1)
  expect answer_ignoring_other_holds(journal_with(north + south), "A", ann, 9) == "B"
  expect final_answer(north + south, each("A", "H")) == "disputed"
}
