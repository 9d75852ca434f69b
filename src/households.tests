import ./samples { ann, ben, entered, final_answer, just_ann, move, stay }

test "one person can move back without the household" {
  known = entered([move("1", "A", "B", 1), move("2", "B", "A", 5, just_ann)])
  expect final_answer(known, each("A", "B"), ann) == "A"
  expect final_answer(known, each("A", "B"), ben) == "B"
}

test "the household's later move doesn't undo Ann's return to the old home by way of a hotel" {
  known = entered([
    move("1", "A", "B", 1),
    stay("2", "B", "H", 2, 3, just_ann),
    move("3", "H", "A", 3, just_ann),
    move("4", "B", "C", each(3, 5)),
  ])
  expect final_answer(known, each("A", "H"), ann, on: each(4, 5)) == "A"
  expect final_answer(known, "A", ben) == "C"
}

test "the household's return doesn't bring back someone who moved out" {
  known =
    entered([move("1", "A", "K", 1, just_ann), move("2", "A", "B", 2), move("3", "B", "A", 3)])
  expect final_answer(known, each("A", "B"), ann) == "K"
  expect final_answer(known, each("A", "B"), ben) == "A"
}

test "the household's move back doesn't take along someone who stays behind" {
  known = entered([
    move("1", "A", "B", 1),
    move("2", "B", "B", each(2, 3), just_ann),
    move("3", "B", "A", 3),
  ])
  expect final_answer(known, each("A", "B"), ann) == "B"
  expect final_answer(known, each("A", "B"), ben) == "A"
}

test "Ann can come home and stay behind there, both from one day" {
  known = entered([
    move("1", "A", "K", 1, just_ann),
    move("2", "K", "A", 2, just_ann),
    move("3", "A", "A", 2, just_ann),
    move("4", "A", "B", 3),
    move("5", "B", "K", 4),
  ])
  expect final_answer(known, each("A", "K")) == "A"
}

test "the household's move back isn't a loop for Ann, though she never lived there" {
  known = entered([
    move("1", "A", "K", 1, just_ann),
    move("2", "A", "B", 2),
    move("3", "B", "C", 3),
    move("4", "C", "B", 4),
  ])
  expect final_answer(known, each("B", "C")) == "B"
}

test "forwarding from some other address doesn't part Ann from her household" {
  last = each("A", "C")
  known = entered([
    move("1", "A", "B", 1),
    move("2", "Dorm", "Box", 2, just_ann),
    move("3", "B", last, 3),
  ])
  expect final_answer(known, each("A", "B")) == last
}

test "forwarding from some other address on the day that Ann comes home doesn't keep her apart" {
  known = entered([
    move("1", "A", "K", 1, just_ann),
    move("2", "K", "A", 2, just_ann),
    move("3", "Dorm", "Box", 2, just_ann),
    move("4", "A", "B", 3),
  ])
  expect final_answer(known, each("A", "K")) == "B"
}

test "forwarding from some other address after Ann has come home doesn't strand her letters" {
  known = entered([
    move("1", "A", "K", 1, just_ann),
    move("2", "K", "A", 2, just_ann),
    move("3", "Dorm", "Box", 3, just_ann),
    move("4", "A", "B", 4),
  ])
  expect final_answer(known, each("A", "K")) == "B"
}

// From here on, trips share a day.

test "someone who has come home goes along with the household's next move" {
  known = entered([
    move("1", "A", "K", 1, just_ann),
    move("2", "K", "A", 2, just_ann),
    move("3", "A", "B", each(2, 3)),
  ])
  expect final_answer(known, each("A", "K")) == "B"
}

test "the household doesn't fetch Ann from a place that she only passed through" {
  known = entered([
    move("1", "A", "K", 1, just_ann),
    move("2", "K", "L", 1, just_ann),
    move("3", "A", "K", 2),
    move("4", "K", "B", 3),
    move("5", "B", "A", 4),
  ])
  expect final_answer(known, each("A", "K")) == "L"
}

test "an unconnected order of Ann's on the day that she moves doesn't stop the household fetching her" {
  known = entered([
    move("1", "A", "K", 1, just_ann),
    move("2", "B", "Box", 1, just_ann),
    move("3", "K", "B", 2),
  ])
  expect final_answer(known, each("A", "K")) == "B"
}

test "Ann misses the rest of the household's journeys on the day that she turns off" {
  known = entered([
    move("1", "A", "B", 1),
    move("2", "B", "K", 2, just_ann),
    move("3", "B", "A", 2),
    move("4", "A", "C", 2),
  ])
  expect final_answer(known, each("A", "B")) == "K"
}

test "the household's new home isn't Ann's if she sets off from somewhere else that day" {
  known =
    entered([move("1", "A", "B", 1), move("2", "C", "K", 1, just_ann), move("3", "B", "C", 2)])
  expect final_answer(known, each("A", "B")) == "K"
}

test "a letter isn't stranded at a household's address where Ann never lived" {
  known = entered([
    move("1", "A", "B", 2),
    move("2", "A", "K", each(1..=3), just_ann),
    move("3", "B", "A", 4),
  ])
  expect final_answer(known, each("A", "B")) == "K"
}

test "Ann can join the household and leave it again on one day" {
  known = entered([
    move("1", "A", "K", 1, just_ann),
    move("2", "K", "A", 2, just_ann),
    move("3", "A", "B", 2),
    move("4", "B", "L", 2, just_ann),
    move("5", "B", "C", 2),
    move("6", "C", "B", 3),
  ])
  expect final_answer(known, each("A", "B", "K")) == "L"
}

test "Ann can join the household on the day that it returns to where it lived without her" {
  known = entered([
    move("1", "A", "K", 1, just_ann),
    move("2", "A", "B", 2),
    move("3", "B", "A", 3),
    move("4", "A", "C", 4),
    move("5", "K", "C", 5, just_ann),
    move("6", "C", "B", 5),
  ])
  expect final_answer(known, each("A", "B", "C", "K")) == "B"
}
