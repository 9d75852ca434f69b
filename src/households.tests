import ./samples { entered, final_answer, just_ann, move }

test "someone who has come home goes along with the household's next move" {
  known = entered([
    move("1", "A", "K", 1, just_ann),
    move("2", "K", "A", 2, just_ann),
    move("3", "A", "B", each(2, 3)),
  ])
  expect final_answer(known, each("A", "K")) == "B"
}

test "the household doesn't fetch Ann from a place that she only passed through" {
  known = entered([
    move("1", "A", "K", 1, just_ann),
    move("2", "K", "L", 1, just_ann),
    move("3", "A", "K", 2),
    move("4", "K", "B", 3),
    move("5", "B", "A", 4),
  ])
  expect final_answer(known, each("A", "K")) == "L"
}

test "an unconnected order of Ann's on the day that she moves doesn't stop the household fetching her" {
  known = entered([
    move("1", "A", "K", 1, just_ann),
    move("2", "B", "Box", 1, just_ann),
    move("3", "K", "B", 2),
  ])
  expect final_answer(known, each("A", "K")) == "B"
}

test "Ann misses the rest of the household's journeys on the day that she turns off" {
  known = entered([
    move("1", "A", "B", 1),
    move("2", "B", "K", 2, just_ann),
    move("3", "B", "A", 2),
    move("4", "A", "C", 2),
  ])
  expect final_answer(known, each("A", "B")) == "K"
}

test "the household's new home isn't Ann's if she sets off from somewhere else that day" {
  known =
    entered([move("1", "A", "B", 1), move("2", "C", "K", 1, just_ann), move("3", "B", "C", 2)])
  expect final_answer(known, each("A", "B")) == "K"
}

test "a letter isn't stranded at a household's address where Ann never lived" {
  known = entered([
    move("1", "A", "B", 2),
    move("2", "A", "K", each(1..=3), just_ann),
    move("3", "B", "A", 4),
  ])
  expect final_answer(known, each("A", "B")) == "K"
}
