import ./samples { entered, just_ann, move }

expect end_of_story([]) is none

test "a story is broken by an order from somewhere that its subject isn't" {
  expect end_of_story(entered([move("1", "A", "B", 1), move("2", "C", "D", 2)])) is none
  expect end_of_story(entered([
    move("1", "A", "B", 1),
    move("2", each("A", "Office"), "B", each(2, 3), just_ann),
  ])) is none
}

test "a trip that two counters took is made once" {
  north = entered([move("1", "A", "B", 1), move("2", "B", "C", 1)])
  expect end_of_story(north + entered([move("3", "A", "B", 1)], station: 1)) == "C"
}

test "someone who stays behind isn't taken along" {
  known = entered([move("1", "A", "A", 1, just_ann), move("2", "A", "B", each(1, 2))])
  expect end_of_story(known) == "A"
}
