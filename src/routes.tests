import ./samples { entered, just_ann, move, numbers, stay }

expect follow([], "A") == Route { hops: [], outcome: :deliver("A") }

test "a chain can mix moves and stays, and a person's orders with the household's" {
  chain =
    entered([stay("3", "C", "D", 3, 9), move("1", "A", "B", 1), move("2", "B", "C", 2, just_ann)])
  expect numbers(follow(chain, "A").hops) == "1 2 3"
  expect follow(chain, each("A", "B", "C", "D")).outcome == :deliver("D")
}

test "a dispute holds the letters that reach it, and no others" {
  north = entered([move("1", "A", "B", 1), move("2", "B", "C", 2)])
  south = entered([move("3", "B", "D", 3)], station: 1)
  expect follow(north + south, "A").outcome == :hold_disputed("B", [north[1], south[0]])
  expect follow(north + south, "C").outcome == :deliver("C")
}

test "a chain that leads into a loop goes round it only once" {
  route =
    follow(entered([move("1", "A", "B", 1), move("2", "B", "C", 1), move("3", "C", "B", 1)]), "A")
  expect numbers(route.hops) == "1 2 3"
  expect route.outcome == :hold_looping("B")
}
