import ./samples {
  ann, ben, entered, entered_again, final_answer, just_ann, move, stay, then_entered,
}

test "a household's dispute comes to light when the order that overrode it has ended" {
  north = entered([
    move("1", "A", "K", 1, just_ann),
    move("2", "A", "B", each(1..=4)),
    move("3", "K", "A", 3, just_ann),
  ])
  south = entered([move("4", "A", "C", each(1..=4))], station: 1)
  expect final_answer(north + south, "A", on: 2) == "K"
  expect final_answer(north + south, each("A", "K"), on: 4) == "disputed"
}

test "a journey that Ann missed doesn't settle which way she went with the household" {
  north = entered([move("1", "A", "B", 1), move("2", "B", "K", 2, just_ann)])
  both = north + entered([move("3", "A", "C", 1)], station: 1)
  known = then_entered(both, [move("4", "A", "D", 3)])
  expect final_answer(known, "A", ben) == "D"
  expect final_answer(known, "A", ann) == "disputed"
}

test "an older plan with a later start wins once the dispute is over, wherever it leads" {
  planned_home = each("B", "C", "D")
  plan = entered([move("plan", "A", planned_home, 20)])
  north = entered([move("N", "A", "B", 10)], knowing: plan)
  south = entered([move("S", "A", "C", 12)], station: 1, knowing: plan)
  known = entered_again(plan + north + south, south[0])
  expect final_answer(known, "A", on: 19) == "C"
  expect final_answer(known, "A", on: 20) == planned_home
}

test "a disputed stay that's shortened is in dispute until its new last day" {
  both = entered([stay("N", "A", "H", 10, 20)]) + entered([move("S", "A", "C", 12)], station: 1)
  known = then_entered(both, [stay("short", "A", "H", 10, 15)])
  expect final_answer(known, "A", on: 15) == "disputed"
  expect final_answer(known, "A", on: 16) == "C"
}

test "three counters' long runs of corrections are sorted in good time" {
  var known = List<Order>()
  for station, to in ["B", "C", "D"] {
    known += entered(List.filled_by(120, at => move("{to}{at}", "A", to, 1)), station)
  }

  known += entered(List.filled_by(10, at => move("back{at}", "B", "A", 2)), station: 3)
  expect final_answer(known, "A") == "disputed"
}
