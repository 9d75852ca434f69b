import ./orders { Form }
import ./samples {
  ann, ben, entered, entered_again, final_answer, just_ann, move, stay, then_entered,
}

// Ann is taken to be living at B already when the household leaves A on day 5.
fn office_story() -> List<Form> {
  [
    move("1", "A", "K", 1, just_ann),
    move("2", "K", "A", 2, just_ann),
    move("3", "Office", "B", 3, just_ann),
    move("4", "A", "B", 5),
  ]
}

test "Ann is untraced unless an order leads to the old home on or after the day that it was left" {
  start = each(4, 5, 6)
  known = entered(office_story() + [move("5", "Lake", "A", start)])
  expect final_answer(known, each("A", "K")) == if start < 5 { "untraced" } else { "A" }
}

test "an arrival traces Ann only while it's in force, and not past a later departure" {
  forms = office_story() + [stay("5", "B", "A", 7, 9, just_ann)]
  expect final_answer(entered(forms), "A", on: each(7, 9)) == "A"
  expect final_answer(entered(forms), "A", on: each(6, 10)) == "untraced"

  again = office_story()
    + [move("5", "B", "A", 6), move("6", "A", "C", 7), move("7", "Box", "C", 5, just_ann)]
  expect final_answer(entered(again), "A") == "untraced"
}

test "confirming a side that Ann is taken to have missed doesn't send her letters to the other" {
  south = entered([move("5", "A", "C", 3)], station: 1)
  both = entered(office_story()) + south
  known = entered_again(both, both[3])
  expect final_answer(known, "A", ben) == "B"
  expect final_answer(known, "A", ann) == "disputed"
}

test "missing just the order that confirmed her side doesn't hold her letters" {
  north = entered([move("1", "A", "B", 1), move("2", "B", "K", 2, just_ann)])
  both = north + entered([move("3", "A", "C", 1)], station: 1)
  known = then_entered(both, [move("4", "A", "B", 3)])
  expect final_answer(known, "A") == "K"
}
