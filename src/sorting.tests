// Tests of a letter's whole route. Those on one subject, such as returns home, are beside its
// module.
import ./orders { Form, are_concurrent }
import ./samples {
  DrawnForm, Place, ann, ann_or_household, ben, day, entered, entered_again, final_answer,
  journal_with, just_ann, move, riveras, stay,
}

test "a stay that was corrected to a shorter one doesn't come back when that one is over" {
  resort = each("H", "G")
  known = entered([stay("1", "A", "H", 1, 20), stay("2", "A", resort, 1, 5)])
  expect final_answer(known, "A", on: 5) == resort
  expect final_answer(known, "A", on: each(6, 20, 21)) == "A"
}

test "a move from home during a stay takes effect on its day, and outlasts the stay" {
  known = entered([stay("1", "A", "H", 1, 9), move("2", "A", "B", 5, each(riveras, just_ann))])
  expect final_answer(known, "A", on: 4) == "H"
  expect final_answer(known, "A", on: each(5, 9, 10)) == "B"
}

data Filing { form: DrawnForm, is_personal: Bool, is_south: Bool }

fn orders_from(filings: [Filing]) -> List<Order> {
  var north = List<Form>(), south = List<Form>()
  for index, filing in filings {
    form = filing.form.as_order("F{index}", ann_or_household(filing.is_personal))
    if filing.is_south { south.push(form) } else { north.push(form) }
  }

  entered(north) + entered(south, station: 1)
}

test "however tangled the orders, a delivered letter stays put, and Ann's don't affect Ben" (
  filings: List<Filing>,
  place: Place,
) {
  known = orders_from(filings)
  without_ann = orders_from(filings.filter(filing => not filing.is_personal))
  for on in 1..=9 {
    answer = final_answer(known, place.name, ann, on)
    if Place.from_name(answer) is some(end) {
      expect final_answer(known, end.name, ann, on) == answer
    }

    expect final_answer(known, place.name, ben, on)
      == final_answer(without_ann, place.name, ben, on)
  }
}

fn check_each_side_entered_again(known: [Order], address: Str) {
  letter = Letter { resident: ann, address, date: day(4) }
  :hold_disputed(_, sides) = route_letter(journal_with(known), letter).outcome else return
  for side in sides {
    route = route_letter(journal_with(entered_again(known, side)), letter)
    for other in sides.filter(
      other => other.form.to != side.form.to and are_concurrent(other, side)
    ) {
      expect route.outcome is not :deliver(_) or not route.hops.has(other)
    }
  }
}

test "however tangled the orders, entering a side again delivers no letter by the other" (
  filings: List<Filing>,
) {
  set_time_limit(120s)
  for place in Place.all {
    check_each_side_entered_again(orders_from(filings), place.name)
  }
}

test "entering a household's side again delivers no letter by the other, whatever Ann's move" {
  north = entered([
    move("N", "a", "b", each(1..=3)),
    move("own", each(Place.all).name, each(Place.all).name, each(1..=3), just_ann),
  ])
  check_each_side_entered_again(
    north + entered([move("S", "a", "c", each(1..=3))], station: 1),
    "a",
  )
}
