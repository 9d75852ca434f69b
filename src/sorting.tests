import ./orders { Form, Subject, are_concurrent }
import ./samples {
  DrawnForm, Place, ann, ann_or_household, answer_ignoring_other_holds, ben, day, entered,
  entered_again, final_answer, journal_with, just_ann, move, riveras, stay, then_entered,
}

test "a move back home takes effect on its day" {
  known = entered([move("1", "A", "B", 1), move("2", "B", "A", 5)])
  expect final_answer(known, each("A", "B"), on: 4) == "B"
  expect final_answer(known, each("A", "B"), on: 5) == "A"
}

test "a stay at the old home lasts only until its last day" {
  known = entered([move("1", "A", "B", 1), stay("2", "B", "A", 5, 7)])
  expect final_answer(known, each("A", "B"), on: 7) == "A"
  expect final_answer(known, each("A", "B"), on: 8) == "B"
}

test "a stay that was corrected to a shorter one doesn't come back when that one is over" {
  resort = each("H", "G")
  known = entered([stay("1", "A", "H", 1, 20), stay("2", "A", resort, 1, 5)])
  expect final_answer(known, "A", on: 5) == resort
  expect final_answer(known, "A", on: each(6, 20, 21)) == "A"
}

test "two counters needn't know of each other for a move back home to count" {
  known = entered([move("1", "A", "B", 1)]) + entered([move("2", "B", "A", 5)], station: 1)
  expect final_answer(known, each("A", "B")) == "A"
}

fn ring_forms(starts: [Int], subjects: [Subject]) -> List<Form> {
  List.filled_by(
    starts.size,
    at => move("F{at}", "{at}", "{(at + 1) % starts.size}", starts[at], subjects[at]),
  )
}

fn ring_of(starts: [Int], subjects: [Subject]) -> List<Order> {
  entered(ring_forms(starts, subjects))
}

// The model is that a resident lives where they arrived after they last left.
fn homes_on_ring(starts: [Int]) -> List<Text> {
  var homes = List<Text>()
  for at, left in starts {
    arrived = starts[(at + starts.size - 1) % starts.size]
    if left < arrived { homes.push("{at}") }
  }

  homes
}

test "a ring is resolved just when its dates leave the resident at exactly one address" {
  size = each(2..=4)
  starts = List.filled_by(size, _ => each(1..=size))
  ring = ring_of(starts, List.filled(size, each(riveras, just_ann)))
  homes = homes_on_ring(starts)
  expected = if homes.size == 1 { homes[0] } else { "loop" }
  for at in 0..size { expect final_answer(ring, "{at}") == expected }
}

// Ann had already set off by herself, and to somewhere else, when the household made this journey.
fn could_miss(ring: [Order], journey: Order) -> Bool {
  not journey.is_personal()
    and ring.any(
      own => own.is_personal()
        and own.form.start < journey.form.start
        and own.form.to != journey.form.from
    )
}

test "so is one that mixes Ann's orders with the household's, unless she missed a journey" {
  size = each(2..=4)
  starts = List.filled_by(size, _ => each(1..=size))
  ring =
    ring_of(starts, [just_ann] + List.filled_by(size - 2, _ => each(riveras, just_ann)) + [riveras])
  homes = homes_on_ring(starts)
  for at in 0..size {
    answer = final_answer(ring, "{at}")
    if homes.size == 1 {
      expect answer == homes[0]
    } else if answer != "loop" {
      missed = ring.filter(journey => could_miss(ring, journey)).map(journey => journey.form.from)
      expect missed.has(answer) or (homes.has(answer) and not missed.is_empty())
      expect ring.all(order => final_answer(ring, order.form.from) == answer)
    }
  }
}

test "a loop with two homes is held even if it shows only once Ann's older order has ended" {
  known = entered([
    move("1", "A", "K", 1, just_ann),
    move("2", "K", "A", 2, just_ann),
    move("3", "B", "C", 3),
    move("4", "A", "B", 4),
    move("5", "C", "A", 5),
  ])
  expect final_answer(known, each("A", "B", "C"), each(ben, ann)) == "loop"
}

test "no ring that dates can't resolve has two homes, whichever address Ann left and came back to" {
  set_time_limit(120s)
  size = each(2..=4)
  starts = List.filled_by(size, _ => each(1..=3))
  if homes_on_ring(starts).size == 1 { return }

  ring = ring_forms(starts, List.filled_by(size, _ => each(riveras, just_ann)))
  for back in 0..=starts[0] {
    known =
      entered([move("out", "0", "K", -1, just_ann), move("back", "K", "0", back, just_ann)] + ring)
    answers = ring.map(form => final_answer(known, form.from))
    expect Set.of(answers).count(answer => answer != "loop" and answer != "untraced") <= 1
  }
}

test "the household's destination isn't Ann's, if she went elsewhere that day" {
  ring = ring_of([1, 2, 1, 3], [riveras, riveras, just_ann, riveras])
  expect final_answer(ring, each("0", "1", "2", "3")) == "loop"
}

test "a return counts even if the orders don't join up" {
  known = entered([move("1", "A", "B", 1), stay("2", "B", "H", 5, 7), move("3", "H", "A", 7)])
  expect final_answer(known, each("A", "H"), on: each(7, 8)) == "A"
}

test "such a return has to be later than every order of the chain that led away" {
  (out, onward, back) = (each(1..=3), each(1..=3), each(1..=3))
  known =
    entered([move("1", "A", "B", out), move("2", "B", "C", onward), move("3", "H", "A", back)])
  away = if out > onward { "B" } else { "C" }  // If it's later, the move to B is a return too.
  expect final_answer(known, each("A", "H")) == if back > max(out, onward) { "A" } else { away }
}

test "a move from home during a stay takes effect on its day, and outlasts the stay" {
  known = entered([stay("1", "A", "H", 1, 9), move("2", "A", "B", 5, each(riveras, just_ann))])
  expect final_answer(known, "A", on: 4) == "H"
  expect final_answer(known, "A", on: each(5, 9, 10)) == "B"
}

test "moving in doesn't cut short a stay away from the new address" {
  known = entered([stay("1", "B", "H", 1, 9), move("2", "A", "B", 5)])
  expect final_answer(known, each("A", "B"), on: 9) == "H"
  expect final_answer(known, each("A", "B"), on: 10) == "B"
}

test "a return that was replaced by another move doesn't count" {
  known = entered([move("1", "A", "B", 1), move("2", "B", "A", 5), move("3", "B", "C", each(5, 6))])
  expect final_answer(known, each("A", "B")) == "C"
}

test "a move back home never hides a dispute" {
  north = entered([move("1", "A", "B", 1), move("2", "B", "A", 5)])
  south = entered([move("3", each("A", "B"), "C", each(1, 3, 5, 9))], station: 1)
  expect final_answer(north + south, each("A", "B")) == "disputed"
}

test "nor does it hide a later dispute along the trip, when the household has left home again" {
  north = entered([
    move("1", "A", "B", 1, just_ann),
    move("2", "B", "C", 2, just_ann),
    move("3", each("C", "H"), "A", 3, just_ann),
    move("4", "A", "D", 4),
  ])
  south = entered([move("5", "B", "E", 6, just_ann)], station: 1)
  expect final_answer(north, "A") == "D"
  expect final_answer(north + south, "A") == "disputed"
}

test "a return that's in dispute ends nothing, and the letter that it would turn waits for it" {
  north = entered([
    move("1", "A", "B", 1, just_ann),
    move("2", "H", "A", 3, just_ann),
    move("3", "A", "D", 4),
  ])
  south = entered([move("4", "H", "E", each(2, 3, 6), just_ann)], station: 1)
  expect answer_ignoring_other_holds(journal_with(north + south), "A", ann, 9) == "B"
  expect final_answer(north + south, each("A", "H")) == "disputed"
}

test "one person can move back without the household" {
  known = entered([move("1", "A", "B", 1), move("2", "B", "A", 5, just_ann)])
  expect final_answer(known, each("A", "B"), ann) == "A"
  expect final_answer(known, each("A", "B"), ben) == "B"
}

test "the household's later move doesn't undo Ann's return to the old home by way of a hotel" {
  known = entered([
    move("1", "A", "B", 1),
    stay("2", "B", "H", 2, 3, just_ann),
    move("3", "H", "A", 3, just_ann),
    move("4", "B", "C", each(3, 5)),
  ])
  expect final_answer(known, each("A", "H"), ann, on: each(4, 5)) == "A"
  expect final_answer(known, "A", ben) == "C"
}

test "the household's return doesn't bring back someone who moved out" {
  known =
    entered([move("1", "A", "K", 1, just_ann), move("2", "A", "B", 2), move("3", "B", "A", 3)])
  expect final_answer(known, each("A", "B"), ann) == "K"
  expect final_answer(known, each("A", "B"), ben) == "A"
}

test "the household's move back doesn't take along someone who stays behind" {
  known = entered([
    move("1", "A", "B", 1),
    move("2", "B", "B", each(2, 3), just_ann),
    move("3", "B", "A", 3),
  ])
  expect final_answer(known, each("A", "B"), ann) == "B"
  expect final_answer(known, each("A", "B"), ben) == "A"
}

test "Ann can come home and stay behind there, both from one day" {
  known = entered([
    move("1", "A", "K", 1, just_ann),
    move("2", "K", "A", 2, just_ann),
    move("3", "A", "A", 2, just_ann),
    move("4", "A", "B", 3),
    move("5", "B", "K", 4),
  ])
  expect final_answer(known, each("A", "K")) == "A"
}

test "the household's move back isn't a loop for Ann, though she never lived there" {
  known = entered([
    move("1", "A", "K", 1, just_ann),
    move("2", "A", "B", 2),
    move("3", "B", "C", 3),
    move("4", "C", "B", 4),
  ])
  expect final_answer(known, each("B", "C")) == "B"
}

test "a household's dispute comes to light when the order that overrode it has ended" {
  north = entered([
    move("1", "A", "K", 1, just_ann),
    move("2", "A", "B", each(1..=4)),
    move("3", "K", "A", 3, just_ann),
  ])
  south = entered([move("4", "A", "C", each(1..=4))], station: 1)
  expect final_answer(north + south, "A", on: 2) == "K"
  expect final_answer(north + south, each("A", "K"), on: 4) == "disputed"
}

test "a journey that Ann missed doesn't settle which way she went with the household" {
  north = entered([move("1", "A", "B", 1), move("2", "B", "K", 2, just_ann)])
  both = north + entered([move("3", "A", "C", 1)], station: 1)
  known = then_entered(both, [move("4", "A", "D", 3)])
  expect final_answer(known, "A", ben) == "D"
  expect final_answer(known, "A", ann) == "disputed"
}

test "confirming a side that Ann is taken to have missed doesn't send her letters to the other" {
  south = entered([move("5", "A", "C", 3)], station: 1)
  both = entered(office_story()) + south
  known = entered_again(both, both[3])
  expect final_answer(known, "A", ben) == "B"
  expect final_answer(known, "A", ann) == "disputed"
}

test "missing just the order that confirmed her side doesn't hold her letters" {
  north = entered([move("1", "A", "B", 1), move("2", "B", "K", 2, just_ann)])
  both = north + entered([move("3", "A", "C", 1)], station: 1)
  known = then_entered(both, [move("4", "A", "B", 3)])
  expect final_answer(known, "A") == "K"
}

test "an older plan with a later start wins once the dispute is over, wherever it leads" {
  planned_home = each("B", "C", "D")
  plan = entered([move("plan", "A", planned_home, 20)])
  north = entered([move("N", "A", "B", 10)], knowing: plan)
  south = entered([move("S", "A", "C", 12)], station: 1, knowing: plan)
  known = entered_again(plan + north + south, south[0])
  expect final_answer(known, "A", on: 19) == "C"
  expect final_answer(known, "A", on: 20) == planned_home
}

test "a disputed stay that's shortened is in dispute until its new last day" {
  both = entered([stay("N", "A", "H", 10, 20)]) + entered([move("S", "A", "C", 12)], station: 1)
  known = then_entered(both, [stay("short", "A", "H", 10, 15)])
  expect final_answer(known, "A", on: 15) == "disputed"
  expect final_answer(known, "A", on: 16) == "C"
}

test "forwarding from some other address doesn't part Ann from her household" {
  last = each("A", "C")
  known = entered([
    move("1", "A", "B", 1),
    move("2", "Dorm", "Box", 2, just_ann),
    move("3", "B", last, 3),
  ])
  expect final_answer(known, each("A", "B")) == last
}

test "nor does it keep her apart, if it starts on the day that she comes home" {
  known = entered([
    move("1", "A", "K", 1, just_ann),
    move("2", "K", "A", 2, just_ann),
    move("3", "Dorm", "Box", 2, just_ann),
    move("4", "A", "B", 3),
  ])
  expect final_answer(known, each("A", "K")) == "B"
}

test "nor does it strand her letters at the old home, if she once moved out and came back" {
  known = entered([
    move("1", "A", "K", 1, just_ann),
    move("2", "K", "A", 2, just_ann),
    move("3", "Dorm", "Box", 3, just_ann),
    move("4", "A", "B", 4),
  ])
  expect final_answer(known, each("A", "K")) == "B"
}

test "Ann can join the household and leave it again on one day" {
  known = entered([
    move("1", "A", "K", 1, just_ann),
    move("2", "K", "A", 2, just_ann),
    move("3", "A", "B", 2),
    move("4", "B", "L", 2, just_ann),
    move("5", "B", "C", 2),
    move("6", "C", "B", 3),
  ])
  expect final_answer(known, each("A", "B", "K")) == "L"
}

test "Ann can join the household on the day that it returns to where it lived without her" {
  known = entered([
    move("1", "A", "K", 1, just_ann),
    move("2", "A", "B", 2),
    move("3", "B", "A", 3),
    move("4", "A", "C", 4),
    move("5", "K", "C", 5, just_ann),
    move("6", "C", "B", 5),
  ])
  expect final_answer(known, each("A", "B", "C", "K")) == "B"
}

// Ann is taken to be living at B already when the household leaves A on day 5.
fn office_story() -> List<Form> {
  [
    move("1", "A", "K", 1, just_ann),
    move("2", "K", "A", 2, just_ann),
    move("3", "Office", "B", 3, just_ann),
    move("4", "A", "B", 5),
  ]
}

test "an order has to lead to the old home on or after the day that the household left it" {
  start = each(4, 5, 6)
  known = entered(office_story() + [move("5", "Lake", "A", start)])
  expect final_answer(known, each("A", "K")) == if start < 5 { "untraced" } else { "A" }
}

test "that order counts only while it's in force, and for no later departure" {
  forms = office_story() + [stay("5", "B", "A", 7, 9, just_ann)]
  expect final_answer(entered(forms), "A", on: each(7, 9)) == "A"
  expect final_answer(entered(forms), "A", on: each(6, 10)) == "untraced"

  again = office_story()
    + [move("5", "B", "A", 6), move("6", "A", "C", 7), move("7", "Box", "C", 5, just_ann)]
  expect final_answer(entered(again), "A") == "untraced"
}

test "three counters' long runs of corrections are sorted in good time" {
  var known = List<Order>()
  for station, to in ["B", "C", "D"] {
    known += entered(List.filled_by(120, at => move("{to}{at}", "A", to, 1)), station)
  }

  known += entered(List.filled_by(10, at => move("back{at}", "B", "A", 2)), station: 3)
  expect final_answer(known, "A") == "disputed"
}

data Filing { form: DrawnForm, is_personal: Bool, is_south: Bool }

fn orders_from(filings: [Filing]) -> List<Order> {
  var north = List<Form>(), south = List<Form>()
  for index, filing in filings {
    form = filing.form.as_order("F{index}", ann_or_household(filing.is_personal))
    if filing.is_south { south.push(form) } else { north.push(form) }
  }

  entered(north) + entered(south, station: 1)
}

test "however tangled the orders, a delivered letter stays put, and Ann's don't affect Ben" (
  filings: List<Filing>,
  place: Place,
) {
  known = orders_from(filings)
  without_ann = orders_from(filings.filter(filing => not filing.is_personal))
  for on in 1..=9 {
    answer = final_answer(known, place.name, ann, on)
    if Place.from_name(answer) is some(end) {
      expect final_answer(known, end.name, ann, on) == answer
    }

    expect final_answer(known, place.name, ben, on)
      == final_answer(without_ann, place.name, ben, on)
  }
}

fn check_each_side_entered_again(known: [Order], address: Str) {
  letter = Letter { resident: ann, address, date: day(4) }
  :hold_disputed(_, sides) = route_letter(journal_with(known), letter).outcome else return
  for side in sides {
    route = route_letter(journal_with(entered_again(known, side)), letter)
    for other in sides.filter(
      other => other.form.to != side.form.to and are_concurrent(other, side)
    ) {
      expect route.outcome is not :deliver(_) or not route.hops.has(other)
    }
  }
}

test "however tangled the orders, entering a side again delivers no letter by the other" (
  filings: List<Filing>,
) {
  set_time_limit(120s)
  for place in Place.all {
    check_each_side_entered_again(orders_from(filings), place.name)
  }
}

test "nor does it in a household's dispute, whatever move Ann has made" {
  north = entered([
    move("N", "a", "b", each(1..=3)),
    move("own", each(Place.all).name, each(Place.all).name, each(1..=3), just_ann),
  ])
  check_each_side_entered_again(
    north + entered([move("S", "a", "c", each(1..=3))], station: 1),
    "a",
  )
}
