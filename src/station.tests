import ./orders { are_concurrent }
import ./samples { ann, ben, day, just_ann, just_ben, move, numbers, riveras, rule }

fn with_two_orders() -> Station {
  var north = Station(0)
  north.accept_order(move("F1", "A", "B", 1))
  north.accept_order(move("F2", "B", "C", 2))
  north
}

fn pull(edit asker: Station, edit peer: Station) {
  for reply in peer.receive(:digest(asker.digest())) { _ = asker.receive(reply) }
}

fn in_force(station: Station) -> Text { numbers(station.journal.docket(ann, day(9)).in_force) }

test "a crash keeps what the counter accepted, and no stamp is used again" {
  var north = with_two_orders()
  north.crash()
  north.accept_cancellation("F1")
  north.crash()
  north.accept_order(move("F3", "C", "D", 3))
  expect in_force(north) == "F2 F3"
}

test "entries that a crash wipes from memory are asked for again" {
  var north = with_two_orders(), south = Station(1)
  pull(edit south, edit north)
  south.crash()
  south.save_inbox()
  expect in_force(south) == ""

  pull(edit south, edit north)
  south.save_inbox()
  expect in_force(south) == "F1 F2"
  expect north.receive(:digest(south.digest())).is_empty()
}

test "a lost entry is asked for again, even when a later one got through" {
  var north = with_two_orders(), south = Station(1)
  replies = north.receive(:digest(south.digest()))
  _ = south.receive(replies[1])
  south.save_inbox()
  expect in_force(south) == "F2"

  pull(edit south, edit north)
  south.save_inbox()
  expect in_force(south) == "F1 F2"
}

test "a new order is concurrent only with those that its station hadn't saved" {
  var north = with_two_orders(), south = Station(1)
  pull(edit south, edit north)
  has_saved = each(true, false)
  if has_saved { south.save_inbox() }
  south.accept_order(move("F3", "A", "D", 1))
  south.save_inbox()

  known = south.journal.orders_for(ann)
  expect are_concurrent(known[0], known[2]) == not has_saved
}

test "a ruling records the entries that its station had saved, and not one that was lost" {
  var north = with_two_orders(), south = Station(1)
  north.accept_ruling(rule("R1", "A", "B"), [ann])
  replies = north.receive(:digest(south.digest()))
  for reply in replies[1..] { _ = south.receive(reply) }
  south.save_inbox()
  _ = south.receive(replies[0])
  south.accept_ruling(rule("R2", "A", "C"), [ann])
  south.crash()

  had = south.journal.rulings_for(ann)[1].had
  expect [1, 2, 3, 4].map(serial => had.has(Stamp { station: 0, serial }))
    == [false, true, true, false]
}

test "a household's ruling records its members' own orders, wherever they were entered" {
  var north = Station(0), south = Station(1), east = Station(2)
  north.accept_order(move("F1", "A", "B", 1, just_ann))
  south.accept_order(move("F2", "A", "B", 1))
  south.accept_order(move("F3", "A", "C", 1, just_ben))
  pull(edit east, edit north)
  _ = east.receive(south.receive(:digest(east.digest()))[1])
  east.save_inbox()
  east.accept_ruling(rule("R1", "A", "B", subject: riveras), [ann, ben])

  had = east.journal.rulings_for(each(ann, ben))[0].had
  expect [(0, 1), (1, 1), (1, 2)].map(((station, serial)) => had.has(Stamp { station, serial }))
    == [true, false, true]
}

test "Ann's and her household's rulings in force come by first day, then station, then entry" {
  var north = Station(0), south = Station(1)
  south.accept_cancellation("R6")
  south.accept_ruling(rule("R1", "A", "B", 2), [ann])
  south.accept_ruling(rule("R2", "A", "B", 1, 2), [ann])
  north.accept_ruling(rule("R4", "A", "B", 2), [ann])
  north.accept_ruling(rule("R3", "A", "B", 2), [ann])
  north.accept_ruling(rule("R5", "A", "B", 1, subject: just_ben), [ben])
  north.accept_ruling(rule("R6", "A", "B", 1), [ann])
  north.accept_ruling(rule("R7", "A", "B", 2, subject: riveras), [ann, ben])
  north.accept_ruling(rule("R8", "A", "B", 1, subject: :household("Ann")), [])
  pull(edit south, edit north)
  south.save_inbox()

  (on, expected) = each((0, ""), (1, "R2"), (2, "R2 R4 R3 R7 R1"), (3, "R4 R3 R7 R1"))
  expect south.journal.rulings_in_force(ann, day(on)).map(ruling => ruling.form.number).join(" ")
    == expected
}
