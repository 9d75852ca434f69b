import ./samples { entered, just_ann, move, numbers, stay }

fn at_a(in_force: [Order]) -> Text {
  match direction_at(in_force, "A") {
    :no_order => "no order"
    :keep(order) => "keep {order.form.number}"
    :forward(order) => "forward {order.form.number}"
    :disputed(rivals) => "disputed {numbers(rivals)}"
  }
}

expect at_a([]) == "no order"
expect at_a(entered([move("1", "B", "A", 1)])) == "no order"

test "at one counter, the later start wins, whichever was entered first" {
  forms = [move("early", "A", "B", 1), move("late", "A", "C", 2)]
  expect at_a(entered(forms)) == "forward late"
  expect at_a(entered(forms.reversed())) == "forward late"
}

test "on one day, a stay comes before a move, and otherwise the later entry is a correction" {
  expect at_a(entered([stay("1", "A", "H", 1, 9), move("2", "A", "B", 1)])) == "forward 1"
  expect at_a(entered([move("1", "A", "B", 1), move("2", "A", "C", 1)])) == "forward 2"
}

test "concurrent orders are disputed whatever their dates, unless they agree" {
  north = entered([move("N", "A", "B", 5)], station: 0)
  start = each(1, 5, 9)
  expect at_a(north + entered([move("S", "A", "C", start)], station: 1)) == "disputed N S"
  expect at_a(north + entered([stay("S", "A", "C", start, 9)], station: 1)) == "disputed N S"
  expect at_a(north + entered([move("S", "A", "B", 9)], station: 1)) == "forward S"
}

test "a correction at one counter leaves a concurrent order in dispute with it" {
  north = entered([move("wrong", "A", "B", 5), move("N", "A", "C", 5)])
  south = entered([move("S", "A", each("B", "D"), each(1, 5, 9))], station: 1)
  expect at_a(north + south) == "disputed N S"
}

test "a new order settles a dispute only if its counter knew of the other side" {
  north = entered([move("N", "A", "B", 1)], station: 0)
  both = north + entered([move("S", "A", "C", 1)], station: 1)
  form = move("new", "A", "D", 1)
  expect at_a(both + entered([form], knowing: both)) == "forward new"
  expect at_a(both + entered([form], knowing: north)) == "disputed S new"
}

test "an order that both counters already knew of doesn't settle their dispute" {
  planned = entered([move("plan", "A", "B", 10)])
  north = entered([move("N", "A", "C", 5)], knowing: planned)
  south = entered([move("S", "A", "D", each(5, 7, 10, 12))], station: 1, knowing: planned)
  expect at_a(planned + north + south) == "disputed N S"
}

test "a person's order overrides the household's, even a later or disputed one" {
  north = entered([move("own", "A", "K", 1, just_ann), move("N", "A", "B", 2)])
  expect at_a(north) == "forward own"
  expect at_a(north + entered([move("S", "A", "C", 2)], station: 1)) == "forward own"
}

test "a person can stay behind when the household leaves" {
  expect at_a(entered([move("own", "A", "A", 1, just_ann), move("all", "A", "B", 1)])) == "keep own"
}
