import ./samples { ann, ben, day, entered, just_ann, move, stay }

test "a stay includes its first and last days, and a move never ends" {
  [trip, moved] = entered([stay("S", "A", "B", 5, 7), move("M", "A", "C", 5)]) else panic("two")
  expect trip.timing(day(4)) == :not_started
  expect trip.timing(day(each(5, 6, 7))) == :in_force
  expect trip.timing(day(8)) == :over
  expect moved.timing(day(4)) == :not_started
  expect moved.timing(day(each(5, 2_000_000))) == :in_force
}

test "an order covers one person, or the members of one household" {
  both = entered([move("H", "A", "B", 1), move("P", "A", "C", 1, just_ann)])
  expect both.map(order => order.covers(ann)) == [true, true]
  expect both.map(order => order.covers(ben)) == [true, false]
  expect not both.any(order => order.covers(Resident { name: "Rivera", household: "Ann" }))
}

test "orders are concurrent unless one counter knew of the other's, even at second hand" {
  first = entered([move("1", "A", "B", 1)])[0]
  second = entered([move("2", "A", "C", 1)], station: 1, knowing: [first])[0]
  third = entered([move("3", "A", "D", 1)], station: 2, knowing: [second])[0]
  fourth = entered([move("4", "A", "E", 1)], knowing: [first])[0]
  expect not are_concurrent(first, each(second, third, fourth))
  expect are_concurrent(fourth, each(second, third))
  expect first.revision < second.revision < third.revision
}

test "knowing a counter's later order for another subject or address isn't knowing its rival" {
  other = each(move("2", "B", "C", 1), move("2", "A", "C", 1, just_ann))
  north = entered([move("1", "A", "B", 1), other])
  south = entered([move("3", "A", "D", 1)], station: 1, knowing: north[1..])
  expect are_concurrent(north[0], south[0])
}
