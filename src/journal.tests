import ./samples { ann, ben, day, entered, just_ann, move, numbers, stay }

fn journal_of(entries: [Entry]) -> Journal {
  var journal = Journal()
  for entry in entries { journal.add(entry) }
  journal
}

test "a cancellation works before or after its order, however often each arrives" {
  order = Entry.order(entered([move("F1", "A", "B", 1)])[0])
  cancel = Entry.cancellation(Stamp { station: 1, serial: 1 }, "F1")
  expect numbers(journal_of([order, order]).docket(ann, day(1)).in_force) == "F1"
  expect journal_of([order, cancel, order]).docket(ann, day(1)).in_force.is_empty()
  expect journal_of([cancel, order, cancel]).docket(ann, day(1)).in_force.is_empty()
}

test "the orders in force depend on the resident and the date, and not on which arrived first" {
  forms = [move("F1", "A", "B", 3), stay("F2", "B", "C", 5, 6, just_ann)]
  entries = entered(forms).map(order => Entry.order(order))
  journal = journal_of(each(entries, entries.reversed()))
  expect numbers(journal.docket(ann, day(2)).in_force) == ""
  expect numbers(journal.docket(ann, day(5)).in_force) == "F1 F2"
  expect numbers(journal.docket(ben, day(5)).in_force) == "F1"
  expect numbers(journal.docket(ann, day(7)).in_force) == "F1"
}
