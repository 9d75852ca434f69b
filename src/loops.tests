import ./orders { Form, Subject }
import ./samples { ann, ben, entered, final_answer, just_ann, move, riveras }

fn ring_forms(starts: [Int], subjects: [Subject]) -> List<Form> {
  List.filled_by(
    starts.size,
    at => move("F{at}", "{at}", "{(at + 1) % starts.size}", starts[at], subjects[at]),
  )
}

fn ring_of(starts: [Int], subjects: [Subject]) -> List<Order> {
  entered(ring_forms(starts, subjects))
}

// The model is that a resident lives where they arrived after they last left.
fn homes_on_ring(starts: [Int]) -> List<Text> {
  var homes = List<Text>()
  for at, left in starts {
    arrived = starts[(at + starts.size - 1) % starts.size]
    if left < arrived { homes.push("{at}") }
  }

  homes
}

test "a ring is resolved just when its dates leave the resident at exactly one address" {
  size = each(2..=4)
  starts = List.filled_by(size, _ => each(1..=size))
  ring = ring_of(starts, List.filled(size, each(riveras, just_ann)))
  homes = homes_on_ring(starts)
  expected = if homes.size == 1 { homes[0] } else { "loop" }
  for at in 0..size { expect final_answer(ring, "{at}") == expected }
}

// Ann had already set off by herself, and to somewhere else, when the household made this journey.
fn could_miss(ring: [Order], journey: Order) -> Bool {
  not journey.is_personal()
    and ring.any(
      own => own.is_personal()
        and own.form.start < journey.form.start
        and own.form.to != journey.form.from
    )
}

test "dates decide a ring of Ann's and the household's orders, unless she missed a journey" {
  size = each(2..=4)
  starts = List.filled_by(size, _ => each(1..=size))
  ring =
    ring_of(starts, [just_ann] + List.filled_by(size - 2, _ => each(riveras, just_ann)) + [riveras])
  homes = homes_on_ring(starts)
  for at in 0..size {
    answer = final_answer(ring, "{at}")
    if homes.size == 1 {
      expect answer == homes[0]
    } else if answer != "loop" {
      missed = ring.filter(journey => could_miss(ring, journey)).map(journey => journey.form.from)
      expect missed.has(answer) or (homes.has(answer) and not missed.is_empty())
      expect ring.all(order => final_answer(ring, order.form.from) == answer)
    }
  }
}

test "a loop with two homes is held even if it shows only once Ann's older order has ended" {
  known = entered([
    move("1", "A", "K", 1, just_ann),
    move("2", "K", "A", 2, just_ann),
    move("3", "B", "C", 3),
    move("4", "A", "B", 4),
    move("5", "C", "A", 5),
  ])
  expect final_answer(known, each("A", "B", "C"), each(ben, ann)) == "loop"
}

test "no ring that dates can't resolve has two homes, whichever address Ann left and came back to" {
  set_time_limit(120s)
  size = each(2..=4)
  starts = List.filled_by(size, _ => each(1..=3))
  if homes_on_ring(starts).size == 1 { return }

  ring = ring_forms(starts, List.filled_by(size, _ => each(riveras, just_ann)))
  for back in 0..=starts[0] {
    known =
      entered([move("out", "0", "K", -1, just_ann), move("back", "K", "0", back, just_ann)] + ring)
    answers = ring.map(form => final_answer(known, form.from))
    expect Set.of(answers).count(answer => answer != "loop" and answer != "untraced") <= 1
  }
}

test "the household's destination isn't Ann's, if she went elsewhere that day" {
  ring = ring_of([1, 2, 1, 3], [riveras, riveras, just_ann, riveras])
  expect final_answer(ring, each("0", "1", "2", "3")) == "loop"
}
