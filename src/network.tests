import ./orders { are_concurrent }
import ./passages { sort_letter }
import ./samples {
  DrawnForm, Place, ann, ann_or_household, answer_ignoring_other_holds, ben, day, is_under_way,
  just_ann, just_ben, residents_of, riveras, rule,
}
import ./sorting { Letter }

const stormy = Faults { loss: 40, duplicates: 20, crashes: 20, max_delay: 4 }
const breezy = Faults { loss: 20, duplicates: 0, crashes: 0, max_delay: 0 }

type Counter = Int where 0 <= it <= 2
type Rounds = Int where 1 <= it <= 4

type Event =
  | order(Counter, DrawnForm, is_personal: Bool)
  | rule(Counter, DrawnForm, is_for_ann: Bool)
  | rule_for_household(Counter, DrawnForm)
  | cancel(Counter, form: u8)
  | offline(Counter)
  | online(Counter)
  | crash(Counter)
  | restart(Counter)
  | rounds(Rounds)

fn rule_action(form: RulingForm) -> Action { :rule(form, residents_of(form.subject)) }

fn network_of(station_count: Size, faults: Faults, seed: Int) -> Network {
  var network = Network(faults, seed)
  for _ in 0..station_count { network.add_station() }
  network
}

fn contents(node: Node) -> List<Text> {
  described = node.station.journal.entries.map((_, entry) => match entry {
    :order(order) => "{Action.order(order.form)}"
    :ruling(ruling) => "{rule_action(ruling.form)}"
    :cancellation(_, number) => "{Action.cancel(number)}"
  })

  described.sorted()
}

// The test's own record of an order, with the numbers of the rivals that its counter knew of.
data ModelOrder { form: Form, knew: Set<Text> }

data Run { network: Network, accepted: List<Text> = [], orders: List<ModelOrder> = [] }

fn are_rivals(a: Form, b: Form) -> Bool { a.subject == b.subject and a.from == b.from }

fn Run.orders_at(self, id: Counter) -> List<ModelOrder> {
  saved = contents(@network.nodes[id])
  @orders.filter(order => saved.has("{Action.order(order.form)}"))
}

fn Run.act(edit self, id: Counter, action: Action) {
  if not @network.act(id, action) { return }
  if action is :order(_) | :rule(_, _) | :cancel(_) { @accepted.push("{action}") }

  :order(form) = action else return
  var knew = Set<Text>()
  for earlier in @orders_at(id) {
    if not are_rivals(earlier.form, form) { continue }
    knew.add(earlier.form.number)
    knew.add_all(earlier.knew)
  }

  @orders.push(ModelOrder { form, knew })
}

fn play(events: [Event], faults: Faults, seed: Int) -> Run {
  var run = Run { network: network_of(3, faults, seed) }
  for index, event in events {
    number = "F{index}"
    match event {
      :order(id, drawn, is_personal) =>
        run.act(id, :order(drawn.as_order(number, ann_or_household(is_personal))))
      :rule(id, drawn, is_for_ann) => run.act(
        id,
        rule_action(drawn.as_ruling(number, if is_for_ann { just_ann } else { just_ben })),
      )
      :rule_for_household(id, drawn) => run.act(id, rule_action(drawn.as_ruling(number, riveras)))
      :cancel(id, form) => run.act(id, :cancel("F{Int(form) % events.size}"))
      :offline(id) => run.act(id, :offline)
      :online(id) => run.act(id, :online)
      :crash(id) => run.act(id, :crash)
      :restart(id) => run.act(id, :restart)
      :rounds(count) => for _ in 0..count { run.network.run_round() }
    }
  }

  run
}

fn Run.recover(edit self) {
  for id in 0..3 {
    expect @network.act(id, :online) and @network.act(id, :restart)
  }

  expect @network.settle(10_000)
}

test "whatever fails, all stations end up with what was accepted, and sort alike" (
  events: List<Event>,
  seed: Int,
) {
  var run = play(events, stormy, seed)
  run.recover()
  for node in run.network.nodes {
    expect contents(node) == run.accepted.sorted()
    for resident in [ann, ben] {
      for place in Place.all {
        letter = Letter { resident, address: place.name, date: day(4) }
        expect sort_letter(node.station.journal, letter)
          == sort_letter(run.network.nodes[0].station.journal, letter)
      }
    }
  }
}

fn ModelOrder.replaces(self, other: ModelOrder) -> Bool {
  came_after = @knew.has(other.form.number)
  if not came_after and not other.knew.has(@form.number) { return false }
  if @form.start != other.form.start { return @form.start > other.form.start }
  if (@form.term is :move) != (other.form.term is :move) { return other.form.term is :move }
  came_after
}

fn ModelOrder.knew_of(self, other: ModelOrder) -> Bool { @knew.has(other.form.number) }

fn ModelOrder.ends_dispute(self, a: ModelOrder, b: ModelOrder) -> Bool {
  known = [a, b].filter(side => @knew_of(side))
  match known.filter(side => not @replaces(side)) {
    [] => not known.is_empty()
    [left] => known.size == 2 and left.form.to == @form.to
    else => false
  }
}

fn ModelOrder.shortens(self, other: ModelOrder, on: Int) -> Bool {
  are_rivals(@form, other.form)
    and @knew.has(other.form.number)
    and @form.start == other.form.start
    and other.form.term is :stay(_)
    and not is_under_way(@form, day(on))
}

// Where a letter should go, by NOTES.md, provided that nobody ever moves back.
fn right_answer(in_force: [ModelOrder], address: Str) -> Text {
  var leaving = in_force.filter(order => order.form.from == address)
  if leaving.any(order => order.form.subject == just_ann) {
    leaving.retain(order => order.form.subject == just_ann)
  }

  for a in leaving {
    for b in leaving {
      if a.form.to == b.form.to or a.knew_of(b) or b.knew_of(a) { continue }
      if not leaving.any(other => other.ends_dispute(a, b)) { return "disputed" }
    }
  }

  current = leaving.filter(order => not leaving.any(other => other.replaces(order)))
  match Set.of(current.map(order => order.form.to)).keys() {
    [] => address
    [next] => right_answer(in_force, next)
    else => panic("orders that nothing replaces are concurrent")
  }
}

fn Run.check_station(self, id: Counter) {
  journal = @network.nodes[id].station.journal
  knew = Map.of(@orders, order => (order.form.number, order.knew))
  known = journal.orders_for(ann)
  for at, a in known {
    for b in known[..at].filter(other => are_rivals(a.form, other.form)) {
      (one, other) = (a.form.number, b.form.number)
      expect are_concurrent(a, b) == not (knew[one].has(other) or knew[other].has(one))
    }
  }

  saved = contents(@network.nodes[id])
  uncancelled = @orders_at(id).filter(order => not saved.has("{Action.cancel(order.form.number)}"))
  for on in 1..=6 {
    anns = uncancelled.filter(
      order => is_under_way(order.form, day(on))
        and not uncancelled.any(other => other.shortens(order, on))
    )
    bens = anns.filter(order => order.form.subject == riveras)
    expect answer_ignoring_other_holds(journal, "a", ann, on) == right_answer(anns, "a")
    expect answer_ignoring_other_holds(journal, "a", ben, on) == right_answer(bens, "a")
  }
}

// Orders lead from a on days 1 and 2, and on from b on days 3 and 4, so none is a move back.
fn outward(drawn: DrawnForm) -> DrawnForm {
  if drawn.start <= 2 {
    DrawnForm { ..drawn, from: :a, to: if drawn.to == :c { :c } else { :b } }
  } else {
    DrawnForm { ..drawn, from: :b, to: :c }
  }
}

// Each step has an order and a round, so that counters often know some of each other's orders.
test "whatever fails, each station knows which orders are concurrent, and gives the right answer" (
  steps: List<(Counter, DrawnForm, Bool, Event?)>,
  is_stormy: Bool,
  seed: Int,
) {
  var events = List<Event>()
  for (id, drawn, is_personal, other) in steps {
    events += [Event.order(id, outward(drawn), is_personal), Event.rounds(1)]
    if other is some(event) and event is not :order(_, _, _) { events.push(event) }
  }

  var run = play(events, if is_stormy { stormy } else { breezy }, seed)
  for id in 0..3 { run.check_station(id) }

  run.recover()
  for id in 0..3 { run.check_station(id) }
}

test "any two orders that follow a dispute give the right answer, whichever sides they knew of" {
  set_time_limit(120s)
  first = DrawnForm { from: :a, to: :b, start: 1 }
  second = DrawnForm { from: :a, to: :c, start: 2 }
  var run =
    play([:order(0, first, is_personal: true), :order(1, second, is_personal: true)], breezy, 1)
  for number in ["G", "H"] {
    if each(false, true) { run.recover() }
    later = DrawnForm { from: :a, to: each(Place.b, Place.c), start: each(1, 2) }
    run.act(each(0, 1), :order(later.as_order(number, just_ann)))
  }

  run.recover()
  run.check_station(2)
}

test "a station that's offline or down neither sends nor receives" {
  var network = network_of(3, stormy, 1)
  expect network.act(0, :cancel("F1")) and network.act(1, :cancel("F2"))
  expect network.act(0, each(Action.offline, Action.crash))
  for _ in 0..200 { network.run_round() }
  expect network.nodes.map(node => node.station.journal.cancelled.keys().join(" "))
    == ["F1", "F2", "F2"]
}

test "a counter works offline, but not while it's down" {
  var network = network_of(1, stormy, 1)
  expect network.act(0, :offline) and network.act(0, :cancel("F1"))
  expect network.act(0, rule_action(rule("R1", "A", "B")))
  expect network.act(0, :crash) and not network.act(0, :cancel("F2"))
  expect not network.act(0, rule_action(rule("R2", "A", "B")))
  expect network.nodes[0].station.journal.entries.size == 2
}

test "an entry is passed on after the station that accepted it has gone down" {
  var network = network_of(3, stormy, 1)
  expect network.act(2, :offline) and network.act(0, :cancel("F1")) and network.settle(10_000)
  expect network.act(0, :crash) and network.act(2, :online) and network.settle(10_000)
  expect network.nodes[2].station.journal.cancelled.has("F1")
}

test "settling gives up if nothing gets through" {
  var network =
    network_of(2, each(Faults { ..stormy, loss: 100 }, Faults { ..stormy, crashes: 100 }), 1)
  expect network.act(0, :cancel("F1"))
  expect not network.settle(50)
  expect network.tally.rounds == 50
}
