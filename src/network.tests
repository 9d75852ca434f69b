import ./samples { ann, ben, day, just_ann, move, riveras, stay }
import ./sorting { Letter, route_letter }

const stormy = Faults { loss: 40, duplicates: 20, crashes: 20, max_delay: 4 }

type Counter = Int where 0 <= it <= 2
type Day = Int where 1 <= it <= 4
type Place = a | b | c
data Request { is_personal: Bool, from: Place, to: Place, start: Day, nights: Day? }

type Event =
  | order(Counter, Request)
  | cancel(Counter, form: u8)
  | offline(Counter)
  | online(Counter)
  | crash(Counter)
  | restart(Counter)
  | rounds(Day)

fn Request.form(self, number: Str) -> Form {
  subject = if @is_personal { just_ann } else { riveras }
  nights = @nights else return move(number, @from.name, @to.name, @start, subject)
  stay(number, @from.name, @to.name, @start, @start + nights, subject)
}

fn contents(node: Node) -> List<Text> {
  described = node.station.journal.entries.map((_, entry) => match entry {
    :order(order) => "{Action.order(order.form)}"
    :cancellation(_, number) => "{Action.cancel(number)}"
  })

  described.sorted()
}

test "whatever fails, all stations end up with what was accepted, and sort alike" (
  events: List<Event>,
  seed: Int,
) {
  var network = Network(3, stormy, seed), accepted = List<Text>()
  for index, event in events {
    step: (Counter, Action) = match event {
      :order(id, request) => (id, :order(request.form("F{index}")))
      :cancel(id, form) => (id, :cancel("F{Int(form) % events.size}"))
      :offline(id) => (id, :offline)
      :online(id) => (id, :online)
      :crash(id) => (id, :crash)
      :restart(id) => (id, :restart)
      :rounds(count) => {
        for _ in 0..count { network.run_round() }
        continue
      }
    }

    (id, action) = step
    if network.act(id, action) and action is :order(_) | :cancel(_) { accepted.push("{action}") }
  }

  for id in 0..3 {
    expect network.act(id, :online) and network.act(id, :restart)
  }

  expect network.settle(10_000)
  for node in network.nodes {
    expect contents(node) == accepted.sorted()
    for resident in [ann, ben] {
      for place in Place.all {
        letter = Letter { resident, address: place.name, date: day(4) }
        expect route_letter(node.station.journal, letter)
          == route_letter(network.nodes[0].station.journal, letter)
      }
    }
  }
}

test "a station that's offline or down neither sends nor receives" {
  var network = Network(3, stormy, 1)
  expect network.act(0, :cancel("F1")) and network.act(1, :cancel("F2"))
  expect network.act(0, each(Action.offline, Action.crash))
  for _ in 0..200 { network.run_round() }
  expect network.nodes.map(node => node.station.journal.cancelled.keys().join(" "))
    == ["F1", "F2", "F2"]
}

test "a counter works offline, but not while it's down" {
  var network = Network(1, stormy, 1)
  expect network.act(0, :offline) and network.act(0, :cancel("F1"))
  expect network.act(0, :crash) and not network.act(0, :cancel("F2"))
  expect network.nodes[0].station.journal.entries.size == 1
}

test "an entry is passed on after the station that accepted it has gone down" {
  var network = Network(3, stormy, 1)
  expect network.act(2, :offline) and network.act(0, :cancel("F1")) and network.settle(10_000)
  expect network.act(0, :crash) and network.act(2, :online) and network.settle(10_000)
  expect network.nodes[2].station.journal.cancelled.has("F1")
}

test "settling gives up if nothing gets through" {
  var network =
    Network(2, each(Faults { ..stormy, loss: 100 }, Faults { ..stormy, crashes: 100 }), 1)
  expect network.act(0, :cancel("F1"))
  expect not network.settle(50)
  expect network.tally.rounds == 50
}
