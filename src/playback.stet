// Plays a scenario on a network, and prints what happens.
import ./network { Network, Node, Tally }
import ./orders { StationId }
import ./passages { sort_letter }
import ./reasoning
import ./scenario { Scenario }
import ./sorting { Letter }

pub data NotSettled { rounds: Size }

pub fn play(scenario: Scenario, edit network: Network, max_rounds: Size) {
  names = scenario.station_names
  for step in scenario.steps {
    match step {
      :add_station => network.add_station()
      :act(id, action) => if not network.act(id, action) {
        if action is :order(form) { print_refusal(names[id], "order {form.number}") }
        if action is :rule(form) { print_refusal(names[id], "ruling {form.number}") }
        if action is :cancel(number) { print_refusal(names[id], "the cancellation of {number}") }
      }
      :run(rounds) => for _ in 0..rounds { network.run_round() }
      :settle => settle(edit network, names, max_rounds)
      :sort(letter, stations) => sort(network, names, letter, stations)
    }
  }

  print_tally(network.tally)
}

fn print_tally(tally: Tally) {
  counts: List<Text> = [
    tally.rounds.with_noun("round", "rounds"),
    tally.sent.with_noun("packet sent", "packets sent"),
    "{tally.lost.with_commas()} lost",
    "{tally.duplicated.with_commas()} duplicated",
    tally.crashes.with_noun("crash", "crashes"),
  ]

  Console.print("Network: {counts.join(", ")}.")
}

fn print_refusal(station: Str, what: Str) {
  Console.print("Refused: {station} is down, and can't accept {what}.\n")
}

fn settle(edit network: Network, names: [Text], max_rounds: Size) {
  started = network.tally.rounds
  if not network.settle(max_rounds) { fail NotSettled { rounds: max_rounds } }

  rounds = (network.tally.rounds - started).with_noun("round", "rounds")
  absent = network.nodes.filter_map(node => if node.is_reachable() {
    none
  } else {
    names[node.station.id]
  })

  without: Text = if absent.is_empty() { "" } else { ", without {absent.join(", ")}" }
  Console.print("Settled after {rounds}{without}.\n")
}

// Stations that give the same answer for the same reasons are listed together.
fn sort(network: Network, names: [Text], letter: Letter, stations: [StationId]) {
  var sorters_by_answer = Map<Text, List<Text>>()
  for id in stations {
    sorters_by_answer.get_or_insert(answer(network.nodes[id], letter), []).push(names[id])
  }

  Console.print("Letter for {letter.resident.name} at {letter.address}, sorted on {letter.date}")
  for text, sorters in sorters_by_answer { Console.print("  {sorters.join(", ")}: {text}") }
  Console.print("")
}

fn answer(node: Node, letter: Letter) -> Text {
  if node.is_down { return "down, and can't sort" }

  journal = node.station.journal
  passage = sort_letter(journal, letter)
  ([reasoning.verdict(letter, passage)] + reasoning.reasons(journal, letter, passage)).join(
    "\n    "
  )
}
