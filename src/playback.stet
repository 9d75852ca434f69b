// Plays a scenario on a network, and prints what happens.
import time { Date }
import ./holds { HeldLetter, held_letters }
import ./journal { Journal }
import ./network { Network, Tally }
import ./orders { StationId }
import ./passages { sort_letter }
import ./reasoning
import ./scenario { Scenario }
import ./sorting { Letter }

pub data NotSettled { rounds: Size }

pub fn play(scenario: Scenario, edit network: Network, max_rounds: Size) {
  names = scenario.station_names
  for step in scenario.steps {
    match step {
      :add_station => network.add_station()
      :act(id, action) => if not network.act(id, action) {
        if action is :order(form) { print_refusal(names[id], "order {form.number}") }
        if action is :rule(form, _) { print_refusal(names[id], "ruling {form.number}") }
        if action is :cancel(number) { print_refusal(names[id], "the cancellation of {number}") }
      }
      :run(rounds) => for _ in 0..rounds { network.run_round() }
      :settle => settle(edit network, names, max_rounds)
      :sort(letter, stations) => sort(network, names, letter, stations)
      :holds(date, stations) => list_holds(network, scenario, date, stations)
    }
  }

  print_tally(network.tally)
}

fn print_tally(tally: Tally) {
  counts: List<Text> = [
    tally.rounds.with_noun("round", "rounds"),
    tally.sent.with_noun("packet sent", "packets sent"),
    "{tally.lost.with_commas()} lost",
    "{tally.duplicated.with_commas()} duplicated",
    tally.crashes.with_noun("crash", "crashes"),
  ]

  Console.print("Network: {counts.join(", ")}.")
}

fn print_refusal(station: Str, what: Str) {
  Console.print("Refused: {station} is down, and can't accept {what}.\n")
}

fn settle(edit network: Network, names: [Text], max_rounds: Size) {
  started = network.tally.rounds
  if not network.settle(max_rounds) { fail NotSettled { rounds: max_rounds } }

  rounds = (network.tally.rounds - started).with_noun("round", "rounds")
  absent = network.nodes.filter_map(node => if node.is_reachable() {
    none
  } else {
    names[node.station.id]
  })

  without: Text = if absent.is_empty() { "" } else { ", without {absent.join(", ")}" }
  Console.print("Settled after {rounds}{without}.\n")
}

fn sort(network: Network, names: [Text], letter: Letter, stations: [StationId]) {
  Console.print("Letter for {letter.resident.name} at {letter.address}, sorted on {letter.date}")
  print_answers(network, names, stations, journal => {
    passage = sort_letter(journal, letter)
    [reasoning.verdict(letter, passage)] + reasoning.reasons(journal, letter, passage)
  })
}

fn list_holds(network: Network, scenario: Scenario, date: Date, stations: [StationId]) {
  Console.print("Holds on {date}")
  print_answers(network, scenario.station_names, stations, journal => {
    held = held_letters(journal, scenario.residents, scenario.address_ranks, date)
    count: Text = if held.is_empty() { "no holds" } else { held.size.with_noun("hold", "holds") }
    [count] + held.map(hold_line)
  })
}

fn hold_line(held: HeldLetter) -> Text {
  letter = held.letter
  "{letter.resident.name} at {letter.address}: {reasoning.hold_words(letter, held.passage)}"
}

// Stations that give the same answer for the same reasons are listed together.
fn print_answers(
  network: Network,
  names: [Text],
  stations: [StationId],
  answer_lines: fn(Journal) -> List<Text>,
) {
  var sorters_by_answer = Map<Text, List<Text>>()
  for id in stations {
    node = network.nodes[id]
    answer: Text = if node.is_down {
      "down, and can't sort"
    } else {
      answer_lines(node.station.journal).join("\n    ")
    }

    sorters_by_answer.get_or_insert(answer, []).push(names[id])
  }

  for text, sorters in sorters_by_answer { Console.print("  {sorters.join(", ")}: {text}") }
  Console.print("")
}
