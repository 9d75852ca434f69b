import ./samples { ann, ben, day, just_ann, move, riveras, rule, stay }

const cast = "stations north south\nhousehold Rivera Ann Ben\n"
const every_line = """
  # A comment, with Ann's name in it.
  at south cancel F1
  at north move f1 for Rivera from "1 Elm St" to B on 2027-01-01
  at SOUTH stay F2 for ann from b to "Flat #2" on 2027-01-02 through 2027-01-02  # One day.
  at north rule R1 for ANN from b to "1 elm st" on 2027-01-03
  at south rule R2 for Ann from C to B on 2027-01-03 through 2027-01-03
  at north cancel r2
  at north rule R3 for RIVERA from C to B on 2027-01-04

  offline north south
  online north
  crash south
  restart south
  run 3
  settle
  sort Ann at " 1  elm st" on 2027-01-05
  at south sort Ann at B on 2027-01-05
  holds on 2027-01-06
  at south holds on 2027-01-07
  """

test "each kind of line is read, with the first spelling of each word" {
  expect parse(each("", "\u{feff}") + cast + every_line) == Scenario {
    station_names: ["north", "south"],
    residents: [ann, ben],
    address_ranks: Map.of_pairs([("1 Elm St", 0), ("B", 1), ("Flat #2", 2), ("C", 3)]),
    steps: [
      :add_station,
      :add_station,
      :act(1, :cancel("F1")),
      :act(0, :order(move("F1", "1 Elm St", "B", 1))),
      :act(1, :order(stay("F2", "B", "Flat #2", 2, 2, just_ann))),
      :act(0, :rule(rule("R1", "B", "1 Elm St", 3), [ann])),
      :act(1, :rule(rule("R2", "C", "B", 3, 3), [ann])),
      :act(0, :cancel("R2")),
      :act(0, :rule(rule("R3", "C", "B", 4, subject: riveras), [ann, ben])),
      :act(0, :offline),
      :act(1, :offline),
      :act(0, :online),
      :act(1, :crash),
      :act(1, :restart),
      :run(3),
      :settle,
      :sort(Letter { resident: ann, address: "1 Elm St", date: day(5) }, [0, 1]),
      :sort(Letter { resident: ann, address: "B", date: day(5) }, [1]),
      :holds(day(6), [0, 1]),
      :holds(day(7), [1]),
    ],
  }
}

test "an address is the same whatever kind of space it's typed with" {
  space = each("\u{a0}", "\u{2009}", "\u{202f}", "\u{3000}", " \u{a0}")
  steps = parse(
    cast + "sort Ann at '1 Elm St' on 2027-01-05\nsort Ann at '1{space}Elm St' on 2027-01-05"
  ).steps
  expect steps[3] == steps[2]
}

fn problem(lines: Str) -> Text {
  _ = parse(cast + lines) catch e { return "{e.line_number}: {e.message}" }
  "accepted"
}

const a_move = "at north move F1 for Ann from A to B on 2027-01-02\n"

expect problem("stations North") == "3: there's already a station North"
expect problem("household Okafor ann") == "3: there's already a resident or household ann"
expect problem(a_move + a_move) == "4: there's already an order F1"
expect problem("at north cancel F2\n" + a_move) == "3: no order has the number F2"
expect problem(a_move.replace("north", "east")) == "3: there's no station east"
expect problem(a_move.replace("Ann", "Cal")) == "3: there's no resident or household Cal"
expect problem(a_move.replace("01-02", "02-29")) == "3: 2027-02-29 isn't a date like 2027-12-24"

expect problem("at north stay F1 for Ann from A to B on 2027-01-02 through 2027-01-01")
  == "3: the stay ends before it starts"

const a_ruling = "at north rule R1 for Ann from A to B on 2027-01-02\n"

expect problem(a_ruling.replace("Ann", "Cal")) == "3: there's no resident or household Cal"
expect problem(a_move + a_ruling.replace("R1", "f1")) == "4: there's already an order F1"
expect problem(a_ruling + a_move.replace("F1", "R1")) == "4: there's already a ruling R1"
expect problem(a_ruling + a_ruling) == "4: there's already a ruling R1"

expect problem(a_ruling.replace("\n", " through 2027-01-01"))
  == "3: the ruling ends before it starts"

expect problem(a_ruling.replace("\n", " through"))
  .starts_with("3: expected: at STATION rule NUMBER")

expect problem("sort Rivera at A on 2027-01-01") == "3: there's no resident Rivera"
expect problem("at north holds") == "3: expected: [at STATION] holds on DATE"
expect problem("run -1") == "3: -1 isn't a number of rounds"
expect problem("at north cancel") == "3: expected: at STATION cancel NUMBER"

expect problem("at north")
  == "3: expected: at STATION, and then move, stay, rule, cancel, sort or holds"

expect problem("dance") == "3: there's no command dance"
expect problem("stations \"east") == "3: a quote or an escape is left open"
expect problem("stations ' '") == "3: a word is blank, or has a control character"
expect problem(`stations $'a\nb'`) == "3: a word is blank, or has a control character"

expect parse("household R Ann\nsort Ann at A on 2027-01-01") fails InvalidScenario {
  line_number: 2,
  ..,
}

expect parse("household R Ann\nholds on 2027-01-01") fails InvalidScenario { line_number: 2, .. }

test "a damaged scenario is read or refused, and never panics" (position: u8, word: Text) {
  var words = (cast + every_line).split(' ').map(part => "{part}")
  at = Int(position) % words.size
  words[at] = word
  _ = parse(words.join(" ")) catch e { expect e.line_number >= 1 }
}
