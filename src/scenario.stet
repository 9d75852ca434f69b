// Reads a scenario: the stations, the residents, and what happens to them. README.md has the
// format.
import shlex
import time { Date }
import unicode
import ./network { Action }
import ./orders { Form, Resident, StationId, Subject, Term }
import ./rulings { RulingForm }
import ./sorting { Letter }

pub type Step =
  | add_station
  | act(StationId, Action)
  | run(rounds: Size)
  | settle
  | sort(Letter, stations: List<StationId>)
  | holds(Date, stations: List<StationId>)

pub data Scenario {
  station_names: List<Text>,
  residents: List<Resident>,      // As they're declared.
  address_ranks: Map<Text, Int>,  // An address that's named earlier has a lower rank.
  steps: List<Step>,
}

pub data InvalidScenario { line_number: Int, message: Text }

pub fn parse(text: Str) -> Scenario {
  var reader = Reader {}
  for index, line in text.trim_prefix("\u{feff}").lines() {
    reader.line_number = index + 1
    reader.read_line(line)
  }

  // A cancellation may come before its order, so a mistyped number only shows at the end.
  for number, line_number in reader.cancellations {
    if not reader.used_numbers.has(number) {
      fail InvalidScenario { line_number, message: "no order has the number {number}" }
    }
  }

  Scenario {
    station_names: reader.station_names,
    residents: reader.residents.values(),
    address_ranks: reader.addresses.ranks(),
    steps: reader.steps,
  }
}

// Names, form numbers and addresses are the same if they differ only in case or spacing.
fn key_of(word: Str) -> Text { unicode.words(unicode.name_key(word)).join(" ") }

// Gives each word the spelling that it first had, so that the rules can compare words exactly.
type Spellings { first: Map<Text, Text> = Map() }

fn Spellings.of(edit self, word: Str) -> Text { @first.get_or_insert(key_of(word), word) }

fn Spellings.ranks(self) -> Map<Text, Int> {
  var ranks = Map<Text, Int>()
  for rank, word in @first.values() { ranks[word] = rank }
  ranks
}

type Reader {
  line_number: Int = 0,
  station_names: List<Text> = [],
  steps: List<Step> = [],
  stations: Map<Text, StationId> = Map(),
  subjects: Map<Text, Subject> = Map(),
  residents: Map<Text, Resident> = Map(),
  covered: Map<Subject, List<Resident>> = Map(),
  addresses: Spellings = Spellings {},
  numbers: Spellings = Spellings {},
  used_numbers: Map<Text, Text> = Map(),  // What has each number, such as "an order".
  cancellations: Map<Text, Int> = Map(),  // The line on which each number is cancelled.
}

fn Reader.invalid(self, message: Str) -> InvalidScenario {
  InvalidScenario { line_number: @line_number, message }
}

fn Reader.read_line(edit self, line: Str) {
  words =
    shlex.split(line, skip_comments: true) else fail @invalid("a quote or an escape is left open")
  if words.any(word => key_of(word).is_empty() or word.chars.any(c => c.is_unsafe_to_print())) {
    fail @invalid("a word is blank, or has a control character")
  }

  match words {
    [] => {}
    ["stations", _, ..] => for name in words[1..] { @add_station(name) }
    ["household", name, _, ..] => @add_household(name, words[2..])
    ["offline", _, ..] => @act_at_each(words[1..], :offline)
    ["online", _, ..] => @act_at_each(words[1..], :online)
    ["crash", _, ..] => @act_at_each(words[1..], :crash)
    ["restart", _, ..] => @act_at_each(words[1..], :restart)
    ["run", rounds] => @steps.push(:run(@rounds(rounds)))
    ["settle"] => @steps.push(:settle)
    ["sort", ..] => {
      if @stations.is_empty() { fail @invalid("there are no stations to sort the letter") }
      @steps.push(:sort(@letter(words), @stations.values()))
    }
    ["at", name, "sort", ..] => @steps.push(:sort(@letter(words[2..]), [@station(name)]))
    ["holds", ..] => {
      if @stations.is_empty() { fail @invalid("there are no stations to list the holds") }
      @steps.push(:holds(@list_date(words), @stations.values()))
    }
    ["at", name, "holds", ..] => @steps.push(:holds(@list_date(words[2..]), [@station(name)]))
    ["at", name, _, ..] => {
      id = @station(name)
      action = @counter_action(words[2..])
      @steps.push(:act(id, action))
    }
    [first, ..] => fail @invalid(usage(first))
  }
}

fn usage(keyword: Str) -> Text {
  match keyword {
    "stations" => "expected: stations NAME..."
    "household" => "expected: household NAME RESIDENT..."
    "offline" | "online" | "crash" | "restart" => "expected: {keyword} STATION..."
    "run" => "expected: run ROUNDS"
    "settle" => "expected: settle"
    "at" => "expected: at STATION, and then move, stay, rule, cancel, sort or holds"
    "move" => "expected: at STATION move NUMBER for WHO from ADDRESS to ADDRESS on DATE"
    "stay" =>
      "expected: at STATION stay NUMBER for WHO from ADDRESS to ADDRESS on DATE through DATE"
    "rule" =>
      "expected: at STATION rule NUMBER for WHO from ADDRESS to ADDRESS on DATE [through DATE]"
    "cancel" => "expected: at STATION cancel NUMBER"
    "sort" => "expected: [at STATION] sort RESIDENT at ADDRESS on DATE"
    "holds" => "expected: [at STATION] holds on DATE"
    else => "there's no command {keyword}"
  }
}

fn Reader.add_station(edit self, name: Str) {
  if @stations.has(key_of(name)) { fail @invalid("there's already a station {name}") }
  @stations[key_of(name)] = @station_names.size
  @station_names.push(name)
  @steps.push(:add_station)
}

fn Reader.add_household(edit self, household: Str, members: [Text]) {
  @add_subject(household, :household(household))
  for name in members {
    @add_subject(name, :person(name))
    resident = Resident { name, household }
    @residents[key_of(name)] = resident
    @covered[:person(name)] = [resident]
    @covered.get_or_insert(:household(household), []).push(resident)
  }
}

fn Reader.add_subject(edit self, name: Str, take subject: Subject) {
  if @subjects.has(key_of(name)) {
    fail @invalid("there's already a resident or household {name}")
  }

  @subjects[key_of(name)] = subject
}

fn Reader.act_at_each(edit self, names: [Text], action: Action) {
  for name in names { @steps.push(:act(@station(name), action)) }
}

fn Reader.counter_action(edit self, words: [Text]) -> Action {
  match words {
    ["move", number, "for", who, "from", from, "to", to, "on", start] =>
      :order(@form(number, who, from, to, @date(start), :move))
    ["stay", number, "for", who, "from", from, "to", to, "on", start, "through", last] =>
      :order(@form(number, who, from, to, @date(start), :stay(@date(last))))
    ["rule", number, "for", who, "from", from, "to", to, "on", start] =>
      @ruling(number, who, from, to, @date(start), none)
    ["rule", number, "for", who, "from", from, "to", to, "on", start, "through", last] =>
      @ruling(number, who, from, to, @date(start), @date(last))
    ["cancel", word] => {
      number = @numbers.of(word)
      @cancellations[number] = @line_number
      :cancel(number)
    }
    else => fail @invalid(usage(words[0]))
  }
}

fn Reader.form(
  edit self,
  word: Str,
  who: Str,
  from: Str,
  to: Str,
  start: Date,
  term: Term,
) -> Form {
  number = @use_number(word, "an order")
  subject = @subject(who)
  if term is :stay(last_day) and last_day < start {
    fail @invalid("the stay ends before it starts")
  }

  Form { number, subject, from: @addresses.of(from), to: @addresses.of(to), start, term }
}

fn Reader.ruling(
  edit self,
  word: Str,
  who: Str,
  from: Str,
  to: Str,
  start: Date,
  last_day: Date?,
) -> Action {
  number = @use_number(word, "a ruling")
  subject = @subject(who)
  if last_day is some(last) and last < start { fail @invalid("the ruling ends before it starts") }

  form = RulingForm {
    number,
    subject,
    from: @addresses.of(from),
    to: @addresses.of(to),
    start,
    last_day,
  }

  :rule(form, @covered[subject])
}

fn Reader.use_number(edit self, word: Str, user: Str) -> Text {
  number = @numbers.of(word)
  if @used_numbers.get(number) is some(earlier) {
    fail @invalid("there's already {earlier} {number}")
  }

  @used_numbers[number] = user
  number
}

fn Reader.letter(edit self, words: [Text]) -> Letter {
  ["sort", name, "at", address, "on", date] = words else fail @invalid(usage("sort"))
  Letter { resident: @resident(name), address: @addresses.of(address), date: @date(date) }
}

fn Reader.list_date(self, words: [Text]) -> Date {
  ["holds", "on", date] = words else fail @invalid(usage("holds"))
  @date(date)
}

fn Reader.subject(self, who: Str) -> Subject {
  @subjects.get(key_of(who)) else fail @invalid("there's no resident or household {who}")
}

fn Reader.resident(self, name: Str) -> Resident {
  @residents.get(key_of(name)) else fail @invalid("there's no resident {name}")
}

fn Reader.station(self, name: Str) -> StationId {
  @stations.get(key_of(name)) else fail @invalid("there's no station {name}")
}

fn Reader.date(self, word: Str) -> Date {
  Date.parse(word) else fail @invalid("{word} isn't a date like 2027-12-24")
}

fn Reader.rounds(self, word: Str) -> Size {
  if word.to_int() is some(number) and Size.of(number) is some(rounds) { return rounds }
  fail @invalid("{word} isn't a number of rounds")
}
