// These tests run the real main on a simulated machine.
import server/scenarios { CommandResult, run_command }

const first_example: Str = embed "../examples/first.txt"
const holidays: Str = embed "../examples/holidays.txt"
const ruling_example: Str = embed "../examples/ruling.txt"
const family_example: Str = embed "../examples/family.txt"
const readme: Str = embed "../README.md"
const transcripts: [(Str, Str)] = embed "../test/transcripts/"

const no_faults = "--loss 0 --duplicates 0 --crashes 0 --delay 0"

fn with_tool(scene: fn()) {
  scenarios.run(main, autostart: false, files: [("holidays.txt", holidays)], scene)
}

// A transcript is a scenario whose `#>` comments are the paragraphs that it prints.
fn check_transcript(name: Str) {
  (_, text) =
    transcripts.first_where(file => file.0 == "{name}.txt") else panic("no transcript {name}")
  input = text.lines().filter(line => not is_printed(line)).join("\n")
  paragraphs =
    text.lines().split_where(line => not is_printed(line)).filter(lines => not lines.is_empty())
  stdout =
    paragraphs.map(lines => lines.map(line => "{line.trim_prefix("#> ")}\n").join("")).join("\n")
  with_tool(() => {
    expect run_command(no_faults, input: input) == CommandResult { stdout }
  })
}

fn is_printed(line: Str) -> Bool { line.starts_with("#> ") }

// Stations and the network

test "the example's answers don't depend on the network's faults" (seed: u32) with scenarios {
  with_tool(() => {
    result =
      run_command("holidays.txt --seed {seed} --loss 50 --duplicates 30 --crashes 30 --delay 6")
    expect result.exit_code == 0
    expect result.stdout.lines()
        .filter(line => line.contains("DELIVER") or line.contains("HOLD"))
        .map(line => line.trim().trim_prefix("north, south, harbor: "))
      == [
        "DELIVER to Ski Lodge",
        "DELIVER to 9 Oak Ave",
        "DELIVER to 4 Quay Rd",
        "HOLD for a supervisor: orders F5, F6 form a loop that dates can't resolve",
        "HOLD for a supervisor: concurrent orders F7, F8 lead different ways from 9 Oak Ave",
        "harbor: DELIVER to 3 Pine Pl",
        "DELIVER to 4 Quay Rd",
      ]
  })
}

const one_move = """
  stations north south east
  household Rivera Ann
  at north move F1 for Ann from A to B on 2027-01-01

  """

test "each station answers from what it has, and one that's down refuses its work" with scenarios {
  input =
    one_move + "offline south\ncrash east\nat east cancel F1\nsettle\nsort Ann at A on 2027-01-01"
  stdout = """
    Refused: east is down, and can't accept the cancellation of F1.

    Settled after 0 rounds, without south, east.

    Letter for Ann at A, sorted on 2027-01-01
      north: DELIVER to B
        From A:
          F1 (Ann moves to B on 2027-01-01): followed
        From B: no orders
      south: DELIVER to A
        From A: no orders
      east: down, and can't sort

    Network: 0 rounds, 0 packets sent, 0 lost, 0 duplicated, 1 crash.

    """
  with_tool(() => {
    expect run_command("", input: input) == CommandResult { stdout }
  })
}

test "a station that's named late knows nothing of what was exchanged before" with scenarios {
  input = one_move + """
    settle
    stations west
    at west move F2 for Ann from A to C on 2027-01-01
    settle
    sort Ann at A on 2027-01-01
    """
  with_tool(() => {
    expect run_command("", input: input).stdout.contains("north, south, east, west: HOLD")
  })
}

test "no later line changes what a scenario has already printed" with scenarios {
  later = each(
    "stations west",
    "household Quist Eve",
    "at north move F10 for Ann from '1 ELM ST' to B on 2027-01-01",
    "at south cancel F1",
    "offline north",
    "crash south",
    "run 3",
    "settle",
    "sort Ann at '1 ELM ST' on 2027-12-20",
    "at north rule R1 for Dagny from '2 MILL WAY' to B on 2027-01-01",
    "holds on 2027-12-20",
  )
  with_tool(() => {
    (printed, _) = run_command("holidays.txt").stdout.cut_text("Network:")
    expect run_command("", input: holidays + later).stdout.starts_with(printed)
  })
}

test "a seed repeats a run exactly" with scenarios {
  with_tool(() => {
    first = run_command("holidays.txt --seed 7")
    expect run_command("holidays.txt --seed 7") == first
    expect run_command("holidays.txt --seed 8") != first
  })
}

test "a cancellation that's entered before its order works once the stations have exchanged"
    with scenarios {
  check_transcript("stations/early-cancellation")
}

// Reading a scenario

test "names, and addresses in quotes, keep their first spelling whatever the case or spacing"
    with scenarios {
  check_transcript("scenarios/spellings")
}

// Disputes

test "entering the earlier side again leaves a dispute standing" with scenarios {
  check_transcript("disputes/entered-again")
}

test "an order ends a dispute by replacing both sides, or one for the other" with scenarios {
  check_transcript("disputes/ended")
}

test "a rejected order is no return home" with scenarios {
  check_transcript("disputes/rejected-return")
}

test "a rejected order doesn't decide which journeys a member missed" with scenarios {
  check_transcript("disputes/rejected-journey")
}

// Loops

test "a loop that would give Ann two homes holds her letters, and not Ben's" with scenarios {
  check_transcript("loops/two-homes")
}

test "a loop with two homes is held though it has several of the household's journeys"
    with scenarios {
  check_transcript("loops/several-journeys")
}

test "letters get past a loop if they all reach one address" with scenarios {
  check_transcript("loops/one-home")
}

test "a loop that shows only once an older order is set aside is held" with scenarios {
  check_transcript("loops/hidden")
}

// A member who lives apart

test "Ann stays behind when the household moves, until she cancels that" with scenarios {
  check_transcript("households/staying-behind")
}

test "a letter isn't delivered where its reasons say that Ann doesn't live" with scenarios {
  check_transcript("households/untraced")
}

test "Ann's own order from the address where she's untraced lifts the hold" with scenarios {
  check_transcript("households/untraced-lifted")
}

test "the household's early return from a visit leaves Ann's letters with her" with scenarios {
  check_transcript("households/early-return")
}

test "each early return from Ann's dorm leaves her letters there, unless its stay is cancelled"
    with scenarios {
  check_transcript("households/several-visits")
}

test "an early return that's in dispute holds Ann's letters until the other side is cancelled"
    with scenarios {
  check_transcript("households/disputed-early-return")
}

// Letters that depend on a hold elsewhere

test "a letter that turns on a dispute elsewhere is held, listed and released with it"
    with scenarios {
  check_transcript("dependence/dispute")
}

test "a letter that turns on a one-day loop is held, listed and released with it" with scenarios {
  check_transcript("dependence/loop")
}

test "a letter waits for a dispute with three sides, and a ruling releases it" with scenarios {
  check_transcript("dependence/three-sides")
}

// A resident's rulings

test "a ruling survives a crash, spreads, and releases just Ann's letters on just its days"
    with scenarios {
  check_transcript("rulings/spreading")
}

test "concurrent rulings hold a letter until a later one replaces them" with scenarios {
  check_transcript("rulings/concurrent")
}

test "a ruling that was made without an order lifts no hold while that's in force" with scenarios {
  check_transcript("rulings/made-without")
}

test "one ruling delivers all of Ann's letters on a loop, and leaves Ben's alone" with scenarios {
  check_transcript("rulings/loop")
}

test "a ruling says where Ann went, until it's cancelled" with scenarios {
  check_transcript("rulings/untraced")
}

test "a ruling can lead to another hold, or in a circle" with scenarios {
  check_transcript("rulings/circle")
}

// A household's rulings

test "one ruling releases a household's letters, and not their neighbor's" with scenarios {
  check_transcript("household-rulings/neighbor")
}

test "a household's ruling is accepted though the household has no orders" with scenarios {
  check_transcript("household-rulings/no-orders")
}

test "a household's ruling releases every member but one whose own order it lacked" with scenarios {
  check_transcript("household-rulings/made-without")
}

test "a household's concurrent rulings hold its letters until a later one replaces them"
    with scenarios {
  check_transcript("household-rulings/concurrent")
}

test "a member's own ruling overrides the household's for them alone, whichever came first"
    with scenarios {
  check_transcript("household-rulings/own-ruling")
}

test "a member's own ruling overrides the household's even if it isn't followed" with scenarios {
  check_transcript("household-rulings/own-ruling-not-followed")
}

test "a member's ruling from any address of a loop overrides the household's" with scenarios {
  check_transcript("household-rulings/own-ruling-on-loop")
}

test "a household's ruling doesn't settle a member's own dispute" with scenarios {
  check_transcript("household-rulings/own-dispute")
}

test "a household's ruling doesn't settle a member's own loop" with scenarios {
  check_transcript("household-rulings/own-loop")
}

// The list

test "the list has residents as declared, and addresses as any line first names them"
    with scenarios {
  check_transcript("list/order")
}

// Failures

fn failure(exit_code: u8, message: Str) -> CommandResult {
  CommandResult { exit_code, stderr: "forward: {message}\n" }
}

test "each way to fail has its own exit code and message" with scenarios {
  with_tool(() => {
    expect run_command("--loss 100 --max-rounds 9", input: one_move + "settle")
      == failure(1, "the stations still differ after 9 rounds")
    expect run_command("", input: one_move + "sort Ann at A on 2027-01-01\ndance")
      == failure(2, "line 5: there's no command dance")
    expect run_command("x") == failure(2, "\"x\": no such file or folder")
    expect run_command("--loss 101").exit_code == 2
  })
}

test "a ruling for an unknown name, or with a used number, is a bad scenario" with scenarios {
  input = """
    stations north south
    household Rivera Ann Ben
    at north move F1 for Ann from Elm to Pine on 2027-01-10
    at south move F2 for Ann from Elm to Ash on 2027-01-12

    """
  with_tool(() => {
    expect run_command(
      "",
      input: input + "at north rule R1 for Okafor from Elm to Pine on 2027-01-15",
    ) == failure(2, "line 5: there's no resident or household Okafor")
    expect run_command("", input: input + "at north rule F2 for Ann from Elm to Pine on 2027-01-15")
      == failure(2, "line 5: there's already an order F2")
  })
}

test "a line with only a station names the commands that can follow" with scenarios {
  with_tool(() => {
    expect run_command("", input: "stations north south\nhousehold Rivera Ann Ben\nat north\n")
      == failure(
        2,
        "line 3: expected: at STATION, and then move, stay, rule, cancel, sort or holds",
      )
  })
}

const anns_move = """
  stations north south
  household Rivera Ann Ben
  at north move F1 for Ann from Elm to Pine on 2027-01-10

  """

test "when settling gives up, the earlier answers stand and no later line is played"
    with scenarios {
  input =
    anns_move + "at south sort Ann at Elm on 2027-02-01\nsettle\nsort Ann at Elm on 2027-02-01\n"
  stdout = """
    Letter for Ann at Elm, sorted on 2027-02-01
      south: DELIVER to Elm
        From Elm: no orders


    """
  with_tool(() => {
    expect run_command("--loss 100 --max-rounds 9", input: input)
      == CommandResult { ..failure(1, "the stations still differ after 9 rounds"), stdout }
  })
}

test "a scenario that cancels an unused number is refused before any line is played"
    with scenarios {
  input = anns_move + "at north sort Ann at Elm on 2027-02-01\nat south cancel F9\n"
  with_tool(() => {
    expect run_command("", input: input) == failure(2, "line 5: no order has the number F9")
  })
}

// The examples

fn as_code_block(text: Str) -> Text {
  indented = text.lines().map(line => if line.is_empty() { "" } else { "    {line}" })
  "\n\n{indented.join("\n")}\n\n"
}

test "README.md shows its examples, and exactly what they print" with scenarios {
  example = each(first_example, ruling_example)
  with_tool(() => {
    printed = run_command("", input: example).stdout
    expect printed.contains("  north, south: DELIVER to ")
    expect readme.contains(as_code_block(example)) and readme.contains(as_code_block(printed))
  })
}

test "the family's example holds three letters, until one ruling releases them all" with scenarios {
  stdout = """
    Settled after 5 rounds.

    Holds on 2027-01-15
      north, south: 3 holds
        Ann at Elm: concurrent orders F1, F2 lead different ways from Elm
        Ben at Elm: concurrent orders F1, F2 lead different ways from Elm
        Cal at Elm: concurrent orders F1, F2 lead different ways from Elm

    Settled after 4 rounds.

    Letter for Cal at Elm, sorted on 2027-01-15
      north, south: DELIVER to Pine
        From Elm:
          F1 (the Rivera household moves to Pine on 2027-01-10): conflicts with F2
          F2 (the Rivera household moves to Ash on 2027-01-12): conflicts with F1
        Ruling R1 (the Rivera household, Elm to Pine from 2027-01-15): followed
        From Pine: no orders

    Holds on 2027-01-15
      north, south: no holds

    Network: 9 rounds, 28 packets sent, 3 lost, 2 duplicated, 0 crashes.

    """
  with_tool(() => {
    expect run_command("", input: family_example) == CommandResult { stdout }
  })
}
