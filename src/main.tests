// These tests run the real main on a simulated machine.
import server/scenarios { CommandResult, run_command }

const holidays: Str = embed "../examples/holidays.txt"
const ruling_example: Str = embed "../examples/ruling.txt"
const family_example: Str = embed "../examples/family.txt"
const readme: Str = embed "../README.md"

fn with_tool(scene: fn()) {
  scenarios.run(main, autostart: false, files: [("holidays.txt", holidays)], scene)
}

test "the example's answers don't depend on the network's faults" (seed: u32) with scenarios {
  with_tool(() => {
    result =
      run_command("holidays.txt --seed {seed} --loss 50 --duplicates 30 --crashes 30 --delay 6")
    expect result.exit_code == 0
    expect result.stdout.lines()
        .filter(line => line.contains("DELIVER") or line.contains("HOLD"))
        .map(line => line.trim().trim_prefix("north, south, harbor: "))
      == [
        "DELIVER to Ski Lodge",
        "DELIVER to 9 Oak Ave",
        "DELIVER to 4 Quay Rd",
        "HOLD for a supervisor: orders F5, F6 form a loop that dates can't resolve",
        "HOLD for a supervisor: concurrent orders F7, F8 lead different ways from 9 Oak Ave",
        "harbor: DELIVER to 3 Pine Pl",
        "DELIVER to 4 Quay Rd",
      ]
  })
}

const one_move = """
  stations north south east
  household Rivera Ann
  at north move F1 for Ann from A to B on 2027-01-01

  """

test "each station answers from what it has, and one that's down refuses its work" with scenarios {
  input =
    one_move + "offline south\ncrash east\nat east cancel F1\nsettle\nsort Ann at A on 2027-01-01"
  stdout = """
    Refused: east is down, and can't accept the cancellation of F1.

    Settled after 0 rounds, without south, east.

    Letter for Ann at A, sorted on 2027-01-01
      north: DELIVER to B
        From A:
          F1 (Ann moves to B on 2027-01-01): followed
        From B: no orders
      south: DELIVER to A
        From A: no orders
      east: down, and can't sort

    Network: 0 rounds, 0 packets sent, 0 lost, 0 duplicated, 1 crash.

    """
  with_tool(() => {
    expect run_command("", input: input) == CommandResult { stdout }
  })
}

test "a station that's named late knows nothing of what was exchanged before" with scenarios {
  input = one_move + """
    settle
    stations west
    at west move F2 for Ann from A to C on 2027-01-01
    settle
    sort Ann at A on 2027-01-01
    """
  with_tool(() => {
    expect run_command("", input: input).stdout.contains("north, south, east, west: HOLD")
  })
}

test "no later line changes what a scenario has already printed" with scenarios {
  later = each(
    "stations west",
    "household Quist Eve",
    "at north move F10 for Ann from '1 ELM ST' to B on 2027-01-01",
    "at south cancel F1",
    "offline north",
    "crash south",
    "run 3",
    "settle",
    "sort Ann at '1 ELM ST' on 2027-12-20",
    "at north rule R1 for Dagny from '2 MILL WAY' to B on 2027-01-01",
    "holds on 2027-12-20",
  )
  with_tool(() => {
    (printed, _) = run_command("holidays.txt").stdout.cut_text("Network:")
    expect run_command("", input: holidays + later).stdout.starts_with(printed)
  })
}

test "a seed repeats a run exactly" with scenarios {
  with_tool(() => {
    first = run_command("holidays.txt --seed 7")
    expect run_command("holidays.txt --seed 7") == first
    expect run_command("holidays.txt --seed 8") != first
  })
}

fn failure(exit_code: u8, message: Str) -> CommandResult {
  CommandResult { exit_code, stderr: "forward: {message}\n" }
}

test "each way to fail" with scenarios {
  with_tool(() => {
    expect run_command("--loss 100 --max-rounds 9", input: one_move + "settle")
      == failure(1, "the stations still differ after 9 rounds")
    expect run_command("", input: one_move + "sort Ann at A on 2027-01-01\ndance")
      == failure(2, "line 5: there's no command dance")
    expect run_command("x") == failure(2, "\"x\": no such file or folder")
    expect run_command("--loss 101").exit_code == 2
  })
}

const no_faults = "--loss 0 --duplicates 0 --crashes 0 --delay 0"

fn check_output(input: Str, stdout: Str, options: Str = "") {
  with_tool(() => {
    expect run_command(options, input: input) == CommandResult { stdout }
  })
}

test "entering the earlier side again leaves a dispute standing" with scenarios {
  input = """
    stations north south
    household Rivera Ann Ben
    at north move F1 for Ann from Elm to Pine on 2027-01-10
    at south move F2 for Ann from Elm to Ash on 2027-01-12
    settle
    at north move F3 for Ann from Elm to Pine on 2027-01-10
    at north sort Ann at Elm on 2027-01-11
    at north sort Ann at Elm on 2027-01-15
    at north cancel F2
    at north sort Ann at Elm on 2027-01-15
    """
  stdout = """
    Settled after 3 rounds.

    Letter for Ann at Elm, sorted on 2027-01-11
      north: DELIVER to Pine
        From Elm:
          F1 (Ann moves to Pine on 2027-01-10): replaced by F3
          F3 (Ann moves to Pine on 2027-01-10): followed
          F2 (Ann moves to Ash on 2027-01-12): not started yet
        From Pine: no orders

    Letter for Ann at Elm, sorted on 2027-01-15
      north: HOLD for a supervisor: concurrent orders F1, F2 lead different ways from Elm
        From Elm:
          F1 (Ann moves to Pine on 2027-01-10): conflicts with F2
          F3 (Ann moves to Pine on 2027-01-10): waits until the dispute between F1, F2 is settled
          F2 (Ann moves to Ash on 2027-01-12): conflicts with F1

    Letter for Ann at Elm, sorted on 2027-01-15
      north: DELIVER to Pine
        From Elm:
          F1 (Ann moves to Pine on 2027-01-10): replaced by F3
          F3 (Ann moves to Pine on 2027-01-10): followed
          F2 (Ann moves to Ash on 2027-01-12): cancelled
        From Pine: no orders

    Network: 3 rounds, 10 packets sent, 0 lost, 0 duplicated, 0 crashes.

    """
  check_output(input, stdout, no_faults)
}

test "an order ends a dispute by replacing both sides, or one for the other" with scenarios {
  input = """
    stations north south
    household Rivera Ann Ben
    at north move F1 for Ann from Elm to Pine on 2027-01-10
    at south move F2 for Ann from Elm to Ash on 2027-01-12
    at north move F3 for Ben from Elm to Pine on 2027-01-10
    at south move F4 for Ben from Elm to Ash on 2027-01-12
    settle
    at north move F5 for Ann from Elm to Ash on 2027-01-10
    at north move F6 for Ben from Elm to Pine on 2027-01-13
    at north sort Ann at Elm on 2027-01-15
    at north sort Ben at Elm on 2027-01-15
    """
  stdout = """
    Settled after 3 rounds.

    Letter for Ann at Elm, sorted on 2027-01-15
      north: DELIVER to Ash
        From Elm:
          F1 (Ann moves to Pine on 2027-01-10): replaced by F5
          F5 (Ann moves to Ash on 2027-01-10): replaced by F2
          F2 (Ann moves to Ash on 2027-01-12): followed
        From Ash: no orders

    Letter for Ben at Elm, sorted on 2027-01-15
      north: DELIVER to Pine
        From Elm:
          F3 (Ben moves to Pine on 2027-01-10): replaced by F6
          F4 (Ben moves to Ash on 2027-01-12): replaced by F6
          F6 (Ben moves to Pine on 2027-01-13): followed
        From Pine: no orders

    Network: 3 rounds, 14 packets sent, 0 lost, 0 duplicated, 0 crashes.

    """
  check_output(input, stdout, no_faults)
}

test "a loop that would give Ann two homes holds her letters, and not Ben's" with scenarios {
  input = """
    stations north
    household Rivera Ann Ben
    at north move F1 for Ann from Elm to Oak on 2027-01-01
    at north move F2 for Ann from Pine to Elm on 2027-01-02
    at north move F3 for Rivera from Oak to Pine on 2027-01-03
    at north sort Ann at Elm on 2027-01-15
    at north sort Ann at Oak on 2027-01-15
    at north sort Ann at Pine on 2027-01-15
    at north sort Ben at Oak on 2027-01-15
    """
  stdout = """
    Letter for Ann at Elm, sorted on 2027-01-15
      north: HOLD for a supervisor: orders F1, F3, F2 form a loop that dates can't resolve
        From Elm:
          F1 (Ann moves to Oak on 2027-01-01): followed
        From Oak:
          F3 (the Rivera household moves to Pine on 2027-01-03): followed
        From Pine:
          F2 (Ann moves to Elm on 2027-01-02): followed

    Letter for Ann at Oak, sorted on 2027-01-15
      north: HOLD for a supervisor: orders F3, F2, F1 form a loop that dates can't resolve
        From Oak:
          F3 (the Rivera household moves to Pine on 2027-01-03): followed
        From Pine:
          F2 (Ann moves to Elm on 2027-01-02): followed
        From Elm:
          F1 (Ann moves to Oak on 2027-01-01): followed

    Letter for Ann at Pine, sorted on 2027-01-15
      north: HOLD for a supervisor: orders F2, F1, F3 form a loop that dates can't resolve
        From Pine:
          F2 (Ann moves to Elm on 2027-01-02): followed
        From Elm:
          F1 (Ann moves to Oak on 2027-01-01): followed
        From Oak:
          F3 (the Rivera household moves to Pine on 2027-01-03): followed

    Letter for Ben at Oak, sorted on 2027-01-15
      north: DELIVER to Pine
        From Oak:
          F3 (the Rivera household moves to Pine on 2027-01-03): followed
        From Pine: no orders

    Network: 0 rounds, 0 packets sent, 0 lost, 0 duplicated, 0 crashes.

    """
  check_output(input, stdout)
}

test "so does one with several of the household's journeys" with scenarios {
  input = """
    stations north
    household Rivera Ann Ben
    at north move F1 for Ann from Elm to Oak on 2027-01-01
    at north move F2 for Rivera from Pine to Ash on 2027-01-02
    at north move F3 for Rivera from Oak to Pine on 2027-01-03
    at north move F4 for Rivera from Ash to Elm on 2027-01-04
    at north sort Ann at Elm on 2027-01-15
    at north sort Ann at Oak on 2027-01-15
    at north sort Ann at Pine on 2027-01-15
    at north sort Ann at Ash on 2027-01-15
    """
  stdout = """
    Letter for Ann at Elm, sorted on 2027-01-15
      north: HOLD for a supervisor: orders F1, F3, F2, F4 form a loop that dates can't resolve
        From Elm:
          F1 (Ann moves to Oak on 2027-01-01): followed
        From Oak:
          F3 (the Rivera household moves to Pine on 2027-01-03): followed
        From Pine:
          F2 (the Rivera household moves to Ash on 2027-01-02): followed
        From Ash:
          F4 (the Rivera household moves to Elm on 2027-01-04): followed

    Letter for Ann at Oak, sorted on 2027-01-15
      north: HOLD for a supervisor: orders F3, F2, F4, F1 form a loop that dates can't resolve
        From Oak:
          F3 (the Rivera household moves to Pine on 2027-01-03): followed
        From Pine:
          F2 (the Rivera household moves to Ash on 2027-01-02): followed
        From Ash:
          F4 (the Rivera household moves to Elm on 2027-01-04): followed
        From Elm:
          F1 (Ann moves to Oak on 2027-01-01): followed

    Letter for Ann at Pine, sorted on 2027-01-15
      north: HOLD for a supervisor: orders F2, F4, F1, F3 form a loop that dates can't resolve
        From Pine:
          F2 (the Rivera household moves to Ash on 2027-01-02): followed
        From Ash:
          F4 (the Rivera household moves to Elm on 2027-01-04): followed
        From Elm:
          F1 (Ann moves to Oak on 2027-01-01): followed
        From Oak:
          F3 (the Rivera household moves to Pine on 2027-01-03): followed

    Letter for Ann at Ash, sorted on 2027-01-15
      north: HOLD for a supervisor: orders F4, F1, F3, F2 form a loop that dates can't resolve
        From Ash:
          F4 (the Rivera household moves to Elm on 2027-01-04): followed
        From Elm:
          F1 (Ann moves to Oak on 2027-01-01): followed
        From Oak:
          F3 (the Rivera household moves to Pine on 2027-01-03): followed
        From Pine:
          F2 (the Rivera household moves to Ash on 2027-01-02): followed

    Network: 0 rounds, 0 packets sent, 0 lost, 0 duplicated, 0 crashes.

    """
  check_output(input, stdout)
}

test "letters get past a loop if they all reach one address" with scenarios {
  input = """
    stations north
    household Rivera Ann Ben
    at north move F1 for Ann from Elm to Oak on 2027-01-01
    at north move F2 for Rivera from Elm to Pine on 2027-01-02
    at north move F3 for Rivera from Pine to Elm on 2027-01-03
    at north move F4 for Ann from Oak to Pine on 2027-01-04
    at north sort Ann at Oak on 2027-01-15
    at north sort Ann at Pine on 2027-01-15
    """
  stdout = """
    Letter for Ann at Oak, sorted on 2027-01-15
      north: DELIVER to Pine
        From Oak:
          F4 (Ann moves to Pine on 2027-01-04): followed
        From Pine:
          F3 (the Rivera household moves to Elm on 2027-01-03): Ann was living elsewhere

    Letter for Ann at Pine, sorted on 2027-01-15
      north: DELIVER to Pine
        From Pine:
          F3 (the Rivera household moves to Elm on 2027-01-03): Ann was living elsewhere

    Network: 0 rounds, 0 packets sent, 0 lost, 0 duplicated, 0 crashes.

    """
  check_output(input, stdout)
}

test "a loop that shows only once an older order is set aside is held" with scenarios {
  input = """
    stations north
    household Rivera Ann Ben
    at north move F1 for Ann from Elm to Dorm on 2027-01-01
    at north move F2 for Ann from Dorm to Elm on 2027-02-01
    at north move F3 for Rivera from Elm to Oak on 2027-03-01
    at north move F4 for Rivera from Oak to Elm on 2027-03-01
    at north sort Ann at Dorm on 2027-03-10
    """
  stdout = """
    Letter for Ann at Dorm, sorted on 2027-03-10
      north: HOLD for a supervisor: orders F3, F4 form a loop that dates can't resolve
        From Dorm:
          F2 (Ann moves to Elm on 2027-02-01): followed
        From Elm:
          F1 (Ann moves to Dorm on 2027-01-01): ended by the return home from Dorm on 2027-02-01 (F2)
          F3 (the Rivera household moves to Oak on 2027-03-01): followed
        From Oak:
          F4 (the Rivera household moves to Elm on 2027-03-01): followed

    Network: 0 rounds, 0 packets sent, 0 lost, 0 duplicated, 0 crashes.

    """
  check_output(input, stdout)
}

test "a letter isn't delivered where its reasons say that Ann doesn't live" with scenarios {
  input = """
    stations north
    household Rivera Ann Ben
    at north move F1 for Ann from Elm to Dorm on 2027-01-01
    at north move F2 for Ann from Dorm to Elm on 2027-02-01
    at north move F3 for Ann from Office to Oak on 2027-03-01
    at north move F4 for Rivera from Elm to Oak on 2027-04-01
    at north sort Ann at Elm on 2027-03-31
    at north sort Ann at Elm on 2027-04-01
    at north sort Ann at Dorm on 2027-04-01
    at north sort Ann at Office on 2027-04-01
    at north sort Ben at Elm on 2027-04-01
    """
  stdout = """
    Letter for Ann at Elm, sorted on 2027-03-31
      north: DELIVER to Elm
        From Elm:
          F1 (Ann moves to Dorm on 2027-01-01): ended by the return home from Dorm on 2027-02-01 (F2)
          F4 (the Rivera household moves to Oak on 2027-04-01): not started yet

    Letter for Ann at Elm, sorted on 2027-04-01
      north: HOLD for a supervisor: the orders don't show where Ann went from Elm
        From Elm:
          F1 (Ann moves to Dorm on 2027-01-01): ended by the return home from Dorm on 2027-02-01 (F2)
          F4 (the Rivera household moves to Oak on 2027-04-01): Ann was living elsewhere

    Letter for Ann at Dorm, sorted on 2027-04-01
      north: HOLD for a supervisor: the orders don't show where Ann went from Elm
        From Dorm:
          F2 (Ann moves to Elm on 2027-02-01): followed
        From Elm:
          F1 (Ann moves to Dorm on 2027-01-01): ended by the return home from Dorm on 2027-02-01 (F2)
          F4 (the Rivera household moves to Oak on 2027-04-01): Ann was living elsewhere

    Letter for Ann at Office, sorted on 2027-04-01
      north: DELIVER to Oak
        From Office:
          F3 (Ann moves to Oak on 2027-03-01): followed
        From Oak: no orders

    Letter for Ben at Elm, sorted on 2027-04-01
      north: DELIVER to Oak
        From Elm:
          F4 (the Rivera household moves to Oak on 2027-04-01): followed
        From Oak: no orders

    Network: 0 rounds, 0 packets sent, 0 lost, 0 duplicated, 0 crashes.

    """
  check_output(input, stdout)
}

test "Ann's own order from that address lifts the hold" with scenarios {
  input = """
    stations north
    household Rivera Ann Ben
    at north move F1 for Ann from Elm to Dorm on 2027-01-01
    at north move F2 for Ann from Dorm to Elm on 2027-02-01
    at north move F3 for Ann from Office to Oak on 2027-03-01
    at north move F4 for Rivera from Elm to Oak on 2027-04-01
    at north sort Ann at Elm on 2027-04-10
    at north move F5 for Ann from Elm to Oak on 2027-04-02
    at north sort Ann at Elm on 2027-04-10
    """
  stdout = """
    Letter for Ann at Elm, sorted on 2027-04-10
      north: HOLD for a supervisor: the orders don't show where Ann went from Elm
        From Elm:
          F1 (Ann moves to Dorm on 2027-01-01): ended by the return home from Dorm on 2027-02-01 (F2)
          F4 (the Rivera household moves to Oak on 2027-04-01): Ann was living elsewhere

    Letter for Ann at Elm, sorted on 2027-04-10
      north: DELIVER to Oak
        From Elm:
          F1 (Ann moves to Dorm on 2027-01-01): ended by the return home from Dorm on 2027-02-01 (F2)
          F4 (the Rivera household moves to Oak on 2027-04-01): overridden by Ann's own order
          F5 (Ann moves to Oak on 2027-04-02): followed
        From Oak: no orders

    Network: 0 rounds, 0 packets sent, 0 lost, 0 duplicated, 0 crashes.

    """
  check_output(input, stdout)
}

test "the list has residents as declared, and addresses as any line first names them"
    with scenarios {
  input = """
    stations north south
    household Rivera Ben Ann
    at south sort Ben at oak on 2027-01-01
    household Okafor Chidi
    at north move F1 for Chidi from Pine to Ash on 2027-01-01
    at north move F2 for Chidi from Ash to Pine on 2027-01-01
    at north move F3 for Rivera from Elm to Oak on 2027-01-01
    at north move F4 for Rivera from Oak to Elm on 2027-01-01
    crash south
    holds on 2027-01-01
    at north holds on 2026-12-31
    """
  stdout = """
    Letter for Ben at oak, sorted on 2027-01-01
      south: DELIVER to oak
        From oak: no orders

    Holds on 2027-01-01
      north: 6 holds
        Ben at oak: orders F4, F3 form a loop that dates can't resolve
        Ben at Elm: orders F3, F4 form a loop that dates can't resolve
        Ann at oak: orders F4, F3 form a loop that dates can't resolve
        Ann at Elm: orders F3, F4 form a loop that dates can't resolve
        Chidi at Pine: orders F1, F2 form a loop that dates can't resolve
        Chidi at Ash: orders F2, F1 form a loop that dates can't resolve
      south: down, and can't sort

    Holds on 2026-12-31
      north: no holds

    Network: 0 rounds, 0 packets sent, 0 lost, 0 duplicated, 1 crash.

    """
  check_output(input, stdout)
}

test "a ruling survives a crash, spreads, and releases just Ann's letters on just its days"
    with scenarios {
  input = """
    stations north south harbor west
    household Rivera Ben Ann
    offline harbor
    crash west
    at north move F0 for Rivera from Quay to Elm on 2027-01-01
    at north move F1 for Rivera from Elm to Pine on 2027-01-10
    at south move F2 for Rivera from Elm to Ash on 2027-01-12
    at south stay F3 for Ann from Pine to Lodge on 2027-01-18 through 2027-01-25
    settle
    holds on 2027-01-15
    at west rule R0 for Ann from Elm to Ash on 2027-01-15
    at north rule R1 for Ann from Elm to Pine on 2027-01-15 through 2027-01-20
    crash north
    restart north
    holds on 2027-01-15
    settle
    at south sort Ann at Elm on 2027-01-14
    at south sort Ann at Elm on 2027-01-15
    at south sort Ann at Quay on 2027-01-20
    at south sort Ann at Elm on 2027-01-21
    at south sort Ben at Elm on 2027-01-15
    """
  stdout = """
    Settled after 6 rounds, without harbor, west.

    Holds on 2027-01-15
      north, south: 4 holds
        Ben at Quay: concurrent orders F1, F2 lead different ways from Elm
        Ben at Elm: concurrent orders F1, F2 lead different ways from Elm
        Ann at Quay: concurrent orders F1, F2 lead different ways from Elm
        Ann at Elm: concurrent orders F1, F2 lead different ways from Elm
      harbor: no holds
      west: down, and can't sort

    Refused: west is down, and can't accept ruling R0.

    Holds on 2027-01-15
      north: 2 holds
        Ben at Quay: concurrent orders F1, F2 lead different ways from Elm
        Ben at Elm: concurrent orders F1, F2 lead different ways from Elm
      south: 4 holds
        Ben at Quay: concurrent orders F1, F2 lead different ways from Elm
        Ben at Elm: concurrent orders F1, F2 lead different ways from Elm
        Ann at Quay: concurrent orders F1, F2 lead different ways from Elm
        Ann at Elm: concurrent orders F1, F2 lead different ways from Elm
      harbor: no holds
      west: down, and can't sort

    Settled after 3 rounds, without harbor, west.

    Letter for Ann at Elm, sorted on 2027-01-14
      south: HOLD for a supervisor: concurrent orders F1, F2 lead different ways from Elm
        From Elm:
          F1 (the Rivera household moves to Pine on 2027-01-10): conflicts with F2
          F2 (the Rivera household moves to Ash on 2027-01-12): conflicts with F1
        Ruling R1 (Elm to Pine from 2027-01-15 through 2027-01-20): not started yet

    Letter for Ann at Elm, sorted on 2027-01-15
      south: DELIVER to Pine
        From Elm:
          F1 (the Rivera household moves to Pine on 2027-01-10): conflicts with F2
          F2 (the Rivera household moves to Ash on 2027-01-12): conflicts with F1
        Ruling R1 (Elm to Pine from 2027-01-15 through 2027-01-20): followed
        From Pine:
          F3 (Ann stays at Lodge from 2027-01-18 through 2027-01-25): not started yet

    Letter for Ann at Quay, sorted on 2027-01-20
      south: DELIVER to Lodge
        From Quay:
          F0 (the Rivera household moves to Elm on 2027-01-01): followed
        From Elm:
          F1 (the Rivera household moves to Pine on 2027-01-10): conflicts with F2
          F2 (the Rivera household moves to Ash on 2027-01-12): conflicts with F1
        Ruling R1 (Elm to Pine from 2027-01-15 through 2027-01-20): followed
        From Pine:
          F3 (Ann stays at Lodge from 2027-01-18 through 2027-01-25): followed
        From Lodge: no orders

    Letter for Ann at Elm, sorted on 2027-01-21
      south: HOLD for a supervisor: concurrent orders F1, F2 lead different ways from Elm
        From Elm:
          F1 (the Rivera household moves to Pine on 2027-01-10): conflicts with F2
          F2 (the Rivera household moves to Ash on 2027-01-12): conflicts with F1
        Ruling R1 (Elm to Pine from 2027-01-15 through 2027-01-20): over

    Letter for Ben at Elm, sorted on 2027-01-15
      south: HOLD for a supervisor: concurrent orders F1, F2 lead different ways from Elm
        From Elm:
          F1 (the Rivera household moves to Pine on 2027-01-10): conflicts with F2
          F2 (the Rivera household moves to Ash on 2027-01-12): conflicts with F1

    Network: 9 rounds, 23 packets sent, 15 lost, 0 duplicated, 2 crashes.

    """
  check_output(input, stdout, no_faults)
}

test "concurrent rulings hold a letter until a later one replaces them" with scenarios {
  input = """
    stations north south
    household Rivera Ann Ben
    at north move F1 for Ann from Elm to Pine on 2027-01-10
    at south move F2 for Ann from Elm to Ash on 2027-01-12
    settle
    at south rule R2 for Ann from Elm to Ash on 2027-01-15
    at north rule R1 for Ann from Elm to Pine on 2027-01-15
    settle
    sort Ann at Elm on 2027-01-16
    holds on 2027-01-16
    at north rule R3 for Ann from Elm to Pine on 2027-01-14
    at south rule R4 for Ann from Elm to Pine on 2027-01-16
    settle
    sort Ann at Elm on 2027-01-16
    holds on 2027-01-16
    """
  stdout = """
    Settled after 3 rounds.

    Settled after 3 rounds.

    Letter for Ann at Elm, sorted on 2027-01-16
      north, south: HOLD for a supervisor: concurrent rulings R1, R2 lead different ways
        From Elm:
          F1 (Ann moves to Pine on 2027-01-10): conflicts with F2
          F2 (Ann moves to Ash on 2027-01-12): conflicts with F1
        Ruling R1 (Elm to Pine from 2027-01-15): conflicts with R2
        Ruling R2 (Elm to Ash from 2027-01-15): conflicts with R1

    Holds on 2027-01-16
      north, south: 1 hold
        Ann at Elm: concurrent rulings R1, R2 lead different ways

    Settled after 3 rounds.

    Letter for Ann at Elm, sorted on 2027-01-16
      north, south: DELIVER to Pine
        From Elm:
          F1 (Ann moves to Pine on 2027-01-10): conflicts with F2
          F2 (Ann moves to Ash on 2027-01-12): conflicts with F1
        Ruling R3 (Elm to Pine from 2027-01-14): followed
        Ruling R1 (Elm to Pine from 2027-01-15): replaced by R3
        Ruling R2 (Elm to Ash from 2027-01-15): replaced by R3
        Ruling R4 (Elm to Pine from 2027-01-16): agrees with R3
        From Pine: no orders

    Holds on 2027-01-16
      north, south: no holds

    Network: 9 rounds, 30 packets sent, 0 lost, 0 duplicated, 0 crashes.

    """
  check_output(input, stdout, no_faults)
}

test "a ruling that was made without an order lifts no hold while that's in force" with scenarios {
  input = """
    stations north south
    household Rivera Ann Ben
    at north move F1 for Ann from Elm to Pine on 2027-01-10
    at south move F2 for Ann from Elm to Ash on 2027-01-12
    at north rule R1 for Ann from Elm to Oak on 2027-01-10
    at north sort Ann at Elm on 2027-01-15
    settle
    sort Ann at Elm on 2027-01-15
    at north rule R2 for Ann from Elm to Pine on 2027-01-15
    at north stay F3 for Ann from Elm to Lodge on 2027-01-20 through 2027-01-22
    at south stay F4 for Ann from Elm to Hotel on 2027-01-20 through 2027-01-22
    settle
    sort Ann at Elm on 2027-01-19
    sort Ann at Elm on 2027-01-20
    holds on 2027-01-23
    """
  stdout = """
    Letter for Ann at Elm, sorted on 2027-01-15
      north: DELIVER to Pine
        From Elm:
          F1 (Ann moves to Pine on 2027-01-10): followed
        From Pine: no orders

    Settled after 3 rounds.

    Letter for Ann at Elm, sorted on 2027-01-15
      north, south: HOLD for a supervisor: concurrent orders F1, F2 lead different ways from Elm
        From Elm:
          F1 (Ann moves to Pine on 2027-01-10): conflicts with F2
          F2 (Ann moves to Ash on 2027-01-12): conflicts with F1
        Ruling R1 (Elm to Oak from 2027-01-10): made without F2

    Settled after 3 rounds.

    Letter for Ann at Elm, sorted on 2027-01-19
      north, south: DELIVER to Pine
        From Elm:
          F1 (Ann moves to Pine on 2027-01-10): conflicts with F2
          F2 (Ann moves to Ash on 2027-01-12): conflicts with F1
          F3 (Ann stays at Lodge from 2027-01-20 through 2027-01-22): not started yet
          F4 (Ann stays at Hotel from 2027-01-20 through 2027-01-22): not started yet
        Ruling R1 (Elm to Oak from 2027-01-10): replaced by R2
        Ruling R2 (Elm to Pine from 2027-01-15): followed
        From Pine: no orders

    Letter for Ann at Elm, sorted on 2027-01-20
      north, south: HOLD for a supervisor: concurrent orders F3, F4 lead different ways from Elm
        From Elm:
          F1 (Ann moves to Pine on 2027-01-10): replaced by F3
          F2 (Ann moves to Ash on 2027-01-12): replaced by F3
          F3 (Ann stays at Lodge from 2027-01-20 through 2027-01-22): conflicts with F4
          F4 (Ann stays at Hotel from 2027-01-20 through 2027-01-22): conflicts with F3
        Ruling R1 (Elm to Oak from 2027-01-10): replaced by R2
        Ruling R2 (Elm to Pine from 2027-01-15): made without F3, F4

    Holds on 2027-01-23
      north, south: no holds

    Network: 6 rounds, 24 packets sent, 0 lost, 0 duplicated, 0 crashes.

    """
  check_output(input, stdout, no_faults)
}

test "one ruling delivers all of Ann's letters on a loop, and leaves Ben's alone" with scenarios {
  input = """
    stations north
    household Rivera Ann Ben
    at north move F1 for Ann from Elm to Oak on 2027-01-01
    at north move F2 for Ann from Pine to Elm on 2027-01-02
    at north move F3 for Rivera from Oak to Pine on 2027-01-03
    holds on 2027-01-15
    at north rule R1 for Ann from Elm to Oak on 2027-01-15
    sort Ann at Pine on 2027-01-15
    sort Ann at Oak on 2027-01-15
    sort Ben at Oak on 2027-01-15
    at north holds on 2027-01-15
    """
  stdout = """
    Holds on 2027-01-15
      north: 3 holds
        Ann at Elm: orders F1, F3, F2 form a loop that dates can't resolve
        Ann at Oak: orders F3, F2, F1 form a loop that dates can't resolve
        Ann at Pine: orders F2, F1, F3 form a loop that dates can't resolve

    Letter for Ann at Pine, sorted on 2027-01-15
      north: DELIVER to Oak
        From Pine:
          F2 (Ann moves to Elm on 2027-01-02): followed
        From Elm:
          F1 (Ann moves to Oak on 2027-01-01): followed
        From Oak:
          F3 (the Rivera household moves to Pine on 2027-01-03): followed
        Ruling R1 (Elm to Oak from 2027-01-15): followed

    Letter for Ann at Oak, sorted on 2027-01-15
      north: DELIVER to Oak
        From Oak:
          F3 (the Rivera household moves to Pine on 2027-01-03): followed
        From Pine:
          F2 (Ann moves to Elm on 2027-01-02): followed
        From Elm:
          F1 (Ann moves to Oak on 2027-01-01): followed
        Ruling R1 (Elm to Oak from 2027-01-15): followed

    Letter for Ben at Oak, sorted on 2027-01-15
      north: DELIVER to Pine
        From Oak:
          F3 (the Rivera household moves to Pine on 2027-01-03): followed
        From Pine: no orders

    Holds on 2027-01-15
      north: no holds

    Network: 0 rounds, 0 packets sent, 0 lost, 0 duplicated, 0 crashes.

    """
  check_output(input, stdout, no_faults)
}

test "a ruling says where Ann went, until it's cancelled" with scenarios {
  input = """
    stations north
    household Rivera Ann Ben
    at north move F1 for Ann from Elm to Flat on 2027-01-02
    at north move F2 for Ann from Flat to Elm on 2027-01-04
    at north move F3 for Ann from Office to Oak on 2027-01-08
    at north move F4 for Rivera from Elm to Oak on 2027-01-10
    holds on 2027-01-15
    at north cancel R2
    at north rule R1 for Ann from Elm to Oak on 2027-01-15
    at north rule R2 for Ann from Elm to Ash on 2027-01-15
    sort Ann at Elm on 2027-01-15
    at north cancel R1
    holds on 2027-01-15
    """
  stdout = """
    Holds on 2027-01-15
      north: 2 holds
        Ann at Elm: the orders don't show where Ann went from Elm
        Ann at Flat: the orders don't show where Ann went from Elm

    Letter for Ann at Elm, sorted on 2027-01-15
      north: DELIVER to Oak
        From Elm:
          F1 (Ann moves to Flat on 2027-01-02): ended by the return home from Flat on 2027-01-04 (F2)
          F4 (the Rivera household moves to Oak on 2027-01-10): Ann was living elsewhere
        Ruling R1 (Elm to Oak from 2027-01-15): followed
        Ruling R2 (Elm to Ash from 2027-01-15): cancelled
        From Oak: no orders

    Holds on 2027-01-15
      north: 2 holds
        Ann at Elm: the orders don't show where Ann went from Elm
        Ann at Flat: the orders don't show where Ann went from Elm

    Network: 0 rounds, 0 packets sent, 0 lost, 0 duplicated, 0 crashes.

    """
  check_output(input, stdout, no_faults)
}

test "a ruling can lead to another hold, or in a circle" with scenarios {
  input = """
    stations north south
    household Rivera Ann Ben
    at north move F1 for Ann from Elm to Pine on 2027-01-10
    at south move F2 for Ann from Elm to Ash on 2027-01-12
    at north move F3 for Ann from Quay to Fen on 2027-01-10
    at south move F4 for Ann from Quay to Mill on 2027-01-12
    settle
    at north rule R1 for Ann from Elm to Quay on 2027-01-15
    at north holds on 2027-01-15
    at north rule R2 for Ann from Quay to Elm on 2027-01-15
    at north sort Ann at Elm on 2027-01-15
    at north rule R3 for Ann from Quay to Quay on 2027-01-16 through 2027-01-16
    at north sort Ann at Elm on 2027-01-16
    at north holds on 2027-01-17
    """
  stdout = """
    Settled after 3 rounds.

    Holds on 2027-01-15
      north: 2 holds
        Ann at Elm: concurrent orders F3, F4 lead different ways from Quay
        Ann at Quay: concurrent orders F3, F4 lead different ways from Quay

    Letter for Ann at Elm, sorted on 2027-01-15
      north: HOLD for a supervisor: ruling R1 leads in a circle
        From Elm:
          F1 (Ann moves to Pine on 2027-01-10): conflicts with F2
          F2 (Ann moves to Ash on 2027-01-12): conflicts with F1
        Ruling R1 (Elm to Quay from 2027-01-15): followed
        From Quay:
          F3 (Ann moves to Fen on 2027-01-10): conflicts with F4
          F4 (Ann moves to Mill on 2027-01-12): conflicts with F3
        Ruling R2 (Quay to Elm from 2027-01-15): followed
        From Elm:
          F1 (Ann moves to Pine on 2027-01-10): conflicts with F2
          F2 (Ann moves to Ash on 2027-01-12): conflicts with F1
        Ruling R1 (Elm to Quay from 2027-01-15): already followed

    Letter for Ann at Elm, sorted on 2027-01-16
      north: DELIVER to Quay
        From Elm:
          F1 (Ann moves to Pine on 2027-01-10): conflicts with F2
          F2 (Ann moves to Ash on 2027-01-12): conflicts with F1
        Ruling R1 (Elm to Quay from 2027-01-15): followed
        From Quay:
          F3 (Ann moves to Fen on 2027-01-10): conflicts with F4
          F4 (Ann moves to Mill on 2027-01-12): conflicts with F3
        Ruling R2 (Quay to Elm from 2027-01-15): replaced by R3
        Ruling R3 (Quay to Quay from 2027-01-16 through 2027-01-16): followed

    Holds on 2027-01-17
      north: 2 holds
        Ann at Elm: ruling R1 leads in a circle
        Ann at Quay: ruling R2 leads in a circle

    Network: 3 rounds, 14 packets sent, 0 lost, 0 duplicated, 0 crashes.

    """
  check_output(input, stdout, no_faults)
}

test "a ruling for an unknown name, or with a used number, is a bad scenario" with scenarios {
  input = """
    stations north south
    household Rivera Ann Ben
    at north move F1 for Ann from Elm to Pine on 2027-01-10
    at south move F2 for Ann from Elm to Ash on 2027-01-12

    """
  with_tool(() => {
    expect run_command(
      "",
      input: input + "at north rule R1 for Okafor from Elm to Pine on 2027-01-15",
    ) == failure(2, "line 5: there's no resident or household Okafor")
    expect run_command("", input: input + "at north rule F2 for Ann from Elm to Pine on 2027-01-15")
      == failure(2, "line 5: there's already an order F2")
  })
}

test "a household's ruling is accepted though the household has no orders" with scenarios {
  input = """
    stations north south
    household Rivera Ann Ben
    at north move F1 for Ann from Elm to Pine on 2027-01-10
    at south move F2 for Ann from Elm to Ash on 2027-01-12
    at north rule R1 for Rivera from Elm to Pine on 2027-01-15
    """
  check_output(input, "Network: 0 rounds, 0 packets sent, 0 lost, 0 duplicated, 0 crashes.\n")
}

test "a household's ruling releases every member but one whose own order it lacked" with scenarios {
  input = """
    stations north south
    household Rivera Ann Ben
    at north move F1 for Rivera from Elm to Pine on 2027-01-10
    at south move F2 for Rivera from Elm to Ash on 2027-01-12
    at north move F3 for Ann from Elm to Oak on 2027-01-01
    at south move F4 for Ann from Oak to Elm on 2027-01-05
    settle
    at south stay F5 for Ann from Elm to Oak on 2027-01-02 through 2027-01-15
    at north rule R1 for Rivera from Elm to Pine on 2027-01-15
    settle
    sort Ann at Elm on 2027-01-15
    holds on 2027-01-15
    holds on 2027-01-16
    """
  stdout = """
    Settled after 3 rounds.

    Settled after 3 rounds.

    Letter for Ann at Elm, sorted on 2027-01-15
      north, south: HOLD for a supervisor: concurrent orders F1, F2 lead different ways from Elm
        From Elm:
          F3 (Ann moves to Oak on 2027-01-01): ended by the return home from Oak on 2027-01-05 (F4)
          F5 (Ann stays at Oak from 2027-01-02 through 2027-01-15): ended by the return home from Oak on 2027-01-05 (F4)
          F1 (the Rivera household moves to Pine on 2027-01-10): conflicts with F2
          F2 (the Rivera household moves to Ash on 2027-01-12): conflicts with F1
        Ruling R1 (the Rivera household, Elm to Pine from 2027-01-15): made without F5

    Holds on 2027-01-15
      north, south: 2 holds
        Ann at Elm: concurrent orders F1, F2 lead different ways from Elm
        Ann at Oak: concurrent orders F1, F2 lead different ways from Elm

    Holds on 2027-01-16
      north, south: no holds

    Network: 6 rounds, 24 packets sent, 0 lost, 0 duplicated, 0 crashes.

    """
  check_output(input, stdout, no_faults)
}

test "one ruling releases a household's letters, and not their neighbor's" with scenarios {
  input = """
    stations north south
    household Rivera Ann Ben
    household Okafor Dee
    at north move F1 for Rivera from Elm to Pine on 2027-01-10
    at south move F2 for Rivera from Elm to Ash on 2027-01-12
    at north stay F3 for Ann from Pine to Lodge on 2027-01-14 through 2027-01-25
    at north move F4 for Okafor from Elm to Fen on 2027-01-10
    at south move F5 for Okafor from Elm to Mill on 2027-01-10
    settle
    holds on 2027-01-15
    at north rule R1 for Rivera from Elm to Pine on 2027-01-15
    holds on 2027-01-15
    settle
    sort Ann at Elm on 2027-01-15
    sort Ben at Elm on 2027-01-15
    sort Dee at Elm on 2027-01-15
    at south cancel F1
    at south sort Ben at Elm on 2027-01-15
    """
  stdout = """
    Settled after 3 rounds.

    Holds on 2027-01-15
      north, south: 3 holds
        Ann at Elm: concurrent orders F1, F2 lead different ways from Elm
        Ben at Elm: concurrent orders F1, F2 lead different ways from Elm
        Dee at Elm: concurrent orders F4, F5 lead different ways from Elm

    Holds on 2027-01-15
      north: 1 hold
        Dee at Elm: concurrent orders F4, F5 lead different ways from Elm
      south: 3 holds
        Ann at Elm: concurrent orders F1, F2 lead different ways from Elm
        Ben at Elm: concurrent orders F1, F2 lead different ways from Elm
        Dee at Elm: concurrent orders F4, F5 lead different ways from Elm

    Settled after 3 rounds.

    Letter for Ann at Elm, sorted on 2027-01-15
      north, south: DELIVER to Lodge
        From Elm:
          F1 (the Rivera household moves to Pine on 2027-01-10): conflicts with F2
          F2 (the Rivera household moves to Ash on 2027-01-12): conflicts with F1
        Ruling R1 (the Rivera household, Elm to Pine from 2027-01-15): followed
        From Pine:
          F3 (Ann stays at Lodge from 2027-01-14 through 2027-01-25): followed
        From Lodge: no orders

    Letter for Ben at Elm, sorted on 2027-01-15
      north, south: DELIVER to Pine
        From Elm:
          F1 (the Rivera household moves to Pine on 2027-01-10): conflicts with F2
          F2 (the Rivera household moves to Ash on 2027-01-12): conflicts with F1
        Ruling R1 (the Rivera household, Elm to Pine from 2027-01-15): followed
        From Pine: no orders

    Letter for Dee at Elm, sorted on 2027-01-15
      north, south: HOLD for a supervisor: concurrent orders F4, F5 lead different ways from Elm
        From Elm:
          F4 (the Okafor household moves to Fen on 2027-01-10): conflicts with F5
          F5 (the Okafor household moves to Mill on 2027-01-10): conflicts with F4

    Letter for Ben at Elm, sorted on 2027-01-15
      south: DELIVER to Ash
        From Elm:
          F1 (the Rivera household moves to Pine on 2027-01-10): cancelled
          F2 (the Rivera household moves to Ash on 2027-01-12): followed
        From Ash: no orders

    Network: 6 rounds, 24 packets sent, 0 lost, 0 duplicated, 0 crashes.

    """
  check_output(input, stdout, no_faults)
}

test "a member's own ruling overrides the household's for them alone, whichever came first"
    with scenarios {
  input = """
    stations north south
    household Rivera Ann Ben
    at north move F1 for Rivera from Elm to Pine on 2027-01-10
    at south move F2 for Rivera from Elm to Ash on 2027-01-12
    settle
    at north rule R1 for Ann from Elm to Ash on 2027-01-15 through 2027-01-20
    at north rule R2 for Rivera from Elm to Pine on 2027-01-16
    at north rule R3 for Ben from Elm to Oak on 2027-01-21
    settle
    sort Ann at Elm on 2027-01-15
    sort Ann at Elm on 2027-01-20
    sort Ben at Elm on 2027-01-20
    sort Ann at Elm on 2027-01-21
    sort Ben at Elm on 2027-01-21
    """
  stdout = """
    Settled after 3 rounds.

    Settled after 3 rounds.

    Letter for Ann at Elm, sorted on 2027-01-15
      north, south: DELIVER to Ash
        From Elm:
          F1 (the Rivera household moves to Pine on 2027-01-10): conflicts with F2
          F2 (the Rivera household moves to Ash on 2027-01-12): conflicts with F1
        Ruling R1 (Elm to Ash from 2027-01-15 through 2027-01-20): followed
        Ruling R2 (the Rivera household, Elm to Pine from 2027-01-16): not started yet
        From Ash: no orders

    Letter for Ann at Elm, sorted on 2027-01-20
      north, south: DELIVER to Ash
        From Elm:
          F1 (the Rivera household moves to Pine on 2027-01-10): conflicts with F2
          F2 (the Rivera household moves to Ash on 2027-01-12): conflicts with F1
        Ruling R1 (Elm to Ash from 2027-01-15 through 2027-01-20): followed
        Ruling R2 (the Rivera household, Elm to Pine from 2027-01-16): overridden by Ann's own ruling
        From Ash: no orders

    Letter for Ben at Elm, sorted on 2027-01-20
      north, south: DELIVER to Pine
        From Elm:
          F1 (the Rivera household moves to Pine on 2027-01-10): conflicts with F2
          F2 (the Rivera household moves to Ash on 2027-01-12): conflicts with F1
        Ruling R2 (the Rivera household, Elm to Pine from 2027-01-16): followed
        Ruling R3 (Elm to Oak from 2027-01-21): not started yet
        From Pine: no orders

    Letter for Ann at Elm, sorted on 2027-01-21
      north, south: DELIVER to Pine
        From Elm:
          F1 (the Rivera household moves to Pine on 2027-01-10): conflicts with F2
          F2 (the Rivera household moves to Ash on 2027-01-12): conflicts with F1
        Ruling R1 (Elm to Ash from 2027-01-15 through 2027-01-20): over
        Ruling R2 (the Rivera household, Elm to Pine from 2027-01-16): followed
        From Pine: no orders

    Letter for Ben at Elm, sorted on 2027-01-21
      north, south: DELIVER to Oak
        From Elm:
          F1 (the Rivera household moves to Pine on 2027-01-10): conflicts with F2
          F2 (the Rivera household moves to Ash on 2027-01-12): conflicts with F1
        Ruling R2 (the Rivera household, Elm to Pine from 2027-01-16): overridden by Ben's own ruling
        Ruling R3 (Elm to Oak from 2027-01-21): followed
        From Oak: no orders

    Network: 6 rounds, 22 packets sent, 0 lost, 0 duplicated, 0 crashes.

    """
  check_output(input, stdout, no_faults)
}

test "a household's concurrent rulings hold its letters until a later one replaces them"
    with scenarios {
  input = """
    stations north south
    household Rivera Ann Ben
    at north move F1 for Rivera from Elm to Pine on 2027-01-10
    at south move F2 for Rivera from Elm to Ash on 2027-01-12
    settle
    at south rule R1 for Rivera from Elm to Ash on 2027-01-15
    at north rule R2 for Rivera from Elm to Pine on 2027-01-15
    settle
    sort Ben at Elm on 2027-01-15
    at north rule R3 for Ann from Elm to Pine on 2027-01-15
    settle
    sort Ann at Elm on 2027-01-15
    holds on 2027-01-15
    at south rule R4 for Rivera from Elm to Pine on 2027-01-15
    settle
    sort Ben at Elm on 2027-01-15
    holds on 2027-01-15
    """
  stdout = """
    Settled after 3 rounds.

    Settled after 3 rounds.

    Letter for Ben at Elm, sorted on 2027-01-15
      north, south: HOLD for a supervisor: concurrent rulings R2, R1 lead different ways
        From Elm:
          F1 (the Rivera household moves to Pine on 2027-01-10): conflicts with F2
          F2 (the Rivera household moves to Ash on 2027-01-12): conflicts with F1
        Ruling R2 (the Rivera household, Elm to Pine from 2027-01-15): conflicts with R1
        Ruling R1 (the Rivera household, Elm to Ash from 2027-01-15): conflicts with R2

    Settled after 3 rounds.

    Letter for Ann at Elm, sorted on 2027-01-15
      north, south: DELIVER to Pine
        From Elm:
          F1 (the Rivera household moves to Pine on 2027-01-10): conflicts with F2
          F2 (the Rivera household moves to Ash on 2027-01-12): conflicts with F1
        Ruling R2 (the Rivera household, Elm to Pine from 2027-01-15): overridden by Ann's own ruling
        Ruling R3 (Elm to Pine from 2027-01-15): followed
        Ruling R1 (the Rivera household, Elm to Ash from 2027-01-15): overridden by Ann's own ruling
        From Pine: no orders

    Holds on 2027-01-15
      north, south: 1 hold
        Ben at Elm: concurrent rulings R2, R1 lead different ways

    Settled after 3 rounds.

    Letter for Ben at Elm, sorted on 2027-01-15
      north, south: DELIVER to Pine
        From Elm:
          F1 (the Rivera household moves to Pine on 2027-01-10): conflicts with F2
          F2 (the Rivera household moves to Ash on 2027-01-12): conflicts with F1
        Ruling R2 (the Rivera household, Elm to Pine from 2027-01-15): replaced by R4
        Ruling R1 (the Rivera household, Elm to Ash from 2027-01-15): replaced by R4
        Ruling R4 (the Rivera household, Elm to Pine from 2027-01-15): followed
        From Pine: no orders

    Holds on 2027-01-15
      north, south: no holds

    Network: 12 rounds, 36 packets sent, 0 lost, 0 duplicated, 0 crashes.

    """
  check_output(input, stdout, no_faults)
}

test "a member's own ruling overrides the household's even if it isn't followed" with scenarios {
  input = """
    stations north south
    household Rivera Ann Ben
    at north move F1 for Rivera from Elm to Pine on 2027-01-10
    at south move F2 for Rivera from Elm to Ash on 2027-01-12
    at north rule R1 for Rivera from Elm to Pine on 2027-01-15
    at north rule R2 for Ann from Elm to Oak on 2027-01-15
    settle
    sort Ben at Elm on 2027-01-15
    crash south
    at south rule R3 for Rivera from Elm to Ash on 2027-01-15
    restart south
    at north rule R4 for Rivera from Elm to Pine on 2027-01-15
    settle
    sort Ann at Elm on 2027-01-15
    holds on 2027-01-15
    at south cancel R2
    at south sort Ann at Elm on 2027-01-15
    """
  stdout = """
    Settled after 3 rounds.

    Letter for Ben at Elm, sorted on 2027-01-15
      north, south: HOLD for a supervisor: concurrent orders F1, F2 lead different ways from Elm
        From Elm:
          F1 (the Rivera household moves to Pine on 2027-01-10): conflicts with F2
          F2 (the Rivera household moves to Ash on 2027-01-12): conflicts with F1
        Ruling R1 (the Rivera household, Elm to Pine from 2027-01-15): made without F2

    Refused: south is down, and can't accept ruling R3.

    Settled after 3 rounds.

    Letter for Ann at Elm, sorted on 2027-01-15
      north, south: HOLD for a supervisor: concurrent orders F1, F2 lead different ways from Elm
        From Elm:
          F1 (the Rivera household moves to Pine on 2027-01-10): conflicts with F2
          F2 (the Rivera household moves to Ash on 2027-01-12): conflicts with F1
        Ruling R1 (the Rivera household, Elm to Pine from 2027-01-15): overridden by Ann's own ruling
        Ruling R2 (Elm to Oak from 2027-01-15): made without F2
        Ruling R4 (the Rivera household, Elm to Pine from 2027-01-15): overridden by Ann's own ruling

    Holds on 2027-01-15
      north, south: 1 hold
        Ann at Elm: concurrent orders F1, F2 lead different ways from Elm

    Letter for Ann at Elm, sorted on 2027-01-15
      south: DELIVER to Pine
        From Elm:
          F1 (the Rivera household moves to Pine on 2027-01-10): conflicts with F2
          F2 (the Rivera household moves to Ash on 2027-01-12): conflicts with F1
        Ruling R1 (the Rivera household, Elm to Pine from 2027-01-15): replaced by R4
        Ruling R2 (Elm to Oak from 2027-01-15): cancelled
        Ruling R4 (the Rivera household, Elm to Pine from 2027-01-15): followed
        From Pine: no orders

    Network: 6 rounds, 22 packets sent, 0 lost, 0 duplicated, 1 crash.

    """
  check_output(input, stdout, no_faults)
}

test "a member's ruling from any address of a loop overrides the household's" with scenarios {
  input = """
    stations north
    household Rivera Ann Ben
    at north move F1 for Rivera from Elm to Oak on 2027-01-10
    at north move F2 for Rivera from Oak to Elm on 2027-01-10
    at north rule R1 for Rivera from Elm to Oak on 2027-01-15 through 2027-01-20
    at north rule R2 for Ann from Oak to Elm on 2027-01-15
    sort Ben at Elm on 2027-01-20
    sort Ann at Elm on 2027-01-20
    holds on 2027-01-20
    holds on 2027-01-21
    """
  stdout = """
    Letter for Ben at Elm, sorted on 2027-01-20
      north: DELIVER to Oak
        From Elm:
          F1 (the Rivera household moves to Oak on 2027-01-10): followed
        From Oak:
          F2 (the Rivera household moves to Elm on 2027-01-10): followed
        Ruling R1 (the Rivera household, Elm to Oak from 2027-01-15 through 2027-01-20): followed

    Letter for Ann at Elm, sorted on 2027-01-20
      north: DELIVER to Elm
        From Elm:
          F1 (the Rivera household moves to Oak on 2027-01-10): followed
        From Oak:
          F2 (the Rivera household moves to Elm on 2027-01-10): followed
        Ruling R1 (the Rivera household, Elm to Oak from 2027-01-15 through 2027-01-20): overridden by Ann's own ruling
        Ruling R2 (Oak to Elm from 2027-01-15): followed

    Holds on 2027-01-20
      north: no holds

    Holds on 2027-01-21
      north: 2 holds
        Ben at Elm: orders F1, F2 form a loop that dates can't resolve
        Ben at Oak: orders F2, F1 form a loop that dates can't resolve

    Network: 0 rounds, 0 packets sent, 0 lost, 0 duplicated, 0 crashes.

    """
  check_output(input, stdout, no_faults)
}

test "a household's ruling doesn't settle a member's own dispute" with scenarios {
  input = """
    stations north south
    household Rivera Ann Ben
    at north move F1 for Rivera from Elm to Pine on 2027-01-10
    at south move F2 for Rivera from Elm to Ash on 2027-01-12
    at north move F3 for Ann from Elm to Dorm on 2027-01-10
    at south move F4 for Ann from Elm to Flat on 2027-01-12
    settle
    at north rule R1 for Rivera from Elm to Pine on 2027-01-15
    at north sort Ann at Elm on 2027-01-15
    at north sort Ben at Elm on 2027-01-15
    at north holds on 2027-01-15
    at north rule R2 for Ann from Elm to Dorm on 2027-01-15
    at north sort Ann at Elm on 2027-01-15
    """
  stdout = """
    Settled after 3 rounds.

    Letter for Ann at Elm, sorted on 2027-01-15
      north: HOLD for a supervisor: concurrent orders F3, F4 lead different ways from Elm
        From Elm:
          F1 (the Rivera household moves to Pine on 2027-01-10): overridden by Ann's own order
          F3 (Ann moves to Dorm on 2027-01-10): conflicts with F4
          F2 (the Rivera household moves to Ash on 2027-01-12): overridden by Ann's own order
          F4 (Ann moves to Flat on 2027-01-12): conflicts with F3
        Ruling R1 (the Rivera household, Elm to Pine from 2027-01-15): overridden by Ann's own order

    Letter for Ben at Elm, sorted on 2027-01-15
      north: DELIVER to Pine
        From Elm:
          F1 (the Rivera household moves to Pine on 2027-01-10): conflicts with F2
          F2 (the Rivera household moves to Ash on 2027-01-12): conflicts with F1
        Ruling R1 (the Rivera household, Elm to Pine from 2027-01-15): followed
        From Pine: no orders

    Holds on 2027-01-15
      north: 1 hold
        Ann at Elm: concurrent orders F3, F4 lead different ways from Elm

    Letter for Ann at Elm, sorted on 2027-01-15
      north: DELIVER to Dorm
        From Elm:
          F1 (the Rivera household moves to Pine on 2027-01-10): overridden by Ann's own order
          F3 (Ann moves to Dorm on 2027-01-10): conflicts with F4
          F2 (the Rivera household moves to Ash on 2027-01-12): overridden by Ann's own order
          F4 (Ann moves to Flat on 2027-01-12): conflicts with F3
        Ruling R1 (the Rivera household, Elm to Pine from 2027-01-15): overridden by Ann's own ruling
        Ruling R2 (Elm to Dorm from 2027-01-15): followed
        From Dorm: no orders

    Network: 3 rounds, 14 packets sent, 0 lost, 0 duplicated, 0 crashes.

    """
  check_output(input, stdout, no_faults)
}

test "a household's ruling doesn't settle a member's own loop" with scenarios {
  input = """
    stations north south
    household Rivera Ann Ben
    at north move F1 for Ann from Elm to Dorm on 2027-01-10
    at north move F2 for Ann from Dorm to Elm on 2027-01-10
    at north move F3 for Rivera from Elm to Pine on 2027-01-10
    at south move F4 for Rivera from Elm to Ash on 2027-01-10
    settle
    at north rule R1 for Rivera from Elm to Pine on 2027-01-15
    at north sort Ann at Elm on 2027-01-15
    at north holds on 2027-01-15
    """
  stdout = """
    Settled after 3 rounds.

    Letter for Ann at Elm, sorted on 2027-01-15
      north: HOLD for a supervisor: orders F1, F2 form a loop that dates can't resolve
        From Elm:
          F3 (the Rivera household moves to Pine on 2027-01-10): overridden by Ann's own order
          F4 (the Rivera household moves to Ash on 2027-01-10): overridden by Ann's own order
          F1 (Ann moves to Dorm on 2027-01-10): followed
        From Dorm:
          F2 (Ann moves to Elm on 2027-01-10): followed
        Ruling R1 (the Rivera household, Elm to Pine from 2027-01-15): overridden by Ann's own order

    Holds on 2027-01-15
      north: 2 holds
        Ann at Elm: orders F1, F2 form a loop that dates can't resolve
        Ann at Dorm: orders F2, F1 form a loop that dates can't resolve

    Network: 3 rounds, 14 packets sent, 0 lost, 0 duplicated, 0 crashes.

    """
  check_output(input, stdout, no_faults)
}

test "a rejected order is no return home" with scenarios {
  input = """
    stations north south
    household Rivera Ann Ben
    at north move F1 for Ann from Elm to Dorm on 2027-01-01
    at north move F2 for Rivera from Elm to Oak on 2027-03-01
    at north move F3 for Ann from Dorm to Flat on 2027-04-01
    at south move F4 for Ann from Dorm to Elm on 2027-02-01
    settle
    at north sort Ann at Elm on 2027-05-01
    at north move F5 for Ann from Dorm to Flat on 2027-04-01
    at north sort Ann at Elm on 2027-05-01
    at north sort Ann at Dorm on 2027-05-01
    at north sort Ben at Elm on 2027-05-01
    """
  stdout = """
    Settled after 3 rounds.

    Letter for Ann at Elm, sorted on 2027-05-01
      north: HOLD for a supervisor: concurrent orders F3, F4 lead different ways from Dorm
        From Elm:
          F1 (Ann moves to Dorm on 2027-01-01): followed
          F2 (the Rivera household moves to Oak on 2027-03-01): overridden by Ann's own order
        From Dorm:
          F4 (Ann moves to Elm on 2027-02-01): conflicts with F3
          F3 (Ann moves to Flat on 2027-04-01): conflicts with F4

    Letter for Ann at Elm, sorted on 2027-05-01
      north: DELIVER to Flat
        From Elm:
          F1 (Ann moves to Dorm on 2027-01-01): followed
          F2 (the Rivera household moves to Oak on 2027-03-01): overridden by Ann's own order
        From Dorm:
          F4 (Ann moves to Elm on 2027-02-01): replaced by F5
          F3 (Ann moves to Flat on 2027-04-01): replaced by F5
          F5 (Ann moves to Flat on 2027-04-01): followed
        From Flat: no orders

    Letter for Ann at Dorm, sorted on 2027-05-01
      north: DELIVER to Flat
        From Dorm:
          F4 (Ann moves to Elm on 2027-02-01): replaced by F5
          F3 (Ann moves to Flat on 2027-04-01): replaced by F5
          F5 (Ann moves to Flat on 2027-04-01): followed
        From Flat: no orders

    Letter for Ben at Elm, sorted on 2027-05-01
      north: DELIVER to Oak
        From Elm:
          F2 (the Rivera household moves to Oak on 2027-03-01): followed
        From Oak: no orders

    Network: 3 rounds, 14 packets sent, 0 lost, 0 duplicated, 0 crashes.

    """
  check_output(input, stdout, no_faults)
}

test "a rejected order doesn't decide which journeys a member missed" with scenarios {
  input = """
    stations north south
    household Rivera Ann Ben
    at north move F1 for Ann from Elm to Flat on 2027-01-01
    at north move F2 for Rivera from Elm to Pine on 2027-02-01
    at north move F3 for Rivera from Pine to Flat on 2027-03-01
    at north move F4 for Rivera from Flat to Elm on 2027-04-01
    at south move F5 for Rivera from Flat to Pine on 2027-04-01
    settle
    at north move F6 for Rivera from Flat to Elm on 2027-04-01
    at north sort Ann at Pine on 2027-05-01
    at north sort Ben at Pine on 2027-05-01
    """
  stdout = """
    Settled after 3 rounds.

    Letter for Ann at Pine, sorted on 2027-05-01
      north: DELIVER to Elm
        From Pine:
          F3 (the Rivera household moves to Flat on 2027-03-01): followed
        From Flat:
          F4 (the Rivera household moves to Elm on 2027-04-01): replaced by F6
          F6 (the Rivera household moves to Elm on 2027-04-01): followed
          F5 (the Rivera household moves to Pine on 2027-04-01): replaced by F6
        From Elm:
          F1 (Ann moves to Flat on 2027-01-01): ended by the return home from Flat on 2027-04-01 (F6)
          F2 (the Rivera household moves to Pine on 2027-02-01): Ann was living elsewhere

    Letter for Ben at Pine, sorted on 2027-05-01
      north: DELIVER to Elm
        From Pine:
          F3 (the Rivera household moves to Flat on 2027-03-01): followed
        From Flat:
          F4 (the Rivera household moves to Elm on 2027-04-01): replaced by F6
          F6 (the Rivera household moves to Elm on 2027-04-01): followed
          F5 (the Rivera household moves to Pine on 2027-04-01): replaced by F6
        From Elm:
          F2 (the Rivera household moves to Pine on 2027-02-01): ended by the return home from Flat on 2027-04-01 (F6)

    Network: 3 rounds, 16 packets sent, 0 lost, 0 duplicated, 0 crashes.

    """
  check_output(input, stdout, no_faults)
}

test "the household's early return from a visit leaves Ann's letters with her" with scenarios {
  input = """
    stations north south
    household Rivera Ann Ben
    at north move F1 for Ann from Elm to Flat on 2027-01-01
    at north stay F2 for Rivera from Elm to Flat on 2027-06-18 through 2027-06-30
    at north move F3 for Rivera from Flat to Elm on 2027-06-24
    at north sort Ann at Flat on 2027-06-23
    at north sort Ann at Elm on 2027-06-24
    at north sort Ann at Flat on 2027-09-01
    at north sort Ben at Elm on 2027-06-24
    at north sort Ben at Flat on 2027-09-01
    at north move F4 for Ann from Flat to Elm on 2027-10-01
    at north sort Ann at Flat on 2027-10-01
    """
  stdout = """
    Letter for Ann at Flat, sorted on 2027-06-23
      north: DELIVER to Flat
        From Flat:
          F3 (the Rivera household moves to Elm on 2027-06-24): not started yet

    Letter for Ann at Elm, sorted on 2027-06-24
      north: DELIVER to Flat
        From Elm:
          F1 (Ann moves to Flat on 2027-01-01): followed
          F2 (the Rivera household stays at Flat from 2027-06-18 through 2027-06-30): overridden by Ann's own order
        From Flat:
          F3 (the Rivera household moves to Elm on 2027-06-24): the household was only visiting

    Letter for Ann at Flat, sorted on 2027-09-01
      north: DELIVER to Flat
        From Flat:
          F3 (the Rivera household moves to Elm on 2027-06-24): the household was only visiting

    Letter for Ben at Elm, sorted on 2027-06-24
      north: DELIVER to Elm
        From Elm:
          F2 (the Rivera household stays at Flat from 2027-06-18 through 2027-06-30): ended by the return home from Flat on 2027-06-24 (F3)

    Letter for Ben at Flat, sorted on 2027-09-01
      north: DELIVER to Elm
        From Flat:
          F3 (the Rivera household moves to Elm on 2027-06-24): followed
        From Elm:
          F2 (the Rivera household stays at Flat from 2027-06-18 through 2027-06-30): over

    Letter for Ann at Flat, sorted on 2027-10-01
      north: DELIVER to Elm
        From Flat:
          F3 (the Rivera household moves to Elm on 2027-06-24): the household was only visiting
          F4 (Ann moves to Elm on 2027-10-01): followed
        From Elm:
          F1 (Ann moves to Flat on 2027-01-01): ended by the return home from Flat on 2027-10-01 (F4)
          F2 (the Rivera household stays at Flat from 2027-06-18 through 2027-06-30): over

    Network: 0 rounds, 0 packets sent, 0 lost, 0 duplicated, 0 crashes.

    """
  check_output(input, stdout, no_faults)
}

test "so does each return from her dorm, unless its stay is cancelled" with scenarios {
  input = """
    stations north south
    household Rivera Ann Ben
    at north stay F1 for Ann from Elm to Dorm on 2027-01-05 through 2027-06-15
    at north stay F2 for Rivera from Elm to Dorm on 2027-02-10 through 2027-02-20
    at north move F3 for Rivera from Dorm to Elm on 2027-02-14
    at north stay F4 for Rivera from Elm to Dorm on 2027-03-10 through 2027-03-20
    at north move F5 for Rivera from Dorm to Elm on 2027-03-20
    at north sort Ann at Elm on 2027-04-01
    at north holds on 2027-04-01
    at north cancel F4
    at north sort Ann at Dorm on 2027-04-01
    """
  stdout = """
    Letter for Ann at Elm, sorted on 2027-04-01
      north: DELIVER to Dorm
        From Elm:
          F1 (Ann stays at Dorm from 2027-01-05 through 2027-06-15): followed
          F2 (the Rivera household stays at Dorm from 2027-02-10 through 2027-02-20): over
          F4 (the Rivera household stays at Dorm from 2027-03-10 through 2027-03-20): over
        From Dorm:
          F3 (the Rivera household moves to Elm on 2027-02-14): the household was only visiting
          F5 (the Rivera household moves to Elm on 2027-03-20): the household was only visiting

    Holds on 2027-04-01
      north: no holds

    Letter for Ann at Dorm, sorted on 2027-04-01
      north: DELIVER to Elm
        From Dorm:
          F3 (the Rivera household moves to Elm on 2027-02-14): the household was only visiting
          F5 (the Rivera household moves to Elm on 2027-03-20): followed
        From Elm:
          F1 (Ann stays at Dorm from 2027-01-05 through 2027-06-15): ended by the return home from Dorm on 2027-03-20 (F5)
          F2 (the Rivera household stays at Dorm from 2027-02-10 through 2027-02-20): over
          F4 (the Rivera household stays at Dorm from 2027-03-10 through 2027-03-20): cancelled

    Network: 0 rounds, 0 packets sent, 0 lost, 0 duplicated, 0 crashes.

    """
  check_output(input, stdout, no_faults)
}

test "a letter that turns on a dispute elsewhere is held, listed and released with it"
    with scenarios {
  input = """
    stations north south
    household Rivera Ann Ben
    at north move F1 for Rivera from Elm to Pine on 2027-01-01
    at north move F2 for Ann from Pine to Dorm on 2027-02-01
    at south move F3 for Ann from Pine to Elm on 2027-02-01
    at north move F4 for Rivera from Pine to Elm on 2027-03-01
    at north move F5 for Rivera from Elm to Oak on 2027-04-01
    settle
    at north sort Ann at Elm on 2027-05-01
    at north sort Ann at Oak on 2027-05-01
    at north sort Ben at Elm on 2027-05-01
    at north holds on 2027-05-01
    at north rule R1 for Ann from Pine to Dorm on 2027-05-01
    at north sort Ann at Elm on 2027-05-01
    at north rule R2 for Ann from Pine to Elm on 2027-05-02
    at north sort Ann at Pine on 2027-05-02
    at north holds on 2027-05-02
    """
  stdout = """
    Settled after 3 rounds.

    Letter for Ann at Elm, sorted on 2027-05-01
      north: HOLD for a supervisor: concurrent orders F2, F3 lead different ways from Pine
        From Elm:
          F1 (the Rivera household moves to Pine on 2027-01-01): replaced by F5
          F5 (the Rivera household moves to Oak on 2027-04-01): followed
        From Oak: no orders
        That depends on the hold at Pine
        From Pine:
          F2 (Ann moves to Dorm on 2027-02-01): conflicts with F3
          F3 (Ann moves to Elm on 2027-02-01): conflicts with F2
          F4 (the Rivera household moves to Elm on 2027-03-01): overridden by Ann's own order

    Letter for Ann at Oak, sorted on 2027-05-01
      north: DELIVER to Oak
        From Oak: no orders

    Letter for Ben at Elm, sorted on 2027-05-01
      north: DELIVER to Oak
        From Elm:
          F1 (the Rivera household moves to Pine on 2027-01-01): ended by the return home from Pine on 2027-03-01 (F4)
          F5 (the Rivera household moves to Oak on 2027-04-01): followed
        From Oak: no orders

    Holds on 2027-05-01
      north: 2 holds
        Ann at Elm: concurrent orders F2, F3 lead different ways from Pine
        Ann at Pine: concurrent orders F2, F3 lead different ways from Pine

    Letter for Ann at Elm, sorted on 2027-05-01
      north: DELIVER to Dorm
        From Elm:
          F1 (the Rivera household moves to Pine on 2027-01-01): replaced by F5
          F5 (the Rivera household moves to Oak on 2027-04-01): followed
        From Oak: no orders
        That depends on the hold at Pine
        From Pine:
          F2 (Ann moves to Dorm on 2027-02-01): conflicts with F3
          F3 (Ann moves to Elm on 2027-02-01): conflicts with F2
          F4 (the Rivera household moves to Elm on 2027-03-01): overridden by Ann's own order
        Ruling R1 (Pine to Dorm from 2027-05-01): followed
        From Dorm: no orders

    Letter for Ann at Pine, sorted on 2027-05-02
      north: DELIVER to Oak
        From Pine:
          F2 (Ann moves to Dorm on 2027-02-01): conflicts with F3
          F3 (Ann moves to Elm on 2027-02-01): conflicts with F2
          F4 (the Rivera household moves to Elm on 2027-03-01): overridden by Ann's own order
        Ruling R1 (Pine to Dorm from 2027-05-01): replaced by R2
        Ruling R2 (Pine to Elm from 2027-05-02): followed
        From Elm:
          F1 (the Rivera household moves to Pine on 2027-01-01): replaced by F5
          F5 (the Rivera household moves to Oak on 2027-04-01): followed
        From Oak: no orders

    Holds on 2027-05-02
      north: no holds

    Network: 3 rounds, 16 packets sent, 0 lost, 0 duplicated, 0 crashes.

    """
  check_output(input, stdout, no_faults)
}

test "so is a letter that turns on a one-day loop" with scenarios {
  input = """
    stations north south
    household Rivera Ann Ben
    at north move F1 for Rivera from Elm to Flat on 2027-01-01
    at north move F2 for Ann from Flat to Dorm on 2027-02-01
    at south move F3 for Ann from Dorm to Flat on 2027-02-01
    at north move F4 for Rivera from Flat to Elm on 2027-03-01
    at north move F5 for Rivera from Elm to Oak on 2027-04-01
    settle
    at north sort Ann at Elm on 2027-05-01
    at north holds on 2027-05-01
    at north rule R1 for Ann from Flat to Dorm on 2027-05-01
    at north sort Ann at Elm on 2027-05-01
    at north holds on 2027-05-01
    """
  stdout = """
    Settled after 3 rounds.

    Letter for Ann at Elm, sorted on 2027-05-01
      north: HOLD for a supervisor: orders F2, F3 form a loop that dates can't resolve
        From Elm:
          F1 (the Rivera household moves to Flat on 2027-01-01): replaced by F5
          F5 (the Rivera household moves to Oak on 2027-04-01): followed
        From Oak: no orders
        That depends on the hold at Flat
        From Flat:
          F2 (Ann moves to Dorm on 2027-02-01): followed
          F4 (the Rivera household moves to Elm on 2027-03-01): overridden by Ann's own order
        From Dorm:
          F3 (Ann moves to Flat on 2027-02-01): followed

    Holds on 2027-05-01
      north: 3 holds
        Ann at Elm: orders F2, F3 form a loop that dates can't resolve
        Ann at Flat: orders F2, F3 form a loop that dates can't resolve
        Ann at Dorm: orders F3, F2 form a loop that dates can't resolve

    Letter for Ann at Elm, sorted on 2027-05-01
      north: DELIVER to Dorm
        From Elm:
          F1 (the Rivera household moves to Flat on 2027-01-01): replaced by F5
          F5 (the Rivera household moves to Oak on 2027-04-01): followed
        From Oak: no orders
        That depends on the hold at Flat
        From Flat:
          F2 (Ann moves to Dorm on 2027-02-01): followed
          F4 (the Rivera household moves to Elm on 2027-03-01): overridden by Ann's own order
        From Dorm:
          F3 (Ann moves to Flat on 2027-02-01): followed
        Ruling R1 (Flat to Dorm from 2027-05-01): followed

    Holds on 2027-05-01
      north: no holds

    Network: 3 rounds, 16 packets sent, 0 lost, 0 duplicated, 0 crashes.

    """
  check_output(input, stdout, no_faults)
}

test "a line with only a station names the commands that can follow" with scenarios {
  with_tool(() => {
    expect run_command("", input: "stations north south\nhousehold Rivera Ann Ben\nat north\n")
      == failure(
        2,
        "line 3: expected: at STATION, and then move, stay, rule, cancel, sort or holds",
      )
  })
}

test "README.md shows the examples of rulings, and what they print" with scenarios {
  example = each(ruling_example, family_example)
  with_tool(() => {
    printed = run_command("", input: example).stdout
      .lines()
      .filter(line => not line.starts_with("Settled") and not line.starts_with("Network"))
    expect printed.has("  north, south: DELIVER to Pine")
    for line in example.lines() + printed {
      expect line.is_empty() or readme.contains("\n    {line}\n")
    }
  })
}
