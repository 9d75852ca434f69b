// These tests run the real main on a simulated machine.
import server/scenarios { CommandResult, run_command }

const holidays: Str = embed "../examples/holidays.txt"

fn with_tool(scene: fn()) {
  scenarios.run(main, autostart: false, files: [("holidays.txt", holidays)], scene)
}

test "the example's answers don't depend on the network's faults" (seed: u32) with scenarios {
  with_tool(() => {
    result =
      run_command("holidays.txt --seed {seed} --loss 50 --duplicates 30 --crashes 30 --delay 6")
    expect result.exit_code == 0
    expect result.stdout.lines()
        .filter(line => line.contains("DELIVER") or line.contains("HOLD"))
        .map(line => line.trim().trim_prefix("north, south, harbor: "))
      == [
        "DELIVER to Ski Lodge",
        "DELIVER to 9 Oak Ave",
        "DELIVER to 4 Quay Rd",
        "HOLD for a supervisor: orders F5, F6 form a loop that dates can't resolve",
        "HOLD for a supervisor: concurrent orders F7, F8 lead different ways from 9 Oak Ave",
        "harbor: DELIVER to 3 Pine Pl",
        "DELIVER to 4 Quay Rd",
      ]
  })
}

const one_move = """
  stations north south east
  household Rivera Ann
  at north move F1 for Ann from A to B on 2027-01-01

  """

test "each station answers from what it has, and one that's down refuses its work" with scenarios {
  input =
    one_move + "offline south\ncrash east\nat east cancel F1\nsettle\nsort Ann at A on 2027-01-01"
  stdout = """
    Refused: east is down, and can't accept the cancellation of F1.

    Settled after 0 rounds, without south, east.

    Letter for Ann at A, sorted on 2027-01-01
      north: DELIVER to B
        From A:
          F1 (Ann moves to B on 2027-01-01): followed
        From B: no orders
      south: DELIVER to A
        From A: no orders
      east: down, and can't sort

    Network: 0 rounds, 0 packets sent, 0 lost, 0 duplicated, 1 crash.

    """
  with_tool(() => {
    expect run_command("", input: input) == CommandResult { stdout }
  })
}

test "a station that's named late knows nothing of what was exchanged before" with scenarios {
  input = one_move + """
    settle
    stations west
    at west move F2 for Ann from A to C on 2027-01-01
    settle
    sort Ann at A on 2027-01-01
    """
  with_tool(() => {
    expect run_command("", input: input).stdout.contains("north, south, east, west: HOLD")
  })
}

test "no later line changes what a scenario has already printed" with scenarios {
  later = each(
    "stations west",
    "household Quist Eve",
    "at north move F10 for Ann from '1 ELM ST' to B on 2027-01-01",
    "at south cancel F1",
    "offline north",
    "crash south",
    "run 3",
    "settle",
    "sort Ann at '1 ELM ST' on 2027-12-20",
  )
  with_tool(() => {
    (printed, _) = run_command("holidays.txt").stdout.cut_text("Network:")
    expect run_command("", input: holidays + later).stdout.starts_with(printed)
  })
}

test "a seed repeats a run exactly" with scenarios {
  with_tool(() => {
    first = run_command("holidays.txt --seed 7")
    expect run_command("holidays.txt --seed 7") == first
    expect run_command("holidays.txt --seed 8") != first
  })
}

fn failure(exit_code: u8, message: Str) -> CommandResult {
  CommandResult { exit_code, stderr: "forward: {message}\n" }
}

test "each way to fail" with scenarios {
  with_tool(() => {
    expect run_command("--loss 100 --max-rounds 9", input: one_move + "settle")
      == failure(1, "the stations still differ after 9 rounds")
    expect run_command("", input: one_move + "sort Ann at A on 2027-01-01\ndance")
      == failure(2, "line 5: there's no command dance")
    expect run_command("x") == failure(2, "\"x\": no such file or folder")
    expect run_command("--loss 101").exit_code == 2
  })
}
