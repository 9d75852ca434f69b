import cli
import io
import system
import ./network { Faults, Network, Percent }
import ./playback
import ./scenario

// Plays a scenario of forwarding orders, and says where each letter goes and why.
data Options {
  file: cli.File?,            // the scenario, or else standard input
  seed: Int = 1,              // the same seed gives the same faults
  loss: Percent = 20,         // percent of packets that are lost
  duplicates: Percent = 5,    // percent of packets that arrive twice
  crashes: Percent = 5,       // percent of stations that crash in each round
  delay: Size = 2,            // the most rounds by which a packet is late
  max_rounds: Size = 10_000,  // how long `settle` tries before it gives up
}

Options is cli.Cli { file as "FILE" }

fn Options.faults(self) -> Faults {
  Faults { loss: @loss, duplicates: @duplicates, crashes: @crashes, max_delay: @delay }
}

fn report_error(exit_code: u8, message: Str) -> u8 {
  io.report(exit_code, "forward: {system.unquoted_line(message)}")
}

fn main() -> u8 {
  options = cli.read<Options>("forward") catch e { return cli.report(e) }
  input = io.reader_or_stdin(options.file?.path()).read_all() catch e {
    return report_error(2, "{e}")
  }

  text = input.utf8() else return report_error(2, "the scenario isn't UTF-8")
  script = scenario.parse(text) catch e {
    return report_error(2, "line {e.line_number}: {e.message}")
  }

  var network = Network(options.faults(), options.seed)
  playback.play(script, edit network, options.max_rounds) catch e {
    return report_error(
      1,
      "the stations still differ after {e.rounds.with_noun("round", "rounds")}",
    )
  }

  0
}
