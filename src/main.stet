// one-start [SCENARIO] [--seed N] [--trace]
//
// Plays the scenario in the named file, or on standard input, and prints each station's signals.
import cli
import io
import system
import ./report { SignalTable }
import ./scenario { Mistake, Scenario, parse }
import ./simulation { Simulation }
import ./trace { describe }

// Simulates race signal stations, one of which may lie, and prints each station's signals.
data Options {
  scenario: cli.FileOrDash?,  // the scenario to play, or else standard input
  seed: Int = 1,              // chooses the delays, and what a babbling station says
  trace: Bool,                // first tell what happens on each beat
}

Options is cli.Cli { scenario as "SCENARIO" }

fn read_scenario(file: cli.FileOrDash?) -> Scenario {
  bytes = io.reader_or_stdin(file?.path()).read_all()
  text = bytes.utf8() else fail Mistake { message: "the scenario isn't UTF-8" }
  parse(text.trim_prefix("\u{feff}"))
}

fn play(scenario: Scenario, options: Options, print: fn([u8]) fails io.Error) {
  var table = SignalTable.new(scenario)
  for beat in Simulation.new(scenario, options.seed) {
    if options.trace { print(describe(scenario, beat)) }
    table.add(beat)
  }

  print(table.render())
}

// Prints the message on standard error, with any control characters escaped, and returns the code.
fn report_error(exit_code: u8, message: Str) -> u8 {
  io.report(exit_code, "one-start: {system.unquoted_line(message)}")
}

fn main() -> u8 {
  options = cli.read<Options>("one-start") catch e { return cli.report(e) }
  scenario = read_scenario(options.scenario) catch e {
    return match e {
      Mistake(mistake) => report_error(1, mistake.describe())
      io.Error(reason) => report_error(2, "{reason}")
    }
  }

  io.with_stdout(print => play(scenario, options, print)) catch e {
    return report_error(3, "the output is incomplete: {e}")
  }

  0
}
