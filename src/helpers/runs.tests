// Plays scenarios on the simulator, without the command.
import ../scenario { Scenario, parse }
import ../signals { Signal }
import ../simulation { Beat, Simulation }
import ./regattas { Regatta }
import ./scripts { script }

// Returns each station's signals, with the numbers of their beats.
pub fn play(scenario: Scenario, seed: Int) -> List<List<(Int, Signal)>> {
  var logs = List.filled(scenario.names.size, List<(Int, Signal)>())
  for beat in Simulation.new(scenario, seed) {
    for at, given in beat.signals {
      if given is some(signal) { logs[at].push((beat.number, signal)) }
    }
  }

  logs
}

// Plays these lines with four stations, and returns each one's signals.
pub fn play_four(lines: [Str]) -> List<List<(Int, Signal)>> { play(parse(script(lines)), 1) }

// Plays these lines with four stations, and returns every beat.
pub fn beats_of(lines: [Str]) -> List<Beat> { Simulation.new(parse(script(lines)), 1).list() }

// Plays these lines with four stations for 30s, and checks the signals of A, B and C.
pub fn healthy_give(lines: [Str], expected: [(Int, Signal)]) -> Bool {
  play_four(["until 30s"] + lines)[..3].all(log => log == expected)
}

// The delays are as long as they can be.
pub fn troubled(regatta: Regatta, lines: [Text]) -> Scenario {
  parse(regatta.script(["delay 999999us", "until 20s"] + lines))
}

pub fn healthy_logs(regatta: Regatta, scenario: Scenario, seed: Int) -> List<List<(Int, Signal)>> {
  logs = play(scenario, seed)
  regatta.healthy().map(at => logs[at])
}
