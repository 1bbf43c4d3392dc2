// A quorum of requests gets one signal, on the same beat at every healthy station, and a faulty
// station can only cast the last vote.
import ../helpers/regattas { Boat, Regatta, Tenths }
import ../helpers/runs { healthy_give, healthy_logs, play, troubled }
import ../helpers/scripts { ask, script, two_ask }
import ../scenario { Scenario, parse }
import ../signals { Request }

test "requests that come at different moments give one start" {
  expect healthy_give(two_ask, [])
  expect healthy_give(two_ask + ["at 5.5s C requests start"], [(8, :start)])
}

test "a lie that reaches two stations counts everywhere, and one that reaches one counts nowhere" {
  expect healthy_give(two_ask + ["at 6s D invents start for A B"], [(8, :start)])
  expect healthy_give(two_ask + ["at 6s D invents start for A"], [])
}

test "a lagging station's request counts from when it arrives" {
  expect healthy_give(two_ask + ["delay 0s", "at 0s D lags 4s", "at 5s D requests start"], [
    (11, :start),
  ])
}

// GENERATED SCENARIOS

test "with no request at a healthy station, there's no signal" (regatta: Regatta, seed: Int) {
  var lines: List<Text> = ["quorum 2"]
  if regatta.faulty() is some(faulty) { lines.push("at 0s S{faulty} requests start") }
  expect healthy_logs(regatta, troubled(regatta, lines), seed).all(log => log.is_empty())
}

test "officials who each ask once get one signal, together and in time" (
  regatta: Regatta,
  times: [Tenths; 7],
  request: Request,
  seed: Int,
) {
  asks = regatta.stations().map(at => "at {times[at] * 100}ms S{at} requests {request.name}")
  scenario = troubled(regatta, asks)
  logs = healthy_logs(regatta, scenario, seed)
  [(beat, given)] = logs[0] else panic("expected one signal, but got {logs[0]}")
  expect given == request.signal() and logs.all(log => log == logs[0])

  // A liar can hurry the signal by one official, and can't slow it.
  beats = regatta.healthy().map(at => times[at].ceil_div(10)).sorted()
  fewest = if regatta.liar is none { scenario.quorum } else { scenario.quorum - 1 }
  expect beats[fewest - 1] + 2 <= beat <= beats[scenario.quorum - 1] + 2
}

test "no beat is special: requests that come later get the same signals, that much later" (
  asks: List<(Tenths, Boat, Request)>,
  later: Tenths,
) {
  settings = each("", "countdown 5s 3s 1s\nnotice 2s")
  early = play(asked_after(0, settings, asks), 1)
  late = play(asked_after(later, settings, asks), 2)
  expect late == early.map(log => log.map(((beat, signal)) => (beat + later, signal)))
}

fn asked_after(seconds: Int, settings: Str, asks: [(Tenths, Boat, Request)]) -> Scenario {
  var lines: List<Text> = ["quorum 2", settings]
  for (tenths, boat, request) in asks {
    lines.push(ask("S{boat}", "{seconds * 1000 + tenths * 100}ms", request))
  }

  parse(script(lines, stations: "S0 S1 S2 S3"))
}
