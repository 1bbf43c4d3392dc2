// A quorum for a start begins a countdown, which then keeps to its times.
import server/scenarios
import ../helpers/regattas { Regatta, Tenths }
import ../helpers/runs { healthy_give, healthy_logs, troubled }
import ../helpers/scripts { countdown_from, race_begun, three_ask }
import ../main { expect_printed }
import ../signals { Request, Signal }

test "a quorum for a start begins a countdown, which needs no further request" {
  expect healthy_give(race_begun + ["lapse {each("0s", "30s")}"], countdown_from(2))
}

test "a countdown gives its three signals and the start" with scenarios {
  lines: List<Text> = [
    "countdown 5m 4m 1m",
    "at 0s A requests start",
    "at 5s B requests start",
    "at 10s C requests start",
    "at 15s D requests start",
  ]
  expect_printed(lines, """
    beat   time  A            B            C            D
      12    12s  warning      warning      warning      warning
      72  1m12s  preparatory  preparatory  preparatory  preparatory
     252  4m12s  one-minute   one-minute   one-minute   one-minute
     312  5m12s  start        start        start        start

    """)
}

test "a quorum during a countdown, up to its start's beat, neither restarts it nor queues another" {
  expect healthy_give(race_begun + [three_ask("{each(0..=8)}s", :start)], countdown_from(2))
  expect healthy_give(
    race_begun + [three_ask("9s", :start)],
    countdown_from(2) + countdown_from(11),
  )
}

test "the next race takes requests made after the start's beat" with scenarios {
  lines: List<Text> = [
    "countdown 15s 10s 5s",
    three_ask("0s", :start),
    three_ask("3s", :start),
    three_ask("17s", :start),
    three_ask("25s", :start),
  ]
  expect_printed(lines, """
    beat  time  A            B            C            D
       2    2s  warning      warning      warning      warning
       7    7s  preparatory  preparatory  preparatory  preparatory
      12   12s  one-minute   one-minute   one-minute   one-minute
      17   17s  start        start        start        start
      27   27s  warning      warning      warning      warning
      32   32s  preparatory  preparatory  preparatory  preparatory
      37   37s  one-minute   one-minute   one-minute   one-minute
      42   42s  start        start        start        start

    """)
}

test "a quorum during the notice doesn't hurry or delay the warning" {
  lines = race_begun + ["notice 4s", three_ask("0s", :recall), three_ask("5s", :start)]
  expect healthy_give(
    lines + [three_ask("{each(6..=11)}s", :start)],
    [(2, Signal.recall), (7, :resume)] + countdown_from(11),
  )
}

test "a countdown's signals leave the requests for a postponement or a recall standing" {
  request = each(Request.postponement, Request.recall)
  asks = [(0, "A"), (3, "B"), (9, "C")].map(
    ((seconds, name)) => "at {seconds}s {name} requests {request.name}"
  )
  expect healthy_give(race_begun + asks, countdown_from(2) + [(11, request.signal())])
}

test "a faulty station alone can't begin, stop, hurry or delay a countdown" {
  fault = each("invents start", "invents recall", "hides start", "babbles", "vanishes", "lags 3s")
  lines = ["quorum 2", "at {each(0, 3)}s D {fault}"]
  expect healthy_give(["countdown 6s 4s 1s"] + lines, [])
  expect healthy_give(race_begun + lines, countdown_from(2))
}

test "a liar can help to begin a countdown, but can't stop it with one official" with scenarios {
  lines: List<Text> = [
    "countdown 30s 20s 10s",
    "at 0s D invents start",
    "at 3s A requests start",
    "at 5s B requests start",
    "at 20s D invents postponement",
    "at 22s A requests postponement",
  ]
  expect_printed(lines, """
    beat  time  A            B            C            D (faulty)
       7    7s  warning      warning      warning      warning
      17   17s  preparatory  preparatory  preparatory  preparatory
      27   27s  one-minute   one-minute   one-minute   one-minute
      37   37s  start        start        start        start

    """)
}

// GENERATED SCENARIOS

test "officials who each ask once get one whole countdown, whatever the liar does" (
  regatta: Regatta,
  times: [Tenths; 7],
  seed: Int,
) {
  asks = regatta.stations().map(at => "at {times[at] * 100}ms S{at} requests start")
  logs = healthy_logs(regatta, troubled(regatta, asks + ["countdown 6s 4s 1s"]), seed)

  // It begins on the beat when the start would be given without one.
  [(beat, :start)] =
    healthy_logs(regatta, troubled(regatta, asks), seed)[0] else panic("expected one start")
  expect logs.all(log => log == countdown_from(beat))
}
