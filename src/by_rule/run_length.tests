// With no `until`, a run goes on for just as long as a station could still signal.
import server/scenarios
import ../helpers/regattas { Regatta, Seat, Tenths }
import ../helpers/runs { beats_of, healthy_give, play, play_four }
import ../helpers/scripts { ask, race_begun, three_ask, two_ask }
import ../main { expect_printed }
import ../scenario { parse }
import ../signals { Request }

fn last_beat_of(lines: [Str]) -> Int? { beats_of(lines).last()?.number }

test "a run goes on just while a healthy station's request can count, unless it has an until" {
  asked = "at 4.5s B requests {each(Request.all).name}"
  expect last_beat_of([asked]) == 37
  expect last_beat_of([asked, "at 0s {each("A", "D")} {each("vanishes", "babbles")}"]) == 37
  expect last_beat_of([asked, "until 9s"]) == 9
  expect last_beat_of([asked, "lapse 0s"]) == 8
  expect last_beat_of([asked, "lapse 2s"]) == 9
  expect last_beat_of([asked, "at 1m D vanishes"]) == 63
}

test "neither an answered request nor the faulty station keeps a run going" {
  expect last_beat_of(two_ask + ["lapse 1000y", "at 5s C requests start"]) == 8
  faulty = each("A", "D")
  expect last_beat_of(["at 0s {faulty} invents start", "at 0s {faulty} requests recall"]) == 3
}

test "by default a run lasts until a recall that lost to a postponement has been given" {
  asks: List<Text> = [three_ask("0.1s", :recall), three_ask("1s", :postponement)]
  logs = play_four(asks)
  expect logs.all(log => log == [(3, :postponement), (4, :recall)])
}

test "with no until, a run waits for a lagging station's vote" with scenarios {
  lines: List<Text> = ["at 0s D lags 10s", ask("A B", "0s", :start), "at 1s D requests start"]
  expect_printed(lines, """
    beat  time  A      B      C      D (faulty)
      13   13s  start  start  start  start

    """)
}

test "with no until, the trace follows a request until it lapses" with scenarios {
  story = """
    beat 0 (0s)
      A requests start
    beat 2 (2s)
      confirmed: start from A
    beat 3 (3s)
      confirmed: start from A
    beat 4 (4s)
      confirmed: start from A
    beat 5 (5s)
      confirmed: start from A
    No station gave a signal.

    """
  expect_printed(["lapse 3s", "at 0s A requests start"], story, options: "--trace")
}

test "a run goes on to the end of the healthy stations' countdown, unless it has an until" {
  expect last_beat_of(race_begun + ["at 0s D {each("recovers", "vanishes")}"]) == 8
  expect last_beat_of(race_begun + ["until 5s"]) == 5
  expect last_beat_of(race_begun + [three_ask("0s", :recall), three_ask("3s", :start)]) == 71

  // A flag doesn't keep it going, and nor does a station that missed the recall and stood down.
  lines: List<Text> = [
    "countdown 5m 4m 1m",
    "quorum 2",
    three_ask("0s", :start),
    three_ask("3s", :recall),
  ]
  expect last_beat_of(lines + ["at 3s {each("A", "D")} vanishes"]) == 6
}

test "a run goes on to the end of the faulty station's own countdown, unless it has an until" {
  lines =
    race_begun + [ask("A B D", "1s", :recall), "at 1s D lags 5s for C", "at 2s D vanishes for A"]
  expect healthy_give(lines, [(2, :warning), (3, :recall)])
  expect last_beat_of(lines) == 8
  expect last_beat_of(lines + ["until 6s"]) == 6
}

test "with no until, the table shows the false gun of a station that also lags" with scenarios {
  lines: List<Text> = [
    "countdown 5m 4m 1m",
    three_ask("0s", :start),
    "at 0s D lags 5s for C",
    ask("A B D", "3m", :postponement),
    "at 181s D vanishes for A",
  ]
  printed = """
    beat  time  A             B             C             D (faulty)
       2    2s  warning       warning       warning       warning
      62  1m2s  preparatory   preparatory   preparatory   preparatory
     182  3m2s  postponement  postponement  postponement  -
     242  4m2s  -             -             -             one-minute
     302  5m2s  -             -             -             start

    """
  expect_printed(lines, printed)
}

// GENERATED SCENARIOS

test "with no until, a longer run would show no more signals at any station" (
  regatta: Regatta,
  asks: List<(Tenths, Seat, Request)>,
  lapse: Tenths,
  seed: Int,
) {
  without_countdown = "lapse {lapse * 200}ms"
  with_countdown = "lapse {lapse * 100}ms\ncountdown 9s 5s 2s\nnotice 4s"
  for settings in [without_countdown, with_countdown] {
    lines = ["quorum 2", settings] + regatta.requests(asks)
    expect play(parse(regatta.script(lines)), seed)
      == play(parse(regatta.script(lines + ["until 40s"])), seed)
  }
}
