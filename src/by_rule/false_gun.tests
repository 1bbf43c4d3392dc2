// A station with only a bad radio gives no start, or signal of a countdown, that the rest don't.
import server/scenarios
import ../helpers/regattas { BadRadio }
import ../helpers/runs { play, play_four }
import ../helpers/scripts { ask, loses_a_then_b, race_begun, three_ask }
import ../main { expect_printed }
import ../scenario { parse }

test "a faulty station that misses a postponement doesn't count down alone" {
  lines = race_begun + [three_ask("3s", :postponement), "at 3s D vanishes", "until 30s"]
  logs = play_four(lines)
  expect logs[0] == [(2, :warning), (4, :preparatory), (5, :postponement)]
  expect logs[3] == [(2, :warning)]
}

test "a station that vanishes gives no start for a race that's off" with scenarios {
  lines: List<Text> = [
    "countdown 5m 4m 1m",
    "until 6m",
    ask("A B C D", "0s", :start),
    "at 2m F vanishes",
    ask("A B C D", "3m", :postponement),
  ]
  printed = """
    beat  time  A             B             C             D             E             F (faulty)
       2    2s  warning       warning       warning       warning       warning       warning
      62  1m2s  preparatory   preparatory   preparatory   preparatory   preparatory   preparatory
     182  3m2s  postponement  postponement  postponement  postponement  postponement  -

    """
  expect_printed(lines, printed, stations: "A B C D E F")
}

test "a station that recovers after missing a postponement doesn't start early" with scenarios {
  lines: List<Text> = [
    "countdown 30s 20s 10s",
    "at 0s F vanishes",
    ask("A B C D", "5s", :postponement),
    "at 20s F recovers",
    ask("A B C D", "30s", :start),
  ]
  printed = """
    beat   time  A             B             C             D             E             F (faulty)
       7     7s  postponement  postponement  postponement  postponement  postponement  -
      32    32s  resume        resume        resume        resume        resume        -
      92  1m32s  warning       warning       warning       warning       warning       -
     102  1m42s  preparatory   preparatory   preparatory   preparatory   preparatory   -
     112  1m52s  one-minute    one-minute    one-minute    one-minute    one-minute    -
     122   2m2s  start         start         start         start         start         -

    """
  expect_printed(lines, printed, stations: "A B C D E F")
}

test "a station that loses one boat and then another starts no postponed race" with scenarios {
  lines: List<Text> = [
    "countdown 5m 4m 1m",
    "until 6m",
    three_ask("0s", :start),
    three_ask("3m", :postponement),
    loses_a_then_b(180),
  ]
  printed = """
    beat  time  A             B             C             D (faulty)
       2    2s  warning       warning       warning       warning
      62  1m2s  preparatory   preparatory   preparatory   preparatory
     182  3m2s  postponement  postponement  postponement  -

    """
  expect_printed(lines, printed)
}

test "without a countdown, a station doesn't start as the rest postpone" with scenarios {
  lines: List<Text> = [
    "quorum 2",
    ask("A B", "0s", :postponement),
    ask("B C", "0s", :start),
    loses_a_then_b(0),
    ask("A B", "10s", :start),
  ]
  printed = """
    beat  time  A             B             C             D (faulty)
       2    2s  postponement  postponement  postponement  -
      12   12s  start         start         start         start

    """
  expect_printed(lines, printed)
}

test "a station with a bad radio can give a recall as the rest postpone" with scenarios {
  lines: List<Text> = [
    "quorum 2",
    ask("A B", "0s", :postponement),
    ask("B C", "0s", :recall),
    loses_a_then_b(0),
  ]
  expect_printed(lines, """
    beat  time  A             B             C             D (faulty)
       2    2s  postponement  postponement  postponement  recall
       3    3s  recall        recall        recall        recall

    """)
}

// GENERATED SCENARIOS

test "a station with only a bad radio gives no signal of a countdown that the rest don't" (
  radio: BadRadio,
) {
  expect_no_false_gun(radio, ["countdown 3s 2s 1s", "notice {each(0, 2)}s", "lapse {each(0, 3)}s"])
}

test "with no countdown, a station with only a bad radio gives no start that the rest don't" (
  radio: BadRadio,
) {
  expect_no_false_gun(radio, ["lapse {each(0, 3)}s"])
}

// Expects each signal of the faulty station to be the healthy ones' too, unless it calls a race
// off.
fn expect_no_false_gun(radio: BadRadio, settings: [Text]) {
  for quorum in 2..radio.size {
    logs = play(parse(radio.script(["quorum {quorum}"] + settings)), 1)
    healthy = logs[radio.witness()]
    for (beat, signal) in logs[radio.faulty()] {
      expect signal is :postponement | :recall or healthy.has((beat, signal))
    }
  }
}
