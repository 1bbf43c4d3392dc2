// With a countdown, a station that's out of touch stands down, until a postponement or a recall
// brings it back.
import server/scenarios
import ../agreement { agreed_requests }
import ../helpers/regattas { Regatta, Tenths }
import ../helpers/runs { play }
import ../helpers/scripts { ask, countdown_from, loses_a_then_b, three_ask }
import ../helpers/timetable { Timetable }
import ../main { expect_printed }
import ../scenario { parse }
import ../signals { Request }
import ../simulation { Simulation }

test "at the default quorum of four stations, one that vanishes stands down alone" with scenarios {
  lines: List<Text> = ["countdown 30s 20s 10s", three_ask("0s", :start), "at 15s D vanishes"]
  printed = """
    beat  time  A            B            C            D (faulty)
       2    2s  warning      warning      warning      warning
      12   12s  preparatory  preparatory  preparatory  preparatory
      22   22s  one-minute   one-minute   one-minute   -
      32   32s  start        start        start        -

    """
  expect_printed(lines, printed)
}

test "a station stands down from the very beat, even the start's" with scenarios {
  lines: List<Text> = ["countdown 30s 20s 10s", ask("A B C D E", "0s", :start), "at 31s G vanishes"]
  printed = """
    beat  time  A            B            C            D            E            F            G (faulty)
       2    2s  warning      warning      warning      warning      warning      warning      warning
      12   12s  preparatory  preparatory  preparatory  preparatory  preparatory  preparatory  preparatory
      22   22s  one-minute   one-minute   one-minute   one-minute   one-minute   one-minute   one-minute
      32   32s  start        start        start        start        start        start        -

    """
  expect_printed(lines, printed, stations: "A B C D E F G")
}

test "an outage between two beats does nothing, but a shorter one across a beat does"
    with scenarios {
  lines: List<Text> = [
    "countdown 9s 6s 3s",
    three_ask("0s", :start),
    "at 3.1s D vanishes",
    "at 4s D recovers",
    "at 8.9s D vanishes",
    "at 9.1s D recovers",
  ]
  expect_printed(lines, """
    beat  time  A            B            C            D (faulty)
       2    2s  warning      warning      warning      warning
       5    5s  preparatory  preparatory  preparatory  preparatory
       8    8s  one-minute   one-minute   one-minute   one-minute
      11   11s  start        start        start        -

    """)
}

test "a station that still hears from a quorum of the others counts on" with scenarios {
  lines: List<Text> = [
    "countdown 30s 20s 10s",
    ask("A B C D", "0s", :start),
    "at 5s F vanishes for A",
  ]
  printed = """
    beat  time  A            B            C            D            E            F (faulty)
       2    2s  warning      warning      warning      warning      warning      warning
      12   12s  preparatory  preparatory  preparatory  preparatory  preparatory  preparatory
      22   22s  one-minute   one-minute   one-minute   one-minute   one-minute   one-minute
      32   32s  start        start        start        start        start        start

    """
  expect_printed(lines, printed, stations: "A B C D E F")
}

test "nobody stands down over one broken link, even if the quorum is all the other stations" {
  size = each(4, 5, 7)
  names = List.filled_by(size, at => "S{at}")
  lines = ["stations {names.join(" ")}", "quorum {size - 1}", "countdown 6s 4s 1s"]
    + names.map(name => "at 0s {name} requests start")
    + ["at {each(0, 3, 7)}s S3 {each("vanishes", "lags 2s")} for S0"]
  expect play(parse(lines.join("\n")), 1).all(log => log == countdown_from(2))
}

test "among five, a station that loses one boat and then another counts on" with scenarios {
  lines: List<Text> = ["countdown 30s 20s 10s", ask("A B C E", "0s", :start), loses_a_then_b(0)]
  printed = """
    beat  time  A            B            C            D (faulty)   E
       2    2s  warning      warning      warning      warning      warning
      12   12s  preparatory  preparatory  preparatory  preparatory  preparatory
      22   22s  one-minute   one-minute   one-minute   one-minute   one-minute
      32   32s  start        start        start        start        start

    """
  expect_printed(lines, printed, stations: "A B C D E")
}

test "without a countdown, no station stands down" with scenarios {
  lines: List<Text> = ["at 0s F vanishes for A B", ask("A B C D", "5s", :start)]
  printed = """
    beat  time  A      B      C      D      E      F (faulty)
       7    7s  start  start  start  start  start  start

    """
  expect_printed(lines, printed, stations: "A B C D E F")
}

test "the trace has no line for standing down" with scenarios {
  lines: List<Text> = [
    "quorum 2",
    "countdown 3s 2s 1s",
    ask("A B", "0s", :start),
    "at 3s D vanishes",
  ]
  story = """
    beat 0 (0s)
      A requests start
      B requests start
    beat 2 (2s)
      confirmed: start from A B
      SIGNAL: warning at A B C D
    beat 3 (3s)
      D vanishes for A B C
      SIGNAL: preparatory at A B C D
    beat 4 (4s)
      D tells A B C: nothing
      SIGNAL: one-minute at A B C
    beat 5 (5s)
      D tells A B C: nothing
      SIGNAL: start at A B C
    beat 6 (6s)
      D tells A B C: nothing
    beat  time  A            B            C            D (faulty)
       2    2s  warning      warning      warning      warning
       3    3s  preparatory  preparatory  preparatory  preparatory
       4    4s  one-minute   one-minute   one-minute   -
       5    5s  start        start        start        -

    """
  expect_printed(lines, story, options: "--trace")
}

test "one beat out of touch stands a station down until a recall" with scenarios {
  lines: List<Text> = [
    "quorum 2",
    "countdown 30s 20s 10s",
    "notice 10s",
    ask("A B", "0s", :start),
    "at 15s D vanishes",
    "at 16s D recovers",
    ask("A B", "40s", :start),
    ask("A B", "80s", :recall),
    ask("A B", "90s", :start),
  ]
  printed = """
    beat   time  A            B            C            D (faulty)
       2     2s  warning      warning      warning      warning
      12    12s  preparatory  preparatory  preparatory  preparatory
      22    22s  one-minute   one-minute   one-minute   -
      32    32s  start        start        start        -
      42    42s  warning      warning      warning      -
      52    52s  preparatory  preparatory  preparatory  -
      62   1m2s  one-minute   one-minute   one-minute   -
      72  1m12s  start        start        start        -
      82  1m22s  recall       recall       recall       recall
      92  1m32s  resume       resume       resume       resume
     102  1m42s  warning      warning      warning      warning
     112  1m52s  preparatory  preparatory  preparatory  preparatory
     122   2m2s  one-minute   one-minute   one-minute   one-minute
     132  2m12s  start        start        start        start

    """
  expect_printed(lines, printed)
}

test "a postponement that's given while out of touch brings no station back" with scenarios {
  lines: List<Text> = [
    "countdown 30s 20s 10s",
    "notice 10s",
    ask("A B C D", "0s", :start),
    "at 5s F vanishes for A B",
    ask("A B C D", "15s", :postponement),
    "at 25s F recovers",
    ask("A B C F", "30s", :start),
  ]
  printed = """
    beat   time  A             B             C             D             E             F (faulty)
       2     2s  warning       warning       warning       warning       warning       warning
      12    12s  preparatory   preparatory   preparatory   preparatory   preparatory   -
      17    17s  postponement  postponement  postponement  postponement  postponement  postponement
      32    32s  resume        resume        resume        resume        resume        -
      42    42s  warning       warning       warning       warning       warning       -
      52    52s  preparatory   preparatory   preparatory   preparatory   preparatory   -
      62   1m2s  one-minute    one-minute    one-minute    one-minute    one-minute    -
      72  1m12s  start         start         start         start         start         -

    """
  expect_printed(lines, printed, stations: "A B C D E F")
}

test "a postponement on the first beat after an outage brings no station back" with scenarios {
  lines: List<Text> = [
    "countdown 3s 2s 1s",
    "notice 0s",
    "at 0s D vanishes",
    "at 1s D recovers",
    three_ask("0s", :postponement),
    three_ask("5s", :start),
    "at 19s D vanishes",
    "at 20s D recovers",
    three_ask("20s", :postponement),
    three_ask("25s", :start),
  ]
  printed = """
    beat  time  A             B             C             D (faulty)
       2    2s  postponement  postponement  postponement  postponement
       7    7s  warning       warning       warning       -
       8    8s  preparatory   preparatory   preparatory   -
       9    9s  one-minute    one-minute    one-minute    -
      10   10s  start         start         start         -
      22   22s  postponement  postponement  postponement  postponement
      27   27s  warning       warning       warning       warning
      28   28s  preparatory   preparatory   preparatory   preparatory
      29   29s  one-minute    one-minute    one-minute    one-minute
      30   30s  start         start         start         start

    """
  expect_printed(lines, printed)
}

// GENERATED SCENARIOS

// Generated troubles seldom cut a station off and then end, so each gap does that for one beat.
test "the faulty station stands down and comes back just when it should, and no other does" (
  regatta: Regatta,
  gaps: List<(Tenths, [Bool; 7])>,
  calls: List<(Tenths, Request)>,
  seed: Int,
) {
  faulty = regatta.faulty() else return
  quorum = each(2..regatta.size)
  var lines: List<Text> = [
    "quorum {quorum}",
    "beat 250ms",
    "countdown 1s 500ms 250ms",
    "notice 500ms",
  ]
  for (when, is_cut) in gaps {
    cut = regatta.stations().filter(at => at == faulty or is_cut[at]).map(at => "S{at}").join(" ")
    lines.push("at {when * 100}ms S{faulty} vanishes for {cut}")
    lines.push("at {when * 100 + 250}ms S{faulty} recovers for {cut}")
  }

  // The last two let a station that has stood down show that it's back.
  for (when, request) in calls + [(80, Request.recall), (90, Request.start)] {
    lines += regatta.requests(regatta.healthy().map(at => (when, at, request)))
  }

  scenario = parse(regatta.script(lines))
  var timetables = List.filled(regatta.size, Timetable { countdown: scenario.countdown })
  var has_stood_down = false, heard_before = regatta.healthy()
  for beat in Simulation.new(scenario, seed) {
    heard = regatta.healthy().filter(at => beat.inboxes[faulty][at] is not none)
    is_patchy = heard.count(at => heard_before.has(at)) < 2
    is_in_touch = (heard.size >= quorum or heard.size == regatta.size - 2) and not is_patchy
    heard_before = heard
    if not is_in_touch { has_stood_down = true }

    for at, given in beat.signals {
      agreed = agreed_requests(beat.inboxes[at], quorum).winner()
      due = timetables[at].give(beat.number, agreed)
      if at != faulty or not has_stood_down {
        expect given == due
      } else if agreed == :postponement or agreed == :recall {
        expect given == agreed?.signal()
        has_stood_down = not is_in_touch
      } else {
        expect given is none
      }
    }
  }
}
