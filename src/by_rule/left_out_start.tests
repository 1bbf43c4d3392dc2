// A start that a station leaves out still answers its requests, so long as it learns of it.
import server/scenarios
import ../agreement { agreed_requests }
import ../helpers/regattas { BadRadio }
import ../helpers/runs { healthy_give }
import ../helpers/scripts { ask, countdown_from, race_begun, three_ask }
import ../main { expect_printed }
import ../scenario { parse }
import ../signals { Signal }
import ../simulation { Simulation }

test "a stood-down station's request doesn't begin a second race" with scenarios {
  lines: List<Text> = [
    "countdown 9s 6s 3s",
    "at 0s D vanishes",
    "at 1s D recovers",
    ask("A B C D", "5s", :start),
    ask("A B", "20s", :start),
  ]
  printed = """
    beat  time  A            B            C            D (faulty)
       7    7s  warning      warning      warning      -
      10   10s  preparatory  preparatory  preparatory  -
      13   13s  one-minute   one-minute   one-minute   -
      16   16s  start        start        start        -

    """
  expect_printed(lines, printed)
}

test "a start that's left out for patchy reception still answers the request" with scenarios {
  lines: List<Text> = [
    "at 0s D vanishes",
    "at 1s D recovers",
    ask("A B C D", "0s", :start),
    ask("A B", "20s", :start),
  ]
  printed = """
    beat  time  A      B      C      D (faulty)
       2    2s  start  start  start  -

    """
  expect_printed(lines, printed)
}

test "a stood-down station's request during a countdown counts toward the next" with scenarios {
  lines: List<Text> = [
    "countdown 6s 4s 1s",
    "at 0s D vanishes",
    "at 1s D recovers",
    three_ask("0s", :start),
    "at 4s D requests start",
    ask("A B", "9s", :start),
  ]
  expect_printed(lines, """
    beat  time  A            B            C            D (faulty)
       2    2s  warning      warning      warning      -
       4    4s  preparatory  preparatory  preparatory  -
       7    7s  one-minute   one-minute   one-minute   -
       8    8s  start        start        start        -
      11   11s  warning      warning      warning      -
      13   13s  preparatory  preparatory  preparatory  -
      16   16s  one-minute   one-minute   one-minute   -
      17   17s  start        start        start        -

    """)
}

test "a stood-down station's request for a start outlasts the signals that it never learns of" {
  lines = race_begun + ["at 4s D requests start", ask("A B", "9s", :start)]
  expect healthy_give(lines, countdown_from(2))

  stood_down = lines + ["at 0s D vanishes", "at 1s D recovers"]
  expect healthy_give(stood_down, countdown_from(2) + countdown_from(11))
  expect healthy_give(stood_down + ["lapse 4s"], countdown_from(2))

  // It can't tell that the rest are counting down, so their next quorum seems to it to have won.
  expect healthy_give(stood_down + [three_ask("5s", :start)], countdown_from(2))
}

// GENERATED SCENARIOS

test "with nobody lying, each race takes a quorum of requests that aren't known to be spent" (
  radio: BadRadio,
) {
  (settings, opening) = each(("", Signal.start), ("countdown 3s 2s 1s\nnotice 0s", Signal.warning))
  scenario = parse(radio.script([settings]))
  var askers = Set<Int>()
  for beat in Simulation.new(scenario, 1) {
    for event in beat.events {
      if event.action == :request(:start) { askers.add(event.station) }
    }

    if beat.signals[radio.witness()] == opening { expect askers.size >= scenario.quorum }

    // Only a station that never learns of a race can bring its request to the next.
    askers.retain(at => {
      beat.signals[at] is none and not agreed_requests(beat.inboxes[at], scenario.quorum).start
    })
  }
}
