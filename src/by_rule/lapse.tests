// A request counts from two beats after it's made until it lapses or is answered.
import server/scenarios
import ../agreement { is_confirmed }
import ../helpers/regattas { Regatta, Seat, Tenths }
import ../helpers/runs { healthy_give, troubled }
import ../helpers/scripts { ask }
import ../main { expect_printed }
import ../signals { Request, Signal }
import ../simulation { Simulation }

test "officials make a quorum only if their requests are at most a lapse apart" {
  request = each(Request.all)
  lapse = each(0, 1, 7)
  first: List<Text> = ["lapse {lapse}s", ask("A B", "1s", request)]
  expect healthy_give(first + ["at {lapse + 1}s C requests {request.name}"], [
    (lapse + 3, request.signal()),
  ])
  expect healthy_give(first + ["at {lapse + 1}.001s C requests {request.name}"], [])
}

test "by default, requests make a quorum if they're 30s apart, and no more" with scenarios {
  lines = [
    "at 0s A requests start",
    "at 10s B requests start",
    "at 30s C requests start",
    "at 100s A requests postponement",
    "at 110s B requests postponement",
    "at 130.001s C requests postponement",
  ]
  expect_printed(lines, """
    beat  time  A      B      C      D
      32   32s  start  start  start  start

    """)
}

test "asking again renews a request, for the lapse rounded up to whole beats" with scenarios {
  lines = [
    "beat 2s",
    "lapse 5s",
    "at 0s A requests start",
    "at 6s A requests start",
    "at 7s B requests start",
    "at 12s C requests start",
  ]
  expect_printed(lines, """
    beat  time  A      B      C      D
       8   16s  start  start  start  start

    """)
}

test "three races get three starts, though one official asks too late for each" with scenarios {
  var asks = List<Text>()
  for seconds in [0, 300, 600] {
    for turn, name in ["A", "B", "C", "D"] {
      asks.push("at {seconds + turn * 5}s {name} requests start")
    }
  }

  expect_printed(asks, """
    beat    time  A      B      C      D
      12     12s  start  start  start  start
     312   5m12s  start  start  start  start
     612  10m12s  start  start  start  start

    """)
}

test "the faulty station's true request lapses, but its lie doesn't" {
  asks: List<Text> = ["lapse 3s", ask("A B", "9s", :start)]
  expect healthy_give(asks + ["at 0s D hides recall", "at 6s D requests start"], [(11, :start)])
  expect healthy_give(asks + ["at 0s D hides recall", "at 5s D requests start"], [])
  expect healthy_give(asks + ["at 0s D invents start"], [(11, :start)])
}

test "the liar can complete a quorum of leftover requests, but only until they lapse" {
  asks: List<Text> = [
    "at 0s D invents start",
    ask("A B", "0s", :start),
    "at 3s C requests start",
    "at 10s A requests start",
    "at 11s D recovers",
    ask("B C", "13s", :start),
  ]
  races = [(2, Signal.start), (12, Signal.start)]
  expect healthy_give(asks, races)
  expect healthy_give(asks + ["at 25s D invents start"], races + [(27, Signal.start)])
  expect healthy_give(asks + ["lapse 11s", "at 25s D invents start"], races)
}

test "the liar can't make a start out of requests that are hours old" with scenarios {
  lines = [
    "at 0s A requests start",
    "at 1h B requests start",
    "at 2h D invents start",
    "at 2h10m A requests start",
    "at 2h10m20s C requests start",
  ]
  expect_printed(lines, """
    beat      time  A      B      C      D (faulty)
    7822  2h10m22s  start  start  start  start

    """)
}

// GENERATED SCENARIOS

test "a request is confirmed from two beats after it's made until it lapses or is answered" (
  regatta: Regatta,
  asks: List<(Tenths, Seat, Request)>,
  lapse: Tenths,
  seed: Int,
) {
  settings = "quorum 3\nlapse {lapse * 100}ms\n{each("", "countdown 7s 3s 1s\nnotice 3s")}"
  scenario = troubled(regatta, [settings] + regatta.requests(asks))
  witness = regatta.healthy()[0]

  // A faulty station that has no troubles tells the truth, so its requests are held to this too.
  truthful = if regatta.troubles.is_empty() { regatta.stations() } else { regatta.healthy() }
  var unanswered =
    asks.map(((when, seat, request)) => (when.ceil_div(10), seat % regatta.size, request))
  for beat in Simulation.new(scenario, seed) {
    counting = unanswered
      .filter(((made, _, _)) => made + 2 <= beat.number <= made + lapse.ceil_div(10) + 2)
      .map(((_, origin, request)) => (origin, request))
    for origin in truthful {
      for request in Request.all {
        expect is_confirmed(beat.inboxes[witness], origin, request)
          == counting.has((origin, request))
      }
    }

    if beat.signals[witness] is some(given) {
      unanswered.retain(
        ((made, _, request)) => made > beat.number
          or (request.signal() != given and request != :start)
      )
    }
  }
}
