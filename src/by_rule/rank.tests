// A postponement outranks a recall, and a recall outranks a start.
import server/scenarios
import ../helpers/regattas { Regatta }
import ../helpers/runs { healthy_give, healthy_logs, troubled }
import ../helpers/scripts { ask, three_ask }
import ../main { expect_printed }
import ../signals { Request }

test "a recall that lost, and had needed the liar's vote, is only given if that vote is kept" {
  tie: List<Text> = [
    "quorum 2",
    "at 0s D invents recall",
    "at 0s A requests recall",
    ask("B C", "0s", :postponement),
  ]
  expect healthy_give(tie, [(2, :postponement), (3, :recall)])
  expect healthy_give(tie + ["at 1s D recovers"], [(2, :postponement)])
}

test "the liar's vote for a postponement can cancel a start, or put a recall off by a beat" {
  request = each(Request.start, Request.recall)
  asks: List<Text> = [three_ask("10s", request), ask("A B", "0s", :postponement)]
  expect healthy_give(asks, [(12, request.signal())])

  lied_to = asks + ["at 10s D invents postponement"]
  if request == :start {
    expect healthy_give(lied_to, [(12, :postponement)])
  } else {
    expect healthy_give(lied_to, [(12, :postponement), (13, :recall)])
  }
}

test "a recall that loses to a postponement gets no extra time" with scenarios {
  lines: List<Text> = ["lapse 0s", three_ask("0s", :recall), three_ask("0s", :postponement)]
  expect_printed(lines, """
    beat  time  A             B             C             D
       2    2s  postponement  postponement  postponement  postponement

    """)
}

// GENERATED SCENARIOS

test "a postponement that's asked for together with a start wins everywhere" (
  regatta: Regatta,
  seed: Int,
) {
  asks =
    regatta.stations().map(at => "at 5s S{at} requests start\nat 5s S{at} requests postponement")
  expect healthy_logs(regatta, troubled(regatta, asks), seed)
    .all(log => log == [(7, :postponement)])
}
