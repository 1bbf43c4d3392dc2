// A postponement or a recall cancels a countdown, and leaves a flag that the next one lowers.
import server/scenarios
import ../helpers/runs { healthy_give }
import ../helpers/scripts { ask, countdown_from, race_begun, three_ask }
import ../main { expect_printed }
import ../signals { Request, Signal }

test "a postponement or a recall cancels a countdown for good, and replaces the signal that's due" {
  request = each(Request.postponement, Request.recall)
  beat = each(2..=9)
  expect healthy_give(
    race_begun + [three_ask("{beat - 2}s", request)],
    countdown_from(2).filter(((due, _)) => due < beat) + [(beat, request.signal())],
  )
}

test "a postponement replaces the start, and the race resumes later" with scenarios {
  lines: List<Text> = [
    "countdown 5m 4m 1m",
    three_ask("0s", :start),
    "at 298s A requests postponement",
    "at 299s B requests postponement",
    "at 300s C requests postponement",
    "at 400s A requests start",
    "at 401s B requests start",
    "at 403s C requests start",
  ]
  expect_printed(lines, """
    beat    time  A             B             C             D
       2      2s  warning       warning       warning       warning
      62    1m2s  preparatory   preparatory   preparatory   preparatory
     242    4m2s  one-minute    one-minute    one-minute    one-minute
     302    5m2s  postponement  postponement  postponement  postponement
     405   6m45s  resume        resume        resume        resume
     465   7m45s  warning       warning       warning       warning
     525   8m45s  preparatory   preparatory   preparatory   preparatory
     705  11m45s  one-minute    one-minute    one-minute    one-minute
     765  12m45s  start         start         start         start

    """)
}

test "a postponement that's asked for one beat before the gun comes too late" with scenarios {
  lines: List<Text> = [
    "countdown 9s 6s 3s",
    three_ask("0s", :start),
    ask("A B C D", "10s", :postponement),
  ]
  expect_printed(lines, """
    beat  time  A             B             C             D
       2    2s  warning       warning       warning       warning
       5    5s  preparatory   preparatory   preparatory   preparatory
       8    8s  one-minute    one-minute    one-minute    one-minute
      11   11s  start         start         start         start
      12   12s  postponement  postponement  postponement  postponement

    """)
}

test "a recall after one race's start cancels the next race's countdown" {
  expect healthy_give(
    race_begun + [three_ask("9s", :start), three_ask("10s", :recall)],
    countdown_from(2) + [(11, Signal.warning), (12, Signal.recall)],
  )
}

test "while a flag flies, the next countdown begins with resume, and the one after doesn't" {
  request = each(Request.postponement, Request.recall)
  lines: List<Text> = ["countdown 6s 4s 1s", three_ask("0s", request), three_ask("5s", :start)]
  flag = [(2, request.signal())]
  notice = each(1, 4)
  expect healthy_give(
    lines + ["notice {notice}s", three_ask("20s", :start)],
    flag + [(7, Signal.resume)] + countdown_from(7 + notice) + countdown_from(22),
  )
  expect healthy_give(lines + ["notice 0s"], flag + countdown_from(7))
}

test "a recall after the start leaves a flag, and the notice is rounded up" with scenarios {
  lines: List<Text> = [
    "countdown 6s 4s 2s",
    "notice 5s",
    "beat 2s",
    three_ask("0s", :start),
    ask("A B", "11s", :recall),
    "at 12s C requests recall",
    three_ask("20s", :start),
    three_ask("40s", :start),
  ]
  expect_printed(lines, """
    beat  time  A            B            C            D
       2    4s  warning      warning      warning      warning
       3    6s  preparatory  preparatory  preparatory  preparatory
       4    8s  one-minute   one-minute   one-minute   one-minute
       5   10s  start        start        start        start
       8   16s  recall       recall       recall       recall
      12   24s  resume       resume       resume       resume
      15   30s  warning      warning      warning      warning
      16   32s  preparatory  preparatory  preparatory  preparatory
      17   34s  one-minute   one-minute   one-minute   one-minute
      18   36s  start        start        start        start
      22   44s  warning      warning      warning      warning
      23   46s  preparatory  preparatory  preparatory  preparatory
      24   48s  one-minute   one-minute   one-minute   one-minute
      25   50s  start        start        start        start

    """)
}

test "a countdown can be canceled during its notice, and a flag then flies again" {
  request = each(Request.postponement, Request.recall)
  beat = each(8..=11)
  lines = race_begun + ["notice 4s", three_ask("0s", :postponement), three_ask("5s", :start)]
  expect healthy_give(
    lines + [three_ask("{beat - 2}s", request), three_ask("12s", :start)],
    [(2, Signal.postponement), (7, :resume), (beat, request.signal()), (14, :resume)]
      + countdown_from(18),
  )
}

test "a recall cancels a notice, and until ends a run in mid-countdown" with scenarios {
  lines: List<Text> = [
    "countdown 30s 20s 10s",
    "notice 10s",
    "until 45s",
    three_ask("0s", :postponement),
    three_ask("5s", :start),
    three_ask("10s", :recall),
    three_ask("20s", :start),
  ]
  expect_printed(lines, """
    beat  time  A             B             C             D
       2    2s  postponement  postponement  postponement  postponement
       7    7s  resume        resume        resume        resume
      12   12s  recall        recall        recall        recall
      22   22s  resume        resume        resume        resume
      32   32s  warning       warning       warning       warning
      42   42s  preparatory   preparatory   preparatory   preparatory

    """)
}

test "with no notice there's no resume, and the trace still confirms requests" with scenarios {
  lines: List<Text> = [
    "countdown 5s 2s 1s",
    "notice 0s",
    three_ask("0s", :postponement),
    three_ask("3s", :start),
    "at 6s A requests start",
  ]
  story = """
    beat 0 (0s)
      A requests postponement
      B requests postponement
      C requests postponement
    beat 2 (2s)
      confirmed: postponement from A B C
      SIGNAL: postponement at A B C D
    beat 3 (3s)
      A requests start
      B requests start
      C requests start
    beat 5 (5s)
      confirmed: start from A B C
      SIGNAL: warning at A B C D
    beat 6 (6s)
      A requests start
    beat 8 (8s)
      confirmed: start from A
      SIGNAL: preparatory at A B C D
    beat 9 (9s)
      SIGNAL: one-minute at A B C D
    beat 10 (10s)
      SIGNAL: start at A B C D
    beat  time  A             B             C             D
       2    2s  postponement  postponement  postponement  postponement
       5    5s  warning       warning       warning       warning
       8    8s  preparatory   preparatory   preparatory   preparatory
       9    9s  one-minute    one-minute    one-minute    one-minute
      10   10s  start         start         start         start

    """
  expect_printed(lines, story, options: "--trace")
}
