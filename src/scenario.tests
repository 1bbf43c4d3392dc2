import ./helpers/regattas { Regatta, Seat, Tenths }

const four = "stations A B C D\n"

test "a scenario has defaults for everything but its stations" {
  expect parse(four) == Scenario {
    names: ["A", "B", "C", "D"],
    quorum: 3,
    beat: 1s,
    max_delay: 500ms,
    lapse: 30,
    countdown: none,
    earliest_end: 3,
    has_until: false,
    faulty: none,
    events: [],
  }

  expect [4, 5, 6, 7].map(size => default_quorum(size)) == [3, 4, 4, 5]
}

test "the defaults follow the size of the fleet and the length of a beat" {
  scenario = parse("stations A B C D E F G\nbeat 10s\nat 21s A requests start")
  expect (scenario.quorum, scenario.max_delay, scenario.earliest_end) == (5, 5s, 6)
}

test "settings, comments and blank lines" {
  scenario = parse("# A race.\n\n{four}quorum 2  # the least\r\nbeat 2s\ndelay 0s\nuntil 1m1s")
  expect (scenario.quorum, scenario.beat, scenario.max_delay, scenario.earliest_end)
    == (2, 2s, 0s, 30)
}

test "the lapse is rounded up to whole beats, wherever the beat is set" {
  lapses = ["0s", "1us", "2s", "2000001us", "5s", "1m"]
  expect lapses.map(lapse => parse("{four}lapse {lapse}\nbeat 2s").lapse) == [0, 1, 1, 2, 3, 30]
  expect ["100ms", "7s", "1h"].map(beat => parse("{four}beat {beat}").lapse) == [300, 5, 1]
}

test "a countdown is read in beats, wherever the beat is set" {
  lines = each("countdown 5m 4m 1m\nbeat 2s", "beat 2s\ncountdown 5m 4m 1m")
  expect parse("{four}{lines}").countdown
    == Countdown { warning: 150, preparatory: 120, one_minute: 30, notice: 30 }
  expect parse("{four}beat 1us\ncountdown 3us 2us 1us\nnotice 0s").countdown
    == Countdown { warning: 3, preparatory: 2, one_minute: 1, notice: 0 }
}

test "the notice is rounded up to whole beats, and is 1m by default" {
  notices = ["notice 0s", "notice 1us", "notice 7s", "notice 7000001us", ""]
  expect notices.map(line => parse("{four}{line}\ncountdown 21s 14s 7s\nbeat 7s").countdown?.notice)
    == [0, 1, 1, 2, 9]
}

test "events are put in order of time, and the run goes on until the last has settled" {
  scenario = parse("{four}at 2.5s B requests recall\nat 1s D hides start for A C\nat 1s D lags 2s")
  expect scenario.events == [
    Event { time: 1s, station: 3, action: :fault(:hiding(:start), [0, 2]) },
    Event { time: 1s, station: 3, action: :fault(:lagging(2s), [0, 1, 2, 3]) },
    Event { time: 2.5s, station: 1, action: :request(:recall) },
  ]

  expect scenario.faulty == 3 and scenario.earliest_end == 6
}

test "every line is read as its event, and those at the same time keep their order" (
  regatta: Regatta,
  asks: List<(Tenths, Seat, Request)>,
) {
  var written = List<Event>()
  if regatta.faulty() is some(station) {
    written.push(Event { time: 0s, station, action: :fault(:honest, regatta.stations()) })
    for trouble in regatta.troubles {
      targets = regatta.stations().filter(at => at == station or trouble.targets[at])
      action = Action.fault(trouble.conduct(), targets)
      written.push(Event { time: trouble.when * 100ms, station, action })
    }
  }

  for (when, seat, request) in asks {
    written.push(Event {
      time: when * 100ms,
      station: seat % regatta.size,
      action: :request(request),
    })
  }

  var expected = List<Event>()
  for tenths in 0..=100 {
    expected += written.filter(event => event.time == tenths * 100ms)
  }

  scenario = parse(regatta.script(regatta.requests(asks)))
  expect scenario.events == expected and scenario.faulty == regatta.faulty()
}

test "the limits themselves are allowed" {
  scenario = parse("{four}quorum 3\nbeat 1us\nuntil 0s")
  expect (scenario.quorum, scenario.max_delay, scenario.earliest_end) == (3, 0s, 0)
  expect parse("{four}beat 1000y\nlapse 33000y\nat 0s A requests start").lapse == 33
  expect parse("{four}beat 1000y\nlapse 36000y\nuntil 9000y").lapse == 36
  expect parse("{four}delay 999999us").max_delay == 999999us
  expect parse("{four}until {each("2s", "2999999us")}").earliest_end == 2
}

fn is_refused(text: Str, line_number: Int?, reason: Str) -> Bool {
  _ = parse(text) catch mistake {
    return mistake.line_number == line_number and mistake.message.contains(reason)
  }

  false
}

test "a scenario in which the rules couldn't hold is refused" {
  expect is_refused("stations A B C", 1, "at least 4 stations")
  expect is_refused("{four}quorum {each("1", "4", "-2", "two")}", 2, "from 2 to 3")
  expect is_refused("{four}{each("delay 1s", "beat 0s")}", none, "longer than the delay")
  expect is_refused("{four}at 0s A babbles\nat 9s B vanishes", 3, "A already is")
  expect is_refused("{four}beat 10000y", none, "too long")
  expect is_refused("{four}beat 1000y\nlapse 34000y\nat 0s A requests start", none, "too long")
}

test "a line that can't be understood is refused" {
  expect is_refused("# Nothing here.", none, "empty")
  expect is_refused("quorum 2", 1, "begin with `stations`")
  expect is_refused("stations A B C A", 1, "two stations are named A")
  expect is_refused("stations A B C D\u{1b}", 1, "control characters")
  expect is_refused("{four}{each(four, "quorum", "at 1s")}", 2, "expected `quorum N`")
  expect is_refused("{four}beat 1s\nbeat 2s", 3, "beat is set twice")
  expect is_refused("{four}lapse 10s\nlapse 10s", 3, "lapse is set twice")
  expect is_refused("{four}lapse {each("-1s", "never")}", 2, "expected a time")
  expect is_refused("{four}{each("lapse", "lapse 1s 2s")}", 2, "`lapse TIME`")
  expect is_refused("{four}at 1s A lags -1s", 2, "expected a time")
  expect is_refused("{four}at {each("-1s", "soon", "99999y")} A babbles", 2, "expected a time")
  expect is_refused(
    "{four}at 1s {each("E babbles", "A babbles for E")}",
    2,
    "no station is named E",
  )
  expect is_refused("{four}at 1s A requests lunch", 2, "but found lunch")
  expect is_refused(
    "{four}at 1s A {each("sinks", "requests", "")}",
    2,
    "expected `requests SIGNAL`",
  )
  expect is_refused("{four}at 1s A babbles {each("for", "B")}", 2, "followed by `for`")
}

table Ending | text: Str {
  lf         | "\n"
  cr_lf      | "\r\n"
  cr         | "\r"
}

data Line { asks_at: Tenths?, has_comment: Bool, ending: Ending }

test "with any mix of endings, every line is read, and counts as one" (lines: List<Line>) {
  var text: Text = four, asked = List<Duration>()
  for line in lines {
    if line.asks_at is some(when) {
      text += "at {when * 100}ms A requests start"
      asked.push(when * 100ms)
    }

    if line.has_comment { text += "# a comment" }

    // With nothing between them, the two endings would be one CRLF.
    if line.ending == :lf and text.ends_with("\r") { text += " " }
    text += line.ending.text
  }

  expect parse(text).events.map(event => event.time) == asked.sorted()
  expect is_refused("{text}lunch", lines.size + 2, "expected `quorum N`")
}

test "a countdown takes three times, each shorter than the last and above 0s" {
  miscounted = ["", "5m", "5m 4m", "5m 4m 1m 30s", "5m 4m soon 1m"]
  unordered = ["5m 5m 1m", "5m 4m 4m", "1m 4m 5m", "5m 1m 4m", "5m 4m 0s", "5m 4m -1m"]
  unreadable = ["soon 4m 1m", "5m 4 1m", "5m 4m soon", "99999y 4m 1m"]
  for times in miscounted[..] + unordered + unreadable {
    expect is_refused("{four}countdown {times}", 2, "a countdown takes three times")
  }
}

test "each of a countdown's times has to be a whole number of beats" {
  times = each("7s 4s 2s", "6s 3s 2s", "6s 4s 1s", "6s 4s 2000001us")
  lines = each("countdown {times}\nbeat 2s", "beat 2s\ncountdown {times}")
  expect is_refused("{four}{lines}", none, "countdown must be a whole number of beats")
  expect is_refused("{four}countdown 3s 2s 500ms", none, "whole number of beats")
  expect is_refused("{four}countdown {times}\nbeat 0s", none, "longer than the delay")
}

test "a countdown's signals can't be requested, invented or hidden" {
  verb = each("requests", "invents", "hides")
  name = each("resume", "warning", "preparatory", "one-minute", "one_minute")
  expect is_refused("{four}countdown 5m 4m 1m\nat 0s A {verb} {name}", 3, "but found {name}")
}

test "a notice needs a countdown, and neither can be set twice" {
  counted = "{four}countdown 5m 4m 1m\n"
  expect is_refused("{four}notice {each("0s", "1m")}", none, "a notice needs a countdown")
  expect is_refused("{counted}countdown 5m 4m 1m", 3, "countdown is set twice")
  expect is_refused("{counted}notice 0s\nnotice 0s", 4, "notice is set twice")
  expect is_refused("{counted}notice {each("-1s", "soon")}", 3, "expected a time")
  expect is_refused(
    "{counted}{each("notice", "notice 1s 2s", "lunch")}",
    3,
    "`countdown TIME TIME TIME`, `notice TIME`",
  )
}

test "a run that's too long allows for a notice and a countdown, unless it has an until" {
  slow = "{four}beat 1000y\nlapse 3000y\ncountdown 20000y 2000y 1000y\n"
  expect parse("{slow}notice 10000y").countdown?.notice == 10
  expect is_refused("{slow}notice 10001y", none, "too long")
  expect parse("{slow}notice 36000y\nuntil 9000y").countdown?.notice == 36

  // These are the most beats that a scenario can ask for.
  most = "{four}beat 1us\nlapse 36000y\ncountdown 36000y 2us 1us\nnotice 36000y\n"
  expect is_refused("{most}at 36000y A requests start", none, "too long")
}
