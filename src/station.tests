const start = Requests { start: true }
const quiet = Requests {}

// Returns an inbox with a message from each station that's marked with a y. They all relay the same
// requests from everyone, and announce the same of their own.
fn inbox_from(marks: Str, heard: Requests = quiet, announced: Requests = quiet) -> List<Message?> {
  message = Message { announced, relayed: Frozen.of(List.filled(marks.size, heard)) }
  marks.bytes.map(mark => if mark == 'y' { some(message) } else { none })
}

test "a request is announced on every beat until it's answered" {
  var station = Station.new(0, 3, 30, none, 4)
  expect station.beat([none, none, none, none], start) is none
  expect station.beat([none, none, none, none], quiet) is none
  expect station.message().announced == start

  expect station.beat(inbox_from("yyyy", announced: start), quiet) is none
  expect station.beat(inbox_from("yyyy", start, announced: start), quiet) == :start
  expect station.message().announced == quiet
}

test "a request is announced until it lapses, and asking again renews just that one" {
  var station = Station.new(0, 3, 2, none, 4)
  both = Requests { start: true, recall: true }
  var announced = List<Requests>()
  for requests in [both, quiet, start, quiet, quiet, quiet] {
    expect station.beat([none, none, none, none], requests) is none
    announced.push(station.message().announced)
  }

  expect announced == [both, both, both, start, start, quiet]
}

test "announcements are relayed on the next beat, and silence is relayed as no request" {
  var station = Station.new(0, 3, 30, none, 4), inbox = inbox_from("yyyy", announced: start)
  inbox[2] = none
  expect station.beat(inbox, quiet) is none
  expect station.message().relayed.value == [start, start, quiet, start]
}

test "a signal wipes what it answered from the agreement that's half done" {
  var station = Station.new(0, 3, 30, none, 4)
  expect station.beat(inbox_from("yyyy", start, announced: start), quiet) == :start
  expect station.message().relayed.value == [quiet, quiet, quiet, quiet]
}

test "a request that came just before a signal is answered by it" {
  var station = Station.new(0, 3, 30, none, 4)
  expect station.beat(inbox_from("yyyy", Requests.only(:postponement), announced: start), start)
    == :postponement
  expect station.held == HeldRequests {}
}

const short_countdown = Countdown { warning: 3, preparatory: 2, one_minute: 1, notice: 1 }

// Says whether the first station gives the warning that these stations relay a quorum for.
fn warns(quorum: Quorum, marks: Str) -> Bool {
  var station = Station.new(0, quorum, 30, short_countdown, marks.size)
  station.beat(inbox_from(marks, start), quiet) == :warning
}

test "a station has to hear from a quorum of the others, and its own message doesn't count" {
  expect warns(4, "yyyyy..") and warns(4, ".yyyy..")
  expect not warns(4, "yyyy...")
  expect warns(4, "yyyyy.") and not warns(4, "yyyy..")
}

test "if the quorum is all the others, a station can miss one of them, but not two" {
  expect warns(3, "yyy.") and warns(5, "yyyyy.")
  expect not warns(5, "yyyy..")
}

// Says whether the first station gives a warning, after a quiet beat when it heard from these.
fn warns_after(marks_before: Str, marks: Str) -> Bool {
  var station = Station.new(0, 2, 30, short_countdown, marks.size)
  _ = station.beat(inbox_from(marks_before), quiet)
  station.beat(inbox_from(marks, start), quiet) == :warning
}

test "a station has to hear from the same two others on two beats running" {
  expect warns_after("y.yy", "y.yy") and not warns_after("y.yy", "yy.y")
  expect warns_after("yyyy...", "y.yyyyy") and not warns_after("yyyy...", "y..yyyy")
}

test "a message that says nothing keeps a station in touch" {
  var station = Station.new(0, 2, 30, short_countdown, 4)
  empty = Message { announced: quiet, relayed: Frozen.of([]) }
  expect station.beat(inbox_from("yyyy", start, announced: start), quiet) == :warning
  expect station.beat(List.filled(4, some(empty)), quiet) == :preparatory
}

test "a stood-down station gives a postponement or a recall, which brings it back if it's in touch" {
  request = each(Request.postponement, Request.recall)
  var station = Station.new(0, 4, 30, short_countdown, 6)
  expect station.beat(inbox_from("yyyy..", Requests.only(request)), quiet) == request.signal()
  expect station.beat(inbox_from("yyyyyy", start), quiet) is none

  expect station.beat(inbox_from("yyyyy.", Requests.only(request)), quiet) == request.signal()
  expect station.beat(inbox_from("yyyyyy", start), quiet) == :resume
}

test "a start that's left out answers just what it would have, and being cut off answers nothing" {
  var station = Station.new(0, 2, 30, each(none, some(short_countdown)), 4)
  both = Requests { start: true, recall: true }
  expect station.beat(inbox_from("y..."), both) is none
  expect station.message().announced == both

  expect station.beat(inbox_from("yyyy", start, announced: start), each(quiet, start)) is none
  expect station.message().announced == Requests.only(:recall)
  expect station.message().relayed.value == [quiet, quiet, quiet, quiet]
}

test "without a countdown, a station that hears from fewer than a quorum still gives a start" {
  var station = Station.new(0, 4, 30, none, 6)
  expect station.beat(inbox_from("yyyy..", start), quiet) == :start
}

test "without a countdown, patchy reception leaves out just a start, and for that beat alone" {
  request = each(Request.all)
  var station = Station.new(0, 3, 30, none, 4)
  expect station.beat(inbox_from("y..."), quiet) is none
  expect station.beat(inbox_from("yyyy", Requests.only(request)), quiet)
    == if request == :start { none } else { some(request.signal()) }
  expect station.beat(inbox_from("yyyy", start), quiet) == :start
}
