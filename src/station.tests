const start = Signals { start: true }
const quiet = Signals {}

// Returns an inbox in which all four stations announce a start, and relay this about everyone.
fn inbox_relaying(heard: Signals) -> List<Message?> {
  List.filled(4, some(Message { announced: start, relayed: Frozen.of(List.filled(4, heard)) }))
}

test "a request is announced on every beat until it's answered" {
  var station = Station.new(3, 30, none, 4)
  expect station.beat([none, none, none, none], start) is none
  expect station.beat([none, none, none, none], quiet) is none
  expect station.message().announced == start

  expect station.beat(inbox_relaying(start), quiet) == :start
  expect station.message().announced == quiet
}

test "a request is announced until it lapses, and asking again renews just that one" {
  var station = Station.new(3, 2, none, 4)
  both = Signals { start: true, recall: true }
  var announced = List<Signals>()
  for requests in [both, quiet, start, quiet, quiet, quiet] {
    expect station.beat([none, none, none, none], requests) is none
    announced.push(station.message().announced)
  }

  expect announced == [both, both, both, start, start, quiet]
}

test "announcements are relayed on the next beat, and silence is relayed as no request" {
  var station = Station.new(3, 30, none, 4), inbox = inbox_relaying(quiet)
  inbox[2] = none
  expect station.beat(inbox, quiet) is none
  expect station.message().relayed.value == [start, start, quiet, start]
}

test "a signal wipes what it answered from the agreement that's half done" {
  var station = Station.new(3, 30, none, 4)
  expect station.beat(inbox_relaying(start), quiet) == :start
  expect station.message().relayed.value == [quiet, quiet, quiet, quiet]
}

test "a request that came just before a signal is answered by it" {
  var station = Station.new(3, 30, none, 4)
  expect station.beat(inbox_relaying(Signals.only(:postponement)), start) == :postponement
  expect station.standing == Standing {}
}
