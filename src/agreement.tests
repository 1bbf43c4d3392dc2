// Returns a message that relays a request for a start from each station that's marked with a y.
fn relaying(marks: Str) -> Message? {
  heard = marks.bytes.map(mark => Requests { start: mark == 'y' })
  Message { announced: Requests {}, relayed: Frozen.of(heard) }
}

test "two witnesses confirm a request, and one doesn't" {
  inbox: Inbox = [none, none, relaying("yy.."), relaying("y...")]
  expect is_confirmed(inbox, 0, :start)
  expect not is_confirmed(inbox, 1, :start)
  expect not is_confirmed(inbox, 0, :recall)
}

test "a station is no witness to its own request" {
  inbox: Inbox = [relaying("y..."), relaying("y..."), none, none]
  expect not is_confirmed(inbox, 0, :start)
}

test "a signal is agreed when a quorum of requests is confirmed" {
  inbox: Inbox = [relaying("yy.."), relaying("yy.."), relaying("yy.."), relaying("..yy")]
  expect agreed_requests(inbox, 2) == Requests.only(:start)
  expect agreed_requests(inbox, 3) == Requests {}
}

test "a relay of the wrong length counts only for the stations that it covers" {
  inbox: Inbox = [relaying(""), relaying("y"), relaying("yyyyyy"), relaying("y...yy")]
  expect agreed_requests(inbox, 1) == Requests.only(:start)
  expect agreed_requests(inbox, 2) == Requests {}
}
