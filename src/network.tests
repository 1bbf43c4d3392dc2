import ./signals { Signal, Signals }

fn asking(signal: Signal) -> Message {
  Message { announced: Signals.only(signal), relayed: Frozen.of([]) }
}

fn to_station_1(signal: Signal, arrives: Duration) -> Packet {
  Packet { sender: 0, receiver: 1, message: asking(signal), arrives }
}

test "a message is delivered once, to its receiver, on the first beat after it arrives" {
  var network = Network.new(2)
  network.send(to_station_1(:start, each(1s, 1999ms)))
  expect network.deliver(1s) == [[none, none], [none, none]]
  expect network.deliver(2s) == [[none, none], [asking(:start), none]]
  expect network.deliver(3s) == [[none, none], [none, none]]
}

test "of two messages from one sender, the one that arrives last is kept" {
  var network = Network.new(2)
  network.send(to_station_1(:start, 900ms))
  network.send(to_station_1(:recall, 100ms))
  expect network.deliver(1s)[1][0] == asking(:start)
}
