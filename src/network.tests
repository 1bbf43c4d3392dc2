import ./signals { Request, Requests }

fn asking(request: Request) -> Message {
  Message { announced: Requests.only(request), relayed: Frozen.of([]) }
}

fn to_station_1(request: Request, arrives: Duration) -> Packet {
  Packet { sender: 0, receiver: 1, message: asking(request), arrives }
}

test "a message is delivered once, to its receiver, on the first beat after it arrives" {
  var network = Network.new(2)
  network.send(to_station_1(:start, each(1s, 1999ms)))
  expect network.deliver(1s) == [[none, none], [none, none]]
  expect network.deliver(2s) == [[none, none], [asking(:start), none]]
  expect network.deliver(3s) == [[none, none], [none, none]]
}

test "of two messages from one sender, the one that arrives last is kept" {
  var network = Network.new(2)
  network.send(to_station_1(:start, 900ms))
  network.send(to_station_1(:recall, 100ms))
  expect network.deliver(1s)[1][0] == asking(:start)
}

test "of messages that arrive at the same instant, the one that was sent last is kept" {
  var network = Network.new(2)
  for _ in 0..each(1..9) { network.send(to_station_1(:start, 500ms)) }
  network.send(to_station_1(:recall, 500ms))
  expect network.deliver(1s)[1][0] == asking(:recall)
}

// There are so few stations and moments that many packets tie.
type Pair = Int where 0 <= it <= 1
type Halves = Int where 0 <= it <= 3

data Post { sender: Pair, receiver: Pair, takes: Halves }

test "the network agrees with a plain list of all that was sent" (rounds: List<List<Post>>) {
  var network = Network.new(2), sent = List<Packet>()
  for round, posts in rounds {
    began = round * 1s
    for post in posts {
      // Each message has a length of its own, to tell it from the others.
      relayed = Frozen.of(List.filled(sent.size, Requests {}))
      packet = Packet {
        sender: post.sender,
        receiver: post.receiver,
        message: Message { announced: Requests {}, relayed },
        arrives: began + post.takes * 500ms,
      }

      network.send(packet)
      sent.push(packet)
    }

    // The sort is stable, so packets that tie stay in the order that they were sent.
    arrived = sent.filter(one => began <= one.arrives < began + 1s).sorted_by(one => one.arrives)
    expect network.deliver(began + 1s)
      == List.filled_by(2, receiver => List.filled_by(2, sender => {
        arrived.last_where(one => one.sender == sender and one.receiver == receiver)?.message
      }))
  }
}
