// The simulated radio network. Times are counted from the beginning of the run.
import ./agreement { Inbox, Message }

pub data Packet { sender: Int, receiver: Int, message: Message, arrives: Duration }

// Packets are numbered in the order that they're sent.
data Flight { packet: Packet, number: Int }

pub type Network { station_count: Size, in_flight: Heap<Flight>, sent_count: Int = 0 }

// A heap gives up items that tie in any order, so the number has to settle it.
fn arrives_first(a: Flight, b: Flight) -> Bool {
  a.packet.arrives < b.packet.arrives
    or (a.packet.arrives == b.packet.arrives and a.number < b.number)
}

pub fn Network.new(station_count: Size) -> Network { Network { station_count, in_flight: Heap() } }

pub fn Network.send(edit self, take packet: Packet) {
  require 0 <= packet.sender < @station_count and 0 <= packet.receiver < @station_count

  @in_flight.push(Flight { packet, number: @sent_count }, arrives_first)
  @sent_count += 1
}

// Returns each station's inbox, with what has arrived before `now`. A message has no beat number,
// so a late one can't be told from a fresh one, and a station keeps the last from each sender.
pub fn Network.deliver(edit self, now: Duration) -> List<Inbox> {
  var inboxes = List.filled(@station_count, List<Message?>.filled(@station_count, none))
  while @in_flight.peek() is some(next) and next.packet.arrives < now {
    Flight { packet, .. } =
      @in_flight.pop(arrives_first) else panic("a packet was there to peek at")
    inboxes[packet.receiver][packet.sender] = packet.message
  }

  inboxes
}
