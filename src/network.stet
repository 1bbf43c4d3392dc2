// The simulated radio network. Times are counted from the beginning of the run.
import ./agreement { Inbox, Message }

pub data Packet { sender: Int, receiver: Int, message: Message, arrives: Duration }

// Packets are numbered in the order that they're sent.
pub data Flight { packet: Packet, number: Int }

pub type Network { pub readonly station_count: Size, in_flight: Heap<Flight>, sent_count: Int = 0 }
  claim is_heap(@in_flight.items(), arrives_first)
  claim every flight in @flights() {
    flight.number < @sent_count
      and 0 <= flight.packet.sender < @station_count
      and 0 <= flight.packet.receiver < @station_count
  }

pub spec fn Network.flights(self) -> [Flight] { @in_flight.items() }

pub spec fn Flight.is_on(self, sender: Int, receiver: Int) -> Bool {
  @packet.sender == sender and @packet.receiver == receiver
}

// Says whether a packet is the last to arrive on its link before `now`. Of those that arrive at the
// same instant, it's the last that was sent.
pub spec fn Flight.is_last_of(self, flights: [Flight], now: Duration) -> Bool {
  @packet.arrives < now and every other in flights {
    if other != self
        and other.is_on(@packet.sender, @packet.receiver)
        and other.packet.arrives < now {
      other.packet.arrives < @packet.arrives
        or (other.packet.arrives == @packet.arrives and other.number < @number)
    }
  }
}

pub spec fn holds_arrival(
  slot: Message?,
  flights: [Flight],
  sender: Int,
  receiver: Int,
  now: Duration,
) -> Bool {
  if slot is some(message) {
    any flight in flights {
      flight.is_on(sender, receiver)
        and flight.packet.arrives < now
        and flight.packet.message == message
    }
  } else {
    every flight in flights {
      not flight.is_on(sender, receiver) or flight.packet.arrives >= now
    }
  }
}

// A heap gives up items that tie in any order, so the number has to settle it.
fn arrives_first(a: Flight, b: Flight) -> Bool {
  a.packet.arrives < b.packet.arrives
    or (a.packet.arrives == b.packet.arrives and a.number < b.number)
}

pub fn Network.new(station_count: Size) -> Network {
  claim result.station_count == station_count and result.flights().is_empty()

  Network { station_count, in_flight: Heap() }
}

pub fn Network.send(edit self, take packet: Packet) {
  require 0 <= packet.sender < @station_count and 0 <= packet.receiver < @station_count
  claim @station_count == old @station_count

  // Just this packet is added, with a higher number than any other's.
  claim every flight: Flight {
    @flights().has(flight)
      == ((old self).flights().has(flight)
        or flight == Flight { packet: old packet, number: old @sent_count })
  }

  @in_flight.push(Flight { packet, number: @sent_count }, arrives_first)
  @sent_count += 1
}

// Returns each station's inbox, with what has arrived before `now`. A message has no beat number,
// so a late one can't be told from a fresh one, and a station keeps the last from each sender.
pub fn Network.deliver(edit self, now: Duration) -> List<Inbox> {
  claim @station_count == old @station_count
  claim result.size == @station_count and every inbox in result { inbox.size == @station_count }

  // Just the packets that haven't arrived are left.
  claim every flight: Flight {
    @flights().has(flight) == ((old self).flights().has(flight) and flight.packet.arrives >= now)
  }

  // A slot is only empty if nothing arrived for it, and otherwise holds something that did…
  claim every receiver, inbox in result {
    every sender, slot in inbox {
      holds_arrival(slot, (old self).flights(), sender, receiver, now)
    }
  }

  // …which is the last.
  claim every flight in (old self).flights() {
    if flight.is_last_of((old self).flights(), now) {
      result[flight.packet.receiver][flight.packet.sender] == flight.packet.message
    }
  }

  spec sent = @flights()
  var inboxes = List.filled(@station_count, List<Message?>.filled(@station_count, none))
  while @in_flight.peek() is some(next) and next.packet.arrives < now {
    invariant every flight in @in_flight.items() { sent.has(flight) }

    // Packets leave the heap once they've arrived, and in order, so each slot's last write wins.
    invariant every flight in sent {
      @in_flight.items().has(flight)
        or (flight.packet.arrives < now
          and inboxes[flight.packet.receiver][flight.packet.sender] is not none)
    }

    invariant every flight in sent {
      @in_flight.items().has(flight)
        or every left in @in_flight.items() { not arrives_first(left, flight) }
    }

    invariant every receiver, inbox in inboxes {
      every sender, slot in inbox {
        slot is none or holds_arrival(slot, sent, sender, receiver, now)
      }
    }

    invariant every flight in sent {
      if flight.is_last_of(sent, now) and not @in_flight.items().has(flight) {
        inboxes[flight.packet.receiver][flight.packet.sender] == flight.packet.message
      }
    }

    Flight { packet, .. } =
      @in_flight.pop(arrives_first) else panic("a packet was there to peek at")
    inboxes[packet.receiver][packet.sender] = packet.message
  }

  proof heap_root_is_minimum(@in_flight.items(), arrives_first)
  inboxes
}
