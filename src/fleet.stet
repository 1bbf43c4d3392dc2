// All the stations together, taking one beat at a time. No station ever sees this: it's where the
// rules about the whole regatta are stated.
import ./agreement { Inbox, min_stations }
import ./signals { Signal, Signals }
import ./station { Quorum, Station }

pub type Fleet {
  pub readonly stations: List<Station>,
  pub readonly quorum: Quorum,
  // The position of the faulty station, if there is one. It has a Station like the others, which
  // works out what it should have said, but nothing is assumed about what it does say.
  pub readonly faulty: Int?,
}

pub fn Fleet.new(size: Size, quorum: Quorum, faulty: Int?) -> Fleet {
  require size >= min_stations

  Fleet { stations: List.filled(size, Station.new(quorum, size)), quorum, faulty }
}

// Says whether an inbox holds the latest message of every healthy station. The faulty station's
// slot may hold anything.
fn Fleet.has_heard_healthy(self, inbox: Inbox) -> Bool {
  inbox.size == @stations.size and every sender, station in @stations {
    sender == @faulty or inbox[sender] == station.message()
  }
}

// Gives each station its inbox and its official's new requests, and returns each one's signal.
pub fn Fleet.beat(edit self, inboxes: [Inbox], requests: [Signals]) -> List<Signal?> {
  require inboxes.size == @stations.size and requests.size == @stations.size

  // This is all that's asked of the network.
  require every at, inbox in inboxes { at == @faulty or @has_heard_healthy(inbox) }

  var given = List<Signal?>()
  for at, edit station in @stations { given.push(station.beat(inboxes[at], requests[at])) }
  given
}
