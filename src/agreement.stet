// How the stations agree on who has asked for what, though one of them lies.
//
// An agreement takes two rounds, of one beat each. In the first, every station announces its own
// requests. In the second, every station relays all the announcements that it heard. A request is
// confirmed once two stations other than its origin have relayed it:
//
// - If the origin is healthy, it announced the same thing to everyone. At least two healthy
//   witnesses relay that truly, and the liar alone can't make up the two for anything else.
// - If the origin is the liar, every witness is healthy, so everyone counts the same relays.
//
// This is Lamport, Shostak and Pease's "oral messages" algorithm, for one traitor.
import ./signals { Request, Requests }

// An origin, a liar and two healthy witnesses.
pub const min_stations = 4

// What a station sends to every station, itself included, on every beat. It serves two overlapping
// agreements, which are told apart by their age, so it needs no beat number.
pub data Message {
  // The first round of a new agreement: the sender's own requests.
  announced: Requests,
  // The second round of the previous one: what the sender heard each station announce.
  relayed: Frozen<List<Requests>>,
}

// An inbox has a slot for each station, with the message that came from it since the last beat.
pub type Inbox = List<Message?>

// A message that's missing or too short says nothing.
pub fn relays(message: Message?, origin: Int, request: Request) -> Bool {
  message is some(sent) and sent.relayed.get(origin) is some(heard) and heard.has(request)
}

pub spec fn is_witness(inbox: [Message?], sender: Int, origin: Int, request: Request) -> Bool {
  sender != origin and 0 <= sender < inbox.size and relays(inbox[sender], origin, request)
}

pub spec fn witness_count(inbox: [Message?], origin: Int, request: Request) -> Int {
  range_list(0, inbox.size).count(sender => is_witness(inbox, sender, origin, request))
}

pub spec fn confirmed_count(inbox: [Message?], request: Request) -> Int {
  range_list(0, inbox.size).count(origin => witness_count(inbox, origin, request) >= 2)
}

pub fn is_confirmed(inbox: [Message?], origin: Int, request: Request) -> Bool {
  claim result == (witness_count(inbox, origin, request) >= 2)

  var witnesses = 0
  for witness, message in inbox {
    if witness != origin and relays(message, origin, request) { witnesses += 1 }
  }

  witnesses >= 2
}

fn count_confirmed(inbox: [Message?], request: Request) -> Int {
  claim result == confirmed_count(inbox, request)

  var origins = 0
  for origin in 0..inbox.size {
    if is_confirmed(inbox, origin, request) { origins += 1 }
  }

  origins
}

// Finishes the older agreement: returns each request that a quorum of stations has made.
pub fn agreed_requests(inbox: [Message?], quorum: Int) -> Requests {
  claim every request: Request {
    result.has(request) == (confirmed_count(inbox, request) >= quorum)
  }

  Requests.where_true(request => count_confirmed(inbox, request) >= quorum)
}
