// How the stations agree on who has asked for what, though one of them lies.
//
// An agreement takes two rounds, of one beat each. In the first, every station announces its own
// requests. In the second, every station relays all the announcements that it heard. A request is
// confirmed once two stations other than its origin have relayed it:
//
// - If the origin is healthy, it announced the same thing to everyone. At least two healthy
//   witnesses relay that truly, and the liar alone can't make up the two for anything else.
// - If the origin is the liar, every witness is healthy, so everyone counts the same relays.
//
// This is Lamport, Shostak and Pease's "oral messages" algorithm, for one traitor.
import ./signals { Signal, Signals }

// An origin, a liar and two healthy witnesses.
pub const min_stations = 4

// What a station sends to every station, itself included, on every beat. It serves two overlapping
// agreements, which are told apart by their age, so it needs no beat number.
pub data Message {
  // The first round of a new agreement: the sender's own requests.
  announced: Signals,
  // The second round of the previous one: what the sender heard each station announce.
  relayed: Frozen<List<Signals>>,
}

// An inbox has a slot for each station, with the message that came from it since the last beat.
pub type Inbox = List<Message?>

// A message that's missing or too short says nothing.
pub fn relays(message: Message?, origin: Int, signal: Signal) -> Bool {
  message is some(sent) and sent.relayed.get(origin) is some(heard) and heard.has(signal)
}

pub spec fn is_witness(inbox: [Message?], sender: Int, origin: Int, signal: Signal) -> Bool {
  sender != origin and 0 <= sender < inbox.size and relays(inbox[sender], origin, signal)
}

pub spec fn witness_count(inbox: [Message?], origin: Int, signal: Signal) -> Int {
  range_list(0, inbox.size).count(sender => is_witness(inbox, sender, origin, signal))
}

pub spec fn confirmed_count(inbox: [Message?], signal: Signal) -> Int {
  range_list(0, inbox.size).count(origin => witness_count(inbox, origin, signal) >= 2)
}

pub fn is_confirmed(inbox: [Message?], origin: Int, signal: Signal) -> Bool {
  claim result == (witness_count(inbox, origin, signal) >= 2)

  var witnesses = 0
  for witness, message in inbox {
    if witness != origin and relays(message, origin, signal) { witnesses += 1 }
  }

  witnesses >= 2
}

fn count_confirmed(inbox: [Message?], signal: Signal) -> Int {
  claim result == confirmed_count(inbox, signal)

  var origins = 0
  for origin in 0..inbox.size {
    if is_confirmed(inbox, origin, signal) { origins += 1 }
  }

  origins
}

// Finishes the older agreement: returns each signal that a quorum of stations has asked for.
pub fn agreed_signals(inbox: [Message?], quorum: Int) -> Signals {
  claim every signal: Signal {
    result.has(signal) == (confirmed_count(inbox, signal) >= quorum)
  }

  Signals.where_true(signal => count_confirmed(inbox, signal) >= quorum)
}
