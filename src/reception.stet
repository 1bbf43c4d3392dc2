// How well a station hears the others, and when it stands down.
//
// A station that loses messages may miss a postponement, and a silent boat is better than a false
// gun. So it's unsure of itself on a beat when its reception is patchy. With a countdown, that
// isn't enough, since the gun comes long after what it missed. So it stands down, and stays unsure
// until a postponement or a recall puts everyone back at the same point.
import ./agreement { Message }
import ./signals { Request }

pub type Reception {
  // The station's place in the list of stations, and so its own slot in an inbox.
  pub readonly position: Int,
  // Whether a message came from each station on the last beat. Before the first, they all did.
  pub readonly was_heard: Frozen<List<Bool>>,
  pub readonly is_stood_down: Bool = false,
}

pub fn Reception.new(position: Int, station_count: Size) -> Reception {
  Reception { position, was_heard: Frozen.of(List.filled(station_count, true)) }
}

// Takes a beat's messages and the request that has won on it, and stands the station down or brings
// it back. Returns whether the station is unsure on this beat.
pub fn Reception.judge(
  edit self,
  inbox: [Message?],
  winner: Request?,
  quorum: Int,
  can_stand_down: Bool,
) -> Bool {
  require inbox.size == @was_heard.size

  is_patchy = @is_patchy(inbox)
  if can_stand_down {
    is_out_of_touch = is_patchy or @hears_too_few(inbox, quorum)
    is_called_off = winner == :postponement or winner == :recall
    @is_stood_down = is_out_of_touch or (@is_stood_down and not is_called_off)
  }

  @remember(inbox)
  is_patchy or @is_stood_down
}

// Says whether fewer than two other stations were heard from on both this beat and the one before.
// Those are the two rounds of the agreement that's ending, so it may have missed a request.
fn Reception.is_patchy(self, inbox: [Message?]) -> Bool {
  claim result == not @hears_steadily(inbox)

  var others = 0
  for sender, message in inbox {
    if sender != @position and message is not none and @was_heard[sender] { others += 1 }
  }

  others < 2
}

// Says whether messages have come from too few of the other stations, whatever they say.
fn Reception.hears_too_few(self, inbox: [Message?], quorum: Int) -> Bool {
  claim result == not @hears_enough(inbox, quorum)

  var others = 0
  for sender, message in inbox {
    if sender != @position and message is not none { others += 1 }
  }

  // All the others but one are enough at any quorum. Otherwise the faulty station could make a
  // healthy one stand down, just by not sending to it.
  others < min(quorum, inbox.size - 2)
}

fn Reception.remember(edit self, inbox: [Message?]) {
  // This seldom changes, so most beats need no new list.
  if any sender, message in inbox { @was_heard[sender] != (message is not none) } {
    @was_heard = Frozen.of(inbox.map(message => message is not none))
  }
}

// The rest are the terms in which claims speak of reception.

pub spec fn Reception.hears(self, inbox: [Message?], sender: Int) -> Bool {
  sender != @position and 0 <= sender < inbox.size and inbox[sender] is not none
}

pub spec fn Reception.hears_again(self, inbox: [Message?], sender: Int) -> Bool {
  @hears(inbox, sender) and @was_heard.get(sender) == true
}

// Says whether it has heard from a quorum of the others, or else from all of them but one.
pub spec fn Reception.hears_enough(self, inbox: [Message?], quorum: Int) -> Bool {
  others = range_list(0, inbox.size).count(sender => @hears(inbox, sender))
  others >= quorum or others >= inbox.size - 2
}

// Says whether its reception isn't patchy.
pub spec fn Reception.hears_steadily(self, inbox: [Message?]) -> Bool {
  range_list(0, inbox.size).count(sender => @hears_again(inbox, sender)) >= 2
}

// Says whether the stations that it remembers hearing from are just those in this inbox.
pub spec fn Reception.remembers(self, inbox: [Message?]) -> Bool {
  @was_heard.size == inbox.size
    and every sender, message in inbox { @was_heard[sender] == (message is not none) }
}
