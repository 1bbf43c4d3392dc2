// The rules that each station follows.
//
// A station can't know which beat the others think is the one to agree on, so it begins a new
// agreement on every beat, and each ends two beats later for everyone at once. It never numbers the
// beats, and reads no clock.
import ./agreement { Message, agreed_requests, confirmed_count }
import ./countdown { Countdown, Phase }
import ./signals { Request, Requests, Signal, answers, cancels }
import ./held_requests { Beats, HeldRequests }

// How many stations have to ask for a signal. With fewer than two, a liar could do it alone.
pub type Quorum = Int where it >= 2

pub type Station {
  // Its place in the list of stations, and so its own slot in an inbox.
  pub readonly position: Int,
  pub readonly quorum: Quorum,
  pub readonly lapse: Beats,
  pub readonly countdown: Countdown?,
  pub readonly phase: Phase,
  pub readonly held: HeldRequests,
  // What each station announced on the last beat, less what has been answered since.
  pub readonly announcements: Frozen<List<Requests>>,
  // Whether a message came from each station on the last beat. Before the first, they all did.
  pub readonly was_heard: Frozen<List<Bool>>,
}
  // Without a countdown, it never stands down.
  claim @countdown is not none or @phase == :idle

pub fn Station.new(
  position: Int,
  quorum: Quorum,
  lapse: Beats,
  countdown: Countdown?,
  station_count: Size,
) -> Station {
  Station {
    position,
    quorum,
    lapse,
    countdown,
    phase: :idle,
    held: HeldRequests {},
    announcements: Frozen.of(List.filled(station_count, Requests {})),
    was_heard: Frozen.of(List.filled(station_count, true)),
  }
}

// Returns what to send to every station after a beat.
pub fn Station.message(self) -> Message {
  Message { announced: Requests.where_true(request => @held.has(request)), relayed: @announcements }
}

fn announcement(message: Message?) -> Requests {
  if message is some(sent) { sent.announced } else { Requests {} }
}

pub spec fn Station.hears(self, inbox: [Message?], sender: Int) -> Bool {
  sender != @position and 0 <= sender < inbox.size and inbox[sender] is not none
}

pub spec fn Station.hears_again(self, inbox: [Message?], sender: Int) -> Bool {
  @hears(inbox, sender) and @was_heard.get(sender) == true
}

// Says whether it has heard from a quorum of the others, or else from all of them but one.
pub spec fn Station.hears_enough(self, inbox: [Message?]) -> Bool {
  others = range_list(0, inbox.size).count(sender => @hears(inbox, sender))
  others >= @quorum or others >= inbox.size - 2
}

// Says whether its reception isn't patchy.
pub spec fn Station.hears_steadily(self, inbox: [Message?]) -> Bool {
  range_list(0, inbox.size).count(sender => @hears_again(inbox, sender)) >= 2
}

pub spec fn Station.is_in_touch(self, inbox: [Message?]) -> Bool {
  @hears_enough(inbox) and @hears_steadily(inbox)
}

// Says whether the stations that it remembers hearing from are just those in this inbox.
pub spec fn Station.remembers(self, inbox: [Message?]) -> Bool {
  @was_heard.size == inbox.size
    and every sender, message in inbox { @was_heard[sender] == (message is not none) }
}

// Says whether messages have come from too few of the other stations, whatever they say.
fn Station.hears_too_few(self, inbox: [Message?]) -> Bool {
  claim result == not @hears_enough(inbox)

  var others = 0
  for sender, message in inbox {
    if sender != @position and message is not none { others += 1 }
  }

  // All the others but one are enough at any quorum. Otherwise the faulty station could make a
  // healthy one stand down, just by not sending to it.
  others < min(@quorum, inbox.size - 2)
}

// Says whether fewer than two other stations were heard from on both this beat and the one before.
// Those are the two rounds of the agreement that's ending, so it may have missed a request.
fn Station.is_patchy(self, inbox: [Message?]) -> Bool {
  claim result == not @hears_steadily(inbox)

  var others = 0
  for sender, message in inbox {
    if sender != @position and message is not none and @was_heard[sender] { others += 1 }
  }

  others < 2
}

// All that one beat does to a station, for the proofs about the fleet.
pub spec fn Station.steps_to(
  self,
  next: Station,
  inbox: [Message?],
  requests: Requests,
  given: Signal?,
) -> Bool {
  agreed = Requests {
    postponement: confirmed_count(inbox, :postponement) >= @quorum,
    recall: confirmed_count(inbox, :recall) >= @quorum,
    start: confirmed_count(inbox, :start) >= @quorum,
  }

  stands_down = @countdown is not none and not @is_in_touch(inbox)
  phase: Phase = if stands_down { :stood_down } else { @phase }
  leaves_out_start =
    agreed.winner() == :start and (phase == :stood_down or not @hears_steadily(inbox))
  answer: Signal? = if leaves_out_start { :start } else { given }
  given == (if leaves_out_start { none } else { phase.signal(agreed.winner(), @countdown) })
    and next.position == @position
    and next.quorum == @quorum
    and next.lapse == @lapse
    and next.countdown == @countdown
    and next.phase == (if stands_down { phase } else { phase.after_beat(given, @countdown) })
    and next.held == @held.after_beat(requests, answer, @lapse)
    and next.remembers(inbox)
    and next.announcements.size == inbox.size
    and every at, message in inbox {
      next.announcements[at] == announcement(message).left_after(answer)
    }
}

// Takes the messages and the official's requests that have come since the last beat, and returns
// the signal to give on this one.
pub fn Station.beat(edit self, inbox: [Message?], requests: Requests) -> Signal? {
  require inbox.size == @was_heard.size

  // A postponement that's agreed is given, whatever else is agreed.
  claim (result == :postponement) == (confirmed_count(inbox, :postponement) >= @quorum)

  // So is a recall, if there's no postponement, even by a station that has stood down.
  claim (result == :recall)
    == (result != :postponement and confirmed_count(inbox, :recall) >= @quorum)

  // Either one leaves the flag flying at a station that's in touch, whatever went before.
  claim if @countdown is not none and cancels(result) and (old self).is_in_touch(inbox) {
    @phase == :flag_flying
  }

  // A request is held until it's answered or its time runs out, and no longer. A start that has won
  // answers it even if the station leaves the signal out.
  claim every request: Request {
    is_left_out = confirmed_count(inbox, :start) >= @quorum
      and (@phase == :stood_down or not (old self).hears_steadily(inbox))
    has_time = (old @held).beats_left(request) is some(left) and left > 0
    is_answered = answers(result, request) or (request == :start and is_left_out)
    @held.has(request) == ((has_time or requests.has(request)) and not is_answered)
  }

  claim (old self).steps_to(self, inbox, requests, result)

  winner = agreed_requests(inbox, @quorum).winner()
  is_patchy = @is_patchy(inbox)

  // While it's out of touch, not even a postponement or a recall brings it back.
  stands_down = @countdown is not none and (@hears_too_few(inbox) or is_patchy)
  if stands_down { @phase = :stood_down }

  // With patchy reception, it may have missed a signal that outranks the start.
  leaves_out_start = winner == :start and (is_patchy or @phase == :stood_down)
  given = if leaves_out_start { none } else { @phase.signal(winner, @countdown) }
  if not stands_down { @phase = @phase.after_beat(given, @countdown) }

  // A start that's left out has still used up its requests, or they'd count toward a second race.
  answer: Signal? = if leaves_out_start { :start } else { given }
  @held = @held.after_beat(requests, answer, @lapse)

  // The next agreement is half done, and carries the requests that have just been answered. Every
  // healthy station drops the same ones from it, or the signal would sound twice.
  @announcements = Frozen.of(inbox.map(message => announcement(message).left_after(answer)))

  // This seldom changes, so most beats need no new list.
  if any sender, message in inbox { @was_heard[sender] != (message is not none) } {
    @was_heard = Frozen.of(inbox.map(message => message is not none))
  }

  given
}
