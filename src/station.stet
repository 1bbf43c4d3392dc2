// The rules that each station follows.
//
// A station can't know which beat the others think is the one to agree on, so it begins a new
// agreement on every beat, and each ends two beats later for everyone at once. It never numbers the
// beats, and reads no clock.
import ./agreement { Message, agreed_signals, confirmed_count }
import ./countdown { Countdown, Phase }
import ./signals { Signal, Signals, Sound, answers, cancels }
import ./standing { Beats, Standing }

// How many stations have to ask for a signal. With fewer than two, a liar could do it alone.
pub type Quorum = Int where it >= 2

pub type Station {
  // Its place in the list of stations, and so its own slot in an inbox.
  pub readonly position: Int,
  pub readonly quorum: Quorum,
  pub readonly lapse: Beats,
  pub readonly countdown: Countdown?,
  pub readonly phase: Phase,
  pub readonly standing: Standing,
  // What each station announced on the last beat, less what has been answered since.
  pub readonly heard: Frozen<List<Signals>>,
}

pub fn Station.new(
  position: Int,
  quorum: Quorum,
  lapse: Beats,
  countdown: Countdown?,
  station_count: Size,
) -> Station {
  Station {
    position,
    quorum,
    lapse,
    countdown,
    phase: :idle,
    standing: Standing {},
    heard: Frozen.of(List.filled(station_count, Signals {})),
  }
}

// Returns what to send to every station after a beat.
pub fn Station.message(self) -> Message {
  Message { announced: Signals.where_true(request => @standing.has(request)), relayed: @heard }
}

fn announcement(message: Message?) -> Signals {
  if message is some(sent) { sent.announced } else { Signals {} }
}

// Says whether the station at this position has heard from a quorum of the others, or else from all
// of them but one.
pub spec fn is_in_touch(inbox: [Message?], position: Int, quorum: Int) -> Bool {
  others = range_list(0, inbox.size).count(sender => is_from_other(inbox, position, sender))
  others >= quorum or others >= inbox.size - 2
}

pub spec fn is_from_other(inbox: [Message?], position: Int, sender: Int) -> Bool {
  sender != position and 0 <= sender < inbox.size and inbox[sender] is not none
}

// Says whether messages have come from too few of the other stations, whatever they say.
fn Station.is_out_of_touch(self, inbox: [Message?]) -> Bool {
  claim result == not is_in_touch(inbox, @position, @quorum)

  var others = 0
  for sender, message in inbox {
    if sender != @position and message is not none { others += 1 }
  }

  // All the others but one are enough at any quorum. Otherwise the faulty station could make a
  // healthy one stand down, just by not sending to it.
  others < min(@quorum, inbox.size - 2)
}

// All that one beat does to a station, for the proofs about the fleet.
pub spec fn Station.steps_to(
  self,
  next: Station,
  inbox: [Message?],
  requests: Signals,
  given: Sound?,
) -> Bool {
  agreed = Signals {
    postponement: confirmed_count(inbox, :postponement) >= @quorum,
    recall: confirmed_count(inbox, :recall) >= @quorum,
    start: confirmed_count(inbox, :start) >= @quorum,
  }

  stands_down = @countdown is not none and not is_in_touch(inbox, @position, @quorum)
  phase: Phase = if stands_down { :stood_down } else { @phase }
  given == phase.signal(agreed.winner(), @countdown)
    and next.position == @position
    and next.quorum == @quorum
    and next.lapse == @lapse
    and next.countdown == @countdown
    and next.phase == (if stands_down { phase } else { phase.after_beat(given, @countdown) })
    and next.standing == @standing.after_beat(requests, given, @lapse)
    and next.heard.size == inbox.size
    and every at, message in inbox { next.heard[at] == announcement(message).left_after(given) }
}

// Takes the messages and the official's requests that have come since the last beat, and returns
// the signal to give on this one.
pub fn Station.beat(edit self, inbox: [Message?], requests: Signals) -> Sound? {
  // A postponement that's agreed is given, whatever else is agreed.
  claim (result == :postponement) == (confirmed_count(inbox, :postponement) >= @quorum)

  // So is a recall, if there's no postponement, even by a station that has stood down.
  claim (result == :recall)
    == (result != :postponement and confirmed_count(inbox, :recall) >= @quorum)

  // Either one leaves the flag flying at a station that's in touch, whatever went before.
  claim if @countdown is not none and cancels(result) and is_in_touch(inbox, @position, @quorum) {
    @phase == :flag_flying
  }

  // A request stands until a signal answers it or its time runs out, and no longer.
  claim every request: Signal {
    has_time = (old @standing).beats_left(request) is some(left) and left > 0
    @standing.has(request) == ((has_time or requests.has(request)) and not answers(result, request))
  }

  claim (old self).steps_to(self, inbox, requests, result)

  // While it's out of touch, not even a postponement or a recall brings it back.
  stands_down = @countdown is not none and @is_out_of_touch(inbox)
  if stands_down { @phase = :stood_down }
  given = @phase.signal(agreed_signals(inbox, @quorum).winner(), @countdown)
  if not stands_down { @phase = @phase.after_beat(given, @countdown) }
  @standing = @standing.after_beat(requests, given, @lapse)

  // The next agreement is half done, and carries the requests that have just been answered. Every
  // healthy station drops the same ones from it, or the signal would sound twice.
  @heard = Frozen.of(inbox.map(message => announcement(message).left_after(given)))
  given
}
