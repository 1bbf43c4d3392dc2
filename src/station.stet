// The rules that each station follows.
//
// A station can't know which beat the others think is the one to agree on, so it begins a new
// agreement on every beat, and each ends two beats later for everyone at once. It never numbers the
// beats, and reads no clock.
import ./agreement { Message, agreed_requests, confirmed_count }
import ./beats { Beats }
import ./countdown { Countdown, Phase }
import ./held_requests { HeldRequests }
import ./reception { Reception }
import ./signals { Request, Requests, Signal, answers, cancels }

// How many stations have to ask for a signal. With fewer than two, a liar could do it alone.
pub type Quorum = Int where it >= 2

pub type Station {
  pub readonly quorum: Quorum,
  pub readonly lapse: Beats,
  pub readonly countdown: Countdown?,
  pub readonly phase: Phase,
  pub readonly held: HeldRequests,
  // What each station announced on the last beat, less what has been answered since.
  pub readonly announcements: Frozen<List<Requests>>,
  pub readonly reception: Reception,
}
  // Without a countdown, it never leaves the idle phase, and never stands down.
  claim @countdown is not none or (@phase == :idle and not @reception.is_stood_down)
  // A station that stands down has dropped its countdown for good.
  claim if @reception.is_stood_down { @phase == :idle }

pub fn Station.new(
  position: Int,
  quorum: Quorum,
  lapse: Beats,
  countdown: Countdown?,
  station_count: Size,
) -> Station {
  Station {
    quorum,
    lapse,
    countdown,
    phase: :idle,
    held: HeldRequests {},
    announcements: Frozen.of(List.filled(station_count, Requests {})),
    reception: Reception.new(position, station_count),
  }
}

// Returns what to send to every station after a beat.
pub fn Station.message(self) -> Message {
  Message { announced: Requests.where_true(request => @held.has(request)), relayed: @announcements }
}

// Takes the messages and the official's requests that have come since the last beat, and returns
// the signal to give on this one.
pub fn Station.beat(edit self, inbox: [Message?], requests: Requests) -> Signal? {
  require inbox.size == @reception.was_heard.size

  // A postponement that's agreed is given, whatever else is agreed.
  claim (result == :postponement) == (confirmed_count(inbox, :postponement) >= @quorum)

  // So is a recall, if there's no postponement, even by a station that has stood down.
  claim (result == :recall)
    == (result != :postponement and confirmed_count(inbox, :recall) >= @quorum)

  // Either one leaves the flag flying at a station that's in touch, whatever went before.
  claim if @countdown is not none and cancels(result) and (old self).is_in_touch(inbox) {
    @phase == :flag_flying
  }

  // A request is held until it's answered or its time runs out, and no longer. A start that has won
  // answers it even if the station leaves the signal out.
  claim every request: Request {
    is_left_out = confirmed_count(inbox, :start) >= @quorum
      and (@reception.is_stood_down or not (old @reception).hears_steadily(inbox))
    has_time = (old @held).beats_left(request) is some(left) and left > 0
    is_answered = answers(result, request) or (request == :start and is_left_out)
    @held.has(request) == ((has_time or requests.has(request)) and not is_answered)
  }

  claim (old self).steps_to(self, inbox, requests, result)

  // The older agreement ends.
  winner = agreed_requests(inbox, @quorum).winner()

  // A station that's unsure what it has missed drops any countdown, and begins none.
  is_unsure = @reception.judge(inbox, winner, @quorum, can_stand_down: @countdown is not none)
  countdown = if is_unsure { none } else { @countdown }
  due = @phase.signal(winner, countdown)
  @phase = @phase.after_beat(due, countdown)

  // The signal that's due answers its requests, even if it's left out, or they'd count toward a
  // second race. The newer agreement is half done, and carries them too. Every healthy station
  // drops the same ones from it, or the signal would sound twice.
  @held = @held.after_beat(requests, due, @lapse)
  @announcements = Frozen.of(inbox.map(message => announcement(message).left_after(due)))

  // An unsure station leaves out a start, since it may have missed a signal that outranks it.
  if is_unsure and due == :start { none } else { due }
}

fn announcement(message: Message?) -> Requests {
  if message is some(sent) { sent.announced } else { Requests {} }
}

pub spec fn Station.is_in_touch(self, inbox: [Message?]) -> Bool {
  @reception.hears_enough(inbox, @quorum) and @reception.hears_steadily(inbox)
}

// All that one beat does to a station, for the proofs about the fleet.
pub spec fn Station.steps_to(
  self,
  next: Station,
  inbox: [Message?],
  requests: Requests,
  given: Signal?,
) -> Bool {
  agreed = Requests {
    postponement: confirmed_count(inbox, :postponement) >= @quorum,
    recall: confirmed_count(inbox, :recall) >= @quorum,
    start: confirmed_count(inbox, :start) >= @quorum,
  }

  winner = agreed.winner()
  is_stood_down = (@countdown is not none and not @is_in_touch(inbox))
    or (@reception.is_stood_down and not cancels(given))
  leaves_out_start = winner == :start and (is_stood_down or not @reception.hears_steadily(inbox))
  due: Signal? = if leaves_out_start { :start } else { given }
  due == (if is_stood_down { winner?.signal() } else { @phase.signal(winner, @countdown) })
    and (if leaves_out_start { given is none })
    and next.quorum == @quorum
    and next.lapse == @lapse
    and next.countdown == @countdown
    and next.phase == (if is_stood_down { :idle } else { @phase.after_beat(given, @countdown) })
    and next.held == @held.after_beat(requests, due, @lapse)
    and next.reception.position == @reception.position
    and next.reception.is_stood_down == is_stood_down
    and next.reception.remembers(inbox)
    and next.announcements.size == inbox.size
    and every at, message in inbox {
      next.announcements[at] == announcement(message).left_after(due)
    }
}
