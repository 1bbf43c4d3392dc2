// The countdown to a start. Each station runs it alone, by counting off the beats that are left.
// The healthy ones begin and cancel it on the same beat, so they stay in step with no further
// messages.
import ./beats { Beats, max_micros }
import ./signals { Request, Signal }

// How many beats before the start each of the three signals comes, and how many before the warning
// a `resume` does.
pub data Countdown { warning: Beats, preparatory: Beats, one_minute: Beats, notice: Beats }
  where warning > preparatory > one_minute > 0,
    // A beat lasts at least a microsecond, so no Duration holds more. It lets the two be added.
    warning <= max_micros and notice <= max_micros

// Returns the most beats that a start can come after it's agreed.
pub fn longest_countdown(countdown: Countdown?) -> Beats {
  if countdown is some(times) { times.notice + times.warning } else { 0 }
}

// Where a station has got to, after the latest beat.
pub type Phase =
  | idle
  | flag_flying                   // The last signal was a postponement or a recall.
  | running(beats_to_start: Int)  // This includes any notice.

pub fn Phase.is_running(self) -> Bool { self is :running(_) }

// Returns the signal that's due on a beat, from the request that has won the agreement on it.
pub fn Phase.signal(self, agreed: Request?, countdown: Countdown?) -> Signal? {
  if agreed is some(request) and request != :start { return request.signal() }
  times = countdown else return agreed?.signal()
  if self is :running(left) { return times.signal_due(left - 1) }
  if agreed is none { return none }
  if self == :flag_flying and times.notice > 0 { :resume } else { :warning }
}

fn Countdown.signal_due(self, beats_to_start: Int) -> Signal? {
  if beats_to_start == @warning { return :warning }
  if beats_to_start == @preparatory { return :preparatory }
  if beats_to_start == @one_minute { return :one_minute }
  if beats_to_start == 0 { :start } else { none }
}

// Returns the phase after a beat on which this signal was due.
pub fn Phase.after_beat(self, due: Signal?, countdown: Countdown?) -> Phase {
  times = countdown else return :idle
  match due {
    :postponement | :recall => :flag_flying
    :resume => :running(times.notice + times.warning)
    :warning => :running(times.warning)
    :start => :idle
    else => if self is :running(left) { :running(left - 1) } else { self }
  }
}
