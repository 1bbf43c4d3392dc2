// The countdown to a start.
import ./standing { Beats }

// How many beats before the start each of the three signals comes, and how many before the warning
// a `resume` does.
pub data Countdown { warning: Beats, preparatory: Beats, one_minute: Beats, notice: Beats }
  where warning > preparatory > one_minute > 0
