// The requests that a station holds for its official, until they're answered or lapse. Each has a
// timer, so it takes neither a clock nor the beat's number to tell when its time is up.
import ./beats { Beats }
import ./signals { Request, Requests, Signal, answers }

// Each field says how many more beats a request is held for after the latest, if it's held at all.
pub data HeldRequests { postponement: Beats? = none, recall: Beats? = none, start: Beats? = none }

pub fn HeldRequests.beats_left(self, request: Request) -> Beats? {
  match request {
    :postponement => @postponement
    :recall => @recall
    :start => @start
  }
}

pub fn HeldRequests.has(self, request: Request) -> Bool { @beats_left(request) is not none }

// Returns what's held after a beat that brought these requests. The signal that's due answers them
// whether or not the station gives it.
pub fn HeldRequests.after_beat(
  self,
  requests: Requests,
  due: Signal?,
  lapse: Beats,
) -> HeldRequests {
  HeldRequests.filled_by(request => {
    if answers(due, request) { return none }
    if requests.has(request) { return lapse }
    Beats.of((try @beats_left(request)) - 1)
  })
}

fn HeldRequests.filled_by(beats_left: fn(Request) -> Beats?) -> HeldRequests {
  HeldRequests {
    postponement: beats_left(:postponement),
    recall: beats_left(:recall),
    start: beats_left(:start),
  }
}
