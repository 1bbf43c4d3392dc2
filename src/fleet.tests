import ./agreement { Message }
import ./helpers/regattas { Boat }
import ./helpers/timetable { Timetable }

// What happens between two beats, in a fleet of four.
data Interval {
  requests: List<(Boat, Request)> = [],
  // What reaches each station from the faulty one.
  lies: [Lie?; 4] = [none; 4],
}

data Lie { announced: Requests, relayed: List<Requests> }

fn requests_in(interval: Interval) -> List<Requests> {
  List.filled_by(4, boat => Requests.where_true(request => interval.requests.has((boat, request))))
}

fn Fleet.pass(edit self, interval: Interval) -> List<Signal?> {
  inboxes = List.filled_by(4, receiver => List.filled_by(4, sender => {
    if sender != @faulty { return some(@stations[sender].message()) }
    lie = try interval.lies[receiver]
    some(Message { announced: lie.announced, relayed: Frozen.of(lie.relayed) })
  }))

  @beat(inboxes, requests_in(interval))
}

// Returns the signals of station 0 on each beat, while station 3 is silent.
fn signals_for(requests: [List<(Boat, Request)>], beats: Int) -> List<Signal?> {
  var fleet = Fleet.new(4, 2, 30, none, 3)
  List.filled_by(beats, beat => fleet.pass(Interval { requests: requests.get(beat) else [] })[0])
}

test "a signal sounds once, two beats after the request that makes the quorum" {
  expect signals_for([[(0, :start)], [], [(1, :start)]], 8)
    == [none, none, none, none, :start, none, none, none]
}

test "a start that ties with a postponement is canceled" {
  requests: List<(Boat, Request)> = [
    (0, :start),
    (1, :start),
    (1, :postponement),
    (2, :postponement),
  ]
  expect signals_for([requests], 6) == [none, none, :postponement, none, none, none]
}

test "a recall that ties with a postponement is given on the next beat" {
  requests: List<(Boat, Request)> = [
    (0, :recall),
    (1, :recall),
    (1, :postponement),
    (2, :postponement),
  ]
  expect signals_for([requests], 6) == [none, none, :postponement, :recall, none, none]
}

// The model is an umpire who sees everything, and who knows the beat's number. A request counts
// from two beats after it's made until it's answered or lapses. One from the liar counts for a
// single beat, two after it was made, if it was announced to two healthy stations or more.
data Asked { boat: Int, request: Request, from: Int, until: Int }

test "healthy stations signal as an umpire would, whatever the liar says" (
  intervals: List<Interval>,
  liar: Boat,
  needs_three: Bool,
) {
  quorum = if needs_three { 3 } else { 2 }
  lapse = each(0, 1, 4, 1_000_000)
  countdown: Countdown? = each(
    none,
    some(Countdown { warning: 3, preparatory: 2, one_minute: 1, notice: 0 }),
    some(Countdown { warning: 6, preparatory: 4, one_minute: 2, notice: 2 }),
  )
  var fleet = Fleet.new(4, quorum, lapse, countdown, liar), asked = List<Asked>()
  var timetable = Timetable { countdown }
  healthy = [0, 1, 2, 3].filter(boat => boat != liar)
  for beat, interval in intervals {
    for (boat, request) in interval.requests {
      if boat != liar {
        asked.push(Asked { boat, request, from: beat + 2, until: beat + lapse + 2 })
      }
    }

    // What arrives by this beat was sent on the one before.
    for request in Request.all {
      told = healthy.count(boat => interval.lies[boat] is some(lie) and lie.announced.has(request))
      if told >= 2 {
        asked.push(Asked { boat: liar, request, from: beat + 1, until: beat + 1 })
      }
    }

    counting = asked.filter(each => each.from <= beat <= each.until)
    agreed = [Request.postponement, Request.recall, Request.start].first_where(request => {
      Set.of(counting.filter(each => each.request == request).map(each => each.boat)).size >= quorum
    })

    expected = timetable.give(beat, agreed)
    if expected is some(signal) {
      asked.retain(each => each.request.signal() != signal and each.request != :start)
    }

    given = fleet.pass(interval)
    for boat in healthy { expect given[boat] == expected }
  }
}
