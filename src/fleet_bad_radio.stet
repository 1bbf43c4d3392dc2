// Why a faulty station that only loses messages gives no false gun.
//
// It can't confirm a request that the healthy stations don't. And if it hears the same two others
// on two beats running, it confirms all that they do: those two are witnesses to every other
// request, and for each one's own, it's the second witness itself.
part of fleet

// Says whether every message is true, every station hears itself, and a link that's lost is lost
// both ways.
pub spec fn Fleet.only_loses_links(self, inboxes: [Inbox]) -> Bool {
  inboxes.size == @stations.size
    and (every inbox in inboxes { inbox.size == @stations.size })
    and every at, inbox in inboxes {
      every sender, station in @stations {
        inbox[sender] == station.message()
          or (sender != at and inbox[sender] is none and inboxes[sender][at] is none)
      }
    }
}

// Says whether the faulty station, at this position, has either stood down or can't be misled by
// the agreement that's half done.
pub spec fn Fleet.keeps_up(self, at: Int) -> Bool {
  at == @faulty
    and @stations.get(at) is some(station)
    and (station.reception.is_stood_down
      or (station.phase == @phase() and (@is_between_races() or @is_informed(at))))
}

// Says whether no start can win on the next beat, and a postponement or a recall would change
// nothing.
spec fn Fleet.is_between_races(self) -> Bool {
  (@countdown is none or @phase() == :flag_flying)
    and every origin in 0..@stations.size { not @is_underway(origin, :start) }
}

spec fn Fleet.will_relay(self, witness: Int, origin: Int, request: Request) -> Bool {
  @stations.get(witness) is some(station)
    and station.announcements.get(origin) is some(heard)
    and heard.has(request)
}

// Says whether a station, and each other that it heard on the last beat, will relay whichever of
// each other's requests anyone will.
spec fn Fleet.is_informed(self, at: Int) -> Bool {
  @stations.get(at) is some(station) and every other in 0..@stations.size {
    every request: Request {
      if other != at and station.reception.was_heard[other] {
        (if @is_underway(other, request) { @will_relay(at, other, request) })
          and every third in 0..@stations.size {
            if third != at and @will_relay(third, at, request) { @will_relay(other, at, request) }
          }
      }
    }
  }
}

// An inbox that has lost messages confirms no request that a whole one doesn't.
proof fn confirms_no_more(fleet: Fleet, lossy: [Message?], whole: [Message?], request: Request) {
  require fleet.is_unforged(lossy), fleet.has_heard(whole)
  claim confirmed_count(lossy, request) <= confirmed_count(whole, request)

  prove every origin in 0..lossy.size {
    witness_count(lossy, origin, request) < 2 or witness_count(whole, origin, request) >= 2
  } by {
    count_two(lossy.size, witness => is_witness(lossy, witness, origin, request))
    if origin == fleet.faulty {
      count_two(whole.size, witness => is_witness(whole, witness, origin, request))
    } else {
      healthy_origin(fleet, whole, origin, request)
    }
  }
}

// Nor does it miss one, if its station is informed and its reception isn't patchy.
proof fn confirms_no_fewer(
  fleet: Fleet,
  at: Int,
  lossy: [Message?],
  whole: [Message?],
  request: Request,
) {
  require at == fleet.faulty,
    fleet.is_informed(at),
    fleet.is_unforged(lossy),
    fleet.has_heard(whole)
  require fleet.stations[at].reception.hears_steadily(lossy),
    lossy[at] == fleet.stations[at].message()
  claim confirmed_count(lossy, request) >= confirmed_count(whole, request)

  station = fleet.stations[at]
  count_two(lossy.size, sender => station.reception.hears_again(lossy, sender))
  prove every origin in 0..lossy.size {
    witness_count(whole, origin, request) < 2 or witness_count(lossy, origin, request) >= 2
  } by {
    count_two(lossy.size, witness => is_witness(lossy, witness, origin, request))
    prove every witness in 0..lossy.size {
      if witness != origin and (witness == at or station.reception.hears_again(lossy, witness)) {
        is_witness(lossy, witness, origin, request) == fleet.will_relay(witness, origin, request)
      }
    }

    if origin == at {
      count_two(whole.size, witness => is_witness(whole, witness, origin, request))
    } else {
      healthy_origin(fleet, whole, origin, request)
    }
  }
}

// It stays informed so long as it answers no request that the healthy stations don't.
proof fn stays_informed(
  fleet: Fleet,
  next: Fleet,
  at: Int,
  inboxes: [Inbox],
  requests: [Requests],
  given: [Signal?],
) {
  require fleet.steps_to(next.stations, inboxes, requests, given), fleet.only_loses_links(inboxes)
  require at == fleet.faulty, at == next.faulty, 0 <= at < given.size, not cancels(given[at])
  require given[first_healthy(fleet.faulty)] is not none
    or (given[at] is none
      and not next.stations[at].reception.is_stood_down
      and (fleet.stations[at].reception.hears_steadily(inboxes[at])
        or confirmed_count(inboxes[at], :start) < fleet.quorum))
  claim next.is_informed(at)

  healthy_agree(fleet, next.stations, inboxes, requests, given)
  signal = given[first_healthy(fleet.faulty)]
  prove every other in 0..given.size {
    every request: Request {
      if other != at {
        next.will_relay(other, at, request)
          == (inboxes[at][other] is not none
            and fleet.stations[at].held.has(request)
            and not answers(signal, request))
      }
    }
  }

  prove every other in 0..given.size {
    every request: Request {
      if inboxes[at][other] is not none and next.is_underway(other, request) {
        next.will_relay(at, other, request)
      }
    }
  }
}

// A station that keeps up gives no false gun on this beat, and still keeps up after it.
proof fn gives_no_false_gun(
  fleet: Fleet,
  next: Fleet,
  at: Int,
  inboxes: [Inbox],
  requests: [Requests],
  given: [Signal?],
) {
  require fleet.steps_to(next.stations, inboxes, requests, given)
  require next.faulty == fleet.faulty, next.countdown == fleet.countdown
  require fleet.keeps_up(at), fleet.only_loses_links(inboxes)

  spec first = first_healthy(fleet.faulty)
  claim given[at] is none or cancels(given[at]) or given[at] == given[first]
  claim next.keeps_up(at)

  prove every request: Request {
    confirmed_count(inboxes[at], request) <= confirmed_count(inboxes[first], request)
  } by {
    confirms_no_more(fleet, inboxes[at], inboxes[first], request)
  }

  if fleet.is_informed(at) and fleet.stations[at].reception.hears_steadily(inboxes[at]) {
    prove every request: Request {
      confirmed_count(inboxes[at], request) >= confirmed_count(inboxes[first], request)
    } by {
      confirms_no_fewer(fleet, at, inboxes[at], inboxes[first], request)
    }
  }

  if confirmed_count(inboxes[first], :start) >= 2 {
    quorum_has_healthy(fleet, inboxes[first], :start)
  }

  if cancels(given[first]) {
    prove next.is_between_races()
  } else if not next.stations[at].reception.is_stood_down {
    stays_informed(fleet, next, at, inboxes, requests, given)
  }
}
