// Why the claims in fleet.stet hold.
part of fleet

// A healthy station's request is confirmed just when it was really announced.
proof fn healthy_origin(fleet: Fleet, inbox: [Message?], origin: Int, request: Request) {
  require fleet.has_heard(inbox), 0 <= origin < inbox.size, origin != fleet.faulty
  claim (witness_count(inbox, origin, request) >= 2) == fleet.is_underway(origin, request)

  prove every witness in 0..inbox.size {
    if witness != fleet.faulty {
      relays(inbox[witness], origin, request) == fleet.is_underway(origin, request)
    }
  }

  // If it wasn't announced, the liar is the only possible witness. If it was, there are two others.
  if fleet.is_underway(origin, request) {
    count_all_but_two(
      inbox.size,
      fleet.faulty,
      origin,
      witness => is_witness(inbox, witness, origin, request),
    )
  }
}

// Any two healthy stations count the same requests, whatever the liar sent to each.
proof fn same_count(fleet: Fleet, a: [Message?], b: [Message?], request: Request) {
  require fleet.has_heard(a), fleet.has_heard(b)
  claim confirmed_count(a, request) == confirmed_count(b, request)

  prove every origin in 0..a.size {
    (witness_count(a, origin, request) >= 2) == (witness_count(b, origin, request) >= 2)
  } by {
    if origin == fleet.faulty {
      // The liar is no witness to its own request, so both inboxes have the same witnesses to that.
      prove witness_count(a, origin, request) == witness_count(b, origin, request)
    } else {
      // One inbox confirms a healthy station's request just when it was really announced.
      healthy_origin(fleet, a, origin, request)

      // So does the other.
      healthy_origin(fleet, b, origin, request)
    }
  }
}

// To miss messages can only lose requests, so one of any two that are confirmed is really underway.
proof fn quorum_has_healthy(fleet: Fleet, inbox: [Message?], request: Request) {
  require fleet.is_unforged(inbox), confirmed_count(inbox, request) >= 2
  claim any origin in 0..fleet.stations.size { fleet.is_underway(origin, request) }

  prove every origin in 0..inbox.size {
    if origin != fleet.faulty and not fleet.is_underway(origin, request) {
      witness_count(inbox, origin, request) < 2
    }
  } by {
    count_only(inbox.size, fleet.faulty, witness => is_witness(inbox, witness, origin, request))
  }

  if not any origin in 0..inbox.size { fleet.is_underway(origin, request) } {
    count_only(inbox.size, fleet.faulty, origin => witness_count(inbox, origin, request) >= 2)
  }
}

// A healthy station can only miss the faulty one.
proof fn healthy_are_in_touch(fleet: Fleet, inboxes: [Inbox]) {
  require inboxes.size == fleet.stations.size
  require every at, inbox in inboxes { at == fleet.faulty or fleet.has_heard(inbox) }
  claim every at, inbox in inboxes {
    if at != fleet.faulty { fleet.stations[at].is_in_touch(inbox) }
  } by {
    reception = fleet.stations[at].reception
    count_all_but_two(inbox.size, fleet.faulty, at, sender => reception.hears_again(inbox, sender))
  }
}

// What one beat of the whole fleet does, station by station.
spec fn Fleet.steps_to(
  self,
  next: [Station],
  inboxes: [Inbox],
  requests: [Requests],
  given: [Signal?],
) -> Bool {
  next.size == @stations.size
    and inboxes.size == next.size
    and requests.size == next.size
    and given.size == next.size
    and (every at in 0..next.size { at == @faulty or @has_heard(inboxes[at]) })
    and (every at in 0..next.size { at == @faulty or @stations[at].is_in_touch(inboxes[at]) })
    and every at in 0..next.size {
      @stations[at].steps_to(next[at], inboxes[at], requests[at], given[at])
    }
}

// Every healthy station gives the same signal.
proof fn healthy_agree(
  fleet: Fleet,
  next: [Station],
  inboxes: [Inbox],
  requests: [Requests],
  given: [Signal?],
) {
  require fleet.steps_to(next, inboxes, requests, given)
  claim every at in 0..given.size {
    if at != fleet.faulty { given[at] == given[first_healthy(fleet.faulty)] }
  }

  first = first_healthy(fleet.faulty)
  prove every at in 0..given.size {
    if at != fleet.faulty { given[at] == given[first] }
  } by {
    // They count the same for every request, so they pick the same winner.
    prove every request: Request {
      confirmed_count(inboxes[at], request) == confirmed_count(inboxes[first], request)
    } by {
      same_count(fleet, inboxes[at], inboxes[first], request)
    }
  }
}

// Of the confirmed requests, all but the liar's are real, and no real one is missed.
proof fn count_is_close(fleet: Fleet, inbox: [Message?], request: Request) {
  require fleet.has_heard(inbox)
  claim fleet.underway_count(request) <= confirmed_count(inbox, request)
  claim confirmed_count(inbox, request)
    <= fleet.underway_count(request) + Int(fleet.faulty is not none)

  prove every origin in 0..inbox.size {
    if origin != fleet.faulty {
      (witness_count(inbox, origin, request) >= 2) == fleet.is_underway(origin, request)
    }
  } by {
    healthy_origin(fleet, inbox, origin, request)
  }

  count_at_most(
    inbox.size,
    fleet.faulty,
    origin => witness_count(inbox, origin, request) >= 2,
    origin => fleet.is_underway(origin, request),
  )
}

// The healthy stations only grant a request that has a quorum, less the liar's vote.
proof fn only_when_asked(
  fleet: Fleet,
  next: [Station],
  inboxes: [Inbox],
  requests: [Requests],
  given: [Signal?],
) {
  require fleet.steps_to(next, inboxes, requests, given)
  claim if grants(given[first_healthy(fleet.faulty)], fleet.phase().is_running()) is some(request) {
    fleet.underway_count(request) >= fleet.quorum - Int(fleet.faulty is not none)
  }

  first = first_healthy(fleet.faulty)
  if grants(given[first], fleet.phase().is_running()) is some(request) {
    count_is_close(fleet, inboxes[first], request)
  }
}

// Not even the faulty station grants a request that no healthy one has underway.
proof fn none_unasked(
  fleet: Fleet,
  next: [Station],
  inboxes: [Inbox],
  requests: [Requests],
  given: [Signal?],
) {
  require fleet.steps_to(next, inboxes, requests, given)
  require every inbox in inboxes { fleet.is_unforged(inbox) }
  claim every at, station in fleet.stations {
    if grants(given[at], station.phase.is_running()) is some(request) {
      any origin in 0..fleet.stations.size { fleet.is_underway(origin, request) }
    }
  } by {
    if grants(given[at], station.phase.is_running()) is some(request) {
      quorum_has_healthy(fleet, inboxes[at], request)
    }
  }
}

// The liar can't keep a healthy station's request from being confirmed.
proof fn quorum_is_confirmed(fleet: Fleet, inbox: [Message?]) {
  require fleet.has_heard(inbox)
  claim every request: Request {
    fleet.underway_count(request) <= confirmed_count(inbox, request)
  } by {
    count_is_close(fleet, inbox, request)
  }
}

// A request that's held is underway after the beat, unless that answers it.
proof fn held_gets_underway(
  fleet: Fleet,
  next: Fleet,
  inboxes: [Inbox],
  requests: [Requests],
  given: [Signal?],
) {
  require fleet.steps_to(next.stations, inboxes, requests, given), next.faulty == fleet.faulty
  claim every request: Request {
    if not answers(given[first_healthy(fleet.faulty)], request) {
      fleet.held_count(request) <= next.underway_count(request)
    }
  } by {
    count_at_most(
      fleet.stations.size,
      none,
      origin => fleet.is_held(origin, request),
      origin => next.is_underway(origin, request),
    )
  }
}
