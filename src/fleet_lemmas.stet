// Why the claims in fleet.stet hold.
part of fleet

// If `f` implies `g`, apart perhaps from at one position, it's true at most once more often.
proof fn count_at_most(n: Int, except: Int?, f: fn(Int) -> Bool, g: fn(Int) -> Bool) {
  require every i in 0..n {
    if i != except and f(i) { g(i) }
  }

  claim range_list(0, n).count(f)
    <= range_list(0, n).count(g) + Int(except is some(i) and 0 <= i < n)
  decreases n

  if n > 0 { count_at_most(n - 1, except, f, g) }
}

// A liar alone is never two.
proof fn count_only(n: Int, liar: Int?, f: fn(Int) -> Bool) {
  require every i in 0..n { i == liar or not f(i) }
  claim range_list(0, n).count(f) < 2
}

// Leaving out a liar and an origin leaves all but two.
proof fn count_all_but_two(n: Int, liar: Int?, origin: Int, f: fn(Int) -> Bool) {
  require every i in 0..n {
    if i != liar and i != origin { f(i) }
  }

  claim range_list(0, n).count(f) >= n - 2
}

// A healthy station's request is confirmed just when it was really announced.
proof fn healthy_origin(fleet: Fleet, inbox: [Message?], origin: Int, request: Request) {
  require fleet.has_heard(inbox), 0 <= origin < inbox.size, origin != fleet.faulty
  claim (witness_count(inbox, origin, request) >= 2) == fleet.is_underway(origin, request)

  prove every witness in 0..inbox.size {
    if witness != fleet.faulty {
      relays(inbox[witness], origin, request) == fleet.is_underway(origin, request)
    }
  }

  // If it wasn't announced, the liar is the only possible witness. If it was, there are two others.
  if fleet.is_underway(origin, request) {
    count_all_but_two(
      inbox.size,
      fleet.faulty,
      origin,
      witness => is_witness(inbox, witness, origin, request),
    )
  }
}

// Any two healthy stations count the same requests, whatever the liar sent to each.
proof fn same_count(fleet: Fleet, a: [Message?], b: [Message?], request: Request) {
  require fleet.has_heard(a), fleet.has_heard(b)
  claim confirmed_count(a, request) == confirmed_count(b, request)

  prove every origin in 0..a.size {
    (witness_count(a, origin, request) >= 2) == (witness_count(b, origin, request) >= 2)
  } by {
    if origin == fleet.faulty {
      // The liar is no witness to its own request, so both inboxes have the same witnesses to that.
      prove witness_count(a, origin, request) == witness_count(b, origin, request)
    } else {
      // One inbox confirms a healthy station's request just when it was really announced.
      healthy_origin(fleet, a, origin, request)

      // So does the other.
      healthy_origin(fleet, b, origin, request)
    }
  }
}

spec fn Fleet.has_heard(self, inbox: [Message?]) -> Bool {
  inbox.size == @stations.size and every sender, station in @stations {
    sender == @faulty or inbox[sender] == station.message()
  }
}

// Says whether all that an inbox holds from healthy stations is their latest messages.
spec fn Fleet.is_unforged(self, inbox: [Message?]) -> Bool {
  inbox.size == @stations.size and every sender, station in @stations {
    sender == @faulty or inbox[sender] is none or inbox[sender] == station.message()
  }
}

// To miss messages can only lose requests, so one of any two that are confirmed is really underway.
proof fn quorum_has_healthy(fleet: Fleet, inbox: [Message?], request: Request) {
  require fleet.is_unforged(inbox), confirmed_count(inbox, request) >= 2
  claim any origin in 0..fleet.stations.size { fleet.is_underway(origin, request) }

  prove every origin in 0..inbox.size {
    if origin != fleet.faulty and not fleet.is_underway(origin, request) {
      witness_count(inbox, origin, request) < 2
    }
  } by {
    count_only(inbox.size, fleet.faulty, witness => is_witness(inbox, witness, origin, request))
  }

  if not any origin in 0..inbox.size { fleet.is_underway(origin, request) } {
    count_only(inbox.size, fleet.faulty, origin => witness_count(inbox, origin, request) >= 2)
  }
}

// A healthy station can only miss the faulty one.
proof fn healthy_are_in_touch(fleet: Fleet, inboxes: [Inbox]) {
  require inboxes.size == fleet.stations.size
  require every at, inbox in inboxes { at == fleet.faulty or fleet.has_heard(inbox) }
  claim every at, inbox in inboxes {
    if at != fleet.faulty { fleet.stations[at].is_in_touch(inbox) }
  } by {
    station = fleet.stations[at]
    count_all_but_two(
      inbox.size,
      fleet.faulty,
      at,
      sender => station.reception.hears(inbox, sender),
    )
    count_all_but_two(
      inbox.size,
      fleet.faulty,
      at,
      sender => station.reception.hears_again(inbox, sender),
    )
  }
}

// What one beat of the whole fleet does, station by station.
spec fn Fleet.steps_to(
  self,
  next: [Station],
  inboxes: [Inbox],
  requests: [Requests],
  given: [Signal?],
) -> Bool {
  next.size == @stations.size
    and inboxes.size == next.size
    and requests.size == next.size
    and given.size == next.size
    and (every at in 0..next.size { at == @faulty or @has_heard(inboxes[at]) })
    and (every at in 0..next.size { at == @faulty or @stations[at].is_in_touch(inboxes[at]) })
    and every at in 0..next.size {
      @stations[at].steps_to(next[at], inboxes[at], requests[at], given[at])
    }
}

proof fn healthy_agree(
  fleet: Fleet,
  next: [Station],
  inboxes: [Inbox],
  requests: [Requests],
  given: [Signal?],
) {
  require fleet.steps_to(next, inboxes, requests, given)
  claim every at in 0..given.size {
    if at != fleet.faulty { given[at] == given[first_healthy(fleet.faulty)] }
  }

  first = first_healthy(fleet.faulty)
  prove every at in 0..given.size {
    if at != fleet.faulty { given[at] == given[first] }
  } by {
    // They count the same for every request, so they pick the same winner.
    prove every request: Request {
      confirmed_count(inboxes[at], request) == confirmed_count(inboxes[first], request)
    } by {
      same_count(fleet, inboxes[at], inboxes[first], request)
    }
  }
}

// Of the confirmed requests, all but the liar's are real, and no real one is missed.
proof fn count_is_close(fleet: Fleet, inbox: [Message?], request: Request) {
  require fleet.has_heard(inbox)
  claim fleet.underway_count(request) <= confirmed_count(inbox, request)
  claim confirmed_count(inbox, request)
    <= fleet.underway_count(request) + Int(fleet.faulty is not none)

  prove every origin in 0..inbox.size {
    if origin != fleet.faulty {
      (witness_count(inbox, origin, request) >= 2) == fleet.is_underway(origin, request)
    }
  } by {
    healthy_origin(fleet, inbox, origin, request)
  }

  count_at_most(
    inbox.size,
    fleet.faulty,
    origin => witness_count(inbox, origin, request) >= 2,
    origin => fleet.is_underway(origin, request),
  )
}

proof fn only_when_asked(
  fleet: Fleet,
  next: [Station],
  inboxes: [Inbox],
  requests: [Requests],
  given: [Signal?],
) {
  require fleet.steps_to(next, inboxes, requests, given)
  claim if grants(given[first_healthy(fleet.faulty)], fleet.phase().is_running()) is some(request) {
    fleet.underway_count(request) >= fleet.quorum - Int(fleet.faulty is not none)
  }

  first = first_healthy(fleet.faulty)
  if grants(given[first], fleet.phase().is_running()) is some(request) {
    count_is_close(fleet, inboxes[first], request)
  }
}

proof fn none_unasked(
  fleet: Fleet,
  next: [Station],
  inboxes: [Inbox],
  requests: [Requests],
  given: [Signal?],
) {
  require fleet.steps_to(next, inboxes, requests, given)
  require every inbox in inboxes { fleet.is_unforged(inbox) }
  claim every at, station in fleet.stations {
    if grants(given[at], station.phase.is_running()) is some(request) {
      any origin in 0..fleet.stations.size { fleet.is_underway(origin, request) }
    }
  } by {
    if grants(given[at], station.phase.is_running()) is some(request) {
      quorum_has_healthy(fleet, inboxes[at], request)
    }
  }
}

proof fn quorum_is_confirmed(fleet: Fleet, inbox: [Message?]) {
  require fleet.has_heard(inbox)
  claim every request: Request {
    fleet.underway_count(request) <= confirmed_count(inbox, request)
  } by {
    count_is_close(fleet, inbox, request)
  }
}

proof fn held_gets_underway(
  fleet: Fleet,
  next: Fleet,
  inboxes: [Inbox],
  requests: [Requests],
  given: [Signal?],
) {
  require fleet.steps_to(next.stations, inboxes, requests, given), next.faulty == fleet.faulty
  claim every request: Request {
    if not answers(given[first_healthy(fleet.faulty)], request) {
      fleet.held_count(request) <= next.underway_count(request)
    }
  } by {
    count_at_most(
      fleet.stations.size,
      none,
      origin => fleet.is_held(origin, request),
      origin => next.is_underway(origin, request),
    )
  }
}
