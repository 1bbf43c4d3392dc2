// All the stations together, taking one beat at a time. No station ever sees this: it's where the
// rules about the whole regatta are stated. fleet_lemmas.stet has why the healthy stations keep
// them, and fleet_bad_radio.stet why a station with only a bad radio does.
part fleet_bad_radio, fleet_lemmas

import ./agreement {
  Inbox, Message, confirmed_count, is_witness, min_stations, relays, witness_count,
}
import ./beats { Beats }
import ./countdown { Countdown, Phase, longest_countdown }
import ./counting { count_all_but_two, count_at_most, count_only, count_two }
import ./held_requests { HeldRequests }
import ./signals { Request, Requests, Signal, answers, cancels, grants }
import ./station { Quorum, Station }

pub type Fleet {
  pub readonly stations: List<Station>,
  pub readonly quorum: Quorum,
  pub readonly lapse: Beats,
  pub readonly countdown: Countdown?,
  // The position of the faulty station, if there is one. It has a Station like the others, which
  // works out what it should have said, but nothing is assumed about what it does say.
  pub readonly faulty: Int?,
}
  claim @stations.size >= min_stations
  claim every at, station in @stations {
    station.reception.position == at
      and station.quorum == @quorum
      and station.countdown == @countdown
  }
  claim every station in @stations {
    station.lapse == @lapse
      and station.announcements.size == station.reception.was_heard.size == @stations.size
  }
  claim every station in @stations {
    if station.phase is :running(left) { left > 0 }
  }
  // Healthy stations are at the same point of the same countdown.
  claim every at, station in @stations {
    if at != @faulty { station.phase == @stations[first_healthy(@faulty)].phase }
  }
  // The faulty station can't make them stand down.
  claim every at, station in @stations { at == @faulty or not station.reception.is_stood_down }
  // Healthy stations heard from each other on the last beat.
  claim every at, station in @stations {
    every sender in 0..@stations.size {
      if at != @faulty and sender != @faulty { station.reception.was_heard[sender] }
    }
  }
  // Healthy stations relay the same thing about each healthy station.
  claim every at, station in @stations {
    every origin in 0..@stations.size {
      if at != @faulty and origin != @faulty {
        station.announcements[origin] == @stations[first_healthy(@faulty)].announcements[origin]
      }
    }
  }

// The healthy station by which claims speak of them all.
pub spec fn first_healthy(faulty: Int?) -> Int {
  if faulty == 0 { 1 } else { 0 }
}

// Returns the position of a healthy station, for when any one can speak for them all.
pub fn pick_healthy(faulty: Int?) -> Int {
  claim result != faulty and result == first_healthy(faulty)

  if faulty == 0 { 1 } else { 0 }
}

// Says whether a station is healthy, and holds this request from its official.
pub spec fn Fleet.is_held(self, origin: Int, request: Request) -> Bool {
  origin != @faulty and @stations.get(origin) is some(station) and station.held.has(request)
}

// Says whether a healthy station's request is in the agreement that ends on the next beat.
pub spec fn Fleet.is_underway(self, origin: Int, request: Request) -> Bool {
  origin != @faulty
    and @stations.get(first_healthy(@faulty)) is some(witness)
    and witness.announcements.get(origin) is some(heard)
    and heard.has(request)
}

pub spec fn Fleet.held_count(self, request: Request) -> Int {
  range_list(0, @stations.size).count(origin => @is_held(origin, request))
}

pub spec fn Fleet.underway_count(self, request: Request) -> Int {
  range_list(0, @stations.size).count(origin => @is_underway(origin, request))
}

pub fn Fleet.new(
  size: Size,
  quorum: Quorum,
  lapse: Beats,
  countdown: Countdown?,
  faulty: Int?,
) -> Fleet {
  require size >= min_stations
  claim result.stations.size == size and result.quorum == quorum and result.faulty == faulty
  claim result.lapse == lapse and result.countdown == countdown and result.phase() == :idle
  claim every station in result.stations {
    station.held == HeldRequests {}
      and station.phase == :idle
      and not station.reception.is_stood_down
  }

  claim if faulty is some(at) and 0 <= at < size { result.keeps_up(at) }

  stations = List.filled_by(size, at => Station.new(at, quorum, lapse, countdown, size))
  Fleet { stations, quorum, lapse, countdown, faulty }
}

// Returns where the healthy stations have got to in the countdown.
pub fn Fleet.phase(self) -> Phase { @stations[pick_healthy(@faulty)].phase }

// Says whether any station's countdown is running, even the faulty one's.
pub fn Fleet.has_running_countdown(self) -> Bool {
  claim result == any station in @stations { station.phase.is_running() }

  @stations.any(station => station.phase.is_running())
}

// Says whether a request at some healthy station can still count toward a signal.
pub fn Fleet.has_live_request(self) -> Bool {
  claim result == any origin in 0..@stations.size {
    any request: Request { @is_held(origin, request) or @is_underway(origin, request) }
  }

  // Healthy stations have heard the same from each other, so one can speak for them all.
  witness = @stations[pick_healthy(@faulty)]
  for origin, station in @stations {
    if origin != @faulty
        and (station.held != HeldRequests {} or witness.announcements[origin] != Requests {}) {
      return true
    }
  }

  false
}

// The first of the two things that `beat` assumes of the network: nobody can send under a healthy
// station's name. So all that an inbox holds from healthy stations is their latest messages.
pub spec fn Fleet.is_unforged(self, inbox: [Message?]) -> Bool {
  inbox.size == @stations.size and every sender, station in @stations {
    sender == @faulty or inbox[sender] is none or inbox[sender] == station.message()
  }
}

// The second: healthy stations' messages reach each other in time. So a healthy station's inbox
// holds the latest message of every one of them. The faulty station's slot may hold anything.
pub spec fn Fleet.has_heard(self, inbox: [Message?]) -> Bool {
  inbox.size == @stations.size and every sender, station in @stations {
    sender == @faulty or inbox[sender] == station.message()
  }
}

// Tests `has_heard` as the program runs, which a spec function can't do.
fn Fleet.has_heard_at_run_time(self, inbox: [Message?]) -> Bool {
  claim result == @has_heard(inbox)

  inbox.size == @stations.size and every sender, station in @stations {
    sender == @faulty or inbox[sender] == station.message()
  }
}

// Gives each station its inbox and its official's new requests, and returns each one's signal.
pub fn Fleet.beat(edit self, inboxes: [Inbox], requests: [Requests]) -> List<Signal?> {
  require inboxes.size == @stations.size and requests.size == @stations.size

  // This is all that's asked of the network, and the caller has to prove it.
  proved require every inbox in inboxes { @is_unforged(inbox) }
  proved require every at, inbox in inboxes { at == @faulty or @has_heard(inbox) }

  // The second is also checked on every beat.
  require every at, inbox in inboxes { at == @faulty or @has_heard_at_run_time(inbox) }

  claim @quorum == old @quorum and @lapse == old @lapse and @faulty == old @faulty
  claim @countdown == old @countdown
  claim result.size == @stations.size == (old @stations).size

  // All healthy stations give the same signal, or none of them gives any.
  claim every a, one in result {
    every b, other in result {
      if a != @faulty and b != @faulty { one == other }
    }
  }

  // They follow the countdown's rules, on which nothing but an agreed request has any bearing.
  spec was_running = (old self).phase().is_running()
  claim every at, given in result {
    if at != @faulty {
      given == (old self).phase().signal(grants(given, was_running), @countdown)
        and @phase() == (old self).phase().after_beat(given, @countdown)
    }
  }

  // Any signal but a running countdown's takes a quorum of requests that are underway, of which the
  // liar can stand in for one.
  claim every at, given in result {
    if at != @faulty and grants(given, was_running) is some(request) {
      (old self).underway_count(request) >= if @faulty is none { @quorum } else { @quorum - 1 }
    }
  }

  // Not even the faulty station gives such a signal if no healthy one's official is waiting for it.
  claim every at, given in result {
    if grants(given, (old @stations)[at].phase.is_running()) is some(request) {
      any origin in 0..@stations.size { (old self).is_underway(origin, request) }
    }
  }

  // At any station, it takes such a signal to begin a countdown, which then only gets shorter.
  claim every at, station in @stations {
    if station.phase is :running(left) {
      if (old @stations)[at].phase is :running(before) {
        0 < left < before
      } else {
        0 < left <= longest_countdown(@countdown) and grants(result[at], false) == :start
      }
    }
  }

  // A request is underway just when it was held before this beat, which didn't answer it.
  claim every origin, given in result {
    every request: Request {
      @is_underway(origin, request)
        == ((old self).is_held(origin, request) and not answers(given, request))
    }
  }

  // A request is held from when an official makes it until it's answered or lapses, and no longer.
  claim every at, station in @stations {
    if at != @faulty {
      station.held == (old @stations)[at].held.after_beat(requests[at], result[at], @lapse)
    }
  }

  // If any healthy station finds a postponement agreed, they all give it, whatever else is agreed,
  // and no request for a start is left to sound later.
  claim every finder, inbox in inboxes {
    if finder != @faulty and confirmed_count(inbox, :postponement) >= @quorum {
      every at, given in result {
        if at != @faulty {
          given == :postponement and not @stations[at].held.has(:start)
        }
      }
    }
  }

  // Each station will judge its reception on the next beat by what reached it on this one.
  claim every at, inbox in inboxes { @stations[at].reception.remembers(inbox) }

  // A healthy station is never out of touch.
  claim every at, inbox in inboxes { at == @faulty or (old @stations)[at].is_in_touch(inbox) }

  // Even the faulty station stands down when it's out of touch, until a postponement or a recall
  // brings it back, and gives no other signal meanwhile.
  claim if @countdown is not none and @faulty is some(at) and 0 <= at < result.size {
    is_cut_off = not (old @stations)[at].is_in_touch(inboxes[at])
    was_stood_down = (old @stations)[at].reception.is_stood_down
    @stations[at].reception.is_stood_down
        == (is_cut_off or (was_stood_down and not cancels(result[at])))
      and if is_cut_off or was_stood_down { result[at] is none or cancels(result[at]) }
  }

  // For as long as the faulty station only loses links, it gives no start, or other signal of a
  // countdown, that the healthy ones don't.
  claim if @faulty is some(at)
      and (old self).keeps_up(at)
      and (old self).only_loses_links(inboxes) {
    given = result[at]
    @keeps_up(at) and (given is none or cancels(given) or given == result[first_healthy(@faulty)])
  }

  // The liar can't keep the fleet silent. One beat after a quorum of healthy stations hold a
  // request, it has been answered or is underway for all of them…
  claim every at, given in result {
    every request: Request {
      if at != @faulty and (old self).held_count(request) >= @quorum {
        answers(given, request) or @underway_count(request) >= @quorum
      }
    }
  }

  // …and on the beat after that, it's granted, unless a request that outranks it is, or it's for a
  // start and a countdown is running.
  claim every at, given in result {
    every request: Request {
      if at != @faulty
          and (old self).underway_count(request) >= @quorum
          and not (request == :start and was_running) {
        grants(given, was_running) is some(granted) and Int(granted) <= Int(request)
      }
    }
  }

  spec before = self
  var signals = List<Signal?>()
  for at in 0..@stations.size {
    invariant signals.size == at and @stations.size == before.stations.size
    invariant every i in 0..at {
      before.stations[i].steps_to(@stations[i], inboxes[i], requests[i], signals[i])
    }

    signals.push(@stations[at].beat(inboxes[at], requests[at]))
  }

  proof healthy_are_in_touch(before, inboxes)
  proof healthy_agree(before, @stations, inboxes, requests, signals)
  proof only_when_asked(before, @stations, inboxes, requests, signals)
  proof none_unasked(before, @stations, inboxes, requests, signals)
  proof quorum_is_confirmed(before, inboxes[first_healthy(@faulty)])
  proof held_gets_underway(before, self, inboxes, requests, signals)
  proof if @faulty is some(at) and before.keeps_up(at) and before.only_loses_links(inboxes) {
    gives_no_false_gun(before, self, at, inboxes, requests, signals)
  }

  signals
}
