// Why the claims in simulation.stet hold. The lemmas about a beat come first, and then those about
// a run's end.
part of simulation

// What the fleet's claims say of its own state, the rules say of the history.
proof fn fleet_matches_history(simulation: Simulation) {
  spec fleet = simulation.fleet
  claim fleet.phase().is_running() == is_counting_down(simulation.scenario, simulation.history)
  claim every request: Request {
    fleet.underway_count(request) == due_count(simulation.scenario, simulation.history, request)
  }
}

// A request that's due is recent, and was made after every signal that would have answered it.
proof fn due_were_asked(scenario: Scenario, history: [Signal?]) {
  claim every request: Request {
    if due_count(scenario, history, request) > 0 {
      is_asked_between(scenario, history.size - scenario.lapse - 3, history.size - 2, request)
        and every beat, given in history {
          if answers(given, request) { is_asked_between(scenario, beat, history.size - 2, request) }
        }
    }
  }
}

// The stations' place in the countdown is still right, with one more beat in the history.
proof fn countdown_follows_history(
  phase: Phase,
  scenario: Scenario,
  history: [Signal?],
  given: Signal?,
) {
  require is_in_step(phase, scenario, history)
  require given == phase.signal(grants(given, phase.is_running()), scenario.countdown)
  claim is_in_step(phase.after_beat(given, scenario.countdown), scenario, history + [given])
}

// The events that a beat takes have just the requests that the scenario has for it.
proof fn events_are_asks(simulation: Simulation, events: [Event], requests: [Requests]) {
  spec scenario = simulation.scenario
  spec end = simulation.next_event + events.size

  require end <= scenario.events.size, events == scenario.events[simulation.next_event..end]
  require every at in simulation.next_event..scenario.events.size {
    (at < end) == (scenario.events[at].time.micros() <= time_of(scenario, simulation.next_beat))
  }

  require every origin, asked in requests {
    every request: Request {
      asked.has(request) == any event in events { is_request(event, origin, request) }
    }
  }

  claim every origin, asked in requests {
    every request: Request {
      asked.has(request) == asks(scenario, simulation.next_beat, origin, request)
    }
  }
}

// The fleet still holds what the officials are waiting on, with one more beat in the history.
proof fn requests_follow_history(
  before: Simulation,
  fleet: Fleet,
  requests: [Requests],
  given: Signal?,
) {
  spec scenario = before.scenario
  spec history = before.history

  require fleet.faulty == scenario.faulty,
    fleet.stations.size == requests.size == scenario.names.size
  require every origin, asked in requests {
    every request: Request {
      asked.has(request) == asks(scenario, history.size, origin, request)
    }
  }

  require every origin, station in fleet.stations {
    origin == fleet.faulty
      or station.held
        == before.fleet.stations[origin].held.after_beat(requests[origin], given, scenario.lapse)
  }

  claim every origin, station in fleet.stations {
    if origin != fleet.faulty {
      is_timed_right(station.held, scenario, history + [given], origin)
    }
  } by {
    stays_timed_right(
      before.fleet.stations[origin].held,
      scenario,
      history,
      origin,
      requests[origin],
      given,
    )
  }

  claim every origin in 0..requests.size {
    every request: Request {
      is_due(scenario, history + [given], origin, request)
        == (before.fleet.is_held(origin, request) and not answers(given, request))
    }
  } by {
    counts_after_beat(scenario, history, given, origin, request)
  }
}

// One station's timers are still right after a beat.
proof fn stays_timed_right(
  held: HeldRequests,
  scenario: Scenario,
  history: [Signal?],
  origin: Int,
  requests: Requests,
  given: Signal?,
) {
  require origin != scenario.faulty, is_timed_right(held, scenario, history, origin)
  require every request: Request {
    requests.has(request) == asks(scenario, history.size, origin, request)
  }

  claim is_timed_right(
    held.after_beat(requests, given, scenario.lapse),
    scenario,
    history + [given],
    origin,
  )
}

// A beat adds the requests that are made on it, and takes away those that its signal answers.
proof fn counts_after_beat(
  scenario: Scenario,
  history: [Signal?],
  given: Signal?,
  origin: Int,
  request: Request,
) {
  claim every beat: Int {
    is_new = origin != scenario.faulty
      and asks(scenario, history.size, origin, request)
      and history.size + 2 <= beat <= history.size + scenario.lapse + 2
    counts_on(scenario, history + [given], beat, origin, request)
      == ((is_new or counts_on(scenario, history, beat, origin, request))
        and not answers(given, request))
  }
}

// One beat out of touch stands a station down, and a postponement or a recall in touch brings it
// back.
proof fn stood_down_after_beat(log: [LogEntry], entry: LogEntry) {
  claim has_stood_down(log + [entry])
    == (not entry.is_in_touch or (has_stood_down(log) and not cancels(entry.given)))
}

// After the last event, once no request can count, none ever will.
proof fn never_due_again(scenario: Scenario, history: [Signal?]) {
  require not scenario.has_until, history.size > scenario.earliest_end
  require not can_still_count(scenario, history)
  claim every later: List<Signal?> {
    every request: Request { due_count(scenario, history + later, request) == 0 }
  } by {
    prove every origin in 0..scenario.names.size {
      not is_due(scenario, history + later, origin, request)
    }
  }
}

// The last request comes at least three beats before the earliest end, which bounds its time.
proof fn counts_within_a_lapse(scenario: Scenario, history: [Signal?]) {
  require not scenario.has_until, can_still_count(scenario, history)
  claim history.size < scenario.earliest_end + scenario.lapse
}

// A run that goes on for a request or a countdown doesn't outgrow a Duration.
proof fn extra_beat_fits(scenario: Scenario, beat: Int) {
  require not scenario.has_until, beat < latest_end(scenario)
  claim time_of(scenario, beat + 1) <= max_micros
}
