// Why the claims in simulation.stet hold.
part of simulation

proof fn running_matches(phase: Phase, scenario: Scenario, history: [Signal?]) {
  require is_in_step(phase, scenario, history)
  claim phase.is_running() == is_counting_down(scenario, history)
}

proof fn stays_in_step(phase: Phase, scenario: Scenario, history: [Signal?], given: Signal?) {
  require is_in_step(phase, scenario, history)
  require given == phase.signal(grants(given, phase.is_running()), scenario.countdown)
  claim is_in_step(phase.after_beat(given, scenario.countdown), scenario, history + [given])
}

proof fn stays_timed_right(
  held: HeldRequests,
  scenario: Scenario,
  history: [Signal?],
  origin: Int,
  requests: Requests,
  given: Signal?,
) {
  require origin != scenario.faulty, is_timed_right(held, scenario, history, origin)
  require every request: Request {
    requests.has(request) == asks(scenario, history.size, origin, request)
  }

  claim is_timed_right(
    held.after_beat(requests, given, scenario.lapse),
    scenario,
    history + [given],
    origin,
  )
}

proof fn stood_down_after_beat(log: [LogEntry], entry: LogEntry) {
  claim has_stood_down(log + [entry])
    == (not entry.is_in_touch or (has_stood_down(log) and not cancels(entry.given)))
}

// A beat adds the requests that are made on it, and takes away those that its signal answers.
proof fn counts_after_beat(
  scenario: Scenario,
  history: [Signal?],
  given: Signal?,
  origin: Int,
  request: Request,
) {
  claim every beat: Int {
    is_new = origin != scenario.faulty
      and asks(scenario, history.size, origin, request)
      and history.size + 2 <= beat <= history.size + scenario.lapse + 2
    counts_on(scenario, history + [given], beat, origin, request)
      == ((is_new or counts_on(scenario, history, beat, origin, request))
        and not answers(given, request))
  }
}

// A request that's due is recent, and was made after every signal that would have answered it.
proof fn due_was_asked(scenario: Scenario, history: [Signal?], request: Request) {
  require due_count(scenario, history, request) > 0
  claim is_asked_between(scenario, history.size - scenario.lapse - 3, history.size - 2, request)
  claim every beat, given in history {
    if answers(given, request) { is_asked_between(scenario, beat, history.size - 2, request) }
  }
}

// After the last event, once no request can count, none ever will.
proof fn never_due_again(scenario: Scenario, history: [Signal?]) {
  require not scenario.has_until, history.size > scenario.earliest_end
  require not can_still_count(scenario, history)
  claim every later: List<Signal?> {
    every request: Request { due_count(scenario, history + later, request) == 0 }
  } by {
    prove every origin in 0..scenario.names.size {
      not is_due(scenario, history + later, origin, request)
    }
  }
}

// The last request comes at least three beats before the earliest end, which bounds its time.
proof fn counts_within_a_lapse(scenario: Scenario, history: [Signal?]) {
  require not scenario.has_until, can_still_count(scenario, history)
  claim history.size < scenario.earliest_end + scenario.lapse
}

// A run that goes on for a request or a countdown doesn't outgrow a Duration.
proof fn extra_beat_fits(scenario: Scenario, beat: Int) {
  require not scenario.has_until, beat < latest_end(scenario)
  claim time_of(scenario, beat + 1) <= max_micros
}
