// The terms in which the rules are claimed of a whole run. They know nothing of stations' states or
// messages. They use just the scenario, and a history: the signal that the healthy stations gave on
// each beat so far.
import ./scenario { Event, Scenario }
import ./signals { Signal, answers }

// A beat's time, in microseconds.
pub spec fn time_of(scenario: Scenario, beat: Int) -> Int { scenario.beat.micros() * beat }

pub spec fn is_request(event: Event, origin: Int, request: Signal) -> Bool {
  event.station == origin and event.action is :request(signal) and signal == request
}

// Says whether a station's official asks for a signal on this beat, or since the one before.
pub spec fn asks(scenario: Scenario, beat: Int, origin: Int, request: Signal) -> Bool {
  any event in scenario.events {
    is_request(event, origin, request)
      and time_of(scenario, beat - 1) < event.time.micros() <= time_of(scenario, beat)
  }
}

// Says whether the official at a healthy station has asked, and no signal has answered since.
pub spec fn is_waiting(
  scenario: Scenario,
  history: [Signal?],
  origin: Int,
  request: Signal,
) -> Bool {
  if history.size == 0 or origin == scenario.faulty { return false }
  last = history.size - 1
  (is_waiting(scenario, history[..last], origin, request) or asks(scenario, last, origin, request))
    and not answers(history[last], request)
}

// Says whether, on the next beat, that official will have waited for two beats or more.
pub spec fn is_due(scenario: Scenario, history: [Signal?], origin: Int, request: Signal) -> Bool {
  last = history.size - 1
  last >= 0
    and is_waiting(scenario, history[..last], origin, request)
    and not answers(history[last], request)
}

pub spec fn due_count(scenario: Scenario, history: [Signal?], request: Signal) -> Int {
  range_list(0, scenario.names.size).count(origin => is_due(scenario, history, origin, request))
}

// Says whether the official at some healthy station asks for a signal after one beat and by
// another.
pub spec fn is_asked_between(scenario: Scenario, after: Int, until: Int, request: Signal) -> Bool {
  any event in scenario.events {
    event.station != scenario.faulty
      and event.action == :request(request)
      and time_of(scenario, after) < event.time.micros() <= time_of(scenario, until)
  }
}

// Says whether a beat answered these requests, or is the one before the run.
spec fn is_clean_slate(history: [Signal?], beat: Int, request: Signal) -> Bool {
  beat == -1 or (0 <= beat < history.size and answers(history[beat], request))
}

proof fn waiting_has_asked(
  scenario: Scenario,
  history: [Signal?],
  origin: Int,
  request: Signal,
  since: Int,
) {
  require is_waiting(scenario, history, origin, request), is_clean_slate(history, since, request)
  claim is_asked_between(scenario, since, history.size - 1, request)
  decreases history.size

  earlier = history[..history.size - 1]
  if is_waiting(scenario, earlier, origin, request) {
    waiting_has_asked(scenario, earlier, origin, request, since)
  }
}

// A request that's due was made after every signal that would have answered it.
pub proof fn due_was_asked(scenario: Scenario, history: [Signal?], request: Signal) {
  require due_count(scenario, history, request) > 0
  claim is_asked_between(scenario, -1, history.size - 2, request)
  claim every beat, given in history {
    if answers(given, request) { is_asked_between(scenario, beat, history.size - 2, request) }
  }

  stations = range_list(0, scenario.names.size)
  if stations.first_where(at => is_due(scenario, history, at, request)) is some(origin) {
    earlier = history[..history.size - 1]
    waiting_has_asked(scenario, earlier, origin, request, -1)
    prove every beat, given in history {
      if answers(given, request) { is_asked_between(scenario, beat, history.size - 2, request) }
    } by {
      waiting_has_asked(scenario, earlier, origin, request, beat)
    }
  }
}
