// The terms in which the rules are claimed of a whole run. They know nothing of stations' states or
// messages. They use just the scenario, and a history: the signal that the healthy stations gave on
// each beat so far.
import ./scenario { Event, Scenario }
import ./signals { Signal, answers }

// A beat's time, in microseconds.
pub spec fn time_of(scenario: Scenario, beat: Int) -> Int { scenario.beat.micros() * beat }

pub spec fn is_request(event: Event, origin: Int, request: Signal) -> Bool {
  event.station == origin and event.action is :request(signal) and signal == request
}

// Says whether a station's official asks for a signal on this beat, or since the one before.
pub spec fn asks(scenario: Scenario, beat: Int, origin: Int, request: Signal) -> Bool {
  any event in scenario.events {
    is_request(event, origin, request)
      and time_of(scenario, beat - 1) < event.time.micros() <= time_of(scenario, beat)
  }
}

// Says whether the official at a healthy station has asked, and no signal has answered since.
pub spec fn is_waiting(
  scenario: Scenario,
  history: [Signal?],
  origin: Int,
  request: Signal,
) -> Bool {
  if history.size == 0 or origin == scenario.faulty { return false }
  last = history.size - 1
  (is_waiting(scenario, history[..last], origin, request) or asks(scenario, last, origin, request))
    and not answers(history[last], request)
}

// Says whether, on the next beat, that official will have waited for two beats or more.
pub spec fn is_due(scenario: Scenario, history: [Signal?], origin: Int, request: Signal) -> Bool {
  last = history.size - 1
  last >= 0
    and is_waiting(scenario, history[..last], origin, request)
    and not answers(history[last], request)
}

pub spec fn due_count(scenario: Scenario, history: [Signal?], request: Signal) -> Int {
  range_list(0, scenario.names.size).count(origin => is_due(scenario, history, origin, request))
}

// Says whether the official at some healthy station has asked for a signal by this beat.
pub spec fn was_asked_by(scenario: Scenario, beat: Int, request: Signal) -> Bool {
  any event in scenario.events {
    event.station != scenario.faulty
      and event.action == :request(request)
      and event.time.micros() <= time_of(scenario, beat)
  }
}

proof fn waiting_has_asked(scenario: Scenario, history: [Signal?], origin: Int, request: Signal) {
  require is_waiting(scenario, history, origin, request)
  claim was_asked_by(scenario, history.size - 1, request)
  decreases history.size

  earlier = history[..history.size - 1]
  if is_waiting(scenario, earlier, origin, request) {
    waiting_has_asked(scenario, earlier, origin, request)
  }
}

pub proof fn due_was_asked(scenario: Scenario, history: [Signal?], request: Signal) {
  claim if due_count(scenario, history, request) > 0 {
    was_asked_by(scenario, history.size - 2, request)
  }

  if range_list(0, scenario.names.size).first_where(at => is_due(scenario, history, at, request))
      is some(origin) {
    waiting_has_asked(scenario, history[..history.size - 1], origin, request)
  }
}
