// The terms in which the rules are claimed of a whole run. They use just the scenario, and a
// history: the signal that the healthy stations gave on each beat so far. They know nothing of
// stations' states or messages.
import ./countdown { longest_countdown }
import ./scenario { Event, Scenario }
import ./signals { Request, Signal, answers, cancels }

// A beat's time, in microseconds.
pub spec fn time_of(scenario: Scenario, beat: Int) -> Int { scenario.beat.micros() * beat }

// With no `until`, a run ends before this beat.
pub spec fn latest_end(scenario: Scenario) -> Int {
  scenario.earliest_end + scenario.lapse + longest_countdown(scenario.countdown)
}

pub spec fn is_request(event: Event, origin: Int, request: Request) -> Bool {
  event.station == origin and event.action is :request(asked) and asked == request
}

// Says whether a station's official asks for a signal on this beat, or since the one before.
pub spec fn asks(scenario: Scenario, beat: Int, origin: Int, request: Request) -> Bool {
  any event in scenario.events {
    is_request(event, origin, request)
      and time_of(scenario, beat - 1) < event.time.micros() <= time_of(scenario, beat)
  }
}

// Says whether the official at a healthy station asked on this beat, and no signal has answered
// since.
pub spec fn is_unanswered(
  scenario: Scenario,
  history: [Signal?],
  asked: Int,
  origin: Int,
  request: Request,
) -> Bool {
  origin != scenario.faulty
    and 0 <= asked < history.size
    and asks(scenario, asked, origin, request)
    and every beat in asked..history.size { not answers(history[beat], request) }
}

// Says whether that official has a request that counts on a beat to come, unless a signal answers
// it first.
pub spec fn counts_on(
  scenario: Scenario,
  history: [Signal?],
  beat: Int,
  origin: Int,
  request: Request,
) -> Bool {
  any asked in 0..history.size {
    is_unanswered(scenario, history, asked, origin, request)
      and asked + 2 <= beat <= asked + scenario.lapse + 2
  }
}

// Says whether an official's request counts on the next beat.
pub spec fn is_due(scenario: Scenario, history: [Signal?], origin: Int, request: Request) -> Bool {
  counts_on(scenario, history, history.size, origin, request)
}

// Says whether it's to count on the beat after that, for which its station has to announce it now.
pub spec fn is_waiting(
  scenario: Scenario,
  history: [Signal?],
  origin: Int,
  request: Request,
) -> Bool {
  counts_on(scenario, history, history.size + 1, origin, request)
}

pub spec fn due_count(scenario: Scenario, history: [Signal?], request: Request) -> Int {
  range_list(0, scenario.names.size).count(origin => is_due(scenario, history, origin, request))
}

// Says whether any request that has been made at a healthy station can still count.
pub spec fn can_still_count(scenario: Scenario, history: [Signal?]) -> Bool {
  any origin in 0..scenario.names.size {
    any request: Request {
      is_waiting(scenario, history, origin, request) or is_due(scenario, history, origin, request)
    }
  }
}

// Says whether the official at some healthy station asks for a signal after one beat and by
// another.
pub spec fn is_asked_between(scenario: Scenario, after: Int, until: Int, request: Request) -> Bool {
  any event in scenario.events {
    event.station != scenario.faulty
      and event.action == :request(request)
      and time_of(scenario, after) < event.time.micros() <= time_of(scenario, until)
  }
}

// Says whether a signal was given on this beat, with no postponement or recall since.
pub spec fn is_in_force(history: [Signal?], beat: Int, signal: Signal) -> Bool {
  0 <= beat < history.size
    and history[beat] == signal
    and every later in beat..history.size { not cancels(history[later]) }
}

// Says whether a countdown has begun, and is to give its start on this beat, which is yet to come.
pub spec fn counts_down_to(scenario: Scenario, history: [Signal?], start: Int) -> Bool {
  scenario.countdown is some(times)
    and start >= history.size
    and (is_in_force(history, start - times.warning, :warning)
      or is_in_force(history, start - times.warning - times.notice, :resume))
}

// Says whether a countdown is running on the next beat.
pub spec fn is_counting_down(scenario: Scenario, history: [Signal?]) -> Bool {
  any start in history.size..history.size + longest_countdown(scenario.countdown) {
    counts_down_to(scenario, history, start)
  }
}

// Says whether the latest signal was a postponement or a recall.
pub spec fn is_flag_flying(history: [Signal?]) -> Bool {
  any beat, given in history {
    cancels(given) and every later in beat + 1..history.size { history[later] is none }
  }
}

// Returns the signal that a quorum for a start gets, when no countdown is running.
pub spec fn opening_signal(scenario: Scenario, history: [Signal?]) -> Signal {
  times = scenario.countdown else return :start
  if is_flag_flying(history) and times.notice > 0 { :resume } else { :warning }
}

// Says whether the only faults among these events are `vanishes` and `recovers`.
pub spec fn is_just_bad_radio(events: [Event]) -> Bool {
  every event in events {
    if event.action is :fault(conduct, _) { conduct is :vanished | :honest }
  }
}
