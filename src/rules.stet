// The rules of a run, which `Simulation.next` claims of every beat. Each is a function, in the
// terms of history.stet and faulty_log.stet. A `history` or a `fleet` is the one from before the
// beat, unless its name says otherwise.
import ./agreement { confirmed_count }
import ./faulty_log { LogEntry, has_stood_down }
import ./fleet { Fleet, first_healthy }
import ./history {
  can_still_count, counts_down_to, due_count, is_asked_between, is_counting_down, is_due,
  is_in_force, is_just_bad_radio, is_waiting, opening_signal, time_of,
}
import ./scenario { Scenario }
import ./signals { Request, Signal, cancels, grants }
import ./simulation { Beat }

// Returns the signal that the healthy stations gave on a beat.
pub spec fn healthy_signal(scenario: Scenario, beat: Beat) -> Signal? {
  beat.signals[first_healthy(scenario.faulty)]
}

// THE RUN

// A run lasts to its earliest end. With no `until`, it then goes on just while an unanswered
// request at a healthy station can still count, or any station's countdown runs.
pub spec fn has_ended(scenario: Scenario, history: [Signal?], fleet: Fleet) -> Bool {
  is_any_running = is_counting_down(scenario, history)
    or any station in fleet.stations { station.phase.is_running() }
  history.size > scenario.earliest_end
    and (scenario.has_until or not (can_still_count(scenario, history) or is_any_running))
}

// However the run went on, no request at a healthy station would be due again. Nor is any station,
// even the faulty one, left with a countdown to finish. Every signal takes one or the other.
pub spec fn misses_no_signal(scenario: Scenario, history: [Signal?], fleet: Fleet) -> Bool {
  (every station in fleet.stations { not station.phase.is_running() })
    and every later: List<Signal?> {
      every request: Request { due_count(scenario, history + later, request) == 0 }
    }
}

// Every beat is reported, in order, with a signal or none for every station.
pub spec fn is_reported_in_full(scenario: Scenario, history: [Signal?], beat: Beat) -> Bool {
  beat.number == history.size
    and beat.time.micros() == time_of(scenario, beat.number)
    and beat.signals.size == beat.inboxes.size == scenario.names.size
}

// THE HEALTHY STATIONS' SIGNALS

// Every station that the scenario calls healthy gives the same signal, or none of them gives any.
pub spec fn healthy_signal_together(scenario: Scenario, beat: Beat) -> Bool {
  every a, one in beat.signals {
    every b, other in beat.signals {
      if a != scenario.faulty and b != scenario.faulty { one == other }
    }
  }
}

// If any healthy station finds a postponement agreed, even by the liar's vote, they all give it,
// whatever else is agreed, and nobody is left waiting for a start.
pub spec fn postponement_wins(scenario: Scenario, history_after: [Signal?], beat: Beat) -> Bool {
  every finder, inbox in beat.inboxes {
    if finder != scenario.faulty and confirmed_count(inbox, :postponement) >= scenario.quorum {
      every at, given in beat.signals {
        (at == scenario.faulty or given == :postponement)
          and not is_waiting(scenario, history_after, at, :start)
      }
    }
  }
}

// Any signal but a running countdown's takes a quorum of officials whose requests are within their
// time, of whom the liar can stand in for one.
pub spec fn takes_a_quorum(scenario: Scenario, history: [Signal?], beat: Beat) -> Bool {
  was_running = is_counting_down(scenario, history)
  every at, given in beat.signals {
    if at != scenario.faulty and grants(given, was_running) is some(request) {
      due_count(scenario, history, request) >= scenario.quorum - Int(scenario.faulty is not none)
    }
  }
}

// Neither a faulty station nor old requests can cause a signal that nobody wants: some line of the
// scenario has an official at a healthy station ask for it, two beats earlier or up to a lapse
// before that.
pub spec fn takes_a_recent_request(scenario: Scenario, history: [Signal?], beat: Beat) -> Bool {
  was_running = is_counting_down(scenario, history)
  every at, given in beat.signals {
    if at != scenario.faulty and grants(given, was_running) is some(request) {
      is_asked_between(scenario, beat.number - scenario.lapse - 3, beat.number - 2, request)
    }
  }
}

// Nor can they have a signal given again, or revive a start that another signal canceled. That
// takes a new request.
pub spec fn takes_a_new_request(scenario: Scenario, history: [Signal?], beat: Beat) -> Bool {
  was_running = is_counting_down(scenario, history)
  if grants(healthy_signal(scenario, beat), was_running) is some(request) {
    every earlier, given in history {
      if given == request.signal() or (request == :start and given is not none) {
        is_asked_between(scenario, earlier, beat.number - 2, request)
      }
    }
  }
}

// A quorum of requests at healthy stations that are within their time get their signal, or one that
// outranks it, whatever the liar does. Only a start's go unheeded, during a countdown.
pub spec fn quorum_is_granted(scenario: Scenario, history: [Signal?], beat: Beat) -> Bool {
  was_running = is_counting_down(scenario, history)
  every at, given in beat.signals {
    every request: Request {
      if at != scenario.faulty
          and due_count(scenario, history, request) >= scenario.quorum
          and not (request == :start and was_running) {
        grants(given, was_running) is some(granted) and Int(granted) <= Int(request)
      }
    }
  }
}

// THEIR COUNTDOWN

// With no countdown running, the only signal besides a postponement or a recall is the one that
// begins a countdown, or the start itself if the scenario has none.
pub spec fn countdown_opens_right(scenario: Scenario, history: [Signal?], beat: Beat) -> Bool {
  given = healthy_signal(scenario, beat)
  if not is_counting_down(scenario, history) {
    given is none or cancels(given) or given == opening_signal(scenario, history)
  }
}

// A countdown that has begun gives each signal on its beat and no other, unless it's canceled.
pub spec fn countdown_keeps_time(scenario: Scenario, history: [Signal?], beat: Beat) -> Bool {
  given = healthy_signal(scenario, beat)
  if scenario.countdown is some(times) {
    every start: Int {
      if counts_down_to(scenario, history, start) and not cancels(given) {
        given != :resume
          and (given == :warning) == (beat.number == start - times.warning)
          and (given == :preparatory) == (beat.number == start - times.preparatory)
          and (given == :one_minute) == (beat.number == start - times.one_minute)
          and (given == :start) == (beat.number == start)
      }
    }
  }
}

// No start takes the sailors by surprise: they've had all three signals, each exactly its time
// before, and no postponement or recall since.
pub spec fn start_is_no_surprise(scenario: Scenario, history: [Signal?], beat: Beat) -> Bool {
  if scenario.countdown is some(times) and healthy_signal(scenario, beat) == :start {
    is_in_force(history, beat.number - times.warning, :warning)
      and is_in_force(history, beat.number - times.preparatory, :preparatory)
      and is_in_force(history, beat.number - times.one_minute, :one_minute)
  }
}

// RECEPTION

// Each station will judge its reception on the next beat by what reached it on this one.
pub spec fn reception_is_remembered(fleet_after: Fleet, beat: Beat) -> Bool {
  every at, inbox in beat.inboxes { fleet_after.stations[at].reception.remembers(inbox) }
}

// A healthy station is never out of touch.
pub spec fn healthy_stay_in_touch(scenario: Scenario, fleet: Fleet, beat: Beat) -> Bool {
  every at, inbox in beat.inboxes {
    at == scenario.faulty or fleet.stations[at].is_in_touch(inbox)
  }
}

// THE FAULTY STATION

// Returns how a beat went for one station.
pub spec fn log_entry(fleet: Fleet, beat: Beat, at: Int) -> LogEntry {
  LogEntry {
    is_in_touch: fleet.stations[at].is_in_touch(beat.inboxes[at]),
    given: beat.signals[at],
  }
}

// From the very beat when it's out of touch, it gives no signal of a countdown, until a
// postponement or a recall brings it back.
pub spec fn stood_down_is_silent(scenario: Scenario, log_after: [LogEntry], beat: Beat) -> Bool {
  if scenario.faulty is some(at) and scenario.countdown is not none and has_stood_down(log_after) {
    beat.signals[at] is none or cancels(beat.signals[at])
  }
}

// With no countdown running, even its signals take a healthy station's request.
pub spec fn none_signals_unasked(
  scenario: Scenario,
  history: [Signal?],
  fleet: Fleet,
  beat: Beat,
) -> Bool {
  every at, given in beat.signals {
    if grants(given, fleet.stations[at].phase.is_running()) is some(request) {
      any origin in 0..scenario.names.size { is_due(scenario, history, origin, request) }
    }
  }
}

// If its only faults are `vanishes` and `recovers`, it never gives a start, or any signal of a
// countdown, unless the healthy stations give it on that same beat.
pub spec fn bad_radio_gives_no_false_gun(scenario: Scenario, beat: Beat) -> Bool {
  if is_just_bad_radio(scenario.events) {
    every given in beat.signals {
      given is none or cancels(given) or given == healthy_signal(scenario, beat)
    }
  }
}
