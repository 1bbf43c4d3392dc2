// Plays a scenario: it carries the fleet's messages over the network, and lets the faulty station
// distort its own.
part simulation_invariants, simulation_lemmas

import random
import ./agreement { Inbox, confirmed_count }
import ./beats { max_micros }
import ./countdown { Phase }
import ./faults { Conduct }
import ./faulty_log { LogEntry, has_stood_down }
import ./fleet { Fleet, first_healthy }
import ./held_requests { HeldRequests }
import ./history {
  asks, can_still_count, counts_down_to, counts_on, due_count, is_asked_between, is_counting_down,
  is_due, is_flag_flying, is_in_force, is_just_bad_radio, is_request, is_waiting, latest_end,
  opening_signal, time_of,
}
import ./network { Network, Packet }
import ./rules {
  bad_radio_gives_no_false_gun, countdown_keeps_time, countdown_opens_right, has_ended,
  healthy_signal, healthy_signal_together, healthy_stay_in_touch, is_reported_in_full, log_entry,
  misses_no_signal, none_signals_unasked, postponement_wins, quorum_is_granted,
  reception_is_remembered, start_is_no_surprise, stood_down_is_silent, takes_a_new_request,
  takes_a_quorum, takes_a_recent_request,
}
import ./scenario { Event, Scenario }
import ./signals { Request, Requests, Signal, answers, cancels, grants }

// What happened on one beat. The last two lists have an item for each station.
pub data Beat {
  number: Int,
  time: Duration,
  // These happened since the beat before.
  events: List<Event>,
  inboxes: List<Inbox>,
  signals: List<Signal?>,
}

pub type Simulation {
  scenario: Scenario,
  fleet: Fleet,
  network: Network,
  // How the faulty station is treating each station.
  conduct: List<Conduct>,
  rng: random.Rng,
  next_beat: Int = 0,
  next_event: Size = 0,
  // The signal that the healthy stations gave on each beat so far.
  history: ProofOnly<List<Signal?>> = proof_only([]),
  // How each of those beats went for the faulty station, if there is one.
  faulty_log: ProofOnly<List<LogEntry>> = proof_only([]),
}
  claim @fleet.faulty == @scenario.faulty and @fleet.quorum == @scenario.quorum
  claim @fleet.lapse == @scenario.lapse and @fleet.countdown == @scenario.countdown
  claim @fleet.stations.size == @scenario.names.size == @conduct.size == @network.station_count
  claim @history.size == @next_beat
  // The events that have been taken are those up to the latest beat.
  claim @next_event <= @scenario.events.size
  claim every at, event in @scenario.events {
    (at < @next_event) == (event.time.micros() <= time_of(@scenario, @next_beat - 1))
  }
  // A healthy station's message is never stale or late.
  claim every flight in @network.flights() {
    flight.packet.sender == @fleet.faulty
      or is_true_and_timely(flight.packet, @fleet, time_of(@scenario, @next_beat))
  }
  // The stations hold the requests that the scenario's officials are waiting on, and no others.
  claim every origin in 0..@conduct.size {
    every request: Request {
      @fleet.is_held(origin, request) == is_waiting(@scenario, @history, origin, request)
        and @fleet.is_underway(origin, request) == is_due(@scenario, @history, origin, request)
    }
  }
  claim every origin, station in @fleet.stations {
    origin == @fleet.faulty or is_timed_right(station.held, @scenario, @history, origin)
  }
  claim is_in_step(@fleet.phase(), @scenario, @history)
  claim if @scenario.countdown is not none and @scenario.faulty is some(at) {
    @fleet.stations[at].reception.is_stood_down == has_stood_down(@faulty_log)
  }
  // A station with just a bad radio tells the truth wherever it's heard, and keeps up with the
  // rest.
  claim if is_just_bad_radio(@scenario.events) {
    every conduct in @conduct { conduct is :vanished | :honest }
  }
  claim if is_just_bad_radio(@scenario.events) {
    every flight in @network.flights() {
      is_clear(@conduct, @fleet.faulty, flight.packet.sender, flight.packet.receiver)
        and is_true_and_timely(flight.packet, @fleet, time_of(@scenario, @next_beat))
    }
  }
  claim if is_just_bad_radio(@scenario.events) and @scenario.faulty is some(at) {
    @fleet.keeps_up(at)
  }
  // A countdown's start comes within the time that the scenario allowed for.
  claim @scenario.has_until or every station in @fleet.stations {
    if station.phase is :running(left) { @next_beat + left <= latest_end(@scenario) }
  }

// The seed chooses each message's delay, and what a babbling station says.
pub fn Simulation.new(take scenario: Scenario, seed: Int) -> Simulation {
  claim result.scenario == scenario and result.history.is_empty() and result.faulty_log.is_empty()

  size = scenario.names.size
  Simulation {
    fleet: Fleet.new(size, scenario.quorum, scenario.lapse, scenario.countdown, scenario.faulty),
    network: Network.new(size),
    conduct: List.filled(size, Conduct.honest),
    rng: random.new(seed),
    scenario,
  }
}

pub Simulation is Iterator {
  fn next(edit self) -> Beat? {
    // Each rule is spelled out in rules.stet.
    spec history = old @history
    spec fleet = old @fleet
    claim @scenario == old @scenario

    // The run.
    claim (result is none) == has_ended(@scenario, history, fleet)
    claim if result is none and not @scenario.has_until {
      misses_no_signal(@scenario, @history, @fleet)
    }

    claim if result is some(beat) { is_reported_in_full(@scenario, history, beat) }

    // The history and the faulty station's log hold just what has been reported.
    claim if result is none { @history == history and @faulty_log == old @faulty_log }
    claim if result is some(beat) { @history == history + [healthy_signal(@scenario, beat)] }
    claim if result is some(beat) and @scenario.faulty is some(at) {
      @faulty_log == old @faulty_log + [log_entry(fleet, beat, at)]
    }

    // The healthy stations' signals.
    claim if result is some(beat) { healthy_signal_together(@scenario, beat) }
    claim if result is some(beat) { postponement_wins(@scenario, @history, beat) }
    claim if result is some(beat) { takes_a_quorum(@scenario, history, beat) }
    claim if result is some(beat) { takes_a_recent_request(@scenario, history, beat) }
    claim if result is some(beat) { takes_a_new_request(@scenario, history, beat) }
    claim if result is some(beat) { quorum_is_granted(@scenario, history, beat) }

    // Their countdown.
    claim if result is some(beat) { countdown_opens_right(@scenario, history, beat) }
    claim if result is some(beat) { countdown_keeps_time(@scenario, history, beat) }
    claim if result is some(beat) { start_is_no_surprise(@scenario, history, beat) }

    // Reception.
    claim if result is some(beat) { reception_is_remembered(@fleet, beat) }
    claim if result is some(beat) { healthy_stay_in_touch(@scenario, fleet, beat) }

    // The faulty station.
    claim if result is some(beat) { stood_down_is_silent(@scenario, @faulty_log, beat) }
    claim if result is some(beat) { none_signals_unasked(@scenario, history, fleet, beat) }
    claim if result is some(beat) { bad_radio_gives_no_false_gun(@scenario, beat) }

    spec was_running = is_counting_down(@scenario, @history)
    proof running_matches(@fleet.phase(), @scenario, @history)
    proof if not @scenario.has_until and can_still_count(@scenario, @history) {
      counts_within_a_lapse(@scenario, @history)
    }

    number = @next_beat
    if number > @scenario.earliest_end {
      if @scenario.has_until { return none }
      if not @fleet.has_live_request() and not @fleet.has_running_countdown() {
        proof never_due_again(@scenario, @history)
        return none
      }

      proof extra_beat_fits(@scenario, number)
    }

    now = @scenario.beat * number

    // The stations were already running before the first beat.
    @send_messages(now - @scenario.beat)
    inboxes = @network.deliver(now)

    // A bad radio only loses links, and leaves no packet in flight.
    prove if is_just_bad_radio(@scenario.events) { @fleet.only_loses_links(inboxes) }
    prove if @network.flights().first() is some(late) {
      late.packet.arrives >= now and not is_just_bad_radio(@scenario.events)
    }

    events = @events_by(now)
    requests = @apply(events)

    // These are just the requests that the scenario has for this beat.
    prove every origin, asked in requests {
      every request: Request {
        asked.has(request) == asks(@scenario, number, origin, request)
      }
    }

    prove every request: Request {
      @fleet.underway_count(request) == due_count(@scenario, @history, request)
    }

    spec before = @fleet
    signals = @fleet.beat(inboxes, requests)
    proof if grants(signals[first_healthy(@scenario.faulty)], was_running) is some(request) {
      due_was_asked(@scenario, @history, request)
    }

    // The fleet still holds what the officials are waiting on, with this beat in the history.
    spec given = signals[first_healthy(@scenario.faulty)]
    prove every origin, station in @fleet.stations {
      if origin != @fleet.faulty {
        is_timed_right(station.held, @scenario, @history + [given], origin)
      }
    } by {
      stays_timed_right(
        before.stations[origin].held,
        @scenario,
        @history,
        origin,
        requests[origin],
        given,
      )
    }

    prove every origin in 0..@conduct.size {
      every request: Request {
        @fleet.is_underway(origin, request)
          == is_due(@scenario, @history + [given], origin, request)
      }
    } by {
      counts_after_beat(@scenario, @history, given, origin, request)
    }

    proof stays_in_step(before.phase(), @scenario, @history, given)

    if @scenario.faulty is some(at) {
      spec entry = LogEntry {
        is_in_touch: before.stations[at].is_in_touch(inboxes[at]),
        given: signals[at],
      }

      proof stood_down_after_beat(@faulty_log, entry)
      @faulty_log = proof_only(@faulty_log + [entry])
    }

    @next_beat += 1
    @next_event += events.size
    @history = proof_only(@history + [signals[first_healthy(@scenario.faulty)]])
    Beat { number, time: now, events, inboxes, signals }
  }
}

fn Simulation.send_messages(edit self, now: Duration) {
  proved require time_of(@scenario, @next_beat + 1) <= max_micros
  proved require now.micros() == time_of(@scenario, @next_beat - 1)
  claim identical(self, Simulation { ..old self, network: @network, rng: @rng })
  claim every from in 0..@conduct.size {
    has_sent(@network, @conduct, @fleet.faulty, from, @conduct.size)
  }

  for sender, station in @fleet.stations {
    invariant every from in 0..sender {
      has_sent(@network, @conduct, @fleet.faulty, from, @conduct.size)
    }

    truth = station.message()
    for receiver in 0..@conduct.size {
      invariant every from in 0..sender {
        has_sent(@network, @conduct, @fleet.faulty, from, @conduct.size)
      }

      invariant has_sent(@network, @conduct, @fleet.faulty, sender, receiver)

      conduct = @conduct_between(sender, receiver)
      message = conduct.distort(truth, edit @rng) else continue
      delay = @rng.between(0, @scenario.max_delay.micros()) * 1us
      @network.send(Packet { sender, receiver, message, arrives: now + delay + conduct.lag() })
    }
  }
}

fn Simulation.conduct_between(self, sender: Int, receiver: Int) -> Conduct {
  if sender == receiver { return :honest }
  if sender == @fleet.faulty { return @conduct[receiver] }
  if receiver == @fleet.faulty and @conduct[sender] == :vanished { :vanished } else { :honest }
}

// Returns the events that have happened by this time, and haven't been taken yet.
fn Simulation.events_by(self, now: Duration) -> List<Event> {
  claim @next_event + result.size <= @scenario.events.size
  claim result == @scenario.events[@next_event..@next_event + result.size]
  claim every at in @next_event..@scenario.events.size {
    (at < @next_event + result.size) == (@scenario.events[at].time <= now)
  }

  var end = @next_event
  while @scenario.events.get(end) is some(event) and event.time <= now { end += 1 }
  @scenario.events[@next_event..end]
}

// Starts the faults, and returns what each station's official has asked for.
fn Simulation.apply(edit self, events: [Event]) -> List<Requests> {
  proved require if is_just_bad_radio(@scenario.events) {
    is_just_bad_radio(events) and @network.flights().is_empty()
  }

  claim identical(self, Simulation { ..old self, conduct: @conduct })
  claim result.size == @conduct.size
  claim every origin, asked in result {
    every request: Request {
      asked.has(request) == any event in events { is_request(event, origin, request) }
    }
  }

  var requests = List.filled(@conduct.size, Requests {})
  for event in events {
    match event.action {
      :request(request) =>
        requests[event.station] = requests[event.station].union(Requests.only(request))
      :fault(conduct, targets) => for target in targets { @conduct[target] = conduct }
    }
  }

  requests
}
