// Plays a scenario: it carries the fleet's messages over the network, and lets the faulty station
// distort its own.
part simulation_invariants, simulation_lemmas

import random
import ./agreement { Inbox }
import ./beats { max_micros }
import ./countdown { Phase }
import ./faults { Conduct }
import ./faulty_log { LogEntry, has_stood_down }
import ./fleet { Fleet }
import ./held_requests { HeldRequests }
import ./history {
  asks, can_still_count, counts_down_to, counts_on, due_count, is_asked_between, is_counting_down,
  is_due, is_flag_flying, is_in_force, is_just_bad_radio, is_request, is_waiting, latest_end,
  time_of,
}
import ./network { Network, Packet }
import ./rules {
  bad_radio_gives_no_false_gun, countdown_keeps_time, countdown_opens_right, has_ended,
  healthy_signal, healthy_signal_together, healthy_stay_in_touch, is_reported_in_full, log_entry,
  misses_no_signal, none_signals_unasked, postponement_wins, quorum_is_granted,
  reception_is_remembered, start_is_no_surprise, stood_down_is_silent, takes_a_new_request,
  takes_a_quorum, takes_a_recent_request,
}
import ./scenario { Event, Scenario }
import ./signals { Request, Requests, Signal, answers, cancels, grants }

// What happened on one beat. The last two lists have an item for each station.
pub data Beat {
  number: Int,
  time: Duration,
  // These happened since the beat before.
  events: List<Event>,
  inboxes: List<Inbox>,
  signals: List<Signal?>,
}

pub type Simulation {
  scenario: Scenario,
  fleet: Fleet,
  network: Network,
  // How the faulty station is treating each station.
  conduct: List<Conduct>,
  rng: random.Rng,
  next_beat: Int = 0,
  next_event: Size = 0,
  // The signal that the healthy stations gave on each beat so far.
  history: ProofOnly<List<Signal?>> = proof_only([]),
  // How each of those beats went for the faulty station, if there is one.
  faulty_log: ProofOnly<List<LogEntry>> = proof_only([]),
}
  claim @fleet.faulty == @scenario.faulty and @fleet.quorum == @scenario.quorum
  claim @fleet.lapse == @scenario.lapse and @fleet.countdown == @scenario.countdown
  claim @fleet.stations.size == @scenario.names.size == @conduct.size == @network.station_count
  claim @history.size == @next_beat
  // The events that have been taken are those up to the latest beat.
  claim @next_event <= @scenario.events.size
  claim every at, event in @scenario.events {
    (at < @next_event) == (event.time.micros() <= time_of(@scenario, @next_beat - 1))
  }
  // A healthy station's message is never stale or late.
  claim every flight in @network.flights() {
    flight.packet.sender == @fleet.faulty
      or is_true_and_timely(flight.packet, @fleet, time_of(@scenario, @next_beat))
  }
  // The stations hold the requests that the scenario's officials are waiting on, and no others.
  claim every origin in 0..@conduct.size {
    every request: Request {
      @fleet.is_held(origin, request) == is_waiting(@scenario, @history, origin, request)
        and @fleet.is_underway(origin, request) == is_due(@scenario, @history, origin, request)
    }
  }
  claim every origin, station in @fleet.stations {
    origin == @fleet.faulty or is_timed_right(station.held, @scenario, @history, origin)
  }
  claim is_in_step(@fleet.phase(), @scenario, @history)
  claim if @scenario.countdown is not none and @scenario.faulty is some(at) {
    @fleet.stations[at].reception.is_stood_down == has_stood_down(@faulty_log)
  }
  // A station with just a bad radio tells the truth wherever it's heard, and keeps up with the
  // rest.
  claim if is_just_bad_radio(@scenario.events) {
    every conduct in @conduct { conduct is :vanished | :honest }
  }
  claim if is_just_bad_radio(@scenario.events) {
    every flight in @network.flights() {
      is_clear(@conduct, @fleet.faulty, flight.packet.sender, flight.packet.receiver)
        and is_true_and_timely(flight.packet, @fleet, time_of(@scenario, @next_beat))
    }
  }
  claim if is_just_bad_radio(@scenario.events) and @scenario.faulty is some(at) {
    @fleet.keeps_up(at)
  }
  // A countdown's start comes within the time that the scenario allowed for.
  claim @scenario.has_until or every station in @fleet.stations {
    if station.phase is :running(left) { @next_beat + left <= latest_end(@scenario) }
  }

// The seed chooses each message's delay, and what a babbling station says.
pub fn Simulation.new(take scenario: Scenario, seed: Int) -> Simulation {
  claim result.scenario == scenario and result.history.is_empty() and result.faulty_log.is_empty()

  size = scenario.names.size
  Simulation {
    fleet: Fleet.new(size, scenario.quorum, scenario.lapse, scenario.countdown, scenario.faulty),
    network: Network.new(size),
    conduct: List.filled(size, Conduct.honest),
    rng: random.new(seed),
    scenario,
  }
}

pub Simulation is Iterator {
  fn next(edit self) -> Beat? {
    // Each rule is spelled out in rules.stet.
    spec history = old @history
    spec fleet = old @fleet
    claim @scenario == old @scenario

    // The run.
    claim (result is none) == has_ended(@scenario, history, fleet)
    claim if result is none and not @scenario.has_until {
      misses_no_signal(@scenario, @history, @fleet)
    }

    claim if result is some(beat) { is_reported_in_full(@scenario, history, beat) }

    // The history and the faulty station's log hold just what has been reported.
    claim if result is none { @history == history and @faulty_log == old @faulty_log }
    claim if result is some(beat) { @history == history + [healthy_signal(@scenario, beat)] }
    claim if result is some(beat) and @scenario.faulty is some(at) {
      @faulty_log == old @faulty_log + [log_entry(fleet, beat, at)]
    }

    // The healthy stations' signals.
    claim if result is some(beat) { healthy_signal_together(@scenario, beat) }
    claim if result is some(beat) { postponement_wins(@scenario, @history, beat) }
    claim if result is some(beat) { takes_a_quorum(@scenario, history, beat) }
    claim if result is some(beat) { takes_a_recent_request(@scenario, history, beat) }
    claim if result is some(beat) { takes_a_new_request(@scenario, history, beat) }
    claim if result is some(beat) { quorum_is_granted(@scenario, history, beat) }

    // Their countdown.
    claim if result is some(beat) { countdown_opens_right(@scenario, history, beat) }
    claim if result is some(beat) { countdown_keeps_time(@scenario, history, beat) }
    claim if result is some(beat) { start_is_no_surprise(@scenario, history, beat) }

    // Reception.
    claim if result is some(beat) { reception_is_remembered(@fleet, beat) }
    claim if result is some(beat) { healthy_stay_in_touch(@scenario, fleet, beat) }

    // The faulty station.
    claim if result is some(beat) { stood_down_is_silent(@scenario, @faulty_log, beat) }
    claim if result is some(beat) { none_signals_unasked(@scenario, history, fleet, beat) }
    claim if result is some(beat) { bad_radio_gives_no_false_gun(@scenario, beat) }

    if @is_over() { return none }

    // Messages arrive, the scenario's events take effect, and then every station takes its beat.
    now = @scenario.beat * @next_beat
    inboxes = @exchange_messages(now)
    events = @events_by(now)
    requests = @apply(events)
    spec before = self
    signals = @fleet.beat(inboxes, requests)
    played = Beat { number: @next_beat, time: now, events, inboxes, signals }
    @next_beat += 1
    @next_event += played.events.size

    // The rest is only for the proof.
    spec given = healthy_signal(@scenario, played)
    proof fleet_matches_history(before)
    proof due_were_asked(@scenario, history)
    proof events_are_asks(before, played.events, requests)
    proof requests_follow_history(before, @fleet, requests, given)
    proof countdown_follows_history(fleet.phase(), @scenario, history, given)
    @history = proof_only(history + [given])
    if @scenario.faulty is some(at) {
      proof stood_down_after_beat(@faulty_log, log_entry(fleet, played, at))
      @faulty_log = proof_only(@faulty_log + [log_entry(fleet, played, at)])
    }

    played
  }
}

fn Simulation.is_over(self) -> Bool {
  claim result == has_ended(@scenario, @history, @fleet)
  claim if result and not @scenario.has_until { misses_no_signal(@scenario, @history, @fleet) }

  // A run that goes on doesn't outgrow a Duration.
  claim result or time_of(@scenario, @next_beat + 1) <= max_micros

  proof fleet_matches_history(self)
  proof if not @scenario.has_until and @next_beat > @scenario.earliest_end {
    if can_still_count(@scenario, @history) {
      counts_within_a_lapse(@scenario, @history)
    } else {
      never_due_again(@scenario, @history)
    }

    if @next_beat < latest_end(@scenario) { extra_beat_fits(@scenario, @next_beat) }
  }

  if @next_beat <= @scenario.earliest_end { return false }
  @scenario.has_until or not (@fleet.has_live_request() or @fleet.has_running_countdown())
}

// Sends what each station had to say after the beat before, and returns each one's inbox. The
// stations were already running before the first beat.
fn Simulation.exchange_messages(edit self, now: Duration) -> List<Inbox> {
  proved require time_of(@scenario, @next_beat + 1) <= max_micros
  proved require now.micros() == time_of(@scenario, @next_beat)
  claim identical(self, Simulation { ..old self, network: @network, rng: @rng })

  // The network does all that the fleet assumes of it.
  claim result.size == @conduct.size
  claim every inbox in result { @fleet.is_unforged(inbox) }
  claim every at, inbox in result { at == @fleet.faulty or @fleet.has_heard(inbox) }

  // Only the faulty station's packets can be late. A bad radio's aren't, since it only loses links.
  claim every flight in @network.flights() { flight.packet.sender == @fleet.faulty }
  claim if is_just_bad_radio(@scenario.events) {
    @fleet.only_loses_links(result) and @network.flights().is_empty()
  }

  @send_messages(now - @scenario.beat)
  inboxes = @network.deliver(now)
  prove if @network.flights().first() is some(late) {
    late.packet.arrives >= now and not is_just_bad_radio(@scenario.events)
  }

  inboxes
}

fn Simulation.send_messages(edit self, now: Duration) {
  proved require time_of(@scenario, @next_beat + 1) <= max_micros
  proved require now.micros() == time_of(@scenario, @next_beat - 1)
  claim identical(self, Simulation { ..old self, network: @network, rng: @rng })
  claim every from in 0..@conduct.size {
    has_sent(@network, @conduct, @fleet.faulty, from, @conduct.size)
  }

  for sender, station in @fleet.stations {
    truth = station.message()
    for receiver in 0..@conduct.size {
      invariant every from in 0..sender {
        has_sent(@network, @conduct, @fleet.faulty, from, @conduct.size)
      }

      invariant has_sent(@network, @conduct, @fleet.faulty, sender, receiver)

      conduct = @conduct_between(sender, receiver)
      message = conduct.distort(truth, edit @rng) else continue
      delay = @rng.between(0, @scenario.max_delay.micros()) * 1us
      @network.send(Packet { sender, receiver, message, arrives: now + delay + conduct.lag() })
    }
  }
}

fn Simulation.conduct_between(self, sender: Int, receiver: Int) -> Conduct {
  if sender == receiver { return :honest }
  if sender == @fleet.faulty { return @conduct[receiver] }
  if receiver == @fleet.faulty and @conduct[sender] == :vanished { :vanished } else { :honest }
}

// Returns the events that have happened by this time, and haven't been taken yet.
fn Simulation.events_by(self, now: Duration) -> List<Event> {
  claim @next_event + result.size <= @scenario.events.size
  claim result == @scenario.events[@next_event..@next_event + result.size]
  claim every at in @next_event..@scenario.events.size {
    (at < @next_event + result.size) == (@scenario.events[at].time <= now)
  }

  var end = @next_event
  while @scenario.events.get(end) is some(event) and event.time <= now { end += 1 }
  @scenario.events[@next_event..end]
}

// Starts the faults, and returns what each station's official has asked for.
fn Simulation.apply(edit self, events: [Event]) -> List<Requests> {
  proved require if is_just_bad_radio(@scenario.events) {
    is_just_bad_radio(events) and @network.flights().is_empty()
  }

  claim identical(self, Simulation { ..old self, conduct: @conduct })
  claim result.size == @conduct.size
  claim every origin, asked in result {
    every request: Request {
      asked.has(request) == any event in events { is_request(event, origin, request) }
    }
  }

  var requests = List.filled(@conduct.size, Requests {})
  for event in events {
    match event.action {
      :request(request) =>
        requests[event.station] = requests[event.station].union(Requests.only(request))
      :fault(conduct, targets) => for target in targets { @conduct[target] = conduct }
    }
  }

  requests
}
