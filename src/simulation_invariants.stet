// The terms of the claims below the type Simulation, which tie its state to the history.
part of simulation

// Says whether the stations' place in the countdown is the one that their signals so far imply.
spec fn is_in_step(phase: Phase, scenario: Scenario, history: [Signal?]) -> Bool {
  times = scenario.countdown else return phase == :idle
  (phase == :flag_flying) == is_flag_flying(history)
    and (every start in history.size..history.size + times.notice + times.warning {
      counts_down_to(scenario, history, start)
        == (phase is :running(left) and start == history.size - 1 + left)
    })
    and if phase is :running(left) {
      start = history.size - 1 + left
      counts_down_to(scenario, history, start)
        and (left > times.warning or is_in_force(history, start - times.warning, :warning))
        and (left > times.preparatory
          or is_in_force(history, start - times.preparatory, :preparatory))
        and (left > times.one_minute or is_in_force(history, start - times.one_minute, :one_minute))
    }
}

// Says whether each of a station's timers will have its request count on just the beats that it
// should. The next beat is left out, since its agreement has already begun.
spec fn is_timed_right(
  held: HeldRequests,
  scenario: Scenario,
  history: [Signal?],
  origin: Int,
) -> Bool {
  every request: Request {
    every beat: Int {
      if beat > history.size {
        counts_on(scenario, history, beat, origin, request)
          == (held.beats_left(request) is some(left) and beat <= history.size + 1 + left)
      }
    }
  }
}

// Says whether a packet has its sender's latest message, and arrives before the deadline.
spec fn is_true_and_timely(packet: Packet, fleet: Fleet, deadline: Int) -> Bool {
  fleet.stations.get(packet.sender) is some(station)
    and packet.message == station.message()
    and packet.arrives.micros() < deadline
}

// Says whether no fault touches the link between two stations.
spec fn is_clear(conduct: [Conduct], faulty: Int?, a: Int, b: Int) -> Bool {
  a == b
    or ((a != faulty or conduct.get(b) == :honest) and (b != faulty or conduct.get(a) == :honest))
}

// Says whether a sender has a packet on each clear link to a station below `end`.
spec fn has_sent(
  network: Network,
  conduct: [Conduct],
  faulty: Int?,
  sender: Int,
  end: Int,
) -> Bool {
  every receiver in 0..end {
    if is_clear(conduct, faulty, sender, receiver) {
      any flight in network.flights() { flight.is_on(sender, receiver) }
    }
  }
}
