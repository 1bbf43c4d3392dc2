// Plays a scenario: it carries the fleet's messages over the network, and lets the faulty station
// distort its own.
import random
import ./agreement { Inbox }
import ./faults { Conduct }
import ./fleet { Fleet }
import ./network { Network, Packet }
import ./scenario { Event, Scenario }
import ./signals { Signal, Signals }

// What happened on one beat. The last two lists have an item for each station.
pub data Beat {
  number: Int,
  time: Duration,
  // These happened since the beat before.
  events: List<Event>,
  inboxes: List<Inbox>,
  signals: List<Signal?>,
}

pub type Simulation {
  scenario: Scenario,
  fleet: Fleet,
  network: Network,
  // How the faulty station is treating each station.
  conduct: List<Conduct>,
  rng: random.Rng,
  next_beat: Int = 0,
  next_event: Size = 0,
}
  claim @fleet.faulty == @scenario.faulty and @fleet.quorum == @scenario.quorum

// The seed chooses each message's delay, and what a babbling station says.
pub fn Simulation.new(take scenario: Scenario, seed: Int) -> Simulation {
  size = scenario.names.size
  Simulation {
    fleet: Fleet.new(size, scenario.quorum, scenario.faulty),
    network: Network.new(size),
    conduct: List.filled(size, Conduct.honest),
    rng: random.new(seed),
    scenario,
  }
}

pub Simulation is Iterator {
  fn next(edit self) -> Beat? {
    // The beat that's reported has the same signal for every station that the scenario calls
    // healthy.
    claim if result is some(beat) {
      every a, one in beat.signals {
        every b, other in beat.signals {
          if a != @scenario.faulty and b != @scenario.faulty { one == other }
        }
      }
    }

    number = @next_beat
    if number > @scenario.last_beat { return none }
    @next_beat += 1
    now = @scenario.beat * number

    // The stations were already running before the first beat.
    @send_messages(now - @scenario.beat)
    inboxes = @network.deliver(now)

    events = @take_events(now)
    requests = @apply(events)
    signals = @fleet.beat(inboxes, requests)
    Beat { number, time: now, events, inboxes, signals }
  }
}

fn Simulation.send_messages(edit self, now: Duration) {
  for sender, station in @fleet.stations {
    truth = station.message()
    for receiver in 0..@conduct.size {
      conduct = @conduct_between(sender, receiver)
      message = conduct.distort(truth, edit @rng) else continue
      delay = @rng.between(0, @scenario.max_delay.micros()) * 1us
      @network.send(Packet { sender, receiver, message, arrives: now + delay + conduct.lag() })
    }
  }
}

fn Simulation.conduct_between(self, sender: Int, receiver: Int) -> Conduct {
  if sender == receiver { return :honest }
  if sender == @fleet.faulty { return @conduct[receiver] }
  if receiver == @fleet.faulty and @conduct[sender] == :vanished { :vanished } else { :honest }
}

fn Simulation.take_events(edit self, now: Duration) -> List<Event> {
  first = @next_event
  while @scenario.events.get(@next_event) is some(event) and event.time <= now { @next_event += 1 }
  @scenario.events[first..@next_event]
}

// Starts the faults, and returns what each station's official has asked for.
fn Simulation.apply(edit self, events: [Event]) -> List<Signals> {
  var requests = List.filled(@conduct.size, Signals {})
  for event in events {
    match event.action {
      :request(signal) =>
        requests[event.station] = requests[event.station].union(Signals.only(signal))
      :fault(conduct, targets) => for target in targets { @conduct[target] = conduct }
    }
  }

  requests
}
