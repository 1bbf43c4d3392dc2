// Generated fleets and faults, which tests write out as a scenario's text.
import random
import ../faults { Conduct }
import ../signals { Request }

type Size4To7 = Int where 4 <= it <= 7
pub type Tenths = Int where 0 <= it <= 100

// A station's position in a fleet of four.
pub type Boat = Int where 0 <= it <= 3

// This is counted around the fleet, however small that is.
pub type Seat = Int where 0 <= it <= 6

// A generated Duration is seldom a few beats long, so such lags have a case of their own.
pub type Fault = of_any_kind(Conduct) | short_lag(Tenths)

pub data Trouble { when: Tenths, fault: Fault, targets: [Bool; 7] }

// The stations are named S0, S1 and so on. Any one of them may be the faulty one, or none.
pub data Regatta { size: Size4To7, liar: Seat?, troubles: List<Trouble> }

pub fn Trouble.conduct(self) -> Conduct {
  match @fault {
    :of_any_kind(:lagging(lag)) => :lagging(lag.abs())  // A scenario can't have a negative time.
    :of_any_kind(conduct) => conduct
    :short_lag(tenths) => :lagging(tenths * 100ms)
  }
}

pub fn Regatta.stations(self) -> List<Int> { List.filled_by(@size, at => at) }

pub fn Regatta.faulty(self) -> Int? { @liar.map(seat => seat % @size) }

pub fn Regatta.healthy(self) -> List<Int> { @stations().filter(at => at != @faulty()) }

// Returns a scenario with the regatta's stations and faults, and then these lines.
pub fn Regatta.script(self, lines: [Text]) -> Text {
  var script = "stations {names(@stations())}\n"
  if @faulty() is some(faulty) {
    script += "at 0s S{faulty} recovers\n"  // This makes it the faulty one, even with no troubles.
    for trouble in @troubles {
      // It's always a target itself, which changes nothing, since `for` needs at least one name.
      targets = names(@stations().filter(at => at == faulty or trouble.targets[at]))
      script += "at {trouble.when * 100}ms S{faulty} {verb(trouble.conduct())} for {targets}\n"
    }
  }

  script + lines.join("\n")
}

// Returns a scenario's line for each of these requests.
pub fn Regatta.requests(self, asks: [(Tenths, Seat, Request)]) -> List<Text> {
  asks.map(((when, seat, request)) => "at {when * 100}ms S{seat % @size} requests {request.name}")
}

// A minute of racing, in which the faulty station only vanishes and recovers. It takes several
// events on just the right beats to mislead one, and a generated list seldom has them, so they're
// drawn from the seed.
pub data BadRadio { size: Size4To7, seat: Seat, seed: u32 }

pub fn BadRadio.faulty(self) -> Int { @seat % @size }

// Returns one of the healthy stations.
pub fn BadRadio.witness(self) -> Int { (@seat + 1) % @size }

// Returns a scenario with these settings. Each beat loses some links afresh, and on some of them,
// most officials ask for a signal.
pub fn BadRadio.script(self, settings: [Text]) -> Text {
  regatta = Regatta { size: @size, liar: @seat, troubles: [] }
  var rng = random.new(@seed), lines = copy settings
  loss = 0.1 + 0.4 * rng.float()
  pace = 0.2 + 0.7 * rng.float()
  for beat in 0..60 {
    lines.push("at {beat}s S{@faulty()} recovers")
    for at in regatta.healthy() {
      if rng.chance(loss) { lines.push("at {beat}s S{@faulty()} vanishes for S{at}") }
    }

    for request in Request.all {
      if not rng.chance(if request == :start { pace } else { pace / 3.0 }) { continue }
      for at in regatta.stations() {
        if rng.chance(0.7) { lines.push("at {beat}s S{at} requests {request.name}") }
      }
    }
  }

  regatta.script(lines)
}

fn names(stations: [Int]) -> Text { stations.map(at => "S{at}").join(" ") }

fn verb(conduct: Conduct) -> Text {
  match conduct {
    :honest => "recovers"
    :vanished => "vanishes"
    :inventing(request) => "invents {request.name}"
    :hiding(request) => "hides {request.name}"
    :babbling => "babbles"
    :lagging(lag) => "lags {lag.micros()}us"
  }
}
