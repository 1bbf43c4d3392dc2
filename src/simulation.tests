// How the simulator delays messages and plays each fault. by_rule/ has the stations' rules.
import ./helpers/regattas { Regatta, Seat, Tenths }
import ./helpers/runs { beats_of, play_four }
import ./helpers/scripts { script, three_ask }
import ./scenario { parse }

test "a vanished station misses the signals until it recovers" {
  asks: List<Text> = [three_ask("1s", :start), three_ask("9s", :recall)]
  logs = play_four(asks + ["at 0s D vanishes", "at 6s D recovers"])
  expect logs[0] == [(3, :start), (11, :recall)]
  expect logs[3] == [(11, :recall)]
}

test "a station that vanishes for one other is cut off from just that one, both ways" {
  faulty = each(0..4)
  other = each(0..4)
  scenario = parse("stations S0 S1 S2 S3\nat 0s S{faulty} vanishes for S{other}")
  inboxes = Simulation.new(scenario, 1).list()[1].inboxes
  for receiver, inbox in inboxes {
    for sender, message in inbox {
      is_cut = faulty != other and [(faulty, other), (other, faulty)].has((sender, receiver))
      expect (message is none) == is_cut
    }
  }
}

test "a babbling station says something else to each of its targets, and the truth to the rest" {
  beats = beats_of(["until 20s", "at 0s B babbles for A D"])
  expect beats.any(beat => Set.of([0, 1, 3].map(at => beat.inboxes[at][1])).size == 3)
  expect beats.all(beat => beat.inboxes[2][1] == beat.inboxes[1][1])
}

// Sends a round of messages at 0s, and returns when each link's arrived, in microseconds.
fn Simulation.time_messages(edit self) -> Map<(Int, Int), Int> {
  @send_messages(0s)
  var arrivals = Map<(Int, Int), Int>()
  for micros in -1..20 {
    for receiver, inbox in @network.deliver((micros + 1) * 1us) {
      for sender, message in inbox {
        if message is not none { arrivals[(sender, receiver)] = micros }
      }
    }
  }

  arrivals
}

test "every link takes every delay from none to the longest, after any lag" {
  scenario = parse(script(["beat 5us", "delay 3us", "at 0s C lags 7us for B"]))
  var simulation = Simulation.new(scenario, 1)
  _ = simulation.next()
  rounds = List.filled_by(100, _ => simulation.time_messages())
  for sender in 0..4 {
    for receiver in 0..4 {
      expected = if (sender, receiver) == (2, 1) { [7, 8, 9, 10] } else { [0, 1, 2, 3] }
      expect Set.of(rounds.map(arrivals => arrivals[(sender, receiver)])) == Set.of(expected)
    }
  }

  // Each message has a delay of its own.
  expect rounds.all(arrivals => Set.of(arrivals.values()).size > 2)
}

// GENERATED SCENARIOS

// This model of the faults and the network works from the regatta, and not from the scenario.
fn Regatta.conduct_after(self, beat: Int, target: Int) -> Conduct {
  begun = @troubles.filter(trouble => trouble.when <= beat * 10 and trouble.targets[target])
  begun.sorted_by(trouble => trouble.when).last()?.conduct() else :honest
}

// Returns the beat after which the message that a station has from the faulty one was sent, if
// there's no delay. Beat -1 is the one before the run.
fn Regatta.sending_beat(self, beat: Int, receiver: Int) -> Int? {
  var arrivals = List<(Duration, Int)>()
  for sent in -1..beat {
    conduct = @conduct_after(sent, receiver)
    arrives = sent * 1s + if conduct is :lagging(lag) { lag } else { 0s }
    if conduct != :vanished and (beat - 1) * 1s <= arrives < beat * 1s {
      arrivals.push((arrives, sent))
    }
  }

  arrivals.max()?.1
}

test "each fault changes the messages that it should, from its beat on, and no others" (
  regatta: Regatta,
  asks: List<(Tenths, Seat, Request)>,
) {
  scenario = parse(regatta.script(["delay 0s", "until 15s"] + regatta.requests(asks)))
  beats = Simulation.new(scenario, 1).list()
  faulty = regatta.faulty()
  var rng = random.new(0)
  for number, beat in beats {
    for receiver, inbox in beat.inboxes {
      for sender, message in inbox {
        truth = beat.inboxes[sender][sender] else panic("a station always hears itself")
        if sender == faulty and receiver != faulty {
          sent = regatta.sending_beat(number, receiver) else {
            expect message is none
            continue
          }

          // Babble can't be predicted, and nor can whether there is any.
          if regatta.conduct_after(number - 1, receiver) == :babbling { continue }
          meant = beats[sent + 1].inboxes[sender][sender] else panic("it heard itself then too")
          expect message == regatta.conduct_after(sent, receiver).distort(meant, edit rng)
        } else if receiver == faulty and sender != faulty {
          is_deaf = regatta.conduct_after(number - 1, sender) == :vanished
          expect message == if is_deaf { none } else { some(truth) }
        } else {
          expect message == truth
        }
      }
    }
  }
}
