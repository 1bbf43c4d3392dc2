import ./helpers/regattas { Regatta, Seat, Tenths }
import ./helpers/runs { beats_of, healthy_give, play, play_four }
import ./helpers/scripts { ask, race_begun, script, three_ask, two_ask }
import ./scenario { parse }

test "by default a run lasts until a recall that lost to a postponement has been given" {
  asks: List<Text> = [three_ask("0.1s", :recall), three_ask("1s", :postponement)]
  logs = play_four(asks)
  expect logs.all(log => log == [(3, :postponement), (4, :recall)])
}

test "a vanished station misses the signals until it recovers" {
  asks: List<Text> = [three_ask("1s", :start), three_ask("9s", :recall)]
  logs = play_four(asks + ["at 0s D vanishes", "at 6s D recovers"])
  expect logs[0] == [(3, :start), (11, :recall)]
  expect logs[3] == [(11, :recall)]
}

test "a station that vanishes for one other is cut off from just that one, both ways" {
  faulty = each(0..4)
  other = each(0..4)
  scenario = parse("stations S0 S1 S2 S3\nat 0s S{faulty} vanishes for S{other}")
  inboxes = Simulation.new(scenario, 1).list()[1].inboxes
  for receiver, inbox in inboxes {
    for sender, message in inbox {
      is_cut = faulty != other and [(faulty, other), (other, faulty)].has((sender, receiver))
      expect (message is none) == is_cut
    }
  }
}

// Sends a round of messages at 0s, and returns when each link's arrived, in microseconds.
fn Simulation.time_messages(edit self) -> Map<(Int, Int), Int> {
  @send_messages(0s)
  var arrivals = Map<(Int, Int), Int>()
  for micros in -1..20 {
    for receiver, inbox in @network.deliver((micros + 1) * 1us) {
      for sender, message in inbox {
        if message is not none { arrivals[(sender, receiver)] = micros }
      }
    }
  }

  arrivals
}

test "every link takes every delay from none to the longest, after any lag" {
  scenario = parse(script(["beat 5us", "delay 3us", "at 0s C lags 7us for B"]))
  var simulation = Simulation.new(scenario, 1)
  _ = simulation.next()
  rounds = List.filled_by(100, _ => simulation.time_messages())
  for sender in 0..4 {
    for receiver in 0..4 {
      expected = if (sender, receiver) == (2, 1) { [7, 8, 9, 10] } else { [0, 1, 2, 3] }
      expect Set.of(rounds.map(arrivals => arrivals[(sender, receiver)])) == Set.of(expected)
    }
  }

  // Each message has a delay of its own.
  expect rounds.all(arrivals => Set.of(arrivals.values()).size > 2)
}

fn last_beat_of(lines: [Str]) -> Int? { beats_of(lines).last()?.number }

test "a run goes on just while a healthy station's request can count, unless it has an until" {
  asked = "at 4.5s B requests {each(Request.all).name}"
  expect last_beat_of([asked]) == 37
  expect last_beat_of([asked, "at 0s {each("A", "D")} {each("vanishes", "babbles")}"]) == 37
  expect last_beat_of([asked, "until 9s"]) == 9
  expect last_beat_of([asked, "lapse 0s"]) == 8
  expect last_beat_of([asked, "lapse 2s"]) == 9
  expect last_beat_of([asked, "at 1m D vanishes"]) == 63
}

test "neither an answered request nor the faulty station keeps a run going" {
  expect last_beat_of(two_ask + ["lapse 1000y", "at 5s C requests start"]) == 8
  faulty = each("A", "D")
  expect last_beat_of(["at 0s {faulty} invents start", "at 0s {faulty} requests recall"]) == 3
}

test "a run goes on to the end of the healthy stations' countdown, unless it has an until" {
  expect last_beat_of(race_begun + ["at 0s D {each("recovers", "vanishes")}"]) == 8
  expect last_beat_of(race_begun + ["until 5s"]) == 5
  expect last_beat_of(race_begun + [three_ask("0s", :recall), three_ask("3s", :start)]) == 71

  // A flag doesn't keep it going, and nor does a station that missed the recall and stood down.
  lines: List<Text> = [
    "countdown 5m 4m 1m",
    "quorum 2",
    three_ask("0s", :start),
    three_ask("3s", :recall),
  ]
  expect last_beat_of(lines + ["at 3s {each("A", "D")} vanishes"]) == 6
}

test "a run goes on to the end of the faulty station's own countdown, unless it has an until" {
  lines =
    race_begun + [ask("A B D", "1s", :recall), "at 1s D lags 5s for C", "at 2s D vanishes for A"]
  expect healthy_give(lines, [(2, :warning), (3, :recall)])
  expect last_beat_of(lines) == 8
  expect last_beat_of(lines + ["until 6s"]) == 6
}

test "with no until, a longer run would show no more signals at any station" (
  regatta: Regatta,
  asks: List<(Tenths, Seat, Request)>,
  lapse: Tenths,
  seed: Int,
) {
  without_countdown = "lapse {lapse * 200}ms"
  with_countdown = "lapse {lapse * 100}ms\ncountdown 9s 5s 2s\nnotice 4s"
  for settings in [without_countdown, with_countdown] {
    lines = ["quorum 2", settings] + regatta.requests(asks)
    expect play(parse(regatta.script(lines)), seed)
      == play(parse(regatta.script(lines + ["until 40s"])), seed)
  }
}

// This model of the faults and the network works from the regatta, and not from the scenario.
fn Regatta.conduct_after(self, beat: Int, target: Int) -> Conduct {
  begun = @troubles.filter(trouble => trouble.when <= beat * 10 and trouble.targets[target])
  begun.sorted_by(trouble => trouble.when).last()?.conduct() else :honest
}

// Returns the beat after which the message that a station has from the faulty one was sent, if
// there's no delay. Beat -1 is the one before the run.
fn Regatta.sending_beat(self, beat: Int, receiver: Int) -> Int? {
  var arrivals = List<(Duration, Int)>()
  for sent in -1..beat {
    conduct = @conduct_after(sent, receiver)
    arrives = sent * 1s + if conduct is :lagging(lag) { lag } else { 0s }
    if conduct != :vanished and (beat - 1) * 1s <= arrives < beat * 1s {
      arrivals.push((arrives, sent))
    }
  }

  arrivals.max()?.1
}

test "each fault changes the messages that it should, from its beat on, and no others" (
  regatta: Regatta,
  asks: List<(Tenths, Seat, Request)>,
) {
  scenario = parse(regatta.script(["delay 0s", "until 15s"] + regatta.requests(asks)))
  beats = Simulation.new(scenario, 1).list()
  faulty = regatta.faulty()
  var rng = random.new(0)
  for number, beat in beats {
    for receiver, inbox in beat.inboxes {
      for sender, message in inbox {
        truth = beat.inboxes[sender][sender] else panic("a station always hears itself")
        if sender == faulty and receiver != faulty {
          sent = regatta.sending_beat(number, receiver) else {
            expect message is none
            continue
          }

          // Babble can't be predicted, and nor can whether there is any.
          if regatta.conduct_after(number - 1, receiver) == :babbling { continue }
          meant = beats[sent + 1].inboxes[sender][sender] else panic("it heard itself then too")
          expect message == regatta.conduct_after(sent, receiver).distort(meant, edit rng)
        } else if receiver == faulty and sender != faulty {
          is_deaf = regatta.conduct_after(number - 1, sender) == :vanished
          expect message == if is_deaf { none } else { some(truth) }
        } else {
          expect message == truth
        }
      }
    }
  }
}

test "a babbling station says something else to each of its targets, and the truth to the rest" {
  beats = beats_of(["until 20s", "at 0s B babbles for A D"])
  expect beats.any(beat => Set.of([0, 1, 3].map(at => beat.inboxes[at][1])).size == 3)
  expect beats.all(beat => beat.inboxes[2][1] == beat.inboxes[1][1])
}
