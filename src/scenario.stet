// A scenario is what the simulator plays. This module reads one from the text that README.md
// describes.
import time
import ./agreement { min_stations }
import ./beats { Beats, beats_in, fits_in_duration, max_micros }
import ./countdown { Countdown, longest_countdown }
import ./faults { Conduct }
import ./signals { Request }
import ./station { Quorum }

// Only this module can make one, so these claims hold of every scenario that's played.
pub type Scenario {
  pub readonly names: List<Text>,
  pub readonly quorum: Quorum,
  pub readonly beat: Duration,
  // The longest that a message between healthy stations takes.
  pub readonly max_delay: Duration,
  // How many more beats a request counts for, after the first on which it does.
  pub readonly lapse: Beats,
  // With none, a start is given as soon as it's agreed.
  pub readonly countdown: Countdown?,
  // The simulator numbers the beats from 0. The stations never learn these numbers. With `until`,
  // a run ends on this one. Without, it goes on while a healthy station's request can still count,
  // or any station's countdown runs.
  pub readonly earliest_end: Int,
  pub readonly has_until: Bool,
  pub readonly faulty: Int?,
  pub readonly events: List<Event>,
}
  claim @names.size >= min_stations
  // The healthy stations can make a quorum by themselves.
  claim @quorum < @names.size
  claim 0s <= @max_delay < @beat
  // Every beat's time fits in a Duration.
  claim @earliest_end >= 0 and @beat.micros() * (@earliest_end + 1) <= max_micros
  claim @has_until
    or @beat.micros() * (@earliest_end + @lapse + longest_countdown(@countdown)) <= max_micros
  // Only `until` can cut an event off.
  claim @has_until or every event in @events {
    event.time.micros() <= @beat.micros() * (@earliest_end - beats_to_settle)
  }
  claim are_possible(@events, @names.size, @faulty)
  // The events are in order of time.
  claim every j in 0..@events.size {
    every i in 0..j { @events[i].time <= @events[j].time }
  }

// Says whether each event happens from 0s on at a real station, and each fault at the faulty one.
pub spec fn are_possible(events: [Event], station_count: Int, faulty: Int?) -> Bool {
  (if faulty is some(at) { 0 <= at < station_count }) and every event in events {
    event.time >= 0s
      and 0 <= event.station < station_count
      and if event.action is :fault(_, _) { event.station == faulty }
  }
}

pub data Event { time: Duration, station: Int, action: Action }

// A fault sets how its station treats the targets from then on.
pub type Action = request(Request) | fault(conduct: Conduct, targets: List<Int>)

pub data Mistake { message: Text, line_number: Int? = none }

pub fn Mistake.describe(self) -> Text {
  if @line_number is some(number) { "line {number}: {@message}" } else { @message }
}

// The most that healthy stations' requests take: two beats, and one more if a recall has to wait
// for a postponement.
const beats_to_settle = 3

// What the lines so far have said.
type Draft {
  names: List<Text>,
  quorum: Quorum? = none,
  beat: Duration? = none,
  max_delay: Duration? = none,
  lapse: Duration? = none,
  countdown: [Duration; 3]? = none,
  notice: Duration? = none,
  until: Duration? = none,
  faulty: Int? = none,
  events: List<Event> = [],
}
  claim @names.size >= min_stations
  claim if @quorum is some(quorum) { quorum < @names.size }
  claim (@beat else 0s) >= 0s and (@max_delay else 0s) >= 0s and (@until else 0s) >= 0s
  claim are_possible(@events, @names.size, @faulty)

pub fn parse(text: Str) -> Scenario {
  var draft: Draft? = none
  with_lf_endings = text.replace("\r\n", "\n").replace("\r", "\n")
  for index, line in with_lf_endings.lines() {
    words = line.cut('#').0.words().list()
    if words.is_empty() { continue }
    {
      if edit draft is some(started) { started.add(words) } else { draft = Draft.new(words) }
    } catch mistake {
      fail Mistake { ..mistake, line_number: index + 1 }
    }
  }

  (draft else fail Mistake { message: "the scenario is empty" }).finish()
}

fn Draft.new(words: [Str]) -> Draft {
  ["stations", ..] = words else fail Mistake { message: "begin with `stations` and their names" }
  var names = Set<Text>()
  for name in words[1..] {
    if name.chars.any(c => c.is_unsafe_to_print()) {
      fail Mistake { message: "a name can't have control characters" }
    }

    if not names.add(name) { fail Mistake { message: "two stations are named {name}" } }
  }

  if names.size < min_stations {
    fail Mistake { message: "it takes at least {min_stations} stations to outvote a liar" }
  }

  Draft { names: names.keys() }
}

fn Draft.add(edit self, words: [Str]) {
  match words {
    ["quorum", word] => set_once(edit @quorum, "quorum", parse_quorum(word, @names.size))
    ["beat", word] => set_once(edit @beat, "beat", parse_time(word))
    ["delay", word] => set_once(edit @max_delay, "delay", parse_time(word))
    ["lapse", word] => set_once(edit @lapse, "lapse", parse_time(word))
    ["countdown", ..] => set_once(edit @countdown, "countdown", parse_countdown(words[1..]))
    ["notice", word] => set_once(edit @notice, "notice", parse_time(word))
    ["until", word] => set_once(edit @until, "until", parse_time(word))
    ["at", when, name, ..] => @add_event(Event {
      time: parse_time(when),
      station: @find_station(name),
      action: @parse_action(words[3..]),
    })
    else => fail Mistake {
      message: "expected `quorum N`, `beat TIME`, `delay TIME`, `lapse TIME`, `countdown TIME TIME TIME`, `notice TIME`, `until TIME` or `at TIME STATION ACTION`",
    }
  }
}

fn set_once<T: Owned>(edit setting: T?, name: Str, take value: T) {
  if setting is not none { fail Mistake { message: "{name} is set twice" } }
  setting = value
}

// A quorum of every station would let the faulty one block a signal by saying nothing.
fn parse_quorum(word: Str, station_count: Int) -> Quorum {
  if word.to_int() is some(quorum) and 2 <= quorum < station_count { return quorum }
  fail Mistake {
    message: "the quorum must be from 2 to {station_count - 1}, so that one station can neither cause a signal nor block one",
  }
}

fn parse_time(word: Str) -> Duration {
  if time.parse_duration(word) is some(length) and length >= 0s { return length }
  fail Mistake { message: "expected a time such as 0s, 250ms or 1m30s, but found {word}" }
}

fn parse_countdown(words: [Str]) -> [Duration; 3] {
  if words.map(word => time.parse_duration(word)) is [some(first), some(second), some(third)]
      and first > second > third > 0s {
    return [first, second, third]
  }

  fail Mistake {
    message: "a countdown takes three times such as 5m 4m 1m, each shorter than the one before and above 0s",
  }
}

fn parse_request(word: Str) -> Request {
  Request.from_name(word)
    else fail Mistake { message: "expected start, postponement or recall, but found {word}" }
}

fn Draft.find_station(self, name: Str) -> Int {
  @names.find_where(each => each == name)
    else fail Mistake { message: "no station is named {name}" }
}

fn Draft.parse_action(self, words: [Str]) -> Action {
  match words {
    ["requests", request] => :request(parse_request(request))
    ["invents", request, ..] =>
      :fault(:inventing(parse_request(request)), @parse_targets(words[2..]))
    ["hides", request, ..] => :fault(:hiding(parse_request(request)), @parse_targets(words[2..]))
    ["lags", lag, ..] => :fault(:lagging(parse_time(lag)), @parse_targets(words[2..]))
    ["babbles", ..] => :fault(:babbling, @parse_targets(words[1..]))
    ["vanishes", ..] => :fault(:vanished, @parse_targets(words[1..]))
    ["recovers", ..] => :fault(:honest, @parse_targets(words[1..]))
    else => fail Mistake {
      message: "expected `requests SIGNAL`, `invents SIGNAL`, `hides SIGNAL`, `lags TIME`, `babbles`, `vanishes` or `recovers`",
    }
  }
}

fn Draft.parse_targets(self, words: [Str]) -> List<Int> {
  match words {
    [] => List.filled_by(@names.size, at => at)
    ["for", _, ..] => words[1..].map(name => @find_station(name))
    else => fail Mistake { message: "a fault can only be followed by `for` and some stations" }
  }
}

fn Draft.add_event(edit self, take event: Event) {
  proved require event.time >= 0s and 0 <= event.station < @names.size

  if event.action is :fault(_, _) {
    if @faulty is some(faulty) and faulty != event.station {
      fail Mistake { message: "only one station may be faulty, and {@names[faulty]} already is" }
    }

    @faulty = event.station
  }

  @events.push(event)
}

// Returns the least quorum at which officials who each ask once can't get a signal twice.
fn default_quorum(station_count: Size) -> Quorum {
  require station_count >= min_stations

  // The liar can back both signals, but there aren't enough other stations for both.
  claim 2 * (result - 1) > station_count - 1
  claim result < station_count

  (station_count + 1) / 2 + 1
}

fn Draft.countdown_in_beats(self, beat: Duration) -> Countdown? {
  times = @countdown else {
    if @notice is not none { fail Mistake { message: "a notice needs a countdown" } }
    return none
  }

  // To round one would give its signal at the wrong time.
  if times.any(length => length.micros() % beat.micros() != 0) {
    fail Mistake { message: "each time in the countdown must be a whole number of beats" }
  }

  Countdown {
    warning: times[0] / beat,
    preparatory: times[1] / beat,
    one_minute: times[2] / beat,
    notice: beats_in(@notice else 1m, beat),
  }
}

fn Draft.finish(self) -> Scenario {
  beat = @beat else 1s
  max_delay = @max_delay else beat / 2

  // With no beat number in a message, only its arrival says which round it belongs to.
  if max_delay >= beat {
    fail Mistake { message: "the beat must be longer than the delay" }
  }

  lapse = beats_in(@lapse else 30s, beat)
  countdown = @countdown_in_beats(beat)
  events = @events.sorted_by(event => event.time)
  earliest_end = match @until {
    some(until) => until / beat
    none => beats_in(events.last()?.time else 0s, beat) + beats_to_settle
  }

  // A run plays the beats from 0 to its earliest end. With no `until`, it may go on to wait out a
  // lapse and then a countdown.
  fewest_beats = earliest_end + 1
  most_beats = match @until {
    some(_) => fewest_beats
    none => max(fewest_beats, earliest_end + lapse + longest_countdown(countdown))
  }

  if not fits_in_duration(most_beats, beat) { fail Mistake { message: "the run is too long" } }

  quorum = @quorum else default_quorum(@names.size)
  Scenario {
    names: @names,
    quorum,
    beat,
    max_delay,
    lapse,
    countdown,
    earliest_end,
    has_until: @until is not none,
    faulty: @faulty,
    events,
  }
}
