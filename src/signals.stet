// The signals, which of them wins, and which requests each one answers.

// The signals that an official can ask for, in order of rank, highest first.
pub type Signal = postponement | recall | start

// The signals that a station can give. The last four are a countdown's, and no message can carry
// them.
pub table Sound | label: Str {
  postponement  | "postponement"
  recall        | "recall"
  start         | "start"
  resume        | "resume"
  warning       | "warning"
  preparatory   | "preparatory"
  one_minute    | "one-minute"
}

pub fn Signal.sound(self) -> Sound {
  match self {
    :postponement => :postponement
    :recall => :recall
    :start => :start
  }
}

// Returns the request that has to be agreed for this signal to be given. A countdown that's already
// running needs none.
pub spec fn grants(given: Sound?, is_running: Bool) -> Signal? {
  match given {
    none => none
    :postponement => :postponement
    :recall => :recall
    else => if is_running { none } else { :start }
  }
}

pub spec fn cancels(given: Sound?) -> Bool { given == :postponement or given == :recall }

// A set of signals, such as those that one official has asked for.
pub data Signals { postponement: Bool = false, recall: Bool = false, start: Bool = false }

pub fn Signals.where_true(is_member: fn(Signal) -> Bool) -> Signals {
  Signals {
    postponement: is_member(:postponement),
    recall: is_member(:recall),
    start: is_member(:start),
  }
}

pub fn Signals.only(signal: Signal) -> Signals { Signals.where_true(each => each == signal) }

pub fn Signals.has(self, signal: Signal) -> Bool {
  match signal {
    :postponement => @postponement
    :recall => @recall
    :start => @start
  }
}

pub fn Signals.union(self, other: Signals) -> Signals {
  claim every signal: Signal { result.has(signal) == (@has(signal) or other.has(signal)) }

  Signals.where_true(signal => @has(signal) or other.has(signal))
}

// Returns the one signal to give when all of these are agreed on the same beat.
pub fn Signals.winner(self) -> Signal? {
  claim (result == :postponement) == @postponement
  claim (result == :recall) == (@recall and not @postponement)
  claim (result == :start) == (@start and not @postponement and not @recall)

  Signal.all.first_where(signal => @has(signal))
}

// Says whether giving a signal settles a request. Every signal settles a request for a start, so a
// start that lost can't sound just after the signal that beat it.
pub table answers(given: Sound?, request: Signal) -> Bool {
  none          | _             => false
  _             | :start        => true
  :postponement | :postponement => true
  :recall       | :recall       => true
  _             | _             => false
}

// The claims about the fleet lean on `answers`, so it's held to its own: a request is settled by
// its own signal, and otherwise only by one that outranks it.
claim every request: Signal {
  answers(request.sound(), request) and not answers(none, request)
}

claim every given: Signal {
  every request: Signal {
    if answers(given.sound(), request) { Int(given) <= Int(request) }
  }
}

// Any signal cancels a start, but the other two requests outlast every signal but their own.
claim every given: Sound {
  answers(given, :start)
    and answers(given, :recall) == (given == :recall)
    and answers(given, :postponement) == (given == :postponement)
}

// Returns the requests that still stand once this signal has been given.
pub fn Signals.left_after(self, given: Sound?) -> Signals {
  claim every request: Signal {
    result.has(request) == (@has(request) and not answers(given, request))
  }

  Signals.where_true(request => @has(request) and not answers(given, request))
}
