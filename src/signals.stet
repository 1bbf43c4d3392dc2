// Officials make requests, and stations give signals. This says which request wins, and which ones
// each signal answers.

// What an official can ask for, in order of rank, highest first.
pub type Request = postponement | recall | start

// What a station can give. The last four are a countdown's, and no message can carry them.
pub table Signal | label: Str {
  postponement   | "postponement"
  recall         | "recall"
  start          | "start"
  resume         | "resume"
  warning        | "warning"
  preparatory    | "preparatory"
  one_minute     | "one-minute"
}

// Returns the signal that a request asks for.
pub fn Request.signal(self) -> Signal {
  match self {
    :postponement => :postponement
    :recall => :recall
    :start => :start
  }
}

// Returns the request that has to be agreed for this signal to be given. A countdown that's already
// running needs none.
pub spec fn grants(given: Signal?, is_running: Bool) -> Request? {
  match given {
    none => none
    :postponement => :postponement
    :recall => :recall
    else => if is_running { none } else { :start }
  }
}

pub spec fn cancels(given: Signal?) -> Bool { given == :postponement or given == :recall }

// A set of requests, such as those that one official has made.
pub data Requests { postponement: Bool = false, recall: Bool = false, start: Bool = false }

pub fn Requests.where_true(is_member: fn(Request) -> Bool) -> Requests {
  Requests {
    postponement: is_member(:postponement),
    recall: is_member(:recall),
    start: is_member(:start),
  }
}

pub fn Requests.only(request: Request) -> Requests { Requests.where_true(each => each == request) }

pub fn Requests.has(self, request: Request) -> Bool {
  match request {
    :postponement => @postponement
    :recall => @recall
    :start => @start
  }
}

pub fn Requests.union(self, other: Requests) -> Requests {
  claim every request: Request { result.has(request) == (@has(request) or other.has(request)) }

  Requests.where_true(request => @has(request) or other.has(request))
}

// Returns the one request to grant when all of these are agreed on the same beat.
pub fn Requests.winner(self) -> Request? {
  claim (result == :postponement) == @postponement
  claim (result == :recall) == (@recall and not @postponement)
  claim (result == :start) == (@start and not @postponement and not @recall)

  Request.all.first_where(request => @has(request))
}

// Says whether a signal settles a request. Every signal settles a request for a start, so a
// start that lost can't sound just after the signal that beat it.
pub table answers(signal: Signal?, request: Request) -> Bool {
  none          | _             => false
  _             | :start        => true
  :postponement | :postponement => true
  :recall       | :recall       => true
  _             | _             => false
}

// The claims about the fleet lean on `answers`, so it's held to its own. It takes a signal to
// settle a request.
claim every request: Request { not answers(none, request) }

// Any signal cancels a start, but the other two requests outlast every signal but their own.
claim every given: Signal {
  answers(given, :start)
    and answers(given, :recall) == (given == :recall)
    and answers(given, :postponement) == (given == :postponement)
}

// Returns the requests that this signal doesn't answer.
pub fn Requests.left_after(self, signal: Signal?) -> Requests {
  claim every request: Request {
    result.has(request) == (@has(request) and not answers(signal, request))
  }

  Requests.where_true(request => @has(request) and not answers(signal, request))
}
