// The beat-by-beat story that --trace prints.
import time
import ./agreement { Message, is_confirmed, relays }
import ./fleet { pick_healthy }
import ./scenario { Event, Scenario }
import ./signals { Request, Signal }
import ./simulation { Beat }

// Returns nothing for a beat with nothing to tell.
pub fn describe(scenario: Scenario, beat: Beat) -> Text {
  var lines = beat.events.map(event => describe_event(scenario.names, event))
  if scenario.faulty is some(faulty) { lines += describe_lies(scenario.names, faulty, beat) }

  // Every healthy station confirms the same requests, so one can speak for them all.
  inbox = beat.inboxes[pick_healthy(scenario.faulty)]
  for request in Request.all {
    origins = names_where(scenario.names, at => is_confirmed(inbox, at, request)) else continue
    lines.push("confirmed: {request.name} from {origins}")
  }

  for signal in Signal.all {
    givers = names_where(scenario.names, at => beat.signals[at] == signal) else continue
    lines.push("SIGNAL: {signal.label} at {givers}")
  }

  if lines.is_empty() { return "" }
  "beat {beat.number} ({time.format_duration(beat.time)})\n  {lines.join("\n  ")}\n"
}

fn describe_event(names: [Text], event: Event) -> Text {
  match event.action {
    :request(request) => "{names[event.station]} requests {request.name}"
    :fault(conduct, targets) => {
      verb: Text = match conduct {
        :honest => "recovers"
        :vanished => "vanishes"
        :inventing(request) => "invents {request.name}"
        :hiding(request) => "hides {request.name}"
        :babbling => "babbles"
        :lagging(lag) => "lags {time.format_duration(lag)}"
      }

      others = names_where(names, at => at != event.station and targets.has(at))
      "{names[event.station]} {verb} for {others else "no other station"}"
    }
  }
}

// Returns a line for each different thing that the faulty station said in place of the truth.
fn describe_lies(names: [Text], faulty: Int, beat: Beat) -> List<Text> {
  truth = beat.inboxes[faulty][faulty]  // It never lies to itself.
  var receivers = Map<Text, List<Text>>()
  for at, inbox in beat.inboxes {
    if inbox[faulty] != truth {
      receivers.get_or_insert(describe_message(names, inbox[faulty]), []).push(names[at])
    }
  }

  receivers.map((said, told) => "{names[faulty]} tells {told.join(" ")}: {said}")
}

fn describe_message(names: [Text], message: Message?) -> Text {
  sent = message else return "nothing"
  var parts = List<Text>()
  for request in Request.all {
    if sent.announced.has(request) { parts.push("I ask for {request.name}") }
    origins = names_where(names, origin => relays(sent, origin, request)) else continue
    parts.push("I heard {request.name} from {origins}")
  }

  if parts.is_empty() { "nobody has asked" } else { parts.join("; ") }
}

// Returns none if no station is wanted.
fn names_where(names: [Text], is_wanted: fn(Int) -> Bool) -> Text? {
  var wanted = List<Str>()
  for at, name in names {
    if is_wanted(at) { wanted.push(name) }
  }

  if wanted.is_empty() { none } else { wanted.join(" ") }
}
