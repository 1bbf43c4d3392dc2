// The text of scenarios that tests write by hand.
import ../signals { Request, Signal }

// Returns a scenario with these lines, and by default with four stations.
pub fn script(lines: [Str], stations: Str = "A B C D") -> Text {
  "stations {stations}\n{lines.join("\n")}\n"
}

// Returns the lines in which these stations all make a request at this time.
pub fn ask(names: Str, time: Str, request: Request) -> Text {
  names.words().map(name => "at {time} {name} requests {request.name}").join("\n")
}

pub fn three_ask(time: Str, request: Request) -> Text { ask("A B C", time, request) }

// These are one request short of the default quorum.
pub const two_ask: List<Text> = ["at 0.2s A requests start", "at 3s B requests start"]

// The warning comes on beat 2, and the start on beat 8.
pub const race_begun: List<Text> = ["countdown 6s 4s 1s", three_ask("0s", :start)]

// The signals of `countdown 6s 4s 1s`, with its warning on this beat.
pub fn countdown_from(beat: Int) -> List<(Int, Signal)> {
  [(beat, :warning), (beat + 2, :preparatory), (beat + 5, :one_minute), (beat + 6, :start)]
}

// Returns the lines in which D loses A for the beat after this time, and B for the next.
pub fn loses_a_then_b(seconds: Int) -> Text {
  """
    at {seconds}s D vanishes for A
    at {seconds + 1}s D recovers
    at {seconds + 1}s D vanishes for B
    at {seconds + 2}s D recovers
    """
}
