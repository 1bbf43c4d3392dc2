import ./helpers/regattas { Regatta, Seat, Tenths }
import ./helpers/scripts { ask, script }
import ./scenario { parse }
import ./simulation { Simulation }

fn story(lines: [Str]) -> Text {
  scenario = parse(script(lines))
  var text = ""
  for beat in Simulation.new(scenario, 1) { text += describe(scenario, beat) }
  text
}

test "a quiet run has no story" { expect story([]) == "" }

test "it tells of requests, lies, what's confirmed and the signals" {
  expect story([
    "quorum 2",
    "until 4s",
    "at 0.5s A requests start",
    "at 2s D invents start for B C",
  ]) == """
    beat 1 (1s)
      A requests start
    beat 2 (2s)
      D invents start for B C
    beat 3 (3s)
      D tells B C: I ask for start; I heard start from A B C D
      confirmed: start from A
    beat 4 (4s)
      D tells B C: I ask for start; I heard start from A B C D
      confirmed: start from A D
      SIGNAL: start at A B C D

    """
}

test "it tells silence from a denial, and takes a healthy station's view" {
  expect story([
    "until 2s",
    "at 0s A vanishes for B",
    "at 0s A hides recall for C",
    "at 0s D requests recall",
  ]) == """
    beat 0 (0s)
      A vanishes for B
      A hides recall for C
      D requests recall
    beat 1 (1s)
      A tells B: nothing
    beat 2 (2s)
      A tells B: nothing
      A tells C: nobody has asked
      confirmed: recall from D

    """
}

test "it tells what the liar asks for apart from what it says it heard" {
  told = story([
    "until 2s",
    "at 0s A requests recall",
    "at 1s D requests postponement",
    "at 1s D invents start for B",
  ])
  expect told.lines().has(
    "  D tells B: I ask for postponement; I heard recall from A; I ask for start; I heard start from A B C D"
  )
}

test "stations that are treated alike hear the same, when a late message ties with a fresh one" {
  expect story(["delay 0s", "until 6s", "at 0s D lags 1s", "at 5s D invents start"]) == """
    beat 0 (0s)
      D lags 1s for A B C
    beat 1 (1s)
      D tells A B C: nothing
    beat 5 (5s)
      D invents start for A B C
    beat 6 (6s)
      D tells A B C: I ask for start; I heard start from A B C D

    """
}

test "it tells of babbling and recovering, in the order of their lines" {
  expect story(["until 0s", "at 0s B babbles for A D", "at 0s B recovers for D"])
    == "beat 0 (0s)\n  B babbles for A D\n  B recovers for D\n"
}

test "what a faulty first station misses is still confirmed, and signaled by the others" {
  expect story(["quorum 2", "beat 2s", "until 4s", "at 0s A vanishes", ask("B C", "0s", :start)])
    == """
      beat 0 (0s)
        A vanishes for B C D
        B requests start
        C requests start
      beat 1 (2s)
        A tells B C D: nothing
      beat 2 (4s)
        A tells B C D: nothing
        confirmed: start from B C
        SIGNAL: start at B C D

      """
}

test "a faulty station's countdown has its own line, when it differs from the rest" {
  asks: List<Text> = [ask("A D", "0s", :start), ask("A D", "1s", :recall)]

  // D stays in touch, but its request for a recall is late to reach C, and it misses A's relay.
  gaps: List<Text> = ["at 1s D lags 5s for C", "at 2s D vanishes for A"]
  told = story(["quorum 2", "countdown 3s 2s 1s"] + gaps + asks)
  expect told.contains("  SIGNAL: recall at A B C\n  SIGNAL: preparatory at D\n")
}

test "it says so when a fault names only the faulty station" {
  expect story(["until 0s", "at 0s D vanishes for D"])
    == "beat 0 (0s)\n  D vanishes for no other station\n"
}

// Returns what follows each word of a line that promises some stations.
fn promised_in(line: Str) -> List<Text> {
  words = line.replace("I ask for", "I request").replace(";", "").replace(":", "").words().list()
  var promised = List<Text>()
  for at, word in words {
    if word is "for" | "from" | "at" | "tells" { promised.push(words[at + 1..].join(" ")) }
  }

  promised
}

test "every line says which stations it's about" (
  regatta: Regatta,
  asks: List<(Tenths, Seat, Request)>,
  seed: Int,
) {
  scenario = parse(regatta.script(regatta.requests(asks)))
  for beat in Simulation.new(scenario, seed) {
    for line in describe(scenario, beat).lines() {
      for rest in promised_in(line) {
        expect scenario.names.has(rest.cut(' ').0) or rest == "no other station"
      }
    }
  }
}
