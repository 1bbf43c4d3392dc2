// These tests run the real main on a simulated machine. They're about the command itself, and
// by_rule/ has those about the stations' rules.
import server/scenarios { CommandResult, run_command, start_command }
import ./helpers/regattas { Regatta, Seat, Tenths }
import ./helpers/scripts { ask, script, three_ask }
import ./signals { Request }

const race = """
  stations Committee Pin Mark Safety
  at 0.4s Committee requests start
  at 1.7s Pin requests start
  at 3s Mark requests start
  at 6s Safety vanishes
  at 7s Committee requests recall
  at 7s Pin requests recall
  at 8s Mark requests recall
  """

const race_signals = """
  beat  time  Committee  Pin     Mark    Safety (faulty)
     5    5s  start      start   start   start
    10   10s  recall     recall  recall  -

  """

fn with_tool(scene: fn()) {
  scenarios.run(main, autostart: false, files: [("race", race)], scene)
}

// Plays these lines, and expects just this to be printed.
pub fn expect_printed(lines: [Str], stdout: Str, options: Str = "", stations: Str = "A B C D") {
  input = script(lines, stations)
  with_tool(() => {
    expect run_command(options, input) == CommandResult { stdout }
  })
}

test "it prints each station's signals, from a file or from standard input" with scenarios {
  with_tool(() => {
    expected = CommandResult { stdout: race_signals }
    expect run_command("race") == expected
    expect run_command("race --seed 7") == expected
    expect run_command("", input: race) == expected
    expect run_command("-", input: "\u{feff}{race}") == expected
  })
}

test "a first station that babbles gives the start too, if it hears the rest" with scenarios {
  input = script(["delay 999ms", "at 0s A babbles", ask("B C D", "4s", :start)])
  stdout = """
    beat  time  A (faulty)  B      C      D
       6    6s  start       start  start  start

    """
  scenarios.run(main, autostart: false, files: [("race.txt", input)], () => {
    expect run_command("race.txt --seed 7") == CommandResult { stdout }
  })
}

test "README.md's first scenario prints what it shows" with scenarios {
  lines = [
    "at 0s Safety hides start",
    "at 1s Committee requests start",
    "at 2.5s Pin requests start",
    "at 4s Mark requests start",
  ]
  printed = """
    beat  time  Committee  Pin    Mark   Safety (faulty)
       6    6s  start      start  start  start

    """
  expect_printed(lines, printed, stations: "Committee Pin Mark Safety")
}

const race_example: [u8] = embed "../examples/race.txt"
const countdown_example: [u8] = embed "../examples/countdown.txt"
const stand_down_example: [u8] = embed "../examples/stand-down.txt"
const lone_liar_example: [u8] = embed "../examples/lone-liar.txt"

test "the examples print what they should" with scenarios {
  with_tool(() => {
    expect run_command("", input: race_example).stdout == """
      beat  time  Committee     Pin           Mark          Safety (faulty)
         7    7s  start         start         start         start
        14   14s  recall        recall        recall        recall
        21   21s  postponement  postponement  postponement  -

      """
    expect run_command("", input: countdown_example).stdout == """
      beat    time  Committee     Pin           Mark          Safety
        10     10s  warning       warning       warning       warning
        70   1m10s  preparatory   preparatory   preparatory   preparatory
       190   3m10s  postponement  postponement  postponement  postponement
       610  10m10s  resume        resume        resume        resume
       670  11m10s  warning       warning       warning       warning
       730  12m10s  preparatory   preparatory   preparatory   preparatory
       910  15m10s  one-minute    one-minute    one-minute    one-minute
       970  16m10s  start         start         start         start

      """
    expect run_command("", input: stand_down_example).stdout == """
      beat   time  Committee     Pin           Mark          Safety (faulty)
         2     2s  warning       warning       warning       warning
        62   1m2s  preparatory   preparatory   preparatory   -
       182   3m2s  postponement  postponement  postponement  postponement
       602  10m2s  resume        resume        resume        resume
       662  11m2s  warning       warning       warning       warning
       722  12m2s  preparatory   preparatory   preparatory   preparatory
       902  15m2s  one-minute    one-minute    one-minute    one-minute
       962  16m2s  start         start         start         start

      """
    expect run_command("", input: lone_liar_example).stdout == "No station gave a signal.\n"
  })
}

test "it says so when there's no signal" with scenarios {
  with_tool(() => {
    expect run_command("", input: "stations A B C D\nquorum 2\nat 0s D invents start")
      == CommandResult { stdout: "No station gave a signal.\n" }
  })
}

test "a bare CR ends a line, and its comment" with scenarios {
  input = "stations A B C D # the boats\rat 0s A requests start\r"
    + "at 0s B requests start\r\nat 0s C requests start\n"
  stdout = """
    beat  time  A      B      C      D
       2    2s  start  start  start  start

    """
  with_tool(() => { expect run_command("", input) == CommandResult { stdout } })
}

test "--trace tells the story before the signals" with scenarios {
  with_tool(() => {
    printed = run_command("race --trace").stdout
    expect printed.starts_with("beat 1 (1s)\n  Committee requests start\n")
    expect printed.ends_with(race_signals)
  })
}

test "the trace tells of a recall that's hidden, and given all the same" with scenarios {
  lines: List<Text> = ["until 2s", "at 0s D hides recall for A B", three_ask("0s", :recall)]
  story = """
    beat 0 (0s)
      D hides recall for A B
      A requests recall
      B requests recall
      C requests recall
    beat 2 (2s)
      D tells A B: nobody has asked
      confirmed: recall from A B C
      SIGNAL: recall at A B C D
    beat  time  A       B       C       D (faulty)
       2    2s  recall  recall  recall  recall

    """
  expect_printed(lines, story, options: "--trace")
}

test "--seed chooses the babble and the delays, and is 1 by default" with scenarios {
  // A lag of half a beat makes a message late or not, according to its delay.
  fault = each("babbles", "lags 500ms")
  input = script(["delay 999ms", "until 20s", "at 0s D {fault}"])
  with_tool(() => {
    stories = [0, 1, 2, -1].map(seed => run_command("--trace --seed {seed}", input).stdout)
    expect Set.of(stories).size == 4
    expect run_command("--trace --seed 2", input) == CommandResult { stdout: stories[2] }
    expect run_command("--trace", input) == CommandResult { stdout: stories[1] }
  })
}

test "a mistake in the scenario exits with 1, and one in the command with 2" with scenarios {
  with_tool(() => {
    expect run_command("", input: "stations A B C D\n\nat 1s E vanishes")
      == CommandResult { exit_code: 1, stderr: "one-start: line 3: no station is named E\n" }
    expect run_command("", input: "")
      == CommandResult { exit_code: 1, stderr: "one-start: the scenario is empty\n" }
    expect run_command("x")
      == CommandResult { exit_code: 2, stderr: "one-start: \"x\": no such file or folder\n" }
    expect run_command("race --seed soon").exit_code == 2
    expect run_command("--help").stdout.contains("usage")
  })
}

test "a countdown that doesn't fit the beat is a mistake" with scenarios {
  with_tool(() => {
    expect run_command("", input: script(["countdown 5m 4m 1m", "beat 7s"])) == CommandResult {
      exit_code: 1,
      stderr: "one-start: each time in the countdown must be a whole number of beats\n",
    }
  })
}

test "a mistake's line number counts comments and blank lines, with any endings" with scenarios {
  input = "stations A B C D\r# two faults\r\n\rat 0s A babbles\nat 9s B vanishes\n"
  stderr = "one-start: line 5: only one station may be faulty, and A already is\n"
  with_tool(() => {
    expect run_command("", input) == CommandResult { exit_code: 1, stderr }
  })
}

test "a file that's missing is named, and exits with 2" with scenarios {
  stderr = "one-start: \"missing.txt\": no such file or folder\n"
  with_tool(() => {
    expect run_command("missing.txt") == CommandResult { exit_code: 2, stderr }
  })
}

test "a reader that goes away ends the tool with 141" with scenarios {
  with_tool(() => {
    process = start_command("race")
    process.close_output()
    expect process.wait_for_exit(1m) == 141
  })
}

// GENERATED SCENARIOS

// The claims stop at the simulation's beats, and this follows them to what's printed.
test "the table has each station's signals under its name, and nothing else" (
  regatta: Regatta,
  asks: List<(Tenths, Seat, Request)>,
  seed: Int,
) with scenarios {
  // These ensure a signal, often on the last beat.
  recall = regatta.stations().map(at => "at 11s S{at} requests recall")
  input = regatta.script(["quorum 2", "beat 2s", "until 16s"] + regatta.requests(asks) + recall)

  var heading = "beat time"
  for at in regatta.stations() {
    heading += if at == regatta.faulty() { " S{at} (faulty)" } else { " S{at}" }
  }

  var expected: List<Text> = [heading]
  for beat in Simulation.new(parse(input), seed) {
    if beat.signals.any(given => given is not none) {
      cells = beat.signals.map(given => if given is some(signal) { "{signal.name}" } else { "-" })
      expected.push("{beat.number} {2 * beat.number}s {cells.join(" ")}")
    }
  }

  with_tool(() => {
    run = run_command("--seed {seed}", input)
    expect run.exit_code == 0 and run.stderr == ""
    expect run.stdout.lines().map(line => line.words().list().join(" ")) == expected
  })
}
