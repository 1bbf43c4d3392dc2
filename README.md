# One Start for Every Boat

Race signal stations that sound a start, a postponement or a recall on exactly the same beat, even
when one of them lies. This is the stations' protocol, with a simulator and a command to drive it.

    stet build
    tmp/main examples/race.txt

prints each station's signals:

    beat  time  Committee     Pin           Mark          Safety (faulty)
       7    7s  start         start         start         start
      14   14s  recall        recall        recall        recall
      21   21s  postponement  postponement  postponement  -

`--trace` first tells what happened on each beat: the requests, the lies, and what was confirmed.
`--seed N` chooses other delays and other babble. With no file, it reads standard input. It exits
with 1 for a mistake in the scenario, 2 for a bad option or an unreadable file, and 3 if output was
lost.

## Scenarios

    stations Committee Pin Mark Safety    # comes first, and names four or more
    quorum 3                              # how many have to ask (NOTES.md has the default)
    beat 1s                               # the default
    delay 800ms                           # the longest, below a beat; half of one by default
    until 30s                             # by default, three beats after the last event
    at 0s Safety invents start for Pin Mark
    at 2.4s Committee requests start      # or postponement, or recall
    at 4.1s Pin requests start

Any one station may have faults. Each sets how it treats the stations after `for`, or all of them,
until another takes its place.

| Fault | The station |
|-|-|
| `invents SIGNAL` | says that everyone has asked for it |
| `hides SIGNAL` | says that nobody has |
| `babbles` | says something random to each station on each beat |
| `lags TIME` | tells the truth, that much later |
| `vanishes` | neither sends nor receives |
| `recovers` | is honest again, though it still counts as the faulty one |

## How it works

With no agreed beat number, the stations can't pick a beat on which to agree. So they begin a new
agreement on every beat. Each takes two rounds: every station announces its requests, and then relays
what it heard from the others. A request counts once two other stations have relayed it. Every healthy
station thus ends the same agreement on the same beat with the same count, and signals if that makes a
quorum.

src/station.stet, agreement.stet and signals.stet are all that a boat would run. src/fleet.stet states
the rules for the whole regatta, and the rest is the simulator. A beat's work grows with the cube of
the number of stations: a start among 300 takes a second to simulate, and among 1,000 half a minute.

## What's proved

For four or more stations, any quorum of two or more, any requests, and anything at all that one
faulty station sends:

- All healthy stations give the same signal on each beat, or none of them gives any.
- A signal is only given if officials at healthy stations are waiting for it: a full quorum of them,
  or one fewer if there's a faulty station. So a faulty station alone can't cause a start.
- If any healthy station finds a postponement agreed, every healthy station gives it on that beat,
  whatever else is agreed, and drops its request for a start.
- Once a quorum of healthy stations hold a request, that signal or one that outranks it is given within
  two beats. A postponement outranks a recall, and a recall outranks a start.
- A healthy station's request stands until a signal answers it, and no longer.

The proofs assume that a message between healthy stations arrives before the next beat. The simulator
checks that on every beat, and would panic if it didn't.

Only tested: the network, the faults, reading a scenario, passing its requests to the stations, and
what's printed; that shifting the requests by some beats just shifts the signals; and that at the
default quorum, officials who each ask once get one signal. The tests also compare a fleet of four with
an all-seeing umpire, under generated lies.
