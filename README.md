# One Start for Every Boat

Race signal stations that sound a start, a postponement or a recall on exactly the same beat, even
when one of them lies. This is the stations' protocol, with a simulator and a command to drive it.

    stet build
    tmp/main examples/race.txt

prints each station's signals:

    beat  time  Committee     Pin           Mark          Safety (faulty)
       7    7s  start         start         start         start
      14   14s  recall        recall        recall        recall
      21   21s  postponement  postponement  postponement  -

`--trace` first tells what happened on each beat: the requests, the lies, and what was confirmed.
`--seed N` chooses other delays and other babble. With no file, it reads standard input. It exits
with 1 for a mistake in the scenario, 2 for a bad option or an unreadable file, and 3 if the table or
the trace couldn't be written.

## Scenarios

    stations Committee Pin Mark Safety    # comes first, and names four or more
    quorum 3                              # how many have to ask (NOTES.md has the default)
    beat 1s                               # the default
    delay 800ms                           # the longest, below a beat; half of one by default
    lapse 30s                             # the default, for how long a request lasts
    until 30s                             # by default, until no healthy station can signal
    at 0s Safety invents start for Pin Mark
    at 2.4s Committee requests start      # or postponement, or recall
    at 4.1s Pin requests start

Any one station may have faults. Each sets how it treats the stations after `for`, or all of them,
until another takes its place.

| Fault | The station |
|-|-|
| `invents SIGNAL` | says that everyone has asked for it |
| `hides SIGNAL` | says that nobody has |
| `babbles` | says something random to each station on each beat |
| `lags TIME` | tells the truth, that much later |
| `vanishes` | neither sends nor receives |
| `recovers` | is honest again, though it still counts as the faulty one |

A request counts two beats after it takes effect, and then for the `lapse`, rounded up to whole beats,
unless a signal answers it first. So officials make a quorum only if they ask within a lapse of each
other, and with `lapse 0s`, on the same beat. Asking again renews a request, but a station is still one
vote. A request that comes after its signal counts toward another until it lapses.

With no `until`, a run lasts for three beats after the last event, and then for as long as an unanswered
request at a healthy station can still count. Every one of those beats is played, so a very long lapse
can make a very long run.

## How it works

With no agreed beat number, the stations can't pick a beat on which to agree. So they begin a new
agreement on every beat. Each takes two rounds: every station announces its requests, and then relays
what it heard from the others. A request counts once two other stations have relayed it. Every healthy
station thus ends the same agreement on the same beat with the same count, and signals if that makes a
quorum. A station counts down the beats that each of its own requests has left, and then stops
announcing it, so it lapses everywhere on the same beat.

src/station.stet, standing.stet, agreement.stet and signals.stet are all that a boat would run.
src/fleet.stet states the rules for one beat of the whole regatta, and the rest is the simulator. A
beat's work grows with the cube of the number of stations: a start among 300 takes a second to
simulate, and among 1,000 half a minute. With no `until`, a request that goes unanswered for the default
lapse makes that about eight times as long.

## What's proved

These hold of the simulation that the command runs, for every scenario that it accepts and every seed.
They're claimed in src/simulation.stet, in the terms of src/rules.stet. A request takes effect on the
first beat at or after it's made, R. It *counts* on beats R+2 to R+L+2, where L is the lapse in beats,
until a signal answers it. A signal answers the requests for itself and those for a start, and no
others.

- Every beat up to the last is reported, in order, with a signal or none for every station.
- With no `until`, a run doesn't end while a request at a healthy station could count on any later
  beat, so it misses no healthy station's signal. It's only extended while one could.
- All healthy stations give the same signal on each beat, or none of them gives any.
- A signal is only given on a beat when requests for it count at healthy stations: at a full quorum of
  them, or one fewer if there's a faulty station. So a faulty station alone can't cause a start, and a
  request at a healthy station plays no part once it has lapsed.
- No signal is given again, and no start follows another signal, unless an official at a healthy
  station has asked for it since.
- When requests count at a quorum of healthy stations, their signal or one that outranks it is given on
  that beat. A postponement outranks a recall, and a recall outranks a start.
- If any healthy station finds a postponement agreed, every healthy station gives it on that beat,
  whatever else is agreed, and nobody is left waiting for a start.
- A healthy station holds a request just from beat R to beat R+L, or until it's answered.

They rest on three more proofs:

- The stations keep the rules on each beat against anything at all that one faulty station sends, and
  not just the faults above (src/fleet.stet). That assumes three things, which real boats would have to
  provide: healthy stations' messages arrive before the next beat, nobody can send under another's
  name, and the healthy stations begin together, with one quorum, one lapse and one list of stations,
  and never restart.
- In the simulator all three hold. Of one sender's messages between two beats, a station gets the last
  to arrive, and of those that tie, the last that was sent (src/network.stet).
- A scenario is only accepted if it has four or more stations, faults at one of them at most, a quorum
  of two or more that the rest can make without it, and a delay below a beat (src/scenario.stet).

The proofs begin at the scenario as it was read, and stop at the beats that the simulation reports.
They promise nothing of the faulty station's signals. Nor do they rule out a panic: overflows and
indexes that the compiler can't prove safe are checked at run time.

## What's only tested

- That a scenario's text is read as it was meant, with its defaults, and that a good one is accepted.
- That the lapse is rounded up to whole beats, and that the faulty station's true requests lapse too.
- That a run ends at its `until`, and that setting one changes no healthy station's earlier signals.
- That each fault does what the table says, that the delays cover their range, and that `--seed`
  chooses them.
- What's printed, and the exit codes.
- That no station needs the beat's number: shifting the requests by some beats just shifts the signals.
- That at the default quorum, officials who each ask once in the whole run, within a lapse of each
  other, get one signal.
- Just when the liar's own vote counts. A fleet of four is compared with an all-seeing umpire, under
  generated lies.

The generated scenarios with faults have four to seven stations, of which any one may be faulty, or
none. test/run.sh plays a fleet of 200, and a day's racing.
