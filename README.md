# One Start for Every Boat

A regatta's committee wants the horns and lights on several boats to signal at the same moment. This
program has the rules that each boat's signal station follows, so that they give a start, a postponement
or a recall together, even when one station lies or loses its radio. It also has a simulator. You write
down what the officials ask for and what goes wrong, and it prints the signals that each station gives.

## A first run

Build the program, and give it a scenario. In this one, three officials ask for a start at different
moments, while the Safety boat tells everyone that nobody has.

    stet build
    tmp/main <<'END'
    stations Committee Pin Mark Safety
    at 0s Safety hides start
    at 1s Committee requests start
    at 2.5s Pin requests start
    at 4s Mark requests start
    END

It prints a row for each moment at which any station gives a signal:

    beat  time  Committee  Pin    Mark   Safety (faulty)
       6    6s  start      start  start  start

This page uses a few words in a special way.

- Each boat has a *station* and an official. Officials make *requests*, and stations give *signals*.
- The stations share a *beat*, which is a tick that comes once a second by default. They only send
  messages and give signals on a beat, and they take two beats to agree on a request.
- A *quorum* is how many stations' officials have to ask before a signal is given. Here it's three, so the
  start comes two beats after Mark's request.
- One station may be *faulty*, which means that it lies, lags or loses messages. The others are *healthy*.

To play a file, name it, as in `tmp/main examples/race.txt`. There are four examples.

| File | What it shows |
|-|-|
| examples/race.txt | There's a start, a recall, and then a start that loses to a postponement. |
| examples/lone-liar.txt | A faulty station tries to cause a start by itself, and no station gives a signal. |
| examples/countdown.txt | A countdown is postponed, and then run again. |
| examples/stand-down.txt | A station is cut off for a second, and stops counting down. |

With `--trace`, the program first tells what happened on each beat: the requests, the lies, and which
requests the stations confirmed. `--seed N` chooses other delays for the messages, and other random lies.
The program exits with 1 for a mistake in the scenario, 2 for a bad option or an unreadable file, and 3 if
the table or the trace couldn't be written.

Before you rely on these rules, read [the limits](#limits-that-a-committee-must-know). The last two
sections say [what's proved](#whats-proved) and [what's only tested](#whats-only-tested).

## Scenarios

A scenario names its stations, and then has any of these settings and any number of events.

    stations Committee Pin Mark Safety    # comes first, and names four or more
    quorum 3                              # from 2 to one less than the number of stations
    beat 1s                               # the default
    delay 800ms                           # a message's longest, below a beat; half of one by default
    lapse 30s                             # the default, for how long a request lasts
    countdown 5m 4m 1m                    # by default there's none
    notice 1m                             # the default, and only allowed with a countdown
    until 30s                             # by default, until no station can signal
    at 0s Safety invents start for Pin Mark
    at 2.4s Committee requests start      # or postponement, or recall
    at 4.1s Pin requests start

The default quorum is 3 of 4 stations, 4 of 5, 4 of 6, 5 of 7, and so on.

A line, and any comment on it, ends with LF, CRLF or a bare CR. A scenario may mix them.

Any one station may have faults. Each sets how it treats the stations after `for`, or all of them,
until another takes its place.

| Fault | The station |
|-|-|
| `invents SIGNAL` | says that everyone has asked for it |
| `hides SIGNAL` | says that nobody has |
| `babbles` | says something random to each station on each beat |
| `lags TIME` | tells the truth, that much later |
| `vanishes` | neither sends nor receives |
| `recovers` | is honest again, though it still counts as the faulty one |

A request takes effect on the first beat at or after it's made. It *counts* two beats later, and then for
the `lapse`, rounded up to whole beats, unless a signal *answers* it first. A postponement or a recall
answers the requests for itself, and every signal answers those for a start. So officials make a quorum
only if they ask within a lapse of each other, and with `lapse 0s`, on the same beat. Asking again renews a
request, but a station is still one vote. If several quorums come on one beat, a postponement outranks a
recall, and a recall outranks a start.

With no `until`, a run lasts for three beats after the last event, and then for as long as an unanswered
request at a healthy station can still count, or any station's countdown runs, even the faulty one's. The
faulty station's requests don't keep it going. With `until`, a run ends there, even in mid-countdown.

## Countdowns

`countdown` gives how long before the start the `warning`, `preparatory` and `one-minute` signals come.
Each time has to be shorter than the one before, above 0s, and a whole number of beats. In
examples/countdown.txt, the first countdown is postponed:

    stations Committee Pin Mark Safety
    countdown 5m 4m 1m
    notice 1m
    at 0s Committee requests start
    at 3s Pin requests start
    at 8s Mark requests start
    at 3m Committee requests postponement
    at 3m5s Mark requests postponement
    at 3m8s Pin requests postponement
    at 10m Committee requests start
    at 10m2s Pin requests start
    at 10m8s Safety requests start

It prints this table:

    beat    time  Committee     Pin           Mark          Safety
      10     10s  warning       warning       warning       warning
      70   1m10s  preparatory   preparatory   preparatory   preparatory
     190   3m10s  postponement  postponement  postponement  postponement
     610  10m10s  resume        resume        resume        resume
     670  11m10s  warning       warning       warning       warning
     730  12m10s  preparatory   preparatory   preparatory   preparatory
     910  15m10s  one-minute    one-minute    one-minute    one-minute
     970  16m10s  start         start         start         start

- Officials still request `start`. Their quorum begins the countdown, and the rest follows with no
  further request. The countdown's own signals can't be requested, invented or hidden.
- A countdown runs up to and including its start's beat, and meanwhile a quorum for a start does
  nothing. Each of its signals answers the requests for a start, so the next race takes requests made
  after the start's beat.
- A postponement or a recall cancels a running countdown for good, and replaces any signal due on that
  beat, even the start.
- Either one leaves its flag flying, whether or not a countdown was running. The next countdown then
  begins with `resume`, and its warning comes one `notice` later, rounded up to whole beats. It can be
  canceled during the notice too. With `notice 0s` there's no `resume`, and the warning comes at once.

## Standing down

A silent boat is better than a false gun, so with a `countdown`, a station that may have missed a
postponement stops counting. In examples/stand-down.txt, Safety is cut off for a second:

    stations Committee Pin Mark Safety
    countdown 5m 4m 1m
    at 0s Committee requests start
    at 0s Pin requests start
    at 0s Mark requests start
    at 30s Safety vanishes
    at 31s Safety recovers
    at 3m Committee requests postponement
    at 3m Pin requests postponement
    at 3m Safety requests postponement
    at 10m Committee requests start
    at 10m Pin requests start
    at 10m Mark requests start

It leaves out the preparatory signal, and the postponement brings it back:

    beat   time  Committee     Pin           Mark          Safety (faulty)
       2     2s  warning       warning       warning       warning
      62   1m2s  preparatory   preparatory   preparatory   -
     182   3m2s  postponement  postponement  postponement  postponement
     602  10m2s  resume        resume        resume        resume
     662  11m2s  warning       warning       warning       warning
     722  12m2s  preparatory   preparatory   preparatory   preparatory
     902  15m2s  one-minute    one-minute    one-minute    one-minute
     962  16m2s  start         start         start         start

- A station is *out of touch* on a beat if, since the beat before, messages have reached it from fewer
  than a quorum of the other stations. What they say doesn't matter, and one such beat is enough,
  whether or not a countdown is running.
- But missing just one station never puts it out of touch, or the faulty station could silence a healthy
  one. That only makes a difference when the quorum is one less than the number of stations, as it is by
  default with four or five.
- It's also out of touch if its reception is *patchy*: fewer than two other stations were heard from on
  both that beat and the one before. Before beat 0, everyone counts as heard. So the first beat after a
  whole outage is patchy. Losing one station on one beat and another on the next is patchy among four
  stations, but not among five.
- It then stands down. From that very beat it gives no `resume`, `warning`, `preparatory`, `one-minute`
  or `start`, and it drops any countdown for good. It can't know what it missed, so it stays stood down
  when messages return, through later countdowns too.
- It still sends its messages, passes on its official's requests, and gives any postponement or recall
  that it finds agreed. Giving one on a beat when it's in touch brings it back, with the flag flying,
  and it takes part in the next countdown as usual.
- Standing down is no signal, and by itself answers no request. The table shows `-` for each signal
  that's left out, and the trace has no line for it.

Without a `countdown`, no station stands down. But one leaves out a start on a beat when its reception is
patchy, even a start that the rest give. That's for that beat alone, and it still gives postponements and
recalls.

When a station finds that a start has won, but leaves out the signal because it has stood down or its
reception is patchy, its requests for a start are answered just as if it had given it.

Only the faulty station ever stands down or leaves out a signal. If its only faults are `vanishes` and
`recovers`, it never gives a start, or any signal of a countdown, unless the healthy stations give it on
that same beat.

## Limits that a committee must know

These limits hold even when every station is healthy.

- **The last chance to postpone is two beats before the gun,** since agreement takes that long. If the
  quorum is made any later, the stations give the start, and then the postponement. A slower beat makes
  that time longer.
- **Any recall cancels a running countdown, even the next race's.** A recall doesn't say which race it's
  for, so the officials have to request the next start again.
- **Requests for a start don't wait for a running countdown to end.** The next race takes requests made
  after the start's beat.
- **A request that comes after its signal counts toward another until it lapses.** So a late request for
  a postponement or a recall counts toward canceling the next countdown.

These limits come with a faulty station.

- **Only one station may be faulty, among four or more.** Real boats would also have to provide three
  things. Healthy stations' messages must arrive before the next beat, and nobody may be able to send under
  another's name. The healthy stations must begin together, with one quorum, lapse, countdown, notice and
  list of stations, and never restart.
- **A liar can cast the last vote.** It can stand in for one official, but never for more. If that vote is
  for a postponement or a recall, it can cancel a start that has a full quorum or a countdown that's
  running, or make a recall lose.
- **A station that lies or lags may still give a false gun,** since it can miss a postponement while its
  reception is good.
- **A station with only a bad radio may give a false recall,** on the beat when the rest postpone.
- **One lost beat can silence a boat for the day.** A station that has stood down sits out every countdown
  until a postponement or a recall brings it back. Without a countdown, patchy reception makes it leave out
  even a start that the rest give.
- **A stood-down station's request can count toward the next race.** A request whose signal the station
  never learns of lasts until it lapses, as does one that's made there during the others' countdown.

These limits are the simulator's.

- **An outage that begins and ends between two beats does nothing,** since both events take effect on the
  same beat. A shorter one that spans a beat does lose messages, so don't take the first to be harmless on
  the water.
- **Idle beats are played too, so a long gap between races makes a long run.** So can a very long lapse or
  countdown.
- **A large fleet is slow.** A beat's work grows with the cube of the number of stations: a start among 300
  takes a second to simulate, and among 1,000 half a minute. With no `until`, a request that goes
  unanswered for the default lapse makes that about eight times as long, and a five-minute countdown about
  seventy-five.

## How it works

With no agreed beat number, the stations can't pick a beat on which to agree. So they begin a new
agreement on every beat. Each takes two rounds: every station announces its requests, and then relays
what it heard from the others. A request counts once two other stations have relayed it. Every healthy
station thus ends the same agreement on the same beat with the same count, and signals if that makes a
quorum. A station counts down the beats that each of its own requests has left, and then stops
announcing it, so it lapses everywhere on the same beat. A countdown needs no messages of its own: the
healthy stations begin it on the same beat, and each counts off the beats to the start.

A station that loses messages can only undercount, but that's enough to miss a postponement. If it tells
the truth, and hears the same two others in both rounds, they and it are witnesses enough to every request.
That's why patchy reception is judged over two beats.

The source is in src/, and each module's own tests are beside it.

| Files | What they hold |
|-|-|
| station, agreement, signals, held_requests, countdown, reception, beats | These are all that a boat would run. Begin at `Station.beat`. |
| fleet | It takes one beat of the whole regatta, and claims the rules for that. |
| scenario, simulation, network, faults | These read a scenario and play it. Begin at `Simulation.next`. |
| main, report, trace | These are the command, and what it prints. |
| rules | It states each rule of a whole run, in the terms of history and faulty_log. |
| fleet_lemmas, fleet_bad_radio, counting, simulation_invariants, simulation_lemmas | These say why the claims hold. |
| by_rule/, helpers/ | These are the tests of whole runs, with a file for each rule, and what tests share. |

## What's proved

The compiler proves the rules below of the simulation that the command runs, for every scenario that it
accepts and every seed. src/rules.stet states them, src/simulation.stet claims them, and
`stet prove --thorough` checks the proofs.

Say that a request takes effect on beat R. It counts on beats R+2 to R+L+2, where L is the lapse in beats, until a
signal answers it.

These are proved of the healthy stations, and of their signals only:

- They all give the same signal on each beat, or none of them gives any.
- A signal takes requests that count at a quorum of them, or at one fewer if there's a faulty station.
  So a faulty station alone can't cause a start, though it can cast the last vote. With a countdown,
  only its first signal takes requests.
- When requests count at a quorum of them, they give that signal or one that outranks it on that beat,
  unless the requests are for a start and a countdown is running. A postponement outranks a recall, and
  a recall outranks a start and every signal of a countdown.
- If any of them finds a postponement agreed, they all give it on that beat, whatever else is agreed,
  and none of them is left holding a request for a start.
- They don't repeat a postponement or a recall unless one of their officials has asked for it since.
  After any signal, the next start or countdown likewise takes a new request.
- None of them holds a request once it has lapsed or been answered, or drops it sooner.
- A countdown begins with `resume` if the last signal was a postponement or a recall and the notice
  isn't 0s, and otherwise with `warning`. Its signals are never given outside one.
- A countdown that has begun gives each of its signals on its beat and on no other, until a postponement
  or a recall cancels it. So a faulty station alone can't begin, stop, hurry or delay one.
- With a countdown, a start is only given after the warning, preparatory and one-minute signals, each
  exactly its time before, with no postponement or recall since that warning.
- None of them is ever out of touch or has patchy reception, so none stands down or leaves out a signal.

These are proved of the faulty station:

- If its only faults are `vanishes` and `recovers`, it never gives a start, or any signal of a countdown,
  unless the healthy stations give it on that same beat (src/fleet_bad_radio.stet has the reason). That
  doesn't hold if it also lies or lags. Nor does it cover a recall, which it may give as the rest postpone.
- With a countdown, and whatever its faults, once it's out of touch it gives no signal of a countdown
  until it gives a postponement or a recall while in touch.

These are proved of the run:

- Every beat up to the last is reported, in order, with a signal or none for every station.
- With no `until`, a run misses no station's signal, not even the faulty one's. It goes on while a request
  at a healthy station can still count, or any station's countdown runs, and for nothing else.

These rest on three more proofs:

- The healthy stations keep the rules on each beat against anything at all that one faulty station
  sends, and not just the faults above (src/fleet.stet). That assumes the three things that the limits
  ask of real boats: messages in time, no forged names, and healthy stations that begin together.
- In the simulator all three hold. Of one sender's messages between two beats, a station gets the last
  to arrive, and of those that tie, the last that was sent (src/network.stet).
- A scenario is only accepted if it has four or more stations, faults at one of them at most, a quorum
  of two or more that the rest can make without it, and a delay below a beat (src/scenario.stet).

The proofs begin at the scenario as it was read, and stop at the beats that the simulation reports.
They don't rule out a panic: overflows and indexes that the compiler can't prove safe are checked at run
time.

## What's only tested

`stet test --thorough --scripts` runs the tests. These things are tested, and not proved:

- That a scenario's text is read as it was meant, with its defaults, and that a good one is accepted.
- That the lapse and the notice are rounded up to whole beats, and that a countdown's times are turned
  into beats exactly, or else refused.
- That in a run, the faulty station's true requests lapse too, and a start that it leaves out answers them.
- That it runs its own countdown, both before it stands down and once it's back.
- That in a run, a stood-down station still sends its messages, passes on requests and gives
  postponements and recalls.
- That without a countdown, the faulty station leaves out a start just when its reception is patchy.
- That a run ends at its `until`, and that setting one changes no station's earlier signals.
- That each fault does what the table says, that the delays cover their range, and that `--seed`
  chooses them.
- What's printed, and the exit codes.
- That no station needs the beat's number: shifting the requests by some beats just shifts the signals.
- That at the default quorum, officials who each ask once in the whole run, within a lapse of each
  other, get one signal, or one countdown.
- Just when the liar's own vote counts. A fleet of four is compared with an all-seeing umpire, under
  generated lies.

The generated scenarios with faults have four to seven stations, of which any one may be faulty, or
none. test/run.sh plays a fleet of 200, and a day's racing with and without a countdown.
