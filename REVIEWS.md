# Reviews

A ticket has since dealt with gaps 1 to 4, and README.md gives the limits that are left of them. The owner
chose to leave gaps 5 to 13 as they are.

## 2027-01-09, after standing down was added (1c2cba5)

**No bug found.** Some gaps that README.md or NOTES.md allow could hurt a user, and are listed below.

### What was tried
- 6,000 random scenarios, against a separate model in Python: four to seven stations, every quorum, with
  and without a countdown, and every fault but `babbles`, with lags of whole beats. Every station's
  signals matched, the faulty one's too. Leaving out `until` lost no healthy station's signal. With
  babble, a 700ms lag and `delay 999ms` added, the healthy stations still signaled together.
- Times at and past their limits, in odd units, and between beats. Settings at their edges, and bad seeds.
- Names that are keywords or aren't ASCII, a byte order mark, and CRLF. A scenario that's empty, cut
  short, doubled or reached through a link, the program's own output as its input, and a full disk.
- Size: 1,000 stations took 17 s, 50 stations for eight hours 13 s, and 300,000 events out of order 1 s.

### For the owner to decide
Each of these was seen on the built program. The worst comes first.

1. **A station that only has a bad radio can still fire a false gun.** D loses A for one beat and B for
   the next, so it's never out of touch, but it misses the postponement:

       stations A B C D
       countdown 5m 4m 1m
       until 6m
       at 0s A requests start
       at 0s B requests start
       at 0s C requests start
       at 3m A requests postponement
       at 3m B requests postponement
       at 3m C requests postponement
       at 180s D vanishes for A
       at 181s D recovers
       at 181s D vanishes for B
       at 182s D recovers

   The rest postpone at 3m2s, and D sounds `start` at 5m2s. By the ticket's words, D stands down here,
   since it hears only two others. It's the exception in NOTES.md's open question that keeps it counting.
   But dropping the exception wouldn't close the gap: with `quorum 2` and no requests from C, the ticket's
   own rule gives the same false start. Is that acceptable, when "a silent boat is far better"?

   Move D's four lines to 0s, 1s, 1s and 2s, and there are two more ways to a false gun:
   - *With no postponement at all,* which README.md didn't mention. A, B and C request a start at 0s, and
     again at 30s. D misses the warning, and begins its own countdown on the second requests, which the
     rest ignore. They start at 5m2s, and D at 5m32s. This too happens at `quorum 2`.
   - *A minute early,* as the ticket feared. With no `until`, A, B and C request a postponement at 0s and
     a start at 1m. D skips the notice and starts at 6m2s, and the rest start at 7m2s.

2. **With no `until`, the table can hide that false gun.** Take `until 6m` out of the scenario above. The
   table ends at 3m2s with `-` for D, just as if D had stood down. Someone who tries a fault to see whether
   it's safe would think that it is. Should a run go on while the faulty station's countdown runs?

3. **Without a countdown, the faulty station can sound a start as the rest postpone,** without lying.
   With four stations and `quorum 2`, A and B request a postponement at 0s, B and C request a start at
   0s, and D has the same four lines from 0s. At 2s, D gives `start`. Does "the postponement wins
   everywhere" mean just the healthy stations?

4. **A request at a station that missed its signal is used again.** With four stations and
   `countdown 9s 6s 3s`, D vanishes at 0s and recovers at 1s. All four request a start at 5s, and get it
   at 16s. At 20s just A and B ask, and a second countdown begins, at quorum 3. It doesn't if D has no
   fault. Likewise, D's request for a start outlives a postponement that D missed.

5. **A late request for a postponement counts against the next race,** with no fault anywhere. With four
   stations and a countdown, A, B and C ask at 0s and get it at 2s, and D asks at 3s. After `resume` at
   7s, A and B alone can postpone again, by asking at 20s. Only a shorter `lapse` limits this.

6. **One lost second can silence a boat all day.** D vanishes at 0s and recovers at 1s, and gives no signal
   of the races at 1h and 5h. That's what the ticket asks, but the only way back is a postponement or
   recall of the whole fleet.

## 2027-01-09, a second look at the same code (1f5683c)

**No bug found.** This review looked where the one above didn't. That one's six gaps are still open.

### What was tried
- `--trace`, on 10,000 random scenarios against a new model in Python, with 4 to 12 stations, beats from
  250ms to 1m, lags of part of a beat, and lines in any order. For half, with `delay 0s`, the model
  predicted every line and the table. The rest had babble or random delays, so it replayed the lies that
  the trace told of, and checked that each could have arrived then. Every confirmation and signal matched,
  the faulty station's too.
- The ticket's "without `countdown`, signals and traces are as now": on 5,000 scenarios, the output was
  byte for byte that of the program before the ticket (7f0cd36).
- Decimal times, a beat of 333333us, a lag of 36,000 years, wide and emoji names, UTF-16, bare CRs, misused
  options, a folder, slow pipes, and closed input and output.
- Size: a countdown among 300 took 25 s, and tracing one among 100 with babble 1 s. Ten stations, of which
  one lagged by a day, took 42 MB, and a year of beats among four 13 MB.

### For the owner to decide
The documents allow each of these, and each was seen on the built program. The worst comes first. Unless
it says otherwise, the stations are A B C D, with `countdown 5m 4m 1m`, and A, B and C request a start at
0s, so the gun is due at 5m2s.

7. **One official and a liar can get a second start, even at the default quorum.** With no countdown, D
   invents a start, A and B ask at 0s, and the start comes at 2s. C's request at 3s is too late for it, and
   is kept. When A alone asks at 20s, every boat starts again at 22s. This is gap 5, but for a gun. With no
   fault at all, A, B and C asking at 0s and again at 3s get two starts, 3s apart. Should requests just
   after a start be dropped?

8. **A whole committee's request for the next race can be thrown away.** All four request a start at 4m50s,
   or on the gun at 5m2s, and no second countdown ever begins. At 5m3s, one does. Requests on the beat of a
   postponement are lost too. Nothing says that they were dropped. Should they wait for the gun?

9. **The gun can sound after everyone has asked to postpone.** All four ask at 5m1s. They give `start` at
   5m2s, and `postponement` at 5m3s. Agreement takes two beats, so officials need to know that their last
   chance is two beats before the gun, which is longer with a slower beat.

10. **Recalling one race cancels the next one's countdown.** A, B and C request another start at 5m3s, and a
    recall of the first race at 5m10s. The second race has its warning at 5m5s, and never starts.

11. **A liar can have a full quorum's recall go unsounded.** With no countdown, D invents a postponement.
    A requests a recall at 0s, B and C do at 30s, and A and B request a postponement at 30s. The
    postponement wins at 32s, A's request lapses, and there's no recall. Without that lie, there's one at 32s.

12. **An outage between two beats does nothing.** D vanishes at 30.1s and recovers at 31s. Both take effect
    on beat 31, so no message is lost, and D gives every signal. From 30.9s to 31.1s, a shorter outage, it
    stands down. Someone who tries a short outage could wrongly think it harmless.

13. **Idle time is played beat by beat.** Two races six days apart take 0.5 s with four stations, but a minute
    with twelve and `beat 100ms`, with nothing printed meanwhile. README.md says only that a long lapse or
    countdown makes a long run.
