# Reviews

## 2027-01-09, after standing down was added (1c2cba5)

**No bug found.** Some gaps that README.md or NOTES.md allow could hurt a user, and are listed below.

### What was tried
- 6,000 random scenarios, against a separate model in Python: four to seven stations, every quorum, with
  and without a countdown, and every fault but `babbles`, with lags of whole beats. Every station's
  signals matched, the faulty one's too. Leaving out `until` lost no healthy station's signal. With
  babble, a 700ms lag and `delay 999ms` added, the healthy stations still signaled together.
- Times at and past their limits, in odd units, and between beats. Settings at their edges, and bad seeds.
- Names that are keywords or aren't ASCII, a byte order mark, and CRLF. A scenario that's empty, cut
  short, doubled or reached through a link, the program's own output as its input, and a full disk.
- Size: 1,000 stations took 17 s, 50 stations for eight hours 13 s, and 300,000 events out of order 1 s.

### For the owner to decide
Each of these was seen on the built program. The worst comes first.

1. **A station that only has a bad radio can still fire a false gun.** D loses A for one beat and B for
   the next, so it's never out of touch, but it misses the postponement:

       stations A B C D
       countdown 5m 4m 1m
       until 6m
       at 0s A requests start
       at 0s B requests start
       at 0s C requests start
       at 3m A requests postponement
       at 3m B requests postponement
       at 3m C requests postponement
       at 180s D vanishes for A
       at 181s D recovers
       at 181s D vanishes for B
       at 182s D recovers

   The rest postpone at 3m2s, and D sounds `start` at 5m2s. By the ticket's words, D stands down here,
   since it hears only two others. It's the exception in NOTES.md's open question that keeps it counting.
   But dropping the exception wouldn't close the gap: with `quorum 2` and no requests from C, the ticket's
   own rule gives the same false start. Is that acceptable, when "a silent boat is far better"?

   Move D's four lines to 0s, 1s, 1s and 2s, and there are two more ways to a false gun:
   - *With no postponement at all,* which README.md didn't mention. A, B and C request a start at 0s, and
     again at 30s. D misses the warning, and begins its own countdown on the second requests, which the
     rest ignore. They start at 5m2s, and D at 5m32s. This too happens at `quorum 2`.
   - *A minute early,* as the ticket feared. With no `until`, A, B and C request a postponement at 0s and
     a start at 1m. D skips the notice and starts at 6m2s, and the rest start at 7m2s.

2. **With no `until`, the table can hide that false gun.** Take `until 6m` out of the scenario above. The
   table ends at 3m2s with `-` for D, just as if D had stood down. Someone who tries a fault to see whether
   it's safe would think that it is. Should a run go on while the faulty station's countdown runs?

3. **Without a countdown, the faulty station can sound a start as the rest postpone,** without lying.
   With four stations and `quorum 2`, A and B request a postponement at 0s, B and C request a start at
   0s, and D has the same four lines from 0s. At 2s, D gives `start`. Does "the postponement wins
   everywhere" mean just the healthy stations?

4. **A request at a station that missed its signal is used again.** With four stations and
   `countdown 9s 6s 3s`, D vanishes at 0s and recovers at 1s. All four request a start at 5s, and get it
   at 16s. At 20s just A and B ask, and a second countdown begins, at quorum 3. It doesn't if D has no
   fault. Likewise, D's request for a start outlives a postponement that D missed.

5. **A late request for a postponement counts against the next race,** with no fault anywhere. With four
   stations and a countdown, A, B and C ask at 0s and get it at 2s, and D asks at 3s. After `resume` at
   7s, A and B alone can postpone again, by asking at 20s. Only a shorter `lapse` limits this.

6. **One lost second can silence a boat all day.** D vanishes at 0s and recovers at 1s, and gives no signal
   of the races at 1h and 5h. That's what the ticket asks, but the only way back is a postponement or
   recall of the whole fleet.
