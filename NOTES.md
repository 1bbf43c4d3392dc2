# Notes

## Open questions about the spec
None.

## Rules that must always hold
These hold with four or more stations, of which at most one is faulty, as long as a message between
healthy stations arrives before the next beat, and nobody can send under another's name. A station that
restarts counts as the faulty one.

1. All healthy stations give the same signal on exactly the same beat.
2. A faulty station alone can never cause a start, or any other signal.
3. When a start and a postponement are agreed on the same beat, the postponement wins everywhere.
4. On any beat when a quorum of requests at healthy stations count, their signal or one that outranks
   it is given, whatever a faulty station does. With a `countdown`, a quorum for a start gets the signal
   that begins one, and gets nothing while one is running.
5. A request that takes effect at a healthy station on beat R counts on beats R+2 to R+L+2, and on no
   others, where L is the lapse in beats. It stops once a signal answers it, so none is used twice.
6. No station needs a clock, or to know the beat's number.
7. With no `until`, a longer run would show no more signals, at any station.
8. With a `countdown`, a healthy station gives a start only after the warning, preparatory and
   one-minute signals, each exactly its time before, with no postponement or recall since that warning.
9. A countdown that has begun gives every signal on its beat, unless a postponement or recall is given.
   A faulty station alone can't begin, stop, hurry or delay one.
10. With a `countdown`, a station stands down on any beat when it's out of touch. That's when it has
    heard from fewer than a quorum of the others since the beat before, and has missed at least two, or
    when its reception is patchy: fewer than two others were heard from on both that beat and the one
    before. From that beat it gives no signal of a countdown, until it gives a postponement or a recall
    on a beat when it's in touch. This holds of the faulty station too.
11. Without a `countdown`, no station stands down. One leaves out a start on a beat when its reception is
    patchy, and leaves out nothing else.
12. One silent station never puts another out of touch, and a faulty station can never make a healthy one
    stand down or leave out a signal.
13. A station whose only faults are `vanishes` and `recovers` never gives a start, or any signal of a
    countdown, unless the healthy stations give it on that same beat.

## Other rules
- "Enough" officials is a setting, the quorum, from 2 to one less than the number of stations. A liar
  counts toward it, so it can stand in for one official, but never for more. The default (3 of 4, 4 of
  5, 4 of 6, 5 of 7) is the least at which officials who each ask once can't get two starts, unless an
  earlier race's requests have yet to lapse. With a lower one, those who ask after the signal may be
  enough for another.
- A recall ranks below a postponement and above a start. It needs no earlier start, since that's for
  the officials to judge.
- A start that loses is canceled, and not put off: a postponement or a recall wipes out every start
  request made before it. A recall that loses is given on the next beat only if it has its quorum then,
  and its requests get no extra time.
- The liar may cast the last vote for a higher signal, and so cancel a start that has a full quorum or
  a countdown that's running, or make a recall lose.
- A countdown's signals answer no request for a postponement or a recall. So one that came too late for
  its own signal counts toward canceling the next countdown, until it lapses.
- A flag flies until a countdown begins, however long that takes, and doesn't keep a run going. One
  `resume` lowers both a postponement's flag and a recall's.
- The faulty station's true requests lapse like any others. What it tells the rest is up to its fault,
  so a lie doesn't lapse, and a lagging station's request begins and stops counting that much later.
- The simulator numbers beats from 0, at time 0s. An event takes effect on the first beat at or after
  its time, and events at the same time go in the order of their lines. Those after the last beat never
  happen.
- A scenario is refused as too long if its run could pass about 36,000 years. With no `until`, that
  allows for a whole lapse, notice and countdown after the last event, whether or not they're needed.
- A request that reaches a station by the beat of a signal that would answer it is answered by it.
- A message that arrives on the stroke of a beat waits for the next. Of two from one sender between
  beats, the one that arrives later counts, and if they arrive at the same instant, the one that was
  sent later.
- The faulty station's column shows what the ordinary rules made of the messages that reached it.
  Only rules 7 and 10 to 13 are promised of it.
  When it differs from the rest, the trace has a `SIGNAL:` line for each signal, in this order:
  postponement, recall, start, resume, warning, preparatory, one-minute.
- A station that leaves out a start also drops the requests for it from what it relays next, as if it had
  given it. One that has stood down does so whenever it finds that a start has won, even if the rest
  ignore that quorum because they're counting down.
- The faulty station always hears its own true message, so naming it after `for` changes nothing.
- Names are single words, and their case matters. A `#` begins a comment.
