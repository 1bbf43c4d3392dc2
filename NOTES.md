# Notes

## Rules that must always hold
These hold with four or more stations, of which at most one is faulty, as long as a message between
healthy stations arrives before the next beat, and nobody can send under another's name. A station that
restarts counts as the faulty one. Of the faulty station, only rules 6 to 8 are promised.

1. All healthy stations give the same signal on exactly the same beat, and none needs a clock or the
   beat's number to do so.
2. A faulty station alone can never cause a start or any other signal, or stop, hurry or delay a
   countdown. Nor can it make a healthy station stand down or leave out a signal.
3. On any beat when a quorum of requests at healthy stations count, their signal or one that outranks it
   is given, whatever a faulty station does. When a start and a postponement are agreed on the same beat,
   the postponement wins everywhere. With a `countdown`, a quorum for a start gets the signal that begins
   one, and gets nothing while one is running.
4. A request that takes effect at a healthy station on beat R counts on beats R+2 to R+L+2, and on no
   others, where L is the lapse in beats. It stops once a signal answers it, so none is used twice.
5. A countdown that has begun gives every signal on its beat, unless a postponement or a recall is given.
   With a `countdown`, a healthy station gives a start only after the warning, preparatory and one-minute
   signals, each exactly its time before, with no postponement or recall since that warning.
6. A station's reception is patchy when fewer than two others were heard from on both this beat and the
   one before. It's out of touch then, and also when it has heard from fewer than a quorum of the others
   since the beat before, and has missed at least two. So one silent station never puts it out of touch.
   - With a `countdown`, it stands down on any beat when it's out of touch. From that beat it gives no
     signal of a countdown, until it gives a postponement or a recall on a beat when it's in touch.
   - Without one, it leaves out a start on a beat when its reception is patchy, and nothing else.
7. A station whose only faults are `vanishes` and `recovers` never gives a start, or any signal of a
   countdown, unless the healthy stations give it on that same beat.
8. With no `until`, a longer run would show no more signals, at any station.

## Other rules
- The default quorum is the least at which officials who each ask once can't get two starts, unless an
  earlier race's requests have yet to lapse. With a lower one, those who ask after the signal may be enough
  for another.
- A recall needs no earlier start, since that's for the officials to judge.
- A signal answers even a request that reaches a station on that very beat. So a start that loses is
  canceled, and not put off. A recall that loses is given on the next beat only if it has its quorum then,
  and its requests get no extra time.
- A flag flies until a countdown begins, however long that takes, and doesn't keep a run going. One
  `resume` lowers both a postponement's flag and a recall's.
- A station that leaves out a start also drops the requests for it from what it relays next, as if it had
  given it. One that has stood down does so whenever it finds that a start has won, even if the rest
  ignore that quorum because they're counting down.
- What the faulty station tells the rest is up to its fault, so a lie doesn't lapse, and a lagging
  station's request begins and stops counting that much later.
- The faulty station always hears its own true message, so naming it after `for` changes nothing. Its
  column shows what the ordinary rules made of the messages that reached it.
- When the faulty station's signal differs from the rest, the trace has a `SIGNAL:` line for each, in this
  order: postponement, recall, start, resume, warning, preparatory, one-minute.
- The simulator numbers beats from 0, at time 0s. A fault, like a request, takes effect on the first beat
  at or after its time, and events at the same time go in the order of their lines. Those after the last
  beat never happen.
- A message that arrives on the stroke of a beat waits for the next.
- A scenario is refused as too long if its run could pass about 36,000 years. With no `until`, that
  allows for a whole lapse, notice and countdown after the last event, whether or not they're needed.
- Names are single words, and their case matters. A `#` begins a comment.
