# Notes

## Open questions
None.

## Rules that must always hold
1. I'm never told that the roast has reached its target unless my probe said so.
2. In no minute do my side dishes need more shelves than I have free.
3. If my readings fit the model poorly, I get no forecast, and I'm asked for another reading.
4. Every side dish is on the timetable once, gets its full cooking time, and is done by serving.
5. A revised timetable never moves a dish that's already in, or starts one in the past.
6. Dinner is never planned for before the roast should have finished and rested.
7. The dishes are timed to finish at serving. A rested roast only waits for their cooking, or for
   the time that I named.
8. A dish only comes out before serving if its shelf is needed.
9. I'm never told to wait for my next reading until after the roast is likely to be done.
10. I'm never told to take the roast out on the readings of one minute alone.
11. A forecast or a plan for a roast that's likely to stall always warns me.
12. Dinner is never planned for before my time, and I'm always told when it's later.
13. Naming a time never keeps the roast in the oven longer.
14. A fresh dish that's waiting is never timed to come out early so that an ordinary one can cook
    after it.
15. A dinner with no `fresh` line gets the same timetable as it did before there were such lines.
16. When I'm told to take the roast out and the model can't confirm it, I'm always warned.
17. Every dish that has gone in has its time to come out, in every answer.
18. I'm always told when a waiting fresh dish is timed to come out before serving.

## Other rules
- "Now" is the latest time in the file, apart from `serve`. The computer's clock isn't read, and clock
  changes are ignored.
- The latest reading decides whether the target is reached, and of several in one minute, the coldest.
  With an `out` line, that's the latest up to and including its minute.
- The rest is counted from `out`, or else from the late end of the window or the latest reading at
  the target. So without an `out` line, probing a resting roast moves serving back.
- Serving is never before "now", even with no free shelves.
- A `serve` time that's no later than the program's own leaves the timetable just as it was.
- A late dinner is put down to the roast if its rest ends just at serving, or else to the side dishes
  if one comes out then, and otherwise to nothing.
- `serve` and `out` may each appear once, and have to be later than a timed start. Side dishes get no
  `out`.
- A plan is refused only if the roast, or the best packing that's found for the dishes, needs a start
  before 00:00. It has both of its probes, even if they fall in the same minute.
- Within a minute, dishes come out, then come the roast's steps, then dishes go in, and then serving.
- The roast's shelf is never counted as free, even once the roast is out.
- Dishes that share a name have to share a cooking time, as two trays do, or the file is refused.
- A forecast takes readings at two different times, and a center that has risen by 3 C.
- Until then, the next reading is asked for in 20 minutes, or sooner if the quickest meat of that
  size could be done by then.
- The `start` temperature isn't a probe reading, and every reading has to be later than it.
- A poor fit names the reading that the others fit best without, which with few readings may be a
  good one. A stray is never dropped, and counts against the fit until its line is deleted.
- A hot reading with no timetable is put down to a poor fit if the model doesn't explain the
  readings, and otherwise to too few earlier ones. The next is asked for at least a minute later.
- If the window has passed by "now", the roast is to be probed now, and the rest is counted from then.
- Serving waits for side dishes that can't be done sooner. On a shared shelf, the ordinary dishes
  cook first and then the fresh ones, each longest first.
- A fresh dish that's waiting comes out just at serving, if there are no more of them than shelves.
  Serving waits for that, even for a slow dish that's in to give up its shelf.
- If more fresh dishes are waiting than there are shelves, the shelves win, and the dinner isn't
  refused. The quickest come out at serving, one to a shelf, and the slower ones cook just ahead of
  them, after every ordinary dish. That order is kept even where another would serve sooner, since it
  doesn't slip as they go in.
- A `fresh` line ignores ASCII case, and may name a dish that has gone in, which it doesn't affect.
- Side dishes cook at the roast's oven temperature.
- There's no timetable between the roast going in and its first forecast, so the host keeps her plan
  to hand. She leaves out a dish that's done before the roast goes in.
- A cold reading after `out` doesn't hold up dinner. If she puts the roast back, she deletes her `out`
  line.
- With no timetable, every dish that has gone in is listed under "Already in the oven", even if it
  came out long ago. The file doesn't say whether it did.
- A `put` starts the first waiting dish of that name, ignoring ASCII case. One that overfills the
  oven is a mistake in the file. So is one whose dish would be out before the roast went in, since
  that's how a 12-hour time or a missing `+1` looks.
- The target has to be above the starting temperature and below the oven's. A target that's also
  below 40 C, or 100 C or more, is refused with the message about that limit.
- Numbers outside these ranges are refused as slips: 1 to 200 cm, -100 to 1000 degrees, 9999 minutes,
  99 shelves, and times up to `+9`.
