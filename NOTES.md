# Notes

## Open questions
None.

## Rules that must always hold
1. I'm never told that the roast has reached its target unless my probe said so.
2. I'm never told to take the roast out on the readings of one minute alone. When I'm told to take it
   out and the model can't confirm it, I'm always warned.
3. If my readings fit the model poorly, I get no forecast, and I'm asked for another reading.
4. I'm never told to wait for my next reading until after the roast is likely to be done.
5. A forecast or a plan for a roast that's likely to stall always warns me.
6. In no minute do my side dishes need more shelves than I have free.
7. Every side dish is on the timetable once, gets its full cooking time, and is done by serving. One
   that has gone in has its time to come out in every answer, even with no timetable.
8. A revised timetable never moves a dish that's already in, or starts one in the past.
9. Dinner is never planned for before the roast should have finished and rested.
10. The dishes are timed to finish at serving, and one only comes out sooner if its shelf is needed. A
    rested roast only waits for their cooking, or for the time that I named.
11. If I name a time, dinner is never planned for before it, and I'm always told when it's later.
    Naming one never keeps the roast in the oven longer.
12. A fresh dish that's waiting is never timed to come out early so that an ordinary one can cook
    after it, and I'm always told when one is timed to come out before serving.

## Other rules
These are the ones that neither SPEC.md nor README.md gives.

**The file**
- The computer's clock isn't read, and clock changes are ignored.
- `serve` and `out` may each appear once. Side dishes get no `out`.
- The `start` temperature isn't a probe reading, and every reading has to be later than it.
- Dishes that share a name have to share a cooking time, as two trays do, or the file is refused. Only
  ASCII letters have their case ignored in a name.
- A `put` starts the first waiting dish of that name. One that overfills the oven is a mistake in the
  file. So is one whose dish would be out before the roast went in, since that's how a 12-hour time
  or a missing `+1` looks.
- A target that's below 40 C, or 100 C or more, is refused with the message about that limit, even if
  it's also no higher than the start, or no lower than the oven.
- Numbers outside these ranges are refused as slips: 1 to 200 cm, -100 to 1000 degrees, 9999 minutes,
  99 shelves, and times up to `+9`.

**The roast**
- Until there are enough readings for a forecast, the next is asked for in 20 minutes, or sooner if
  the quickest meat of that size could be done by then. After a hot reading that gets no timetable,
  it's asked for at least a minute later.
- A poor fit names the reading that the others fit best without, which with few readings may be a
  good one. A stray is never dropped, and counts against the fit until its line is deleted.
- If the window has passed by "now", the rest is counted from now.

**The timetable**
- Side dishes cook at the roast's oven temperature. The roast's shelf is never counted as free, even
  once the roast is out.
- Within a minute, dishes come out, then come the roast's steps, then dishes go in, and then serving.
- A late dinner is put down to the roast if its rest ends just at serving, or else to the side dishes
  if one comes out then, and otherwise to nothing.
- A plan is refused only if the roast, or the best packing that's found for the dishes, needs a start
  before 00:00. It has both of its probes, even if they fall in the same minute.
- Serving waits for each fresh dish to have its shelf, even one that a slow dish is still on. With
  more fresh dishes than shelves, their order is kept even where another would serve sooner, since it
  doesn't slip as they go in.
