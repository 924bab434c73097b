# Notes

## Open questions
- **Should one hot minute ever be enough?** It is if the model explains it and the center was seen to
  warm, however long ago. In the example, 6 C at 13:25 and 8 C at 13:33 back up a false 57 C at 14:20,
  when the center is near 38 C. Always asking for a second minute would close that gap.
- **Are the limits for a stall wide enough?** A wet simulated roast with a target of 64 C, in an oven
  of 90 C, finished 18 minutes after its halfway window, and gets no warning.
- **Should the host be able to say that something came out?** There's no line for it. So probing a
  resting roast starts its rest again, and a `put` that's a minute ahead of a free shelf gets only
  an error, even if the probe has just shown the target.

## Rules that must always hold
1. I'm never told that the roast has reached its target unless my probe said so.
2. In no minute do my side dishes need more shelves than I have free.
3. If my readings fit the model poorly, I get no forecast, and I'm asked for another reading.
4. Every side dish is on the timetable once, gets its full cooking time, and is done by serving.
5. A revised timetable never moves a dish that's already in, or starts one in the past.
6. Dinner is never planned for before the roast should have finished and rested.
7. The dishes are timed to finish at serving, and a rested roast only waits for their cooking.
8. A dish only comes out before serving if its shelf is needed.
9. I'm never told to wait for my next reading until after the roast is likely to be done.
10. I'm never told to take the roast out on the readings of one minute alone.
11. A forecast for a roast that's likely to stall always warns me.

## Other rules
- "Now" is the latest time in the file. The computer's clock isn't read, and clock changes are ignored.
- The latest reading decides whether the target is reached, and of several in one minute, the coldest.
- Serving follows the roast: it's the late end of the window, or the reading at the target, plus the
  rest. The host doesn't choose it.
- The roast's shelf is never counted as free, even once the roast is out.
- Dishes that share a name have to share a cooking time, as two trays do, or the file is refused.
- A forecast takes readings at two different times, and a center that has risen by 3 C.
- Until then, the next reading is asked for in 20 minutes, or sooner if the quickest meat of that
  size could be done by then.
- The `start` temperature isn't a probe reading, and every reading has to be later than it.
- A poor fit names the reading that the others fit best without, which with few readings may be a
  good one. A stray is never dropped, and counts against the fit until its line is deleted.
- A hot reading with no timetable is put down to a poor fit if the model doesn't explain the
  readings, and otherwise to too few earlier ones. The next is asked for at least a minute later.
- The rest is counted from the latest reading, so probing a resting roast moves serving back.
- If the window has passed by "now", the roast is to be probed now, and the rest is counted from then.
- Serving waits for side dishes that can't be done sooner. On a shared shelf, the quickest cooks last.
- Side dishes cook at the roast's oven temperature.
- With no timetable, the dishes that are still cooking are listed with the times to take them out.
- A `put` starts the first waiting dish of that name, ignoring ASCII case. One that overfills the
  oven is a mistake in the file. So is one whose dish would be out before the roast went in, since
  that's how a 12-hour time or a missing `+1` looks.
- The target has to be above the starting temperature and below the oven's. A target that's also
  100 C or more is refused with the message about 100 C.
- Numbers outside these ranges are refused as slips: 1 to 200 cm, -100 to 1000 degrees, 9999 minutes,
  99 shelves, and times up to `+9`.
