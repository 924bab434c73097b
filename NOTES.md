# Notes

## Open questions
- **Does one hot reading settle it?** The spec says that only a reading can mark the target as
  reached, and not that every such reading must. A probe that touches the tin reads too high, so
  here the latest reading decides, and of several in the same minute, the coldest.
- **Who chooses the serving time?** The spec doesn't list it among the inputs, so it follows the
  roast: the late end of the finishing window, plus the rest.
- **Is the roast's shelf free once the roast is out?** Here it never is, since nobody knows ahead of
  time when that will be.

## Rules that must always hold
1. I'm never told that the roast has reached its target unless my probe said so.
2. In no minute do my side dishes need more shelves than I have free.
3. If my readings fit the model poorly, I get no forecast, and I'm asked for another reading.
4. Every side dish is on the timetable once, gets its full cooking time, and is done by serving.
5. A revised timetable never moves a dish that's already in, or starts one in the past.
6. Dinner is never planned for before the roast should have finished and rested.
