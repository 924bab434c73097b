# When the Roast Is Ready

Tells you when to start the potatoes. It fits a heat-flow model to your roast's thermometer
readings, and prints a likely finishing window and a timetable worked backward from serving.

Build it with `stet build`, which needs a C compiler and the GNU C library. Keep the folder
tmp/main.foreign beside the program.

    $ tmp/main examples/christmas.txt
    Not ready: the probe read 31 C at 14:10.
    Likely to reach 57 C between 14:40 and 15:03, with 14:49 the best guess.
    The model fits 3 readings to about 0.1 C, with heat spreading at 0.13 mm²/s.

    Timetable as of 14:10
      14:33  Put in Roast potatoes (50 min)
      14:33  Put in Parsnips (30 min)
      14:40  Probe the roast, and take it out to rest only once it reads 57 C
      15:03  Take out Parsnips
      15:03  Put in Yorkshire puddings (20 min)
      15:23  Take out Roast potatoes
      15:23  Take out Yorkshire puddings
      15:23  Serve

As you cook, add a `probe` line for each reading and a `put` line for each dish that goes in, and
run it again. The window narrows, and the timetable is revised around what's already in the oven.

## The dinner file
It's read from standard input if you name no file. Lines come in any order, and `#` starts a comment.

| Line | Meaning |
|-|-|
| `diameter 12 cm`, `length 10 in` | The rolled roast's size, in `cm` or `in` |
| `oven 160 C`, `target 135 F` | Any temperature can be in `C` or `F`, to two decimal places |
| `shelves 2` | The free shelves, not counting the roast's. A side dish takes one |
| `rest 20 min` | How long the roast rests. It's 15 minutes if you leave this out |
| `side 50 min Roast potatoes` | A side dish and its cooking time |
| `start 13:00 5 C` | When the roast went in, and its temperature then |
| `probe 13:30 7 C` | A reading from the roast's center |
| `put 14:33 Roast potatoes` | That side dish has gone in |

Times are on a 24-hour clock. After midnight, write `00:30+1`.

It exits with 0 for any answer, even "no forecast", with 1 for a mistake in the dinner, with 2 for a
wrong option or a file that it can't read, and with 3 if its output was lost.

## The model
The roast is a solid cylinder that's heated through its side and its ends. The series for that uses
the C library's `j0`, `j1` and `exp`, which run in a sandbox. The fit tries several thousand
combinations of how fast heat travels inward, how readily it enters, and how much evaporation cools
the surface. The window is the spread of those that explain your readings, with a margin.

It assumes thawed, boneless meat and a steady oven. It has been compared with simulated roasts and
not real ones, and a very wet roast tends to finish later than it predicts.

## What's proved
These hold of the code that judges the roast and plans the timetable, for any dinner:
- The target is only marked as reached by one of your probe readings that's at or above it, and
  never if a reading in that minute or later is below it. If the latest readings show the target, it
  is marked. Comparing Celsius with Fahrenheit is exact.
- In no minute does a timetable have more side dishes in the oven than there are free shelves.
- A timetable has every side dish once, for its full time, and done by serving.
- A dish that has gone in isn't moved, and no other starts before your latest reading or `put`.
- Serving is no earlier than the rest after the window's end, or after the reading at the target.
- There's no forecast if the fit's typical miss is above 1.5 C, or its miss of the latest reading is
  above 3 C, and a withheld forecast has no timetable. Measuring those misses, and picking out the
  latest reading's, is only tested.

## What's only tested
The series is tested against textbook values and a separate simulation, and the window against
simulated roasts. Reading the file and turning the verdict into the printed words, including the
request for another reading, are tested too. So is that good readings do get a forecast, and that a
`put` is only called overfull when the oven was full. The timetable packs shelves by a rule of thumb,
so when time is short, a perfect packing might serve sooner.

Nothing is proved about the C code. Each call is checked for one answer for each number, and for
Bessel values from -1 to 1.
