# When the Roast Is Ready

Tells you when to start the potatoes. It fits a heat-flow model to your roast's thermometer
readings, and prints a likely finishing window and a timetable worked backward from serving.

Build it with `stet build`, which needs a C compiler and the GNU C library. Keep the folder
tmp/main.foreign beside the program.

    $ tmp/main examples/christmas.txt
    Not ready: the probe read 31 C at 14:10.
    Likely to reach 57 C between 14:40 and 15:03, with 14:49 the best guess.
    The model fits 3 readings to about 0.1 C, with heat spreading at 0.13 mm²/s.

    Timetable as of 14:10
      14:33  Put in Roast potatoes (50 min)
      14:33  Put in Parsnips (30 min)
      14:40  Probe the roast, and take it out to rest only once it reads 57 C
      15:03  Take out Parsnips
      15:03  Put in Yorkshire puddings (20 min)
      15:23  Take out Roast potatoes
      15:23  Take out Yorkshire puddings
      15:23  Serve

As you cook, add a `probe` line for each reading and a `put` line for each dish that goes in, and
run it again. The window narrows, and the timetable is revised around what's already in the oven. If
there's no timetable, each dish that has gone in is still listed with its time to come out, even if
that has passed.

Only write a `put` once the dish is in. One that's written ahead moves "now", and so the probe. In the
example, `put 16:10 Roast potatoes` puts the probe off from 14:40 to 16:10, with no warning.

A forecast warns that the roast may stall, and finish well after its window, if the target is 80 C
(176 F) or more, or is 65 C (149 F) or more in an oven of 125 C (257 F) or less. These limits are
exact in either scale. The window and the timetable don't allow for a stall, so probe again before
each side dish goes in.

A reading at the target takes the roast out if the model confirms it, or if readings from two minutes
agree. Where that agreement is the only ground, you still get your timetable, but this comes just after
"Target reached", even once the roast is out:

    The model can't confirm that, so check the thermometer's scale and that the probe is in the center.

A wrong scale can't always be noticed. In the example, 13:50, 13:55 and 14:00 might read 63, 69 and 75
in Fahrenheit. Written as `C`, they pass for quick meat, and a raw roast comes out with no warning.

## Dinner at your time
Add `serve 15:30`, and a timetable serves then, or as soon after as the roast and the dishes allow.
The waiting dishes are worked backward from serving, and the roast's step doesn't move. The verdict
says whether dinner is on time or how late it is, and tells you to keep the roast warm if it's due
to wait 30 minutes or more beyond its rest.

To find out when the roast should go in, leave the time out of its `start` line, as in `start 5 C`.
That takes a `serve` line, and no `probe`, `put` or `out`. The example, less its puddings, then gets:

    Not started: allow 135 min to reach 57 C. That's a guess, until you probe it.

    Plan for serving at 15:30
      12:55  Put the roast in, and add the time to your start line
      13:40  Probe the roast, and run this again
      14:03  Probe the roast, and run this again
      14:40  Put in Roast potatoes (50 min)
      15:00  Put in Parsnips (30 min)
      15:30  Take out Roast potatoes
      15:30  Take out Parsnips
      15:30  Serve

The allowance is the model's time for slowish meat, with heat spreading at 0.12 mm²/s, a surface
transfer of 34 per meter and no evaporation. The probes are a third and a half of the way through
it. A plan warns of a stall at the same limits as a forecast. It can't start anything before 00:00,
so to cook overnight, name the next day, as in `serve 13:00+1`.

Keep your plan to hand. There's no timetable between the roast going in and its first forecast, so a
dish that's due by then is only on the plan. If a dish is done before the roast goes in, leave it out
of the file from then on, with any `fresh` line that names it.

When you take the roast out, add `out 14:50`. The rest counts from then, however often you probe it
afterward. The roast is judged on the readings up to and including that minute, and the line is a
mistake unless they would have had you take it out. If your latest reading since then is below the
target, the verdict says so, but that doesn't hold up dinner. If you put the roast back in, delete
your `out` line.

## Straight from the oven
On a shared shelf the quickest dish cooks last, so a slower one waits. Add `fresh Roast potatoes`, and
every waiting tray of that name comes out just at serving, in a timetable and in a plan. The ordinary
dishes on its shelf cook ahead of it, longest first. Each fresh dish needs a shelf of its own at the
end, so dinner can be later than it would have been. Once it has gone in, it's timed like any other.

If more fresh dishes are waiting than you have shelves, counting each tray, they can't all come out at
serving. The quickest do, one to a shelf. The slower ones cook just ahead of them, and none comes out
until every ordinary dish is done. The verdict of such a timetable or plan ends with:

    There are more fresh dishes than shelves, so some have to come out early.

That order can make dinner much later, even with a shelf standing empty. Deleting a `fresh` line may
bring it sooner.

## The dinner file
It's read from standard input if you name no file. Lines come in any order, and `#` starts a comment.

| Line | Meaning |
|-|-|
| `diameter 12 cm`, `length 10 in` | The rolled roast's size, in `cm` or `in` |
| `oven 160 C`, `target 135 F` | Any temperature can be in `C` or `F`, to two decimal places |
| `shelves 2` | The free shelves, not counting the roast's. A side dish takes one |
| `rest 20 min` | How long the roast rests. It's 15 minutes if you leave this out |
| `side 50 min Roast potatoes` | A side dish and its cooking time |
| `fresh Roast potatoes` | That side dish should come out just at serving. Case is ignored, as in `put` |
| `start 13:00 5 C` | When the roast went in, and its temperature then. With no time, it asks for a plan |
| `probe 13:30 7 C` | A reading from the roast's center |
| `put 14:33 Roast potatoes` | That side dish has gone in |
| `serve 15:30` | When you want dinner. It's optional, and later than the start |
| `out 14:50` | When the roast came out. It's optional, and later than the start |

Times are on a 24-hour clock. After midnight, write `00:30+1`. Leave out a dish that was cooked
before the roast went in.

The target has to be at least 40 C (104 F) and below 100 C (212 F), and the oven can't be above 300 C
(572 F). The roast has to be thawed, so it can't start below 0 C (32 F). A line that breaks one of
these is a mistake.

It exits with 0 for any answer, even "no forecast", with 1 for a mistake in the dinner, with 2 for a
wrong option or a file that it can't read, and with 3 if its output was lost, even that of `--help`.

## The model
The roast is a solid cylinder that's heated through its side and its ends. The series for that uses
the C library's `j0`, `j1` and `exp`, which run in a sandbox. The fit tries several thousand
combinations of how fast heat travels inward, how readily it enters, and how much evaporation cools
the surface. The window is the spread of those that explain your readings, with a margin.

It assumes thawed, boneless meat and a steady oven, and has been compared with simulated roasts, not
real ones. Those show five weak spots:
- A wet roast tends to finish later than it predicts, and far later with a high target or an oven of
  120 C or less. One with a target of 90 C took 333 minutes, though at halfway its window closed at
  279. One with a target of 74 C in an oven of 100 C took 650, and an early window closed at 470.
  Both get the warning of a stall, but a wet roast that's outside its limits can be late too. In an
  oven that's close to its target, it can be hours late with no warning. One with a target of 63 C in
  an oven of 80 C finished nearly two hours after its window closed.
- The starting temperature matters. If it's 2 C out, an early window can miss, and if it's 5 C out,
  there's usually no forecast. So measure it.
- A badly wrong size or oven temperature can pass for unusual meat, and get a wrong window, until
  more readings come.
- The model bends toward your latest reading. If that's 6 C out, you may still get a window, and a
  wrong one. A reading at the target can pass in the same way. In the example, where it really takes
  110 minutes, a false 57 C is believed from 95, or from 80 if the only readings before it are 6 C at
  25 and 8 C at 33. So keep probing as it cooks.
- A latest reading that's 8 C too cold can put off the next probe until the roast is overcooked. In
  the example, 23 C in place of 31 C moves it from 14:40 to 15:14, when the center is near 77 C.

## What's proved
These hold for any dinner, once it has been read from the file. Reading it is only tested, and so is
how times and temperatures are printed. The proofs are about runs that finish, and don't rule out a
crash.

**The roast.** If there's an `out` line, "your readings" here are those up to and including its minute.
- A dinner is only answered if its start is at least 0 C, its target is at least 40 C, above the start
  and below both 100 C and the oven, and its oven is at most 300 C.
- The target is marked as reached just when your latest probe reading is at or above it, taking the
  coldest of those in that minute. Comparing Celsius with Fahrenheit is exact.
- The model *explains* your readings if their typical miss (the root mean square) is within 1.5 C,
  and the latest one's is within 3 C. The model's own temperatures are only tested, as is turning
  your readings into Celsius to compare with them.
- A reading at the target gets a timetable just when one of these holds:
  - Readings from two different minutes show the target, both later than every one that falls short.
    That's enough however poorly they fit the model.
  - The model *confirms* it. That is, it explains your readings, and those from before the latest
    minute are from two different times, with the latest of them (the coldest in its minute) at least
    3 C above the start.
- If all your readings are from one minute, you get no timetable, and aren't told to take the roast
  out. A single false reading after earlier ones can still take it out, as "The model" shows.
- An `out` is only accepted if your readings would have taken the roast out, and is only called too
  soon if they wouldn't.
- Short of the target, you get a forecast and a timetable just when the model explains your
  readings, they're from two different times, and the latest is 3 C above the start.
- The window opens after your latest reading. That the roast finishes inside it is only tested.

**The timetable, and a plan.** "Now" is your latest reading, `put` or `out`, or 00:00 in a plan. A dish
is "waiting" until it has a `put` line, and "ordinary" if it isn't fresh.
- In no minute does it have more side dishes in the oven than there are free shelves. A `put` is
  called overfull only if your own dishes do overfill the oven.
- It has every side dish once, for its full time, and done by serving.
- A dish that has gone in isn't moved, and no other starts before now.
- Serving is never before your `serve` time, or before now.
- The roast gets its full rest before serving. That's counted from your `out`, or else from the latest
  reading if it's at the target, or else from the window's end.
- The waiting fresh dishes all come out just at serving, unless there are more of them than shelves.
- Even then, no waiting fresh dish comes out before a waiting ordinary one does.
- Each waiting dish comes out at serving, or just as another goes in. An ordinary one makes way for a
  fresh one or for one that takes no longer, and a fresh one only for a fresh one that takes no longer.
- A waiting dish comes out before serving only if every shelf is taken in that minute.
- If each waiting dish has a shelf free now, they all come out at serving, which is as soon as the
  roast, your time and the slowest dish allow.
- If dishes have to share shelves, it isn't proved that serving is as soon as it could be, but there's
  a limit. They hold dinner up only if one that's in needs that long, or there's enough other cooking
  to fill every shelf from now until some waiting dish has to go in. Waiting fresh dishes can make it
  later still, by at most their total cooking time.
- A plan serves just at your time, and starts nothing before 00:00. The roast goes in with just
  enough time for its allowance and its rest. Its probes are a third or a half of the way through the
  allowance, rounded up. The allowance itself is only tested, and so is when a plan is refused.

**What's printed**
- Standard output has the verdict and then one line for each step, all for the file that you gave.
  Apart from `--help`, nothing else goes there.
- It exits with 0 just when the answer or the help was written, and with 3 just when that failed.
- The verdict says "Not started", "Target reached", "Likely to reach" or "No forecast" in just those
  cases, and asks for another reading just when there's no timetable or plan. If that's after a
  reading at the target, it blames the fit when the model doesn't explain your readings, and
  otherwise too few earlier ones.
- It says "The model can't confirm that" just when a reading at the target gets a timetable, and the
  model doesn't confirm it. That this comes just after "Target reached" is only tested.
- The verdict warns of a stall just when it's a forecast or a plan, and the target is 80 C or more,
  or is 65 C or more in an oven of 125 C or less. That roasts which outlast their windows get the
  warning is only tested, on four simulated ones.
- With a `serve` line and a timetable, the verdict says that dinner is on time, or else how many
  minutes late it is. What a late dinner is put down to is only tested.
- It says to keep the roast warm just when you have a `serve` line and a timetable, and the rest ends
  30 minutes or more before serving.
- After `out`, it says "The probe has since read" just when the latest of all your readings, the
  coldest in its minute, is below the target.
- The verdict's last line says "There are more fresh dishes than shelves" if you get a timetable or a
  plan, and more fresh trays are waiting than you have shelves. So you're told whenever a waiting fresh
  dish is timed to come out before serving. That no other verdict says so is only tested.
- The steps of a timetable or a plan are in order of time, and end with "Serve". If you follow them
  from the top, there's always a shelf for the next dish, and each is taken out when its time is up.
- They say "went in" of just the dishes that did, at their times, and "Put in" of just the others.
- "Take the roast out" is a step only at the time of a reading at the target, and never after `out`.
  "The roast came out" is only said at the time on your `out` line.
- A forecast's probe is when the window opens, or now if that's later. So neither that step nor
  taking the roast out waits for your `serve` time.
- In every answer, each tray that has gone in has its time to come out, even if that has passed. With
  no timetable, those are the only steps, and they're in order of time.

## What's only tested
- **Reading the file,** on examples, damaged copies, generated probe lines in any order, and times
  that have lost their `+1` or are on the 12-hour clock. That includes which line is blamed for an
  impossible temperature, that a possible one is accepted, and the mistakes in `serve`, `out` and a
  `start` with no time. It also includes which dishes a `fresh` line covers, and its mistakes.
- **The model.** The series is compared with textbook values and a separate simulation. The window is
  tried on simulated roasts of 7 to 19 cm with targets from 48 to 90 C, and with the size 10% out,
  the oven 15 C out, the start 1 C out or a probe that wavers. So it's only tested that an ordinary
  roast's readings are explained, and that its window is a narrow one.
- **The rest of the wording:** how times and temperatures are written, the figures in the verdict,
  which stray reading is named, and that the roast has a step. A generated host cooks from the
  printed words alone, and checks their dishes, shelves and times, and the request for a reading.
  She also does so with a time to serve, an `out` line and fresh dishes, and checks generated plans.
- **A probe that's off center for one minute.** On the example's roast, simulated, that doesn't take
  it out in its first 70 minutes, after up to four true readings.
- **The wait for the next reading,** which on simulated roasts ends before the roast is done.
  So does the wait for a plan's first probe.
- **The allowance,** which is within a minute of a separate simulation on eight roasts.
- **The packing.** With up to ten dishes waiting, it looks for the soonest serving there is. That's
  compared with a plain search on up to six. On up to ten, dinner doesn't slip for a host who follows
  the timetable, unless the roast is late. With more than ten, it uses a rule of thumb, and can slip.
  With any number, naming a time that's no later than the program's own changes no step, and a later
  one is met to the minute.
- **The packing of fresh dishes.** If each can have a shelf, it's tested in the same ways. With more of
  them than shelves, it's tested that every shelf ends with one, that the slowest are the early ones,
  and that dinner doesn't slip on up to ten dishes. Serving then isn't always the soonest there is.
- **That a dinner with no `fresh` line is timed as it always was,** on a thousand recorded timetables.

## What's checked as it runs
Nothing is proved about the C code. Each call is checked for one answer for each number, and for
Bessel values from -1 to 1. Each window is checked to have its best guess between its ends.
