# When the Roast Is Ready

This command tells you when to start the potatoes. You describe your dinner in a short text file, and
add the roast's thermometer readings as it cooks. It works out when the roast is likely to be done,
and prints a timetable that has the side dishes ready for serving.

Build it with `stet build`, which needs a C compiler and the GNU C library. That writes the program
to tmp/main. If you move it, keep the folder tmp/main.foreign beside it.

## An afternoon, from the plan to `out`
These commands run as shown from the top of this project. Where they change the file, you can use any
text editor instead.

**Make a plan.** The file says what you're cooking, and when you want to eat.

    $ cp examples/plan.txt tmp/dinner.txt
    $ cat tmp/dinner.txt
    diameter 12 cm          # the rolled roast's size
    length 25 cm
    oven 160 C
    target 57 C             # what the center should reach
    rest 20 min
    shelves 2               # not counting the roast's

    side 50 min Roast potatoes
    side 30 min Parsnips
    side 20 min Yorkshire puddings

    serve 15:35             # when you want dinner
    start 5 C               # how cold the roast is, with no time until it goes in
    $ tmp/main tmp/dinner.txt
    Not started: allow 135 min to reach 57 C. That's a guess, until you probe it.

    Plan for serving at 15:35
      13:00  Put the roast in, and add the time to your start line
      13:45  Probe the roast, and run this again
      14:08  Probe the roast, and run this again
      14:45  Put in Roast potatoes (50 min)
      14:45  Put in Parsnips (30 min)
      15:15  Take out Parsnips
      15:15  Put in Yorkshire puddings (20 min)
      15:35  Take out Roast potatoes
      15:35  Take out Yorkshire puddings
      15:35  Serve

**Put the roast in, and probe it.** Add the time to the `start` line, and a `probe` line for each
reading from the center. The readings needn't be at the plan's times. Once there are two, and the
center has warmed by 3 C, you get a window in which the roast is likely to finish, and a timetable.

    $ sed -i 's/^start/start 13:00/' tmp/dinner.txt
    $ echo 'probe 13:30 7 C' >> tmp/dinner.txt
    $ echo 'probe 13:50 17 C' >> tmp/dinner.txt
    $ echo 'probe 14:10 31 C' >> tmp/dinner.txt
    $ tmp/main tmp/dinner.txt
    Not ready: the probe read 31 C at 14:10.
    Likely to reach 57 C between 14:40 and 15:03, with 14:49 the best guess.
    The model fits 3 readings to about 0.1 C, with heat spreading at 0.13 mm²/s.
    Dinner is on time for 15:35.

    Timetable as of 14:10
      14:40  Probe the roast, and take it out to rest only once it reads 57 C
      14:45  Put in Roast potatoes (50 min)
      14:45  Put in Parsnips (30 min)
      15:15  Take out Parsnips
      15:15  Put in Yorkshire puddings (20 min)
      15:35  Take out Roast potatoes
      15:35  Take out Yorkshire puddings
      15:35  Serve

The rest of this page calls the dinner at this point "the example". It's also in
examples/christmas.txt, without its `serve` line.

**Keep it up to date.** Add a `put` line once a dish has gone in, and run it again after each change.
The window narrows as readings come, and the timetable is revised around what's in the oven. Only a
reading at the target gets you told to take the roast out.

    $ echo 'put 14:45 Roast potatoes' >> tmp/dinner.txt
    $ echo 'put 14:45 Parsnips' >> tmp/dinner.txt
    $ echo 'probe 14:49 57 C' >> tmp/dinner.txt
    $ tmp/main tmp/dinner.txt
    Target reached: the probe read 57 C at 14:49, for a target of 57 C.
    Dinner is on time for 15:35.

    Timetable as of 14:49
      14:45  Roast potatoes (50 min) went in
      14:45  Parsnips (30 min) went in
      14:49  Take the roast out to rest
      15:15  Take out Parsnips
      15:15  Put in Yorkshire puddings (20 min)
      15:35  Take out Roast potatoes
      15:35  Take out Yorkshire puddings
      15:35  Serve

**Take the roast out.** Add an `out` line, and the roast's rest is counted from then.

    $ echo 'out 14:50' >> tmp/dinner.txt
    $ tmp/main tmp/dinner.txt
    Target reached: the probe read 57 C at 14:49, for a target of 57 C.
    Dinner is on time for 15:35.

    Timetable as of 14:50
      14:45  Roast potatoes (50 min) went in
      14:45  Parsnips (30 min) went in
      14:50  The roast came out
      15:15  Take out Parsnips
      15:15  Put in Yorkshire puddings (20 min)
      15:35  Take out Roast potatoes
      15:35  Take out Yorkshire puddings
      15:35  Serve

## What you can rely on
Once your file has been read, these things are proved for every dinner:
- The roast is only said to have reached its target if your thermometer said so, and the readings of
  one minute alone never get you told to take it out.
- If the roast is short of its target and your readings don't fit the program's model of it, you get no
  forecast, and you're asked for another reading.
- A timetable never needs more shelves than you have free.
- It gives every side dish its full cooking time, and has them all done by serving. It never moves a
  dish that has gone in, or starts one in the past.
- It never serves before the time that you asked for, or before the roast is due to have had its rest.
  If dinner will be later than you asked, you're told by how much.

The forecast itself is only tested, on simulated roasts and not real ones, so **the roast may finish
outside its window.** Reading your file is only tested too, and so is finding the soonest time to
serve when dishes share shelves. "Where it can be wrong" has the cases to watch for, and the last three
sections say exactly what's proved, tested and checked.

## The dinner file
The program reads standard input if you name no file. Lines come in any order, and `#` starts a comment.

| Line | Meaning |
|-|-|
| `diameter 12 cm`, `length 10 in` | The rolled roast's size, in `cm` or `in` |
| `oven 160 C`, `target 135 F` | Any temperature can be in `C` or `F`, to two decimal places |
| `shelves 2` | The free shelves, not counting the roast's. A side dish takes one |
| `rest 20 min` | How long the roast rests. It's 15 minutes if you leave this out |
| `side 50 min Roast potatoes` | A side dish and its cooking time |
| `fresh Roast potatoes` | That side dish should come out just at serving. Case is ignored, as in `put` |
| `start 13:00 5 C` | When the roast went in, and its temperature then. With no time, it asks for a plan |
| `probe 13:30 7 C` | A reading from the roast's center |
| `put 14:33 Roast potatoes` | That side dish has gone in |
| `serve 15:30` | When you want dinner. It's optional, and later than the start |
| `out 14:50` | When the roast came out. It's optional, and later than the start |

Times are on a 24-hour clock. After midnight, write `00:30+1`. The program takes "now" to be the latest
time in the file apart from `serve`, or 00:00 in a plan. A side dish is "waiting" until it has a `put`
line.

The target has to be at least 40 C (104 F) and below 100 C (212 F), and the oven can't be above 300 C
(572 F). The roast has to be thawed, so it can't start below 0 C (32 F). The target also has to be
above the start and below the oven. A line that breaks one of these is a mistake.

The program exits with 0 for any answer, even "no forecast", with 1 for a mistake in the dinner, with 2
for a wrong option or a file that it can't read, and with 3 if its output was lost, even that of
`--help`.

## More about each step
### The plan
A plan takes a `serve` line, a `start` line with no time, and no `probe`, `put` or `out`. The time that
it allows is the model's for slowish meat, with heat spreading at 0.12 mm²/s, a surface transfer of 34
per meter and no evaporation. Its probes are a third and a half of the way through that time. It can't
start anything before 00:00, so to cook overnight, name the next day, as in `serve 13:00+1`.

Keep your plan to hand. There's no timetable between the roast going in and its first forecast, so a
dish that's due by then is only on the plan. If a dish is done before the roast goes in, leave it out
of the file from then on, with any `fresh` line that names it.

### The forecast
While the roast is short of its target, you get a forecast and a timetable if your readings are from two
different times, the latest is at least 3 C above the start, and they *fit the model*. They fit if the
model's typical miss (the root mean square) is within 1.5 C, and it misses the latest one by at most
3 C. Wherever several readings share a minute, the coldest counts as the latest.

With no forecast, there's no timetable either, and you're asked for another reading. Each dish that
has gone in is still listed under "Already in the oven", with its time to come out, even if that has
passed.

A forecast or a plan warns that the roast may stall, and finish much later, if the target is 80 C
(176 F) or more, or is 65 C (149 F) or more in an oven of 125 C (257 F) or less. These limits are
exact in either scale. The window and the timetable don't allow for a stall, so probe again before
each side dish goes in.

### The time to serve
Dinner is served as soon as the roast and the dishes allow, or at your `serve` time if that's later.
The waiting dishes are worked backward from serving, and the time to probe the roast or take it out
doesn't move. With a `serve` line, the answer says whether dinner is on time or how late it is, and
tells you to keep the roast warm if it's due to wait 30 minutes or more beyond its rest.

### Taking the roast out
The target is reached when your latest reading is at or above it. A probe can miss the center, though,
so you're only told to take the roast out in one of these two cases:
- The model *confirms* the reading. That is, your readings fit the model, and those from before the
  latest minute are from two different times, with the latest of them at least 3 C above the start.
- Readings from two different minutes show the target, both later than every one that falls short.
  That's enough however poorly they fit the model.

Otherwise you're asked for another reading. If only the second case holds, you get your timetable, but
this comes just after "Target reached", even once the roast is out:

    The model can't confirm that, so check the thermometer's scale and that the probe is in the center.

Until there's an `out` line, the rest is counted from the end of the window, or from your latest
reading if that's at the target. So probing a resting roast moves serving back. With an `out` line, the
rest counts from then, however often you probe it afterward. The roast is judged on the readings up to
and including that minute, and the line is a mistake unless they would have had you take it out. If
your latest reading since then is below the target, the answer says so, but that doesn't hold up
dinner. If you put the roast back in, delete your `out` line.

### Straight from the oven
On a shared shelf the quickest dish cooks last, so a slower one waits. Add `fresh Roast potatoes`, and
every waiting tray of that name comes out just at serving, in a timetable and in a plan. The other
dishes on its shelf, the "ordinary" ones, cook ahead of it, longest first. Each fresh dish needs a shelf
of its own at the end, so dinner can be later than it would have been. Once it has gone in, it's timed
like any other, and its `fresh` line can stay.

If more fresh dishes are waiting than you have shelves, counting each tray, they can't all come out at
serving. The quickest do, one to a shelf. The slower ones cook just ahead of them, longest first, and
none comes out until every ordinary dish is done. The last line before such a timetable or plan is:

    There are more fresh dishes than shelves, so some have to come out early.

That order can make dinner much later, even with a shelf standing empty. Deleting a `fresh` line may
bring it sooner.

## The model
The roast is taken to be a solid cylinder that's heated through its side and its ends. The series for
that uses the C library's `j0`, `j1` and `exp`, which run in a sandbox. The fit tries several thousand
combinations of how fast heat travels inward, how readily it enters, and how much evaporation cools
the surface. The window is the spread of those that explain your readings, with a margin.

## Where it can be wrong
Two slips in the file can pass with no warning:
- A `put` that's written ahead of time moves "now", and so puts off the probe. In the example,
  `put 16:10 Roast potatoes` moves it from 14:40 to 16:10. Only write a `put` once the dish is in.
- A wrong scale can't always be noticed. The example's roast might read 63, 69 and 75 in Fahrenheit at
  13:50, 13:55 and 14:00. Written as `C`, those pass for quick meat, and a raw roast comes out.

The model assumes thawed, boneless meat and a steady oven, and has been compared with simulated roasts,
not real ones. Those show five weak spots:
- A wet roast tends to finish later than it predicts, and far later with a high target or an oven of
  120 C or less. One with a target of 90 C took 333 minutes, though at halfway its window closed at
  279. One with a target of 74 C in an oven of 100 C took 650, and an early window closed at 470.
  Both get the warning of a stall, but a wet roast that's outside its limits can be late too. In an
  oven that's close to its target, it can be hours late with no warning. One with a target of 63 C in
  an oven of 80 C finished nearly two hours after its window closed.
- The starting temperature matters. If it's 2 C out, an early window can miss, and if it's 5 C out,
  there's usually no forecast. So measure it.
- A badly wrong size or oven temperature can pass for unusual meat, and get a wrong window, until
  more readings come.
- The model bends toward your latest reading. If that's 6 C out, you may still get a window, and a
  wrong one. A reading at the target can pass in the same way. In the example, where it really takes
  110 minutes, a false 57 C takes it out from 95, or from 80 if the only readings before it are 6 C
  at 25 and 8 C at 33. So keep probing as it cooks.
- A latest reading that's 8 C too cold can put off the next probe until the roast is overcooked. In
  the example, 23 C in place of 31 C moves it from 14:40 to 15:14, when the center is near 77 C.

## What's proved, in detail
These hold for any dinner, once it has been read from the file. The proofs are about runs that finish,
and don't rule out a crash.

**The roast.** A dinner is only answered if its temperatures are within the limits above, and comparing
Celsius with Fahrenheit is exact. The target is marked as reached, you get a forecast, and a reading at
the target gets a timetable, in just the cases that "The forecast" and "Taking the roast out" give. An
`out` is accepted only if the readings until then would have taken the roast out, and is called too
soon only if they wouldn't. The window opens after your latest reading.

Those rules take the model's own temperatures as given. These are only tested, as is turning your
readings into Celsius to compare with them. If all your readings are from one minute, you get no
timetable, but a single false reading after earlier ones can still take the roast out.

**The side dishes.** In no minute does a timetable or a plan have more dishes in the oven than there are
free shelves, and a `put` is called overfull only if your own dishes do overfill it. Every dish is there
once, for its full time, and is done by serving. One that has gone in isn't moved, and no other starts
before now.

A waiting dish only comes out before serving if every shelf is taken in that minute, and then just as
another goes in. An ordinary dish makes way for a fresh one or for one that takes no longer, and a fresh
dish only for a fresh one that takes no longer. The waiting fresh dishes all come out just at serving,
unless there are more of them than shelves. Even then, none comes out before a waiting ordinary dish.

**The time of dinner.** Serving is never before now or before your `serve` time, and the roast gets its
full rest first, counted as "Taking the roast out" says. If each waiting dish has a shelf free now, they
all come out at serving, which is as soon as the roast, your time and the slowest dish allow.

If dishes have to share shelves, it isn't proved that serving is as soon as it could be, but there's a
limit. They hold dinner up only if one that's in needs that long, or there's enough other cooking to
fill every shelf from now until some waiting dish has to go in. Waiting fresh dishes can make it later
still, by at most their total cooking time.

**A plan.** It serves just at your time, and starts nothing before 00:00. The roast goes in with just
enough time for the minutes that it's allowed and for its rest. Its probes are a third or a half of the
way through those minutes, rounded up. The number of minutes is only tested, and so is when a plan is
refused.

**The words at the top of an answer.** Each of these is said in just the cases that call for it:
- It says "Not started", "Target reached", "Likely to reach" or "No forecast", and asks for another
  reading when there's no timetable or plan. If that's after a reading at the target, it blames the fit
  when your readings don't fit the model, and otherwise too few earlier ones.
- It says "The model can't confirm that" when a reading at the target gets a timetable and the model
  doesn't confirm it. That this comes just after "Target reached" is only tested.
- A forecast or a plan warns of a stall at the limits that "The forecast" gives. That roasts which
  outlast their windows get the warning is only tested, on four simulated ones.
- With a `serve` line and a timetable, it says that dinner is on time, or else how many minutes late it
  is. It then says to keep the roast warm if the rest ends 30 minutes or more before serving. What a
  late dinner is put down to is only tested.
- After `out`, it says "The probe has since read" if the latest of all your readings is below the target.

You're also told that there are more fresh dishes than shelves whenever a timetable or a plan has that
many waiting, and so whenever a waiting fresh dish is timed to come out before serving. That no other
answer says so is only tested.

**The steps.** Those of a timetable or a plan are in order of time, and end with "Serve". If you follow
them from the top, there's always a shelf for the next dish, and each is taken out when its time is up.
They say "went in" of just the dishes that did, at their times, and "Put in" of just the others. In
every answer, each tray that has gone in has its time to come out. With no timetable, those are the only
steps, and they're in order of time.

"Take the roast out" is a step only at the time of a reading at the target, and never after `out`. "The
roast came out" is only said at the time on your `out` line. A forecast's probe is when the window
opens, or now if that's later. So neither that step nor taking the roast out waits for your `serve` time.

**The output.** Standard output has those words and then one line for each step, all for the file that
you gave. Apart from `--help`, nothing else goes there. The program exits with 0 just when the answer or
the help was written, and with 3 just when that failed. How times and temperatures are printed is only
tested.

## What's only tested
- **Reading the file** is tested on examples, damaged copies, generated probe lines in any order, and
  times that have lost their `+1` or are on the 12-hour clock. That includes which line is blamed for an
  impossible temperature, that a possible one is accepted, and the mistakes in `serve`, `out` and a
  `start` with no time. It also includes which dishes a `fresh` line covers, and its mistakes.
- **The model.** The series is compared with textbook values and a separate simulation. The window is
  tried on simulated roasts of 7 to 19 cm with targets from 48 to 90 C, and with the size 10% out,
  the oven 15 C out, the start 1 C out or a probe that wavers. So it's only tested that an ordinary
  roast's readings fit the model, that it finishes inside its window, and that the window is narrow.
- **The rest of the wording** is how times and temperatures are written, the figures in an answer,
  which stray reading is named, and that the roast has a step. A generated host cooks from the
  printed words alone, and checks their dishes, shelves and times, and the request for a reading.
  She also does so with a time to serve, an `out` line and fresh dishes, and checks generated plans.
- **A probe that's off center for one minute.** On the example's roast, simulated, that doesn't take
  it out in its first 70 minutes, after up to four true readings.
- **The wait for the next reading** ends before the roast is done, on simulated roasts.
  So does the wait for a plan's first probe.
- **The time that a plan allows** is within a minute of a separate simulation on eight roasts.
- **Sharing shelves.** With up to ten dishes waiting, it looks for the soonest serving there is. That's
  compared with a plain search on up to six. On up to ten, dinner doesn't slip for a host who follows
  the timetable, unless the roast is late. With more than ten, it uses a rule of thumb, and can slip.
  With any number, naming a time that's no later than the program's own changes no step, and a later
  one is met to the minute.
- **Sharing with fresh dishes.** If each can have a shelf, it's tested in the same ways. With more of
  them than shelves, it's tested that every shelf ends with one, that the slowest are the early ones,
  and that dinner doesn't slip on up to ten dishes. Serving then isn't always the soonest there is.
- **Dinners with no `fresh` line** are compared with a thousand recorded timetables.
- **The afternoon above** is run by test/readme.sh, which compares what it prints with this page.

## What's checked as it runs
Nothing is proved about the C code. Each call is checked for one answer for each number, and for
Bessel values from -1 to 1. Each window is checked to have its best guess between its ends.
