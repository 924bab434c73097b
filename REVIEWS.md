# Reviews

## 2027-01-07, after "Potatoes straight from the oven"
**No bug was found.**

### What was tried
All of it was on the built program.
- The cases in examples.jsonl and ticket.jsonl.
- 4,000 random plans and timetables, with up to ten waiting dishes on one to four shelves, mixing
  `fresh`, `put`, `serve` and `out` in any order. Each timetable was followed one `put` at a time.
  The oven was never overfull, the right fresh dishes came out at serving, the verdict on lateness
  was right, and dinner only slipped once the roast's window had passed. Wherever each fresh dish
  could have a shelf, serving matched a separate search of every packing.
- 1,000 dinners of up to 15 waiting dishes, against the program from before the ticket. The output
  was the same with no `fresh` line, and with ones that only name dishes that are in.
- 300 dry roasts of 4 to 22 cm, simulated separately and probed when the program said to, in both
  scales and over midnight. Each came out within 3 minutes or 1 C of its target. Of 944 windows, 933
  held the finish, and the others missed by 3 minutes at most. Wet roasts weren't simulated again.
- Odd text: CRLF, a byte order mark, accents, `#` and no-break spaces in names, odd numbers and
  times, an empty file, the file twice over, and the program's own output. Also a folder, a missing
  file and a full disk.
- Size: ten thousand dishes, and ten-dish searches on up to 99 shelves, took 0.2 s at most. A random
  reading in every minute for over nine days took 23 s.

### For the owner to decide
These follow the written rules, but could spoil a dinner. Each starts from examples/christmas.txt,
without its `side` lines.

1. **Any two hot readings take a raw roast out, however impossible they are.** Replace the readings
   with `probe 13:45 58 C` and `probe 13:50 63 C`, which are about right in Fahrenheit. The answer is
   "13:50 Take the roast out to rest", with no doubt raised, though the center is near 17 C. So it
   is with 500 C at 13:01 and 900 C at 13:02, in an oven of 160 C. Should the verdict still mention a
   poor fit, or a reading above the oven's temperature be refused?
2. **One false hot reading can do so too.** Add `probe 14:35 57 C`, and the roast comes out about 15
   minutes early. With only 6 C at 13:25 and 8 C at 13:33 before it, one at 14:20 is believed, which
   is 30 minutes early. README.md says so, and an earlier ticket kept this rule.
3. **With more fresh dishes than shelves, dinner can be much later, and nothing says that some won't
   be fresh.** Add a 120-minute ham that's put in at 14:10, two 50-minute trays of potatoes and two
   20-minute trays of puddings, with both of those `fresh`. One shelf stands empty for two hours, the
   potatoes come out at 17:00, and dinner is at 17:20. Cooking the potatoes one after the other
   would serve at 16:30, though one tray would wait 70 minutes. This is the open question in NOTES.md.
4. **Without a `serve` line, there's no word of keeping the roast warm.** In that same dinner, its
   rest ends at 15:23 and it waits 117 minutes more. An earlier ticket tied the warning to `serve`,
   but `fresh` makes long waits likelier.
5. **A dish that's due before the first forecast isn't mentioned.** With `serve 15:30`, a plan puts a
   140-minute ham in at 13:10. Once the roast is in, and with no readings yet, the answer only asks
   for one in 20 minutes. The last ticket settled this: keep the plan to hand.

## 2027-01-07, a second look
**One small bug was found, in an exit code. None was found in a forecast, a plan or a timetable.**

### The bug
1. **Lost help exits with 101.** Run `tmp/main --help > /dev/full`. It should exit with 3, which
   README.md gives for lost output, and which a dinner's lost answer does get. It says "The program
   couldn't write its standard output." and exits with 101. No dinner is affected.

### What was tried
All of it was on the built program, and aimed at what the review above left out.
- Starting it and its C code: by a link, on the PATH, moved, with no environment, with closed streams,
  and 40 at once. Without main.foreign, it says what to copy. Input came by a link, a slow pipe and a
  name that isn't UTF-8, and the example was cut short at every byte.
- 400 simulated roasts, read in whole degrees: wet, in ovens of 80 to 120 C, seared first, or logged
  every minute. None finished more than 2 minutes before its window. Dry ones never finished after
  it, and wet ones outlasted 114 of 895 windows. Probed on request, none came out 5 C over its target.
- 200 small, quick roasts. "Another reading in about …" never ran past the finish.
- 600 roasts with one of three to seven readings 10 to 20 C out. It was named in 548, and a good one
  was blamed in 3. In 38 the latest reading showed the target, and 11 got a wrong window (case 1).
- 300 dinners of 11 to 14 waiting dishes, followed one `put` at a time (case 5).
- 1,500 dinners at the limits of size, temperature and time, with no panic. Ten-dish searches with
  most of up to 99 shelves already busy took 0.2 s at most.
- Readings a hundredth short of the target or with three decimals, and dishes named like keywords.

### For the owner to decide
These follow the written rules, but could spoil a dinner. Each starts from examples/christmas.txt.

1. **One cold reading can overcook the roast, with no doubt raised.** Change the last reading from
   31 C to 23 C. The next probe moves from 14:40 to 15:14, when a simulated roast with the true
   readings is at 77 C. With 21 C there's no forecast, but the good 17 C at 13:50 is blamed, and
   deleting that moves the probe to 15:17. README.md warns of readings 6 C out, but 10 C can pass
   too. Should a forecast from few readings ask for another sooner?
2. **A target in the wrong scale takes a raw roast out.** With `target 57 F`, the answer is "14:10 Take
   the roast out to rest", at 31 C, and a plan allows 56 minutes. The opposite slip, `target 135 C`, is
   refused. Should a target have a lower limit too?
3. **A dish that has just fallen due vanishes when there's no timetable.** Add
   `put 13:55 Yorkshire puddings` and a stray `probe 14:16 45 C`. The puddings were due out a minute
   ago, and aren't mentioned, though they are if the reading is at 14:15. Should they stay listed?
4. **A `put` that's written ahead, or mistyped, puts off the probe.** Add `serve 17:00` and
   `put 16:10 Roast potatoes`. That moves "now", so the probe goes from 14:40 to 16:10, and "Dinner is
   on time". The window still ends at 15:03. Should the verdict say that the roast is overdue?
5. **With more than ten dishes, dinner can slip by half an hour for a host who's never late.** It
   slipped in 71 of the 300. For the worst, have 3 shelves, `probe 14:49 57 C` and `out 14:49`, and
   replace the dishes with ones of `30* 30 45* 60* 15 40* 15 15 60 25 30* 15 60 30` minutes, where a
   star means `fresh`. Serving goes from 17:29 to 17:59 at the second `put`. README.md says that it can
   slip, but the answer doesn't.
6. **A rare roast in a very slow oven can be hours late, with no warning of a stall.** Make it 15 by
   27 cm, starting at 9 C, with an oven of 80 C, a target of 63 C, and readings of 31 C at 15:27 and
   45 C at 16:40. The window closes at 19:35, and the simulated wet roast finishes at 21:23. An earlier
   ticket kept the warning's limits. Should an oven that's this close to the target get it too?
