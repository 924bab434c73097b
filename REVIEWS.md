# Reviews

## 2027-01-07, after "Potatoes straight from the oven"
**No bug was found.**

### What was tried
All of it was on the built program.
- The cases in examples.jsonl and ticket.jsonl.
- 4,000 random plans and timetables, with up to ten waiting dishes on one to four shelves, mixing
  `fresh`, `put`, `serve` and `out` in any order. Each timetable was followed one `put` at a time.
  The oven was never overfull, the right fresh dishes came out at serving, the verdict on lateness
  was right, and dinner only slipped once the roast's window had passed. Wherever each fresh dish
  could have a shelf, serving matched a separate search of every packing.
- 1,000 dinners of up to 15 waiting dishes, against the program from before the ticket. The output
  was the same with no `fresh` line, and with ones that only name dishes that are in.
- 300 dry roasts of 4 to 22 cm, simulated separately and probed when the program said to, in both
  scales and over midnight. Each came out within 3 minutes or 1 C of its target. Of 944 windows, 933
  held the finish, and the others missed by 3 minutes at most. Wet roasts weren't simulated again.
- Odd text: CRLF, a byte order mark, accents, `#` and no-break spaces in names, odd numbers and
  times, an empty file, the file twice over, and the program's own output. Also a folder, a missing
  file and a full disk.
- Size: ten thousand dishes, and ten-dish searches on up to 99 shelves, took 0.2 s at most. A random
  reading in every minute for over nine days took 23 s.

### For the owner to decide
These follow the written rules, but could spoil a dinner. Each starts from examples/christmas.txt,
without its `side` lines.

1. **Any two hot readings take a raw roast out, however impossible they are.** Replace the readings
   with `probe 13:45 58 C` and `probe 13:50 63 C`, which are about right in Fahrenheit. The answer is
   "13:50 Take the roast out to rest", with no doubt raised, though the center is near 17 C. So it
   is with 500 C at 13:01 and 900 C at 13:02, in an oven of 160 C. Should the verdict still mention a
   poor fit, or a reading above the oven's temperature be refused?
2. **One false hot reading can do so too.** Add `probe 14:35 57 C`, and the roast comes out about 15
   minutes early. With only 6 C at 13:25 and 8 C at 13:33 before it, one at 14:20 is believed, which
   is 30 minutes early. README.md says so, and an earlier ticket kept this rule.
3. **With more fresh dishes than shelves, dinner can be much later, and nothing says that some won't
   be fresh.** Add a 120-minute ham that's put in at 14:10, two 50-minute trays of potatoes and two
   20-minute trays of puddings, with both of those `fresh`. One shelf stands empty for two hours, the
   potatoes come out at 17:00, and dinner is at 17:20. Cooking the potatoes one after the other
   would serve at 16:30, though one tray would wait 70 minutes. This is the open question in NOTES.md.
4. **Without a `serve` line, there's no word of keeping the roast warm.** In that same dinner, its
   rest ends at 15:23 and it waits 117 minutes more. An earlier ticket tied the warning to `serve`,
   but `fresh` makes long waits likelier.
5. **A dish that's due before the first forecast isn't mentioned.** With `serve 15:30`, a plan puts a
   140-minute ham in at 13:10. Once the roast is in, and with no readings yet, the answer only asks
   for one in 20 minutes. The last ticket settled this: keep the plan to hand.
