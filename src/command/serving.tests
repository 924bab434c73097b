// A `serve` line, once the roast is in.

import server/scenarios
import ./helpers { answer, dinner, probed_to_31 }

with scenarios

test "a later time moves the dishes and not the roast" {
  expect answer(dinner() + probed_to_31 + "serve 15:53") == """
    Not ready: the probe read 31 C at 14:10.
    Likely to reach 57 C between 14:40 and 15:03, with 14:49 the best guess.
    The model fits 3 readings to about 0.1 C, with heat spreading at 0.13 mm²/s.
    Dinner is on time for 15:53.
    Keep the roast warm: it's due to wait 30 min beyond its rest.

    Timetable as of 14:10
      14:40  Probe the roast, and take it out to rest only once it reads 57 C
      15:03  Put in Roast potatoes (50 min)
      15:23  Put in Parsnips (30 min)
      15:53  Take out Roast potatoes
      15:53  Take out Parsnips
      15:53  Serve

    """
}

test "a time that the roast can't meet is reported as late" {
  expect answer(dinner() + probed_to_31 + "serve 15:15") == """
    Not ready: the probe read 31 C at 14:10.
    Likely to reach 57 C between 14:40 and 15:03, with 14:49 the best guess.
    The model fits 3 readings to about 0.1 C, with heat spreading at 0.13 mm²/s.
    Dinner is 8 min late for 15:15, to wait for the roast.

    Timetable as of 14:10
      14:33  Put in Roast potatoes (50 min)
      14:40  Probe the roast, and take it out to rest only once it reads 57 C
      14:53  Put in Parsnips (30 min)
      15:23  Take out Roast potatoes
      15:23  Take out Parsnips
      15:23  Serve

    """
}

test "the verdict ends with whether dinner is on time, to the minute" {
  (lines, ending) = each(
    ("serve 15:22", "Dinner is 1 min late for 15:22, to wait for the roast."),
    ("serve 15:23", "Dinner is on time for 15:23."),
    ("serve 15:52", "Dinner is on time for 15:52."),
    (
      "serve 15:23\nput 14:34 Roast potatoes",
      "Dinner is 1 min late for 15:23, to wait for the side dishes.",
    ),
  )

  expect answer(dinner() + probed_to_31 + lines).contains("mm²/s.\n{ending}\n\n")
}

test "the warning of a stall comes before the word on dinner" {
  expect answer(dinner(target: "80 C") + probed_to_31 + "serve 17:00")
    .contains("before each side dish goes in.\nDinner is on time for 17:00.\n\n")
}

test "with no timetable, a time to serve changes nothing" {
  input =
    dinner() + each("", probed_to_31 + "probe 14:20 20 C\n", probed_to_31 + "probe 14:15 70 C\n")
  expect answer(input + "serve 13:30") == answer(input)
}
