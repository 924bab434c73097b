// A roast that's short of its target: the forecast, its revisions, and what's said without one.

import server/scenarios
import ./helpers { answer, christmas, dinner, probed_to_31 }

with scenarios

test "a revision plans around the dishes that are in" {
  expect answer(christmas + "probe 14:30 44 C\nput 14:25 Roast potatoes\nput 14:25 Parsnips") == """
    Not ready: the probe read 44 C at 14:30.
    Likely to reach 57 C between 14:48 and 14:56, with 14:51 the best guess.
    The model fits 4 readings to about 0.2 C, with heat spreading at 0.13 mm²/s.

    Timetable as of 14:30
      14:25  Roast potatoes (50 min) went in
      14:25  Parsnips (30 min) went in
      14:48  Probe the roast, and take it out to rest only once it reads 57 C
      14:55  Take out Parsnips
      14:56  Put in Yorkshire puddings (20 min)
      15:15  Take out Roast potatoes
      15:16  Take out Yorkshire puddings
      15:16  Serve

    """
}

test "a window that has passed doesn't make the roast ready" {
  printed = answer(christmas + "put 17:00 Parsnips")
  expect printed.starts_with("Not ready") and printed.contains("  17:00  Probe the roast")
}

test "once the window has passed, the roast is probed now and its rest is counted from now" {
  input = dinner(sides: ["30 min Parsnips"]) + probed_to_31
  expect answer(input + "put 15:10 Parsnips") == """
    Not ready: the probe read 31 C at 14:10.
    Likely to reach 57 C between 14:40 and 15:03, with 14:49 the best guess.
    The model fits 3 readings to about 0.1 C, with heat spreading at 0.13 mm²/s.

    Timetable as of 15:10
      15:10  Probe the roast, and take it out to rest only once it reads 57 C
      15:10  Parsnips (30 min) went in
      15:40  Take out Parsnips
      15:40  Serve

    """
}

test "a dinner can run past midnight, in inches and Fahrenheit" {
  input = """
    diameter 4.75 in
    length 10 in
    oven 320 F
    target 135 F
    shelves 0
    start 22:30 41 F
    """

  expect answer(input) == """
    No forecast yet: it takes probe readings at two different times.
    Please take another reading in about 20 minutes.

    """

  expect answer(input + "\nprobe 00:00+1 111 F\nprobe 23:20 63 F") == """
    Not ready: the probe read 111 F at 00:00+1.
    Likely to reach 135 F between 00:18+1 and 00:30+1, with 00:23+1 the best guess.
    The model fits 2 readings to about 0.1 F, with heat spreading at 0.16 mm²/s.

    Timetable as of 00:00+1
      00:18+1  Probe the roast, and take it out to rest only once it reads 135 F
      00:45+1  Serve

    """
}

test "a forecast for a high target warns of a stall, and keeps its window and timetable" {
  expect answer(dinner(target: "80 C") + probed_to_31) == """
    Not ready: the probe read 31 C at 14:10.
    Likely to reach 80 C between 15:11 and 16:25, with 15:31 the best guess.
    The model fits 3 readings to about 0.1 C, with heat spreading at 0.13 mm²/s.
    A roast cooked this way often stalls, and may finish well after this window. Probe it again before each side dish goes in.

    Timetable as of 14:10
      15:11  Probe the roast, and take it out to rest only once it reads 80 C
      15:55  Put in Roast potatoes (50 min)
      16:15  Put in Parsnips (30 min)
      16:45  Take out Roast potatoes
      16:45  Take out Parsnips
      16:45  Serve

    """
}

test "a forecast for a slow oven warns of a stall, in Fahrenheit too" {
  slow = dinner(oven: "250 F", target: "149 F", start: "13:00 41 F")
  expect answer(slow + "probe 13:40 48 F\nprobe 14:10 71 F\nprobe 14:40 96 F") == """
    Not ready: the probe read 96 F at 14:40.
    Likely to reach 149 F between 15:44 and 16:32, with 16:05 the best guess.
    The model fits 3 readings to about 0.2 F, with heat spreading at 0.15 mm²/s.
    A roast cooked this way often stalls, and may finish well after this window. Probe it again before each side dish goes in.

    Timetable as of 14:40
      15:44  Probe the roast, and take it out to rest only once it reads 149 F
      16:02  Put in Roast potatoes (50 min)
      16:22  Put in Parsnips (30 min)
      16:52  Take out Roast potatoes
      16:52  Take out Parsnips
      16:52  Serve

    """
}

test "there's no forecast until the heat reaches the center" {
  expect answer(dinner(sides: []) + "probe 13:10 5 C\nprobe 13:20 5.5 C") == """
    Not ready: the probe read 5.5 C at 13:20.
    No forecast yet: the heat has barely reached the center.
    Please take another reading in about 20 minutes.

    """
}

test "a first reading that's nearly at the target is followed up at once" {
  input = dinner() + "probe 14:49 56 C"
  expect answer(input) == """
    Not ready: the probe read 56 C at 14:49.
    No forecast yet: it takes probe readings at two different times.
    Please take another reading in about 1 minute.

    """
}

test "the wait for a reading isn't started again by a later put" {
  input = dinner() + "probe 14:10 31 C\n"
  expect answer(input).contains("in about 12 minutes.")
  expect answer(input + "put 14:15 Parsnips").contains("about 7 minutes.")
  expect answer(input + "put 14:45 Parsnips").contains("about 1 minute.")
}

test "a poor fit gets no forecast and no timetable, and another reading is requested" {
  expect answer(christmas + "probe 14:20 20 C") == """
    Not ready: the probe read 20 C at 14:20.
    No forecast: the readings fit the model poorly.
    The furthest off is 20 C at 14:20, which is 18.4 C below what the others suggest.
    Please take another reading in the center of the thickest part.
    Delete any reading that was a slip, and check the roast's size, the oven's 160 C and the starting 5 C at 13:00.

    """
}

test "a wrong guess at the starting temperature is among the things to check" {
  printed = answer(dinner(start: "13:00 12 C") + probed_to_31)
  expect printed.contains("No forecast") and printed.contains("12 C at 13:00")
}

test "the dishes that are in still have their times when there's no forecast" {
  expect answer(christmas + "put 14:15 Parsnips\nprobe 14:20 20 C")
    .ends_with("Already in the oven\n  14:45  Take out Parsnips\n")
}

test "a dish that's overdue is still listed when there's no forecast" {
  more = "put 13:50 Roast potatoes\nput 13:55 Yorkshire puddings\nprobe 14:16 45 C"
  expect answer(christmas + more) == """
      Not ready: the probe read 45 C at 14:16.
      No forecast: the readings fit the model poorly.
      The furthest off is 45 C at 14:16, which is 9.5 C above what the others suggest.
      Please take another reading in the center of the thickest part.
      Delete any reading that was a slip, and check the roast's size, the oven's 160 C and the starting 5 C at 13:00.

      Already in the oven
        14:15  Take out Yorkshire puddings
        14:40  Take out Roast potatoes

      """
}

test "a dish that went in ahead of the roast has its time before there are readings" {
  expect answer(dinner(sides: []) + "side 180 min Red cabbage\nput 12:30 red CABBAGE") == """
    No forecast yet: it takes probe readings at two different times.
    Please take another reading in about 20 minutes.

    Already in the oven
      15:30  Take out Red cabbage

    """
}
