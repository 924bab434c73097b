// Dishes that are wanted straight from the oven.

import server/scenarios
import ./helpers { answer, dinner, probed_to_31, probed_to_57, refusal }

with scenarios

const not_all_fresh = "There are more fresh dishes than shelves, so some have to come out early."
const three_fresh_trays = """
  side 50 min Roast potatoes
  side 50 min Roast potatoes
  side 20 min Yorkshire puddings
  fresh Roast potatoes
  fresh Yorkshire puddings

  """

test "a fresh dish cooks last on a shared shelf" {
  input = "fresh ROAST potatoes\n" + dinner(shelves: 1) + probed_to_31
  expect answer(input + "fresh roast potatoes") == """
    Not ready: the probe read 31 C at 14:10.
    Likely to reach 57 C between 14:40 and 15:03, with 14:49 the best guess.
    The model fits 3 readings to about 0.1 C, with heat spreading at 0.13 mm²/s.

    Timetable as of 14:10
      14:10  Put in Parsnips (30 min)
      14:40  Take out Parsnips
      14:40  Probe the roast, and take it out to rest only once it reads 57 C
      14:40  Put in Roast potatoes (50 min)
      15:30  Take out Roast potatoes
      15:30  Serve

    """
}

test "in a plan too, the ordinary dishes cook ahead of a fresh one, longest first" {
  more = "side 40 min Stuffing\nserve 15:30\nfresh Roast potatoes"
  expect answer(dinner(shelves: 1, start: "5 C") + more) == """
    Not started: allow 135 min to reach 57 C. That's a guess, until you probe it.

    Plan for serving at 15:30
      12:55  Put the roast in, and add the time to your start line
      13:30  Put in Stuffing (40 min)
      13:40  Probe the roast, and run this again
      14:03  Probe the roast, and run this again
      14:10  Take out Stuffing
      14:10  Put in Parsnips (30 min)
      14:40  Take out Parsnips
      14:40  Put in Roast potatoes (50 min)
      15:30  Take out Roast potatoes
      15:30  Serve

    """
}

test "a fresh dish cooks last on the shelf that a slow dish has left" {
  more = "side 90 min Red cabbage\nput 14:00 Red cabbage\nfresh Roast potatoes"
  expect answer(dinner(sides: ["50 min Roast potatoes", "20 min Carrots"]) + probed_to_31 + more)
    == """
      Not ready: the probe read 31 C at 14:10.
      Likely to reach 57 C between 14:40 and 15:03, with 14:49 the best guess.
      The model fits 3 readings to about 0.1 C, with heat spreading at 0.13 mm²/s.

      Timetable as of 14:10
        14:00  Red cabbage (90 min) went in
        14:20  Put in Carrots (20 min)
        14:40  Take out Carrots
        14:40  Probe the roast, and take it out to rest only once it reads 57 C
        14:40  Put in Roast potatoes (50 min)
        15:30  Take out Red cabbage
        15:30  Take out Roast potatoes
        15:30  Serve

      """
}

test "fresh dishes that have a shelf each are timed as usual" {
  expect answer(dinner() + probed_to_31 + "fresh Roast potatoes\nfresh Parsnips") == """
    Not ready: the probe read 31 C at 14:10.
    Likely to reach 57 C between 14:40 and 15:03, with 14:49 the best guess.
    The model fits 3 readings to about 0.1 C, with heat spreading at 0.13 mm²/s.

    Timetable as of 14:10
      14:33  Put in Roast potatoes (50 min)
      14:40  Probe the roast, and take it out to rest only once it reads 57 C
      14:53  Put in Parsnips (30 min)
      15:23  Take out Roast potatoes
      15:23  Take out Parsnips
      15:23  Serve

    """
}

test "two fresh trays come out together, even if that makes dinner late" {
  input = dinner(sides: [])
    + probed_to_31
    + "side 60 min Stuffing\n"
    + "side 25 min Yorkshire puddings\n".repeat(2)
  expect answer(input + "serve 15:30\nfresh Yorkshire puddings") == """
    Not ready: the probe read 31 C at 14:10.
    Likely to reach 57 C between 14:40 and 15:03, with 14:49 the best guess.
    The model fits 3 readings to about 0.1 C, with heat spreading at 0.13 mm²/s.
    Dinner is 5 min late for 15:30, to wait for the side dishes.

    Timetable as of 14:10
      14:10  Put in Stuffing (60 min)
      14:40  Probe the roast, and take it out to rest only once it reads 57 C
      15:10  Take out Stuffing
      15:10  Put in Yorkshire puddings (25 min)
      15:10  Put in Yorkshire puddings (25 min)
      15:35  Take out Yorkshire puddings
      15:35  Take out Yorkshire puddings
      15:35  Serve

    """
}

test "a fresh dish that has gone in is timed like any other" {
  more = "probe 14:49 57 C\nout 14:49\nput 14:10 Roast potatoes\nfresh Roast potatoes"
  expect answer(dinner(shelves: 1) + probed_to_31 + more) == """
    Target reached: the probe read 57 C at 14:49, for a target of 57 C.

    Timetable as of 14:49
      14:10  Roast potatoes (50 min) went in
      14:49  The roast came out
      15:00  Take out Roast potatoes
      15:00  Put in Parsnips (30 min)
      15:30  Take out Parsnips
      15:30  Serve

    """
}

test "a plan that fresh dishes would push before 00:00 is refused" {
  input = dinner(start: "5 C") + "side 180 min Red cabbage\nfresh Parsnips\nfresh Roast potatoes\n"
  expect answer(input + "serve 03:30").contains("00:00  Put in Red cabbage")
  expect refusal(input + "serve 03:29").contains("a start before 00:00")
}

test "more fresh dishes than shelves take turns, after the ordinary ones" {
  input = dinner(shelves: 1) + probed_to_31
  expect answer(input + "side 10 min Stuffing\nfresh Parsnips\nfresh Roast potatoes").ends_with("""
      Timetable as of 14:10
        14:10  Put in Stuffing (10 min)
        14:20  Take out Stuffing
        14:20  Put in Roast potatoes (50 min)
        14:40  Probe the roast, and take it out to rest only once it reads 57 C
        15:10  Take out Roast potatoes
        15:10  Put in Parsnips (30 min)
        15:40  Take out Parsnips
        15:40  Serve

      """)
}

test "the verdict ends with a warning if there are more fresh trays than shelves" {
  expect answer(dinner(sides: []) + probed_to_31 + three_fresh_trays + "serve 16:00") == """
    Not ready: the probe read 31 C at 14:10.
    Likely to reach 57 C between 14:40 and 15:03, with 14:49 the best guess.
    The model fits 3 readings to about 0.1 C, with heat spreading at 0.13 mm²/s.
    Dinner is on time for 16:00.
    Keep the roast warm: it's due to wait 37 min beyond its rest.
    {not_all_fresh}

    Timetable as of 14:10
      14:40  Probe the roast, and take it out to rest only once it reads 57 C
      14:50  Put in Roast potatoes (50 min)
      15:10  Put in Roast potatoes (50 min)
      15:40  Take out Roast potatoes
      15:40  Put in Yorkshire puddings (20 min)
      16:00  Take out Yorkshire puddings
      16:00  Take out Roast potatoes
      16:00  Serve

    """
}

test "a plan warns of more fresh trays than shelves too" {
  input = dinner(
    target: "104 F",
    shelves: 1,
    sides: ["50 min Roast potatoes", "20 min Yorkshire puddings"],
    start: "5 C",
  )
  expect answer(input + "fresh Roast potatoes\nfresh Yorkshire puddings\nserve 15:30") == """
    Not started: allow 104 min to reach 104 F. That's a guess, until you probe it.
    {not_all_fresh}

    Plan for serving at 15:30
      13:26  Put the roast in, and add the time to your start line
      14:01  Probe the roast, and run this again
      14:18  Probe the roast, and run this again
      14:20  Put in Roast potatoes (50 min)
      15:10  Take out Roast potatoes
      15:10  Put in Yorkshire puddings (20 min)
      15:30  Take out Yorkshire puddings
      15:30  Serve

    """
}

test "a fresh tray that has gone in doesn't count toward the warning of too few shelves" {
  more = "probe 14:51 58 C\nput 14:20 Roast potatoes"
  expect answer(dinner(sides: []) + probed_to_57 + three_fresh_trays + more) == """
    Target reached: the probe read 58 C at 14:51, for a target of 57 C.

    Timetable as of 14:51
      14:20  Roast potatoes (50 min) went in
      14:51  Take the roast out to rest
      14:51  Put in Roast potatoes (50 min)
      15:10  Take out Roast potatoes
      15:21  Put in Yorkshire puddings (20 min)
      15:41  Take out Yorkshire puddings
      15:41  Take out Roast potatoes
      15:41  Serve

    """
}

test "with no timetable, there's no word of fresh dishes" {
  input = dinner(sides: []) + each("", "probe 14:15 70 C\n")
  expect answer(input + three_fresh_trays) == answer(input)
}
