// A plan, for a roast that hasn't gone in. Those with fresh dishes are in fresh.tests.

import server/scenarios
import ./helpers { answer, dinner, refusal }

with scenarios

test "a plan says when the roast goes in, and a slow dish can go in before it" {
  input = dinner(sides: ["50 min Roast potatoes", "180 min Red cabbage"], start: "5 C")
  expect answer(input + "serve 15:30") == """
    Not started: allow 135 min to reach 57 C. That's a guess, until you probe it.

    Plan for serving at 15:30
      12:30  Put in Red cabbage (180 min)
      12:55  Put the roast in, and add the time to your start line
      13:40  Probe the roast, and run this again
      14:03  Probe the roast, and run this again
      14:40  Put in Roast potatoes (50 min)
      15:30  Take out Red cabbage
      15:30  Take out Roast potatoes
      15:30  Serve

    """
}

test "a plan warns of a stall, and can start at 00:00" {
  input = """
    diameter 14 cm
    length 30 cm
    oven 250 F
    target 149 F
    rest 20 min
    shelves 1
    start 41 F
    side 50 min Roast potatoes
    side 30 min Parsnips
    serve 04:29
    """

  expect answer(input) == """
    Not started: allow 249 min to reach 149 F. That's a guess, until you probe it.
    A roast cooked this way often stalls, and may take far longer.

    Plan for serving at 04:29
      00:00  Put the roast in, and add the time to your start line
      01:23  Probe the roast, and run this again
      02:05  Probe the roast, and run this again
      03:09  Put in Roast potatoes (50 min)
      03:59  Take out Roast potatoes
      03:59  Put in Parsnips (30 min)
      04:29  Take out Parsnips
      04:29  Serve

    """
}

test "a plan's steps for the roast come after the dishes that come out, and before those that go in" {
  (minutes, step) = each(
    (155, "12:55  Put the roast in, and add the time to your start line"),
    (110, "13:40  Probe the roast, and run this again"),
  )

  time = step[..5]
  sides = ["200 min Roast potatoes", "{minutes} min Parsnips"]
  expect answer(dinner(shelves: 1, sides: sides, start: "5 C") + "serve 15:30")
    .contains("{time}  Take out Roast potatoes\n  {step}\n  {time}  Put in Parsnips")
}

test "a plan can't start the roast or a dish before 00:00" {
  (dish, too_soon, soonest) = each(
    ("30 min Parsnips", "02:34", "02:35"),
    ("30 min Parsnips", "00:00", "00:00+1"),
    ("180 min Red cabbage", "02:59", "03:00"),
  )

  input = dinner(sides: ["50 min Roast potatoes", dish], start: "5 C")
  expect answer(input + "serve {soonest}").contains("Plan for serving at {soonest}\n")
  expect refusal(input + "serve {too_soon}")
    == "line 10: that needs a start before 00:00, so name a later day, as in 13:00+1"
}
