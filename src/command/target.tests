// A reading at the target: when it takes the roast out, and what follows an `out` line.

import server/scenarios
import ./helpers { answer, christmas, dinner, probed_to_57 }

with scenarios

const unconfirmed = "The model can't confirm that, so check the thermometer's scale and that the probe is in the center."

test "the probe takes the roast out, on either scale" {
  printed = answer(christmas + "probe 14:52 134.6 F")
  expect printed.starts_with(
    "Target reached: the probe read 134.6 F at 14:52, for a target of 57 C.\n"
  )
  expect printed.contains("  14:52  Take the roast out to rest\n")
  expect answer(christmas + "probe 14:52 134.5 F").starts_with("Not ready")
}

test "two earlier readings of a warming roast back up a hot one" {
  probes = "probe 13:25 6 C\nprobe 13:33 8 C\nprobe 14:49 57 C\n"
  expect answer(dinner() + probes + "put 14:20 Roast potatoes") == """
    Target reached: the probe read 57 C at 14:49, for a target of 57 C.

    Timetable as of 14:49
      14:20  Roast potatoes (50 min) went in
      14:49  Take the roast out to rest
      14:49  Put in Parsnips (30 min)
      15:10  Take out Roast potatoes
      15:19  Take out Parsnips
      15:19  Serve

    """
}

test "a suspiciously hot reading starts no dishes until it's confirmed" {
  expect answer(christmas + "probe 14:15 70 C") == """
    Target reached: the probe read 70 C at 14:15, for a target of 57 C.
    The readings fit the model poorly, though, and the probe may have missed the center.
    Please take another reading in the thickest part, at least a minute later, before you take the roast out.

    """
  expect answer(christmas + "probe 14:15 70 C\nprobe 14:16 69 C")
    .contains("14:16  Take the roast out to rest")
}

test "a lone hot reading doesn't take the roast out, and the dishes that are in keep their times" {
  expect answer(dinner() + "probe 13:45 57 C\nput 13:40 Roast potatoes") == """
    Target reached: the probe read 57 C at 13:45, for a target of 57 C.
    There are too few earlier readings to back that up, and the probe may have missed the center.
    Please take another reading in the thickest part, at least a minute later, before you take the roast out.

    Already in the oven
      14:30  Take out Roast potatoes

    """
}

test "a hot line that's pasted twice doesn't confirm itself" {
  expect answer(dinner() + "probe 13:10 57 C\nprobe 13:10 57 C") == """
    Target reached: the probe read 57 C at 13:10, for a target of 57 C.
    The readings fit the model poorly, though, and the probe may have missed the center.
    Please take another reading in the thickest part, at least a minute later, before you take the roast out.

    """
}

test "readings from before the center warmed don't back up a hot one" {
  expect answer(dinner() + "probe 13:05 5 C\nprobe 13:10 5 C\nprobe 13:50 57 C") == """
    Target reached: the probe read 57 C at 13:50, for a target of 57 C.
    There are too few earlier readings to back that up, and the probe may have missed the center.
    Please take another reading in the thickest part, at least a minute later, before you take the roast out.

    """
}

test "two hot minutes that the model can't confirm get their timetable, and a warning" {
  (first, second) = each(("58 C", "63 C"), ("500 C", "900 C"))
  expect answer(dinner(sides: []) + "probe 13:45 {first}\nprobe 13:50 {second}") == """
    Target reached: the probe read {second} at 13:50, for a target of 57 C.
    {unconfirmed}

    Timetable as of 13:50
      13:50  Take the roast out to rest
      14:10  Serve

    """
}

test "the times line up in a timetable that crosses midnight" {
  input = """
    diameter 4.75 in
    length 10 in
    oven 320 F
    target 135 F
    shelves 1
    side 10 min Peas # frozen
    start 22:00 41 F
    probe 23:48 135 F
    probe 23:50 136 F
    """

  expect answer(input) == """
    Target reached: the probe read 136 F at 23:50, for a target of 135 F.
    {unconfirmed}

    Timetable as of 23:50
      23:50    Take the roast out to rest
      23:55    Put in Peas (10 min)
      00:05+1  Take out Peas
      00:05+1  Serve

    """
}

test "the warning that the model can't confirm it stays once the roast is out, and comes first" {
  probes = "probe 13:30 45 C\nprobe 13:45 58 C\nprobe 13:50 63 C\n"
  expect answer(dinner(sides: []) + probes + "out 13:50\nprobe 14:00 22 C\nserve 14:10") == """
    Target reached: the probe read 63 C at 13:50, for a target of 57 C.
    {unconfirmed}
    The probe has since read 22 C at 14:00, which is below the target.
    Dinner is on time for 14:10.

    Timetable as of 14:00
      13:50  The roast came out
      14:10  Serve

    """
}

test "the model has to explain the readings until the roast is out, and earlier ones back them up" {
  (lines, is_warned) = each(
    ("probe 13:50 17 C\nprobe 14:49 57 C\nprobe 14:51 58 C", false),
    ("probe 14:49 57 C\nprobe 14:51 58 C", true),
    ("probe 13:50 17 C\nprobe 14:10 31 C\nprobe 14:15 70 C\nprobe 14:16 69 C", true),
    ("probe 13:50 17 C\nprobe 14:49 57 C\nprobe 14:51 58 C\nout 14:51\nprobe 14:52 90 C", false),
    ("probe 14:49 57 C\nprobe 14:51 58 C\nout 14:51\nprobe 14:52 59 C", true),
    ("probe 14:49 57 C\nprobe 14:51 58 C\nout 14:52\nprobe 14:52 59 C", false),
  )

  printed = answer(dinner(sides: []) + lines)
  expect printed.contains("Timetable") and printed.contains(unconfirmed) == is_warned
}

test "the rest counts from when the roast came out, and not from a later reading" {
  input = dinner() + probed_to_57
  expect answer(input + "probe 14:55 60 C\nput 14:49 Roast potatoes\nserve 15:30\nout 14:50") == """
    Target reached: the probe read 57 C at 14:49, for a target of 57 C.
    Dinner is 9 min late for 15:30, to wait for the side dishes.

    Timetable as of 14:55
      14:49  Roast potatoes (50 min) went in
      14:50  The roast came out
      15:09  Put in Parsnips (30 min)
      15:39  Take out Roast potatoes
      15:39  Take out Parsnips
      15:39  Serve

    """
}

test "a cold reading after the roast came out is pointed out, and counts toward now" {
  more = "probe 15:50 55 C\nput 14:52 Roast potatoes\nput 15:12 Parsnips\nserve 15:42\nout 14:49"
  expect answer(dinner() + probed_to_57 + more) == """
    Target reached: the probe read 57 C at 14:49, for a target of 57 C.
    The probe has since read 55 C at 15:50, which is below the target.
    Dinner is 8 min late for 15:42.
    Keep the roast warm: it's due to wait 41 min beyond its rest.

    Timetable as of 15:50
      14:49  The roast came out
      14:52  Roast potatoes (50 min) went in
      15:12  Parsnips (30 min) went in
      15:42  Take out Roast potatoes
      15:42  Take out Parsnips
      15:50  Serve

    """
}

test "only the latest of those is pointed out, and the coldest in its minute" {
  (probes, expected) = each(
    ("probe 15:00 58 C\nprobe 15:00 134.5 F\nprobe 14:55 50 C", "134.5 F at 15:00"),
    ("probe 15:00 134.6 F\nprobe 14:55 50 C", ""),
  )

  (_, since) =
    answer(dinner() + probed_to_57 + "out 14:50\n" + probes).cut_text("The probe has since read ")
  expect (since else "").cut(',').0 == expected
}

test "the roast comes out after the dishes of that minute, and before the next go in" {
  expect answer(dinner() + probed_to_57 + "put 14:20 Parsnips\nput 14:50 Roast potatoes\nout 14:50")
    .contains("""
        14:50  Take out Parsnips
        14:50  The roast came out
        14:50  Roast potatoes (50 min) went in
      """)
}

test "trays share the shelves in the way that serves soonest" {
  trays = "side 30 min Parsnips\n".repeat(2) + "side 20 min Yorkshire puddings\n".repeat(3)
  expect answer(dinner(sides: []) + probed_to_57 + "out 14:50\n" + trays) == """
    Target reached: the probe read 57 C at 14:49, for a target of 57 C.

    Timetable as of 14:50
      14:50  The roast came out
      14:50  Put in Parsnips (30 min)
      14:50  Put in Yorkshire puddings (20 min)
      15:10  Take out Yorkshire puddings
      15:10  Put in Yorkshire puddings (20 min)
      15:20  Take out Parsnips
      15:20  Put in Parsnips (30 min)
      15:30  Take out Yorkshire puddings
      15:30  Put in Yorkshire puddings (20 min)
      15:50  Take out Parsnips
      15:50  Take out Yorkshire puddings
      15:50  Serve

    """
}

test "a roast that has long been rested is served now, with or without a free shelf" {
  input = dinner(shelves: each(0, 2), sides: []) + probed_to_57
  expect answer(input + "out 14:50\nprobe 16:00 58 C") == """
    Target reached: the probe read 57 C at 14:49, for a target of 57 C.

    Timetable as of 16:00
      14:50  The roast came out
      16:00  Serve

    """
}
