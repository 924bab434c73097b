// Dinners that are refused. A plan that would start too soon is in plan.tests.

import server/scenarios
import ./helpers { christmas, dinner, probed_to_31, probed_to_57, refusal }

with scenarios

test "a malformed line is named, and a missing one is asked for" {
  expect refusal("diameter wide").starts_with("line 1: expected a line like ")
  expect refusal("") == `add a line like "diameter 12 cm"`
}

test "a target meant as Fahrenheit, too hot an oven and a frozen roast are mistakes" {
  expect refusal(dinner(target: "135 C") + probed_to_31)
    == "line 4: the target has to be below 100 C (212 F)"
  expect refusal(dinner(oven: "320 C") + probed_to_31)
    == "line 3: the oven can't be above 300 C (572 F)"
  expect refusal(dinner(start: "13:00 -18 C") + "probe 13:30 -15 C\nprobe 13:50 -5 C")
    == "line 9: the roast has to be thawed, so it can't start below 0 C (32 F)"
}

test "a target below 40 C is a mistake, in a plan too" {
  target = each("57 F", "39.99 C")
  (start, lines) = each(("13:00 5 C", probed_to_31), ("5 C", "serve 15:30"))
  expect refusal(dinner(target: target, start: start) + lines)
    == "line 4: the target has to be at least 40 C (104 F)"
}

test "dishes with different cooking times can't share a name" {
  expect refusal(dinner(sides: []) + "side 20 min Potatoes\nside 50 min potatoes")
    == `line 9: another "potatoes" takes 20 min, so give this one its own name`
}

test "a fresh line that names no side dish is a mistake" {
  expect refusal(dinner(sides: ["50 min Roast potatoes"]) + probed_to_31 + "fresh Peas")
    == `line 12: no side dish is named "Peas"`
}

test "more dishes than shelves is a mistake" {
  puts = "put 14:30 Roast potatoes\nput 14:30 Parsnips\nput 14:59 Yorkshire puddings"
  expect refusal(christmas + puts).starts_with("no shelf was free for Yorkshire puddings at 14:59.")
}

test "a put on the 12-hour clock isn't taken for a dish that's long done" {
  complaint = refusal(christmas + "put 2:33 Roast potatoes")
  expect complaint.starts_with("line 16: ") and complaint.contains("24-hour")
}

test "the roast can't come out before its readings would have taken it out" {
  (lines, number) = each(
    (probed_to_57 + "out 14:48", 14),
    ("out 14:50", 10),
    ("probe 14:49 57 C\nout 14:49\nprobe 14:50 58 C", 11),
    (probed_to_31 + "probe 14:15 70 C\nout 14:15", 14),
    (probed_to_57 + "out 14:50\nprobe 14:50 56.99 C", 14),
  )

  expect refusal(dinner() + lines)
    == "line {number}: the probe hadn't shown that the roast was ready by then"
}
