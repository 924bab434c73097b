// The tests in this folder run the whole command, with a file for each subject. Each writes its
// dinner as `dinner(…)` or `christmas`, followed by the lines that the host adds.

import ../main { run }

// The example has `dinner()`'s roast and dishes, 20-minute Yorkshire puddings and `probed_to_31`.
const christmas_bytes: [u8] = embed "../../examples/christmas.txt"
pub const christmas = christmas_bytes.utf8_lossy()

// A dinner with no readings yet, which takes nine lines if it has two sides. A `start` with no time
// asks for a plan.
pub fn dinner(
  oven: Str = "160 C",
  target: Str = "57 C",
  shelves: Int = 2,
  sides: [Str] = ["50 min Roast potatoes", "30 min Parsnips"],
  start: Str = "13:00 5 C",
) -> Text {
  "diameter 12 cm\nlength 25 cm\noven {oven}\ntarget {target}\nrest 20 min\nshelves {shelves}\n"
    + sides.map(side => "side {side}\n").join("")
    + "start {start}\n"
}

// The first of these gets a forecast, and the second takes the roast out.
pub const probed_to_31 = "probe 13:30 7 C\nprobe 13:50 17 C\nprobe 14:10 31 C\n"
pub const probed_to_57 = "probe 13:30 7 C\nprobe 13:50 17 C\nprobe 14:10 31 C\nprobe 14:49 57 C\n"

// What's printed for a dinner that has to be answered.
pub fn answer(input: Str) -> Text {
  result = run("", input)
  expect result.exit_code == 0 and result.stderr == ""
  result.stdout
}

// The complaint about a dinner that has to be refused as a mistake.
pub fn refusal(input: Str) -> Text {
  result = run("", input)
  expect result.exit_code == 1 and result.stdout == ""
  expect result.stderr.starts_with("roast: ") and result.stderr.ends_with("\n")
  result.stderr.trim_prefix("roast: ").trim_suffix("\n")
}
