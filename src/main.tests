// These tests run the real main, and the real C library, on a simulated machine.
import server/scenarios { CommandResult, run_command }

const christmas: [u8] = embed "../examples/christmas.txt"

// The example dinner, less its puddings and its readings.
const unprobed = """
  diameter 12 cm
  length 25 cm
  oven 160 C
  target 57 C
  rest 20 min
  shelves 2
  side 50 min Roast potatoes
  side 30 min Parsnips
  start 13:00 5 C

  """

fn with_tool(scene: fn()) {
  scenarios.run(main, autostart: false, files: [("dinner", christmas), ("binary", [0xff])], scene)
}

// Runs the command once, on a new machine.
pub fn run(arguments: Str, input: Str = "") -> CommandResult {
  var result = CommandResult {}
  with_tool(() => { result = run_command(arguments, input: input) })
  result
}

fn answer(input: Str) -> Text {
  result = run_command("", input: input)
  expect result.exit_code == 0 and result.stderr == ""
  result.stdout
}

// What the example dinner prints once these lines are added to it.
fn after(lines: Str) -> Text { answer(christmas.utf8_lossy() + lines) }

test "a forecast comes with a timetable" with scenarios {
  with_tool(() => {
    expect run_command("dinner") == CommandResult {
      stdout: """
        Not ready: the probe read 31 C at 14:10.
        Likely to reach 57 C between 14:40 and 15:03, with 14:49 the best guess.
        The model fits 3 readings to about 0.1 C, with heat spreading at 0.13 mm²/s.

        Timetable as of 14:10
          14:33  Put in Roast potatoes (50 min)
          14:33  Put in Parsnips (30 min)
          14:40  Probe the roast, and take it out to rest only once it reads 57 C
          15:03  Take out Parsnips
          15:03  Put in Yorkshire puddings (20 min)
          15:23  Take out Roast potatoes
          15:23  Take out Yorkshire puddings
          15:23  Serve

        """,
    }
  })
}

const no_sides = unprobed.replace("side", "# side")

const warming = unprobed + "probe 13:30 7 C\nprobe 13:50 17 C\nprobe 14:10 31 C\n"

const ready = warming + "probe 14:49 57 C\n"

const unstarted = unprobed.replace("13:00 ", "")

const one_shelf = warming.replace("shelves 2", "shelves 1")

test "a fresh dish cooks last on a shared shelf" with scenarios {
  with_tool(() => {
    expect answer("fresh ROAST potatoes\n" + one_shelf + "fresh roast potatoes") == """
      Not ready: the probe read 31 C at 14:10.
      Likely to reach 57 C between 14:40 and 15:03, with 14:49 the best guess.
      The model fits 3 readings to about 0.1 C, with heat spreading at 0.13 mm²/s.

      Timetable as of 14:10
        14:10  Put in Parsnips (30 min)
        14:40  Take out Parsnips
        14:40  Probe the roast, and take it out to rest only once it reads 57 C
        14:40  Put in Roast potatoes (50 min)
        15:30  Take out Roast potatoes
        15:30  Serve

      """
  })
}

test "in a plan too, the ordinary dishes cook ahead of a fresh one, longest first" with scenarios {
  more = "side 40 min Stuffing\nserve 15:30\nfresh Roast potatoes"
  with_tool(() => {
    expect answer(unstarted.replace("shelves 2", "shelves 1") + more) == """
      Not started: allow 135 min to reach 57 C. That's a guess, until you probe it.

      Plan for serving at 15:30
        12:55  Put the roast in, and add the time to your start line
        13:30  Put in Stuffing (40 min)
        13:40  Probe the roast, and run this again
        14:03  Probe the roast, and run this again
        14:10  Take out Stuffing
        14:10  Put in Parsnips (30 min)
        14:40  Take out Parsnips
        14:40  Put in Roast potatoes (50 min)
        15:30  Take out Roast potatoes
        15:30  Serve

      """
  })
}

test "a fresh dish cooks last on the shelf that a slow dish has left" with scenarios {
  more = "side 90 min Red cabbage\nput 14:00 Red cabbage\nfresh Roast potatoes"
  with_tool(() => {
    expect answer(warming.replace("30 min Parsnips", "20 min Carrots") + more) == """
      Not ready: the probe read 31 C at 14:10.
      Likely to reach 57 C between 14:40 and 15:03, with 14:49 the best guess.
      The model fits 3 readings to about 0.1 C, with heat spreading at 0.13 mm²/s.

      Timetable as of 14:10
        14:00  Red cabbage (90 min) went in
        14:20  Put in Carrots (20 min)
        14:40  Take out Carrots
        14:40  Probe the roast, and take it out to rest only once it reads 57 C
        14:40  Put in Roast potatoes (50 min)
        15:30  Take out Red cabbage
        15:30  Take out Roast potatoes
        15:30  Serve

      """
  })
}

test "fresh dishes that have a shelf each are timed as usual" with scenarios {
  with_tool(() => {
    expect answer(warming + "fresh Roast potatoes\nfresh Parsnips") == """
      Not ready: the probe read 31 C at 14:10.
      Likely to reach 57 C between 14:40 and 15:03, with 14:49 the best guess.
      The model fits 3 readings to about 0.1 C, with heat spreading at 0.13 mm²/s.

      Timetable as of 14:10
        14:33  Put in Roast potatoes (50 min)
        14:40  Probe the roast, and take it out to rest only once it reads 57 C
        14:53  Put in Parsnips (30 min)
        15:23  Take out Roast potatoes
        15:23  Take out Parsnips
        15:23  Serve

      """
  })
}

test "two fresh trays come out together, even if that makes dinner late" with scenarios {
  input = warming.replace("side", "# side")
    + "side 60 min Stuffing\n"
    + "side 25 min Yorkshire puddings\n".repeat(2)
  with_tool(() => {
    expect answer(input + "serve 15:30\nfresh Yorkshire puddings") == """
      Not ready: the probe read 31 C at 14:10.
      Likely to reach 57 C between 14:40 and 15:03, with 14:49 the best guess.
      The model fits 3 readings to about 0.1 C, with heat spreading at 0.13 mm²/s.
      Dinner is 5 min late for 15:30, to wait for the side dishes.

      Timetable as of 14:10
        14:10  Put in Stuffing (60 min)
        14:40  Probe the roast, and take it out to rest only once it reads 57 C
        15:10  Take out Stuffing
        15:10  Put in Yorkshire puddings (25 min)
        15:10  Put in Yorkshire puddings (25 min)
        15:35  Take out Yorkshire puddings
        15:35  Take out Yorkshire puddings
        15:35  Serve

      """
  })
}

test "more fresh dishes than shelves take turns, after the ordinary ones" with scenarios {
  with_tool(() => {
    expect answer(one_shelf + "side 10 min Stuffing\nfresh Parsnips\nfresh Roast potatoes")
      .ends_with("""
        Timetable as of 14:10
          14:10  Put in Stuffing (10 min)
          14:20  Take out Stuffing
          14:20  Put in Roast potatoes (50 min)
          14:40  Probe the roast, and take it out to rest only once it reads 57 C
          15:10  Take out Roast potatoes
          15:10  Put in Parsnips (30 min)
          15:40  Take out Parsnips
          15:40  Serve

        """)
  })
}

const not_all_fresh = "There are more fresh dishes than shelves, so some have to come out early."
const three_fresh_trays = """
  side 50 min Roast potatoes
  side 50 min Roast potatoes
  side 20 min Yorkshire puddings
  fresh Roast potatoes
  fresh Yorkshire puddings

  """

test "the verdict ends with a warning if there are more fresh trays than shelves" with scenarios {
  with_tool(() => {
    expect answer(warming.replace("side", "# side") + three_fresh_trays + "serve 16:00") == """
      Not ready: the probe read 31 C at 14:10.
      Likely to reach 57 C between 14:40 and 15:03, with 14:49 the best guess.
      The model fits 3 readings to about 0.1 C, with heat spreading at 0.13 mm²/s.
      Dinner is on time for 16:00.
      Keep the roast warm: it's due to wait 37 min beyond its rest.
      {not_all_fresh}

      Timetable as of 14:10
        14:40  Probe the roast, and take it out to rest only once it reads 57 C
        14:50  Put in Roast potatoes (50 min)
        15:10  Put in Roast potatoes (50 min)
        15:40  Take out Roast potatoes
        15:40  Put in Yorkshire puddings (20 min)
        16:00  Take out Yorkshire puddings
        16:00  Take out Roast potatoes
        16:00  Serve

      """
  })
}

test "a plan has that warning too" with scenarios {
  input = unstarted
    .replace("shelves 2", "shelves 1")
    .replace("57 C", "104 F")
    .replace("30 min Parsnips", "20 min Yorkshire puddings")
  with_tool(() => {
    expect answer(input + "fresh Roast potatoes\nfresh Yorkshire puddings\nserve 15:30") == """
      Not started: allow 104 min to reach 104 F. That's a guess, until you probe it.
      {not_all_fresh}

      Plan for serving at 15:30
        13:26  Put the roast in, and add the time to your start line
        14:01  Probe the roast, and run this again
        14:18  Probe the roast, and run this again
        14:20  Put in Roast potatoes (50 min)
        15:10  Take out Roast potatoes
        15:10  Put in Yorkshire puddings (20 min)
        15:30  Take out Yorkshire puddings
        15:30  Serve

      """
  })
}

test "a fresh tray that has gone in doesn't count toward that warning" with scenarios {
  more = "probe 14:51 58 C\nput 14:20 Roast potatoes"
  with_tool(() => {
    expect answer(ready.replace("side", "# side") + three_fresh_trays + more) == """
      Target reached: the probe read 58 C at 14:51, for a target of 57 C.

      Timetable as of 14:51
        14:20  Roast potatoes (50 min) went in
        14:51  Take the roast out to rest
        14:51  Put in Roast potatoes (50 min)
        15:10  Take out Roast potatoes
        15:21  Put in Yorkshire puddings (20 min)
        15:41  Take out Yorkshire puddings
        15:41  Take out Roast potatoes
        15:41  Serve

      """
  })
}

test "with no timetable, there's no word of fresh dishes" with scenarios {
  input = no_sides + each("", "probe 14:15 70 C\n")
  with_tool(() => { expect answer(input + three_fresh_trays) == answer(input) })
}

test "a plan that fresh dishes would push before 00:00 is refused" with scenarios {
  input = unstarted + "side 180 min Red cabbage\nfresh Parsnips\nfresh Roast potatoes\n"
  with_tool(() => {
    expect answer(input + "serve 03:30").contains("00:00  Put in Red cabbage")
    expect run_command("", input: input + "serve 03:29").stderr.contains("a start before 00:00")
  })
}

test "a fresh dish that has gone in is timed like any other" with scenarios {
  more = "probe 14:49 57 C\nout 14:49\nput 14:10 Roast potatoes\nfresh Roast potatoes"
  with_tool(() => {
    expect answer(one_shelf + more) == """
      Target reached: the probe read 57 C at 14:49, for a target of 57 C.

      Timetable as of 14:49
        14:10  Roast potatoes (50 min) went in
        14:49  The roast came out
        15:00  Take out Roast potatoes
        15:00  Put in Parsnips (30 min)
        15:30  Take out Parsnips
        15:30  Serve

      """
  })
}

test "each kind of failure has its exit code" with scenarios {
  with_tool(() => {
    expect run_command("binary")
      == CommandResult { exit_code: 1, stderr: "roast: the dinner isn't UTF-8 text\n" }
    expect run_command("x")
      == CommandResult { exit_code: 2, stderr: "roast: \"x\": no such file or folder\n" }
    expect run_command("--gravy").exit_code == 2
    expect run_command("--help").stdout.contains("probe 13:30 7 C")
  })
}

test "help is printed in full, a line at a time" with scenarios {
  with_tool(() => {
    result = run_command(each("--help", "-h"))
    expect result.exit_code == 0 and result.stderr == ""
    expect result.stdout.starts_with("usage: roast [FILE]\nForecasts when")
    expect result.stdout.ends_with("\n  -h, --help\n")
  })
}
