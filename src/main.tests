// These tests run the real main, and the real C library, on a simulated machine. They cover its
// files, options and exit codes. What it says about a dinner is tested in command/.
import server/scenarios { CommandResult, run_command }

with scenarios

const christmas: [u8] = embed "../examples/christmas.txt"

// Runs the command once, on a new machine.
pub fn run(arguments: Str, input: Str = "") -> CommandResult {
  var result = CommandResult {}
  scenarios.run(main, autostart: false, files: [("dinner", christmas), ("binary", [0xff])], () => {
    result = run_command(arguments, input: input)
  })

  result
}

test "a forecast comes with a timetable" {
  expect run("dinner") == CommandResult {
    stdout: """
      Not ready: the probe read 31 C at 14:10.
      Likely to reach 57 C between 14:40 and 15:03, with 14:49 the best guess.
      The model fits 3 readings to about 0.1 C, with heat spreading at 0.13 mm²/s.

      Timetable as of 14:10
        14:33  Put in Roast potatoes (50 min)
        14:33  Put in Parsnips (30 min)
        14:40  Probe the roast, and take it out to rest only once it reads 57 C
        15:03  Take out Parsnips
        15:03  Put in Yorkshire puddings (20 min)
        15:23  Take out Roast potatoes
        15:23  Take out Yorkshire puddings
        15:23  Serve

      """,
  }
}

test "each kind of failure has its exit code" {
  expect run("binary")
    == CommandResult { exit_code: 1, stderr: "roast: the dinner isn't UTF-8 text\n" }
  expect run("x")
    == CommandResult { exit_code: 2, stderr: "roast: \"x\": no such file or folder\n" }
  expect run("--gravy").exit_code == 2
  expect run("--help").stdout.contains("probe 13:30 7 C")
}

test "help is printed in full, a line at a time" {
  result = run(each("--help", "-h"))
  expect result.exit_code == 0 and result.stderr == ""
  expect result.stdout.starts_with("usage: roast [FILE]\nForecasts when")
  expect result.stdout.ends_with("\n  -h, --help\n")
}
