// roast [FILE]
//
// Exits with 1 for a mistake in the dinner, with 2 for a wrong option or a file that can't be read,
// and with 3 if output was lost. Withholding a forecast is an answer, and exits with 0.
import cli
import io
import system
import ./advice
import ./dinner_file { Mistake }
import ./oven
import ./report

// Forecasts when a roast will be ready, and when to start the side dishes. FILE, or else standard
// input, has lines like these. Add a probe line for each reading and a put line for each dish that
// goes in, and run this again.
//
//   diameter 12 cm
//   length 25 cm
//   oven 160 C
//   target 57 C
//   rest 20 min
//   shelves 2
//   side 50 min Roast potatoes
//   fresh Roast potatoes
//   serve 15:30
//   start 13:00 5 C
//   probe 13:30 7 C
//   put 14:30 Roast potatoes
//
// A fresh line is optional, and has that side dish come out just at serving. To plan before the
// roast goes in, leave the time out of the start line, and have no probe or put lines. Once the
// roast is out, add a line like "out 14:50".
data Options { file: cli.File? }

Options is cli.Cli { file as "FILE" }

// What's printed is the help that was asked for, or else the report of the advice on the dinner in
// the host's file, and nothing else.
claim before io.write_stdout(printed) {
  if cli.read<Options>(_, _, _, _, _) failed cli.Error { reason: :help, .. } {
    last help_text returned help and printed == help.bytes
  } else {
    last read_input returned input
      and last dinner_file.parse(text) returned dinner
      and text.bytes == input
      and last advice.advise(advised) returned given
      and identical(advised, dinner)
      and last report.text(described, reported) returned words
      and identical(described, dinner)
      and identical(reported, given)
      and printed == words.bytes
  }
}

claim never uses Stdout except [io.write_stdout, cli.read, cli.report]

// The library prints help in a way that can't report a loss, so it's never left to.
claim before cli.read<Options>(_, _, _, _, prints_help) { not prints_help }
claim before cli.report(e) { e.reason != :help }

fn complain(exit_code: u8, message: Str) -> u8 {
  io.report(exit_code, "roast: {system.unquoted_line(message)}")
}

fn refuse(mistake: Mistake) -> u8 { complain(1, "{mistake}") }

// Returns the exit code.
fn print(text: Str) -> u8 {
  io.write_stdout(text) catch e { return complain(3, "the output is incomplete: {e}") }
  0
}

fn help_text(request: cli.Error) -> Text { request.help.map(line => "{line}\n").join("") }

fn read_input(file: cli.File?) -> List<u8> {
  reader = io.reader_or_stdin(file?.path())
  reader.read_all()
}

fn main() -> u8 {
  claim io.write_stdout.calls.size <= 1
  claim (result == 3) == (io.write_stdout failed _)
  claim (result == 0) == (io.write_stdout returned _)

  options = cli.read<Options>("roast", prints_help: false) catch e {
    return if e.reason == :help { print(help_text(e)) } else { cli.report(e) }
  }

  input = read_input(options.file) catch e { return complain(2, "{e}") }
  text =
    input.utf8() else return refuse(Mistake { line: none, problem: "the dinner isn't UTF-8 text" })
  dinner = dinner_file.parse(text) catch mistake { return refuse(mistake) }
  advice = advice.advise(dinner) catch e {
    return refuse(match e {
      oven.Overfull(overfull) => report.overfull(overfull.slot)
      advice.OutTooSoon(out) => report.out_too_soon(out.line)
      advice.ServeTooSoon(serve) => report.serve_too_soon(serve.line)
    })
  }

  print(report.text(dinner, advice))
}
