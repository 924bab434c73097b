// roast [FILE]
import cli

// Forecasts when a roast will be ready, and works out when to start the side dishes.
data Options { file: cli.File? }

Options is cli.Cli { file as "FILE" }

fn main() -> u8 {
  _ = cli.read<Options>("roast") catch e { return cli.report(e) }
  0
}
