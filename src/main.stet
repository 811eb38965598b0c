// The command line. This is the only module that reads or writes anything.
import cli
import io
import ./make_up { BatchCount, Years }

// Adjusts stripe widths as batches of drives age.
type Command =
  | make_up(MakeUp)  // print a made-up fleet's daily failure counts

data MakeUp {
  seed: Int = 1,            // the same seed gives the same fleet
  batches: BatchCount = 8,  // how many batches of drives
  years: Years = 4,         // the years over which they arrive
  shocks: Size = 0,         // how many have a sudden jump in failures
} where shocks <= batches, "--shocks is more than --batches"

Command is cli.Cli

fn main() -> u8 {
  command = cli.read<Command>("parity") catch e { return cli.report(e) }
  output = match command {
    :make_up(options) =>
      make_up.make_up(options.seed, options.batches, options.years, options.shocks).file_text()
  }

  io.with_stdout(add => add(output)) catch e { return io.report(3, "parity: output was lost: {e}") }
  0
}
