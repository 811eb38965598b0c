// The command line. This is the only module that reads or writes anything.
import cli
import io
import system
import ./fleet { BatchLog }
import ./fleet_reader { Citation }
import ./fleet_writer
import ./freezes { Freezes }
import ./make_up { BatchCount, Years }
import ./morning
import ./pace { Allowance }
import ./plan_report
import ./planner { Policy }
import ./replay
import ./report
import ./standing
import ./stripes { Ladder, ParityPieces, Width }

// Adjusts stripe widths as batches of drives age.
type Command =
  | make_up(MakeUp)  // print a made-up fleet's daily failure counts
  // plan a fleet's conversions, and report how they went
  | replay(file: cli.FileOrDash?, Rules, Replay)
  | plan(file: cli.FileOrDash?, Rules)  // say what to convert today, and what falls due next

data MakeUp {
  seed: Int = 1,            // the same seed gives the same fleet
  batches: BatchCount = 8,  // how many batches of drives
  years: Years = 4,         // the years over which they arrive
  shocks: Size = 0,         // how many have a sudden jump in failures
} where shocks <= batches, "--shocks is more than --batches"

data Rules {
  allowance: Text?,  // bytes that may be read and written each day, in place of the file's
  widths: Text = "6,10,14,20,30",  // the numbers of data pieces that a stripe may have
  parity: ParityPieces = 3,  // parity pieces in each stripe
  target: Percent = 16.0,  // be as safe as the narrowest stripe is at this yearly failure rate
  surprise: Percent = 3.0,  // how far a failure rate may climb in a year with no warning
}

data Replay {
  daily: Bool,  // print a CSV row for each day, in place of the report
}

type Percent = F64 where 0.0 <= it <= 100.0, "has to be from 0 to 100"

Command is cli.Cli

Rules is cli.Cli {
  allowance as "--allowance SIZE",
  widths as "--widths LIST",
  target as "--target PERCENT",
  surprise as "--surprise PERCENT"
}

fn parse_widths(list: Str) -> List<Width>? {
  var widths = List<Width>()
  for word in list.split(',') { widths.push(try Width.of(try word.parse_digits(10))) }
  widths
}

fn read_allowance(size: Str) -> Allowance {
  fleet_reader.parse_allowance(size) catch problem {
    fail cli.invalid("parity", match problem {
      :size_in_bits => "--allowance: {problem.message}"
      else => "--allowance has to be a size of at least 1 byte, as in 2PB"
    })
  }
}

fn load(file: cli.FileOrDash?, options: Rules, citation: Citation) -> (List<BatchLog>, Policy) {
  widths = parse_widths(options.widths)
    else fail cli.invalid("parity", "--widths has to be numbers from 1 to 250, as in 6,10,20")
  allowance = options.allowance.map(size => read_allowance(size))
  loaded = fleet_reader.parse(io.reader_or_stdin(file?.path()).read_all(), citation)
  policy = Policy {
    ladder: Ladder.new(widths, options.parity, options.target / 100.0),
    allowance: allowance else loaded.allowance,
    surprise: options.surprise / 100.0,
    freezes: Freezes.new(loaded.freezes),
  }

  (take loaded.batches, policy)
}

fn run_make_up(options: MakeUp) -> Text {
  made = make_up.make_up(options.seed, options.batches, options.years, options.shocks)
  fleet_writer.file_text(made)
}

fn run_replay(file: cli.FileOrDash?, rules: Rules, options: Replay) -> Text {
  (logs, policy) = load(file, rules, :by_line)
  outcome = replay.replay(logs, policy)
  if options.daily { report.daily(outcome) } else { report.report(logs, policy, outcome) }
}

fn run_plan(file: cli.FileOrDash?, rules: Rules) -> Text {
  // Plan names the batch in each of its refusals, so the reader does too.
  (logs, policy) = load(file, rules, :by_name)
  plan_report.report(logs, policy, morning.plan(logs, policy))
}

fn run() -> Text {
  match cli.read<Command>("parity") {
    :make_up(options) => run_make_up(options)
    :replay(file, rules, options) => run_replay(file, rules, options)
    :plan(file, rules) => run_plan(file, rules)
  }
}

fn main() -> u8 {
  output = run() catch e {
    return match e {
      cli.Error(reason) => cli.report(reason)
      fleet_reader.Invalid(reason) => io.report(1, "parity: {system.unquoted_line(reason.text())}")
      standing.Refusal(reason) => io.report(1, "parity: {system.unquoted_line(reason.text())}")
      io.Error(reason) => io.report(2, "parity: {reason}")
    }
  }

  io.with_stdout(add => add(output)) catch e { return io.report(3, "parity: output was lost: {e}") }
  0
}
