import ./history { Drives }
import ./planner { Allowance }
import ./stripes { DataBytes, ParityPieces }

type Share = Int where 0 <= it <= 100

// Each batch has 90 quiet days, and then loses these percentages of its working drives.
data Extreme { drives: Drives, data: DataBytes, losses: List<Share> }

fn Extreme.log(self) -> BatchLog {
  drives = max(@drives, 1)
  var failures = List.filled(90, Drives(0)), working = drives
  for share in @losses {
    failures.push(working * share / 100)
    working -= working * share / 100
  }

  BatchLog { name: "a", arrives: 0, drives, data: @data, failures }
}

test "any sizes and any options give a report, with no number missing" (
  batches: [Extreme; 2],
  widths: [Width; 3],
  parity: ParityPieces,
  allowance: Allowance,
  target: Share,
  surprise: Share,
) {
  logs = batches[..].map(batch => batch.log())
  ladder = Ladder.new(widths, parity, F64(target) / 100.0)
  policy = Policy { ladder, allowance, surprise: F64(surprise) / 100.0 }
  text = report(logs, policy, replay.replay(logs, policy)).lower_ascii()
  expect not text.contains("nan") and not text.contains("inf")
}

test "each kind of entry has its note" {
  entry = Entry {
    batch: 0,
    from: 10,
    to: 6,
    first_day: 0,
    last_day: 0,
    days_in_hand: 1,
    ending: :finished,
  }

  expect note(entry) == "due in 1 day"
  expect note(Entry { ..entry, ending: :abandoned }) == "abandoned: the forecast worsened"
  expect note(Entry { ..entry, ending: :retired }) == "unfinished: the batch's counts end"
}
