// A fleet and its daily failure counts, as a fleet file gives them. fleet_reader.stet reads that
// file, and fleet_writer.stet writes it.
part proofs/fleet

import time { DayNumber }
import ./curve { Curve }
import ./freezes { Freeze }
import ./history { Drives, History }
import ./pace { Allowance }
import ./stripes { Bytes, DataBytes }

// What a stripe line says of a batch this morning. Only its form has been checked, so its numbers
// may make no sense for the batch.
pub type State = in_service(Stripe) | retired

// `since` is the day that the batch's last conversion finished.
pub data Stripe { width: Int, since: Int? = none, conversion: StatedConversion? = none }

// A conversion that a stripe line says is under way, and the bytes read and written for it so far.
// It can't be a pool.Conversion, whose `to` is a Width. A replay accepts any whole number here, and
// a plan has to refuse a wrong one by its batch's name, so only standing.stet turns it into one.
pub data StatedConversion { to: Int, done: Bytes }

// One batch's whole life. It's in service from the day it arrives, for as many days as it has
// counts.
pub data BatchLog {
  name: Text,
  arrives: DayNumber,
  drives: Drives,
  data: DataBytes,
  state: State? = none,
  rates: Curve? = none,
  failures: List<Drives> = [],
}

// The day after its last.
pub fn BatchLog.retires(self) -> Int { @arrives + @failures.size }

// The history that all of its counts add up to.
pub fn BatchLog.history(self) -> History {
  claim is_history_of(result, self, @failures.size)

  var history = History.new(@drives)
  for failures in @failures { history.record(failures) }
  history
}

// What its stripe line says, if that has it in service.
pub fn BatchLog.stripe(self) -> Stripe? {
  if @state is some(:in_service(stripe)) { stripe } else { none }
}

pub data Fleet { allowance: Allowance, freezes: List<Freeze> = [], batches: List<BatchLog> }
