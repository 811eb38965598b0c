// The terms that claims use for what a batch's log says.
part of fleet

// The drives that are working on the morning of a day, and the total of those on all earlier days.
pub spec fn working(log: BatchLog, age: Int) -> Int {
  if age <= 0 { log.drives } else { working(log, age - 1) - (log.failures.get(age - 1) else 0) }
}

pub spec fn drive_days(log: BatchLog, age: Int) -> Int {
  if age <= 0 { 0 } else { drive_days(log, age - 1) + working(log, age - 1) }
}

pub spec fn is_history_of(history: History, log: BatchLog, age: Int) -> Bool {
  history.age() == age
    and history.working == working(log, age)
    and history.drive_days() == drive_days(log, age)
}
