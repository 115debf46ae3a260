// Records that a deadline has passed. The period has closed by the clock already, but this keeps it
// closed if the clock is set back. It also makes the results final, for the screens and payroll.
import server/jobs
import server/saved_state { Tx }
import ./state { database, PeriodNumber, State }

// Runs until the server stops.
pub fn run() {
  jobs.when_due(database, db => db.closings.times(it => it.due), close)
}

// A closing can't be undone, so this goes by the period's own deadline. If it's called too soon, it
// leaves its row, and is called again.
fn close(edit db: State, edit tx: Tx, number: PeriodNumber) {
  if db.periods.get(number) is some(period) and tx.now < period.deadline { return }
  db.closings.remove(number)
}
