// Records that a deadline has passed. The period has closed by the clock already, but this keeps it
// closed if the clock is set back. The save also tells every open screen to catch up.
import server/jobs
import server/saved_state { Tx }
import ./state { database, PeriodNumber, State }

// Runs until the server stops.
pub fn run() {
  jobs.when_due(database, db => db.closings.times(it => it.due), close)
}

fn close(edit db: State, edit _tx: Tx, number: PeriodNumber) { db.closings.remove(number) }
