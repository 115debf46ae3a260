// The reminder that goes out by itself, so that nobody depends on an administrator remembering.
// README.md and NOTES.md call it the last reminder.
import server/jobs
import server/saved_state { Tx }
import ./reminders
import ./state { database, PeriodNumber, State }

// That's two days before the deadline, or halfway there if it's less than four days off.
pub fn time_for(deadline: Moment, now: Moment) -> Moment {
  deadline - min(48h, (deadline - now) / 2)
}

// Runs until the server stops.
pub fn run() {
  jobs.when_due(database, db => db.last_calls.times(it => it.due), make)
}

// After an outage, the period may have closed by the time that this runs.
fn make(edit db: State, edit tx: Tx, number: PeriodNumber) {
  db.last_calls.remove(number)
  if not db.is_open(number, tx.now) { return }
  ids = db.entries.all().under(number).keys().map(key => key.1)
  _ = reminders.queue(edit db, edit tx, number, ids)
}
