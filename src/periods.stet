// Opening periods.
import calls
import server/backend { Now, Staff }
import ../share/enrollment { Terms }
import ./state { Period, PeriodNumber, State }

pub type PeriodName = state.PeriodName
pub type Note = state.Note

pub data NewPeriod { name: PeriodName, note: Note, terms: Terms, deadline: Moment }

// A deadline can never be brought forward, so a slip in the year would hold the plan up for as
// long.
const max_days_ahead = 90

export mutation open(_: Staff, edit db: State, now: Now, new: NewPeriod) -> Int {
  last = db.latest_number()
  if db.is_open(last, now) {
    fail calls.invalid("A period is already open. The next can open once its deadline has passed.")
  }

  check_deadline(new.deadline, now)
  NewPeriod { name, note, terms, deadline } = new
  db.periods.insert(last + 1, Period { name, note, terms, deadline })
  last + 1
}

fn check_deadline(deadline: Moment, now: Moment) {
  if deadline <= now { fail calls.invalid("That deadline has already passed.") }
  if deadline > now + 24h * max_days_ahead {
    fail calls.invalid("Choose a deadline within the next {max_days_ahead} days.")
  }
}
