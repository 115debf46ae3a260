// An employee's own results in the periods that have closed.
import server/backend { Now, User }
import ../share/enrollment { Enrollment }
import ./access
import ./state { State }

pub data PastPeriod { key number: Int, name: Text, deadline: Moment, enrollment: Enrollment }

// Gives the oldest first, beginning with the first period that they took part in.
export query mine(user: User, db: State, now: Now) -> List<PastPeriod> {
  var past = List<PastPeriod>()
  for row in db.periods.all() {
    (number, period) = (row.key(), row.value())
    entry = access.own_entry(db, user, number)
    if db.is_open(number, now) or (entry is none and past.is_empty()) { continue }
    enrollment = entry?.enrollment else Enrollment { terms: period.terms, before: :out }
    past.push(PastPeriod { number, name: period.name, deadline: period.deadline, enrollment })
  }

  past
}
