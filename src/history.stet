// An employee's own results in the periods that have closed.
import server/backend { User }
import ../share/edition { Edition }
import ../share/enrollment { Enrollment }
import ./access
import ./state { Period, PeriodNumber, State }

pub data PastPeriod { key number: Int, name: Text, deadline: Moment, enrollment: Enrollment }

// Gives the oldest first, beginning with the first period that they took part in.
export query mine(user: User, db: State, _edition: Edition) -> List<PastPeriod> {
  // Each result is final, and is the saved one, which payroll goes by too.
  claim succeeds and every past in result {
    db.closings.row(past.number) is none and match access.own_entry(db, user, past.number) {
      some(entry) => past.enrollment == entry.enrollment
      none => past.enrollment.outcome() is :out
    }
  }

  // The entries are read here, and not in a loop, so that privacy.stet's proof can follow them.
  parts = db.periods.all().to_list().map(((number, period)) => Part {
    number,
    period,
    is_final: db.is_final(number),
    enrollment: access.own_entry(db, user, number)?.enrollment,
  })

  past_periods(parts)
}

// Someone's part in one period. They have no enrollment if they stayed out by silence.
data Part { number: PeriodNumber, period: Period, is_final: Bool, enrollment: Enrollment? }

fn past_periods(parts: [Part]) -> List<PastPeriod> {
  var past = List<PastPeriod>()
  for part in parts {
    if not part.is_final or (part.enrollment is none and past.is_empty()) { continue }
    (number, period) = (part.number, part.period)
    enrollment = part.enrollment else Enrollment { terms: period.terms, before: :out }
    past.push(PastPeriod { number, name: period.name, deadline: period.deadline, enrollment })
  }

  past
}
