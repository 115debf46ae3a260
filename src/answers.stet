// An employee's own enrollment: what they see of it, and giving or taking back an answer.
import calls { Seen }
import server/backend { Now, Tx, User }
import server/private_rows { Private }
import ../share/enrollment { Answer, Enrollment }
import ../share/wording
import ./access
import ./people
import ./state { Entry, Period, PeriodNumber, State }

// All that an answer depends on. The page sends it back with the answer, which is refused if this
// has changed meanwhile, as when they've answered on another device.
pub data Question { number: Int, period_name: Text, enrollment: Enrollment }

// The screen chooses between "If you don't reply" and "You replied" by `answered_at`.
pub data OpenPeriod { question: Question, note: Text, deadline: Moment, answered_at: Moment? }
  where (answered_at is none) == (question.enrollment.answer is none)

export query current(user: User, db: State, now: Now) -> OpenPeriod? {
  number = db.latest_number()
  if not db.is_open(number, now) { return none }
  period = try db.periods.get(number)
  entry = entry_in(db, user, number, period)
  OpenPeriod {
    question: Question { number, period_name: period.name, enrollment: entry.enrollment },
    note: period.note,
    deadline: period.deadline,
    answered_at: entry.answered_at,
  }
}

export mutation give(
  user: User,
  edit db: State,
  edit tx: Tx,
  seen: Seen<Question>,
  answer: Answer,
) {
  save_answer(user, edit db, tx, seen, answer)
}

// Goes back to silence.
export mutation take_back(user: User, edit db: State, edit tx: Tx, seen: Seen<Question>) {
  save_answer(user, edit db, tx, seen, none)
}

fn save_answer(user: User, edit db: State, tx: Tx, seen: Seen<Question>, answer: Answer?) {
  // They've been signed out too. If they got this far, a new entry would lack their mark.
  if people.has_left_company(tx.members, user.id) {
    fail calls.forbidden("You've been marked as having left the company.")
  }

  number = seen.value.number
  period = db.periods.get(number) else fail calls.not_found("That period has been canceled.")
  if not db.is_open(number, tx.now) {
    fail calls.forbidden("The deadline for {period.name} has passed, so nothing was changed.")
  }

  entry = entry_in(db, user, number, period)
  seen.check_unchanged(Question { number, period_name: period.name, enrollment: entry.enrollment })
  if answer is some(given) { check_allowed(entry.enrollment, given) }

  answered = Entry {
    ..entry,
    enrollment: Enrollment { ..entry.enrollment, answer },
    answered_at: answer.map(_ => tx.now),
  }

  db.entries.put((number, user.id), Private(user.id, answered))
}

fn check_allowed(current: Enrollment, answer: Answer) {
  reason = enrollment.refusal(current.terms, current.before, answer) else return
  fail calls.invalid(wording.refusal_text(reason, current.terms))
}

// Someone who brought nothing into a period has no entry in it until they answer.
fn entry_in(db: State, user: User, number: PeriodNumber, period: Period) -> Entry {
  if access.own_entry(db, user, number) is some(entry) { return entry }
  before = access.own_entry(db, user, number - 1)?.enrollment.outcome() else :out
  Entry { enrollment: Enrollment { terms: period.terms, before } }
}
