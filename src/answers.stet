// An employee's own enrollment: what they see of it, and giving or taking back an answer.
import calls { Seen }
import server/backend { Tx, User }
import server/private_rows { Private }
import ../share/edition { Edition }
import ../share/enrollment { Answer, Enrollment }
import ../share/wording
import ./access
import ./account
import ./state { Entry, Period, PeriodNumber, State }

// All that an answer depends on. The page sends it back with the answer, which is refused if this
// has changed meanwhile, as when they've answered on another device.
pub data Question { number: Int, period_name: Text, enrollment: Enrollment }

// The screen chooses between "If you don't reply" and "You replied" by `answered_at`.
pub data OpenPeriod { question: Question, note: Text, deadline: Moment, answered_at: Moment? }
  where (answered_at is none) == (question.enrollment.answer is none)

// This goes on until the results are final, which is a moment after answers begin to be refused.
export query current(user: User, db: State, _edition: Edition) -> OpenPeriod? {
  claim succeeds
    and (result is not none)
      == (db.periods.row(db.periods.size()) is not none and not db.is_final(db.periods.size()))
  claim if succeeds and result is some(shown) {
    shown.question == question_in(db, user, db.latest_number())
      and shown.deadline == db.periods.row(db.latest_number())?.deadline
  }

  number = db.latest_number()
  if db.is_final(number) { return none }
  period = try db.periods.get(number)
  entry = entry_in(db, user, number, period)
  OpenPeriod {
    question: Question { number, period_name: period.name, enrollment: entry.enrollment },
    note: period.note,
    deadline: period.deadline,
    answered_at: entry.answered_at,
  }
}

export mutation give(
  user: User,
  edit db: State,
  edit tx: Tx,
  seen: Seen<Question>,
  answer: Answer,
) {
  claim succeeds == may_answer(old db, old tx, user, seen.value, answer)
  claim if succeeds { is_saved(old db, db, user, seen.value, answer) }

  save_answer(user, edit db, tx, seen, answer)
}

// Goes back to silence.
export mutation take_back(user: User, edit db: State, edit tx: Tx, seen: Seen<Question>) {
  claim succeeds == may_answer(old db, old tx, user, seen.value, none)
  claim if succeeds { is_saved(old db, db, user, seen.value, none) }

  save_answer(user, edit db, tx, seen, none)
}

fn save_answer(user: User, edit db: State, tx: Tx, seen: Seen<Question>, answer: Answer?) {
  // They've been signed out too. If they got this far, a new entry would lack their mark.
  if account.has_left_company(tx.members, user.id) {
    fail calls.forbidden("You've been marked as having left the company.")
  }

  number = seen.value.number
  period = db.periods.get(number) else fail calls.not_found("That period has been canceled.")
  if not db.is_open(number, tx.now) {
    fail calls.forbidden("The deadline for {period.name} has passed, so nothing was changed.")
  }

  entry = entry_in(db, user, number, period)
  seen.check_unchanged(Question { number, period_name: period.name, enrollment: entry.enrollment })
  if answer is some(given) { check_allowed(entry.enrollment, given) }

  answered = Entry {
    ..entry,
    enrollment: Enrollment { ..entry.enrollment, answer },
    answered_at: answer.map(_ => tx.now),
  }

  db.entries.put((number, user.id), Private(user.id, answered))
}

fn check_allowed(current: Enrollment, answer: Answer) {
  reason = enrollment.refusal(current.terms, current.before, answer) else return
  fail calls.invalid(wording.refusal_text(reason, current.terms))
}

// Someone who brought nothing into a period has no entry in it until they answer.
fn entry_in(db: State, user: User, number: PeriodNumber, period: Period) -> Entry {
  if access.own_entry(db, user, number) is some(entry) { return entry }
  before = if number == 1 {
    access.own_start(db, user)
  } else {
    access.own_entry(db, user, number - 1)?.enrollment.outcome() else :out
  }

  Entry { enrollment: Enrollment { terms: period.terms, before } }
}

// ## What the claims above mean

// What a period asks of someone, as the saved rows have it.
spec fn question_in(db: State, user: User, number: PeriodNumber) -> Question? {
  period = try db.periods.row(number)
  last_result = match number {
    1 => access.own_start(db, user)
    else => access.own_entry(db, user, number - 1)?.enrollment.outcome() else :out
  }

  enrollment = access.own_entry(db, user, number)?.enrollment
    else Enrollment { terms: period.terms, before: last_result }
  Question { number, period_name: period.name, enrollment }
}

// These are the only reasons to refuse an answer.
spec fn may_answer(db: State, tx: Tx, user: User, seen: Question, answer: Answer?) -> Bool {
  db.is_open(seen.number, tx.now)
    and tx.members.get(user.id)?.disabled != true
    and question_in(db, user, seen.number) == seen
    and match answer {
      some(:contribute(percent)) =>
        seen.enrollment.terms.minimum <= percent <= seen.enrollment.terms.limit
      some(:pause) => seen.enrollment.before is :contributing(_)
      else => true
    }
}

// Their entry is what they saw, with the answer that they sent. Nothing else has changed.
spec fn is_saved(before: State, after: State, user: User, seen: Question, answer: Answer?) -> Bool {
  saved = access.own_entry(after, user, seen.number) else return false
  saved.enrollment.answer == answer
    and Enrollment { ..saved.enrollment, answer: none }
      == Enrollment { ..seen.enrollment, answer: none }
    and saved.reminder == access.own_entry(before, user, seen.number)?.reminder
    and saved.mailed_at == access.own_entry(before, user, seen.number)?.mailed_at
    and after.entries.differs_only_at(before.entries, (seen.number, user.id))
    and identical(after, State { ..before, entries: after.entries })
}
