// The two things that an administrator can do to a period that's open. Its terms stay as they are,
// since people may already have decided to stay silent because of them.
import calls { Seen }
import server/backend { Now, Staff, Tx }
import ../share/enrollment { Terms }
import ./access
import ./notice_mail
import ./periods
import ./state { Cancellation, Period, PeriodNumber, State }

// A period as the administrator saw it. Its number isn't enough, since a canceled one's is reused.
pub data ShownPeriod { number: Int, name: Text, terms: Terms, deadline: Moment }

export mutation extend(
  _: Staff,
  edit db: State,
  now: Now,
  seen: Seen<ShownPeriod>,
  deadline: Moment,
) {
  period = still_open(db, now, seen)
  if deadline <= period.deadline {
    fail calls.invalid("A deadline can only move later, since people are counting on this one.")
  }

  periods.check_deadline(deadline, now)
  db.periods.put(seen.value.number, Period { ..period, deadline })
  periods.schedule(edit db, seen.value.number, deadline, now)
}

// For a period that was opened by mistake. Everyone is left as the last one left them.
export mutation cancel(staff: Staff, edit db: State, edit tx: Tx, seen: Seen<ShownPeriod>) {
  period = still_open(db, tx.now, seen)
  (number, serial) = (seen.value.number, db.latest_serial())
  notice_mail.queue(edit db, edit tx, staff, number)
  remove_entries(edit db, staff, number)
  db.periods.remove(number)
  db.last_calls.remove(number)
  db.closings.remove(number)
  db.cancellations.insert(serial, Cancellation { period, at: tx.now })
}

// Fails if any has an answer, which undoes the removals so far.
fn remove_entries(edit db: State, staff: Staff, number: PeriodNumber) {
  spec earlier = db
  keys = db.entries.all().under(number).keys()
  for done, (_, id) in keys {
    // The proofs of `State.rules` need to know that the loop removes these entries, and no others.
    invariant every key in keys[..done] { db.entries.row(key) is none }
    invariant identical(db, State { ..earlier, entries: db.entries })
    invariant every key: (PeriodNumber, Text) {
      identical(db.entries.row(key), earlier.entries.row(key))
        or (key.0 == number
          and db.entries.row(key) is none
          and not has_answered(earlier, staff, number, key.1))
    }

    if has_answered(db, staff, number, id) {
      fail calls.invalid("Someone has answered, so this period can't be canceled.")
    }

    db.entries.remove((number, id))
  }
}

fn has_answered(db: State, staff: Staff, number: PeriodNumber, id: Str) -> Bool {
  access.entry_of(db, staff, number, id)?.enrollment.answer is not none
}

fn still_open(db: State, now: Moment, seen: Seen<ShownPeriod>) -> Period {
  number = seen.value.number
  period = db.periods.get(number) else fail calls.not_found("That period has been canceled.")
  if not db.is_open(number, now) {
    fail calls.forbidden("{period.name} has closed, and its results are final.")
  }

  seen.check_unchanged(ShownPeriod {
    number,
    name: period.name,
    terms: period.terms,
    deadline: period.deadline,
  })

  period
}
