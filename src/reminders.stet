// Choosing who is reminded. reminder_mail.stet then writes to them.
import calls
import server/backend { After, Staff, Tx }
import server/private_rows { Private }
import ../share/reminder { Reminder }
import ./account_mail
import ./reminder_mail
import ./state { Entry, PeriodNumber, State }

// Gives how many were reminded. The list may be out of date, so some of `ids` may be skipped.
export mutation send(_: Staff, number: Int, ids: List<Text>) -> After<Chase, Int> {
  account_mail.check_can_send()
  After(Chase { number, ids })
}

data Chase { number: PeriodNumber, ids: List<Text> }

Chase is backend.Change {
  fn save(self, _: Staff, edit db: State, edit tx: Tx) -> Int {
    if not db.is_open(@number, tx.now) {
      fail calls.forbidden("That period is no longer open, so nobody was reminded.")
    }

    count = queue(edit db, edit tx, @number, @ids)
    if count == 0 {
      fail calls.invalid(
        "No reminder was sent. They've replied, or were reminded in the last 24 hours."
      )
    }

    count
  }
}

// Reminds those of `ids` whom silence would affect, and returns how many that was.
pub fn queue(edit db: State, edit tx: Tx, number: PeriodNumber, ids: [Text]) -> Int {
  now = tx.now
  spec earlier = db
  var count = 0
  for id in ids {
    // The proofs of `State.rules` need to know that the loop only notes these reminders.
    invariant identical(db, State { ..earlier, entries: db.entries })
    invariant every key: (PeriodNumber, Text) {
      identical(db.entries.row(key), earlier.entries.row(key))
        or (key.0 == number
          and db.entries.row(key) is not none
          and identical(db.entries.row(key), with_reminder(earlier, number, key.1, now)))
    }

    db.entries.put((number, id), with_reminder(db, number, id, now) else continue)
    reminder_mail.add(edit tx, number, id, now)
    count += 1
  }

  count
}

// Returns their entry with a new reminder in it, or none if they shouldn't get one.
fn with_reminder(db: State, number: PeriodNumber, id: Str, now: Moment) -> Private<Entry>? {
  stored = try db.entries.get((number, id))
  entry = try stored.read(private_rows.read_as(id))
  if not entry.enrollment.needs_chasing() { return none }
  if reminder.is_too_soon(entry.reminder, entry.mailed_at, now) { return none }
  Private(id, Entry { ..entry, reminder: Reminder { queued_at: now } })
}
