// Keeping track of whom the relay has been handed a reminder for.
//
// Whether someone was mailed about a period is saved in three places, which answer three questions.
// - `Entry.reminder`: is a mail waiting? It's only the latest that was asked for, and `is_sent`
//   once the relay has accepted it. A newer one replaces it, and it's erased if it's no longer
//   wanted.
// - `Entry.mailed_at`: when did one last go? It's set along with `is_sent`, but never erased, so
//   the chase list and the 24 hours between reminders can go by it.
// - `Mailing`, which this module keeps: would they be owed a notice? It's saved at the handover,
//   before the relay answers, and apart from the entries, which a cancellation removes.
//
// So a mail that's accepted marks all three, or only the Mailing if its period has ended or a newer
// reminder has replaced it by then. One whose answer is lost marks only the Mailing, since it may
// have gone and still has to be tried again. One that's refused marks none.
//
// Earlier releases saved less, and their data is read as it is.
// - An entry may have `is_sent` but no `mailed_at`. So `Entry.was_mailed` tests both, and the chase
//   list falls back on when the reminder was asked for.
// - An entry that was mailed may have no Mailing, so `notice_mail.queue` adds one.
// - A waiting job may have no `queued_at`, and is then for whichever reminder is waiting.
import error
import ./state { Mailing, Serial, State }

// `lost` is for a disconnect or a crash, after which nobody can tell whether the mail went.
pub type RelayAnswer = accepted | refused | lost

pub table answer_in(verdict: error.Verdict<Text>) -> RelayAnswer {
  :done(_)            => :accepted
  :outcome_unknown(_) => :lost
  else                => :refused
}

// Save this just before the relay gets the end of a reminder about the open period.
pub fn hand_over(edit db: State, id: Str, job: Str) {
  key = (id, db.latest_serial())
  var mailing = db.mailings.get(key) else Mailing {}
  mailing.unanswered.push(job)
  db.mailings.put(key, mailing)
}

// Whether the relay has yet to answer for a reminder to them about the open period.
pub fn is_with_relay(db: State, id: Str) -> Bool {
  db.mailings.get((id, db.latest_serial())) is some(mailing) and not mailing.unanswered.is_empty()
}

// Returns the period that this job's mail is about, if the relay's answer hasn't been saved.
pub fn unanswered(db: State, id: Str, job: Str) -> Serial? {
  claim if result is some(serial) {
    db.mailings.row((id, serial)) is some(saved) and not saved.unanswered.is_empty()
  }

  for (_, serial) in db.mailings.all().under(id).keys() {
    if db.mailings.get((id, serial)) is some(mailing) and mailing.unanswered.has(job) {
      return serial
    }
  }

  none
}

pub fn settle(edit db: State, id: Str, job: Str, answer: RelayAnswer) {
  // A mail that may have gone is only forgotten once a later period's has been accepted.
  claim every key: (Text, Serial) {
    if (old db).mailings.row(key)?.may_have_gone == true {
      db.mailings.row(key)?.may_have_gone == true
        or (answer is :accepted
          and key.0 == id
          and unanswered(old db, id, job) is some(later)
          and key.1 < later)
    }
  }

  // Nothing is handed over, and only a mail that was can turn out to have gone.
  claim every key: (Text, Serial) {
    if db.mailings.row(key) is some(now) {
      (old db).mailings.row(key) is some(was)
        and now.unanswered.size <= was.unanswered.size
        and (now.may_have_gone == was.may_have_gone
          or (answer is not :refused and not was.unanswered.is_empty()))
    }
  }

  serial = unanswered(db, id, job) else return
  _ = db.mailings.update((id, serial), mailing => {
    mailing.unanswered.retain(other => other != job)
    if answer is not :refused { mailing.may_have_gone = true }
  })

  // They now know what silence means, so there's nothing to take back about an earlier period.
  if answer is not :accepted { return }
  for key in db.mailings.all().under(id).keys() {
    if key.1 < serial { db.mailings.remove(key) }
  }
}

// Any notice that's waiting for them is then dropped.
pub fn forget(edit db: State, id: Str) {
  claim identical(db, State { ..old db, mailings: db.mailings })
  claim every key: (Text, Serial) {
    identical(db.mailings.row(key), if key.0 == id { none } else { (old db).mailings.row(key) })
  }

  spec earlier = db
  keys = db.mailings.all().under(id).keys()
  for done, key in keys {
    invariant every removed in keys[..done] { db.mailings.row(removed) is none }
    invariant every other: (Text, Serial) {
      identical(db.mailings.row(other), earlier.mailings.row(other))
        or (other.0 == id and db.mailings.row(other) is none)
    }

    db.mailings.remove(key)
  }
}
