// Keeping track of whom the relay has been handed a reminder for. A period can be canceled while a
// mail is on its way, and its entries go with it, so this is kept apart from them.
import ./state { Mailing, Serial, State }

// `lost` is for a disconnect or a crash, after which nobody can tell whether the mail went.
pub type RelayAnswer = accepted | refused | lost

// Save this just before the relay gets the end of a reminder about the open period.
pub fn hand_over(edit db: State, id: Str, job: Str) {
  key = (id, db.latest_serial())
  var mailing = db.mailings.get(key) else Mailing {}
  mailing.unanswered.push(job)
  db.mailings.put(key, mailing)
}

// Returns the period that this job's mail is about, if the relay's answer hasn't been saved.
pub fn unanswered(db: State, id: Str, job: Str) -> Serial? {
  db.mailings.all()
    .under(id)
    .keys()
    .first_where(key => db.mailings.get(key) is some(mailing) and mailing.unanswered.has(job))
    .map(key => key.1)
}

pub fn settle(edit db: State, id: Str, job: Str, answer: RelayAnswer) {
  serial = unanswered(db, id, job) else return
  _ = db.mailings.update((id, serial), mailing => {
    mailing.unanswered.retain(other => other != job)
    if answer is not :refused { mailing.may_have_gone = true }
  })

  // They now know what silence means, so there's nothing to take back about an earlier period.
  if answer is not :accepted { return }
  for key in db.mailings.all().under(id).keys() {
    if key.1 < serial { db.mailings.remove(key) }
  }
}
