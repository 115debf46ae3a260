// Telling those who were reminded about a period that it has been canceled.
import json { Json }
import server/backend { Staff }
import server/jobs
import server/mail
import server/members { Members }
import server/saved_state { Tx }
import ./access
import ./account
import ./letters
import ./mail_settings { Mailer }
import ./state { Cancellation, database, Mailing, PeriodNumber, Serial, State }

data Notice { id: Text, serial: Serial }

Notice is Json { is_saved = true }

// Notices have a queue of their own, so that they can't hold up a reminder.
data Outbox {}

Outbox is jobs.Queue {
  name = "notices"
  Value = Notice
}

// They're owed a notice if this period is canceled, as far as the relay has said.
spec fn is_owed(db: State, id: Str, serial: Serial) -> Bool {
  db.mailings.row((id, serial)) is some(mailing)
    and (mailing.may_have_gone or mailing.unanswered.size > 0)
}

// Those who would be told if the open period, `number`, were canceled now.
pub fn to_tell(db: State, staff: Staff, number: PeriodNumber) -> Set<Text> {
  claim every id: Text { result.has(id) == is_to_tell(db, staff, number, id) }

  var ids = Set<Text>()
  for (_, id) in db.entries.all().under(number).keys() {
    if is_to_tell(db, staff, number, id) { ids.add(id) }
  }

  ids
}

// This includes someone whose reminder the relay has yet to answer for.
fn is_to_tell(db: State, staff: Staff, number: PeriodNumber, id: Str) -> Bool {
  claim result
    == (access.entry_of(db, staff, number, id) is some(saved)
      and not saved.enrollment.has_left_company
      and (saved.mailed_at is not none
        or saved.reminder?.is_sent == true
        or is_owed(db, id, db.latest_serial())))

  entry = access.entry_of(db, staff, number, id) else return false
  mailing = db.mailings.get((id, db.latest_serial())) else Mailing {}
  not entry.enrollment.has_left_company
    and (entry.was_mailed() or mailing.may_have_gone or not mailing.unanswered.is_empty())
}

// Call this in the change that cancels the open period, while it still has its entries.
pub fn queue(edit db: State, edit tx: Tx, staff: Staff, number: PeriodNumber) {
  claim every id in to_tell(old db, staff, number) { is_owed(db, id, db.latest_serial()) }

  (serial, ids) = (db.latest_serial(), to_tell(db, staff, number))
  spec earlier = db
  for id in ids {
    invariant every done in ids { _rest.has(done) or is_owed(db, done, serial) }

    // The proofs of `State.rules` need to know that the loop only marks those who were mailed.
    invariant identical(db, State { ..earlier, mailings: db.mailings })
    invariant every key: (Text, Serial) {
      identical(db.mailings.row(key), earlier.mailings.row(key))
        or (key.1 == serial
          and access.entry_of(earlier, staff, number, key.0)?.was_mailed() == true
          and db.mailings.row(key) is some(now)
          and now.may_have_gone
          and now.unanswered.size == (earlier.mailings.row(key) else Mailing {}).unanswered.size)
    }

    // The entry is about to go, and may be the only sign of a mail (see mailings.stet).
    if access.entry_of(db, staff, number, id)?.was_mailed() == true {
      mailing = db.mailings.get((id, serial)) else Mailing {}
      db.mailings.put((id, serial), Mailing { ..mailing, may_have_gone: true })
    }

    Outbox {}.add(edit tx, letters.job_owner, Notice { id, serial })
  }
}

// Runs until the server stops. account_mail.stet logs what's wrong with the settings.
pub fn send_queued() {
  (mailer, site_url) = (mail_settings.mailer(), mail_settings.site_url()) catch _ { return }
  Outbox {}.run(
    database,
    :one_peer,
    job => send(mailer, site_url, job.value, job.idempotency_key),
    (db, _, notice, _) => db.mailings.remove((notice.id, notice.serial)),
    options: jobs.Options { give_up: :not_ever },
  )
}

type Step = send | wait | drop

fn next_step(db: State, accounts: Members, notice: Notice) -> Step {
  // A notice only goes to someone who still works here and was mailed, and then it isn't dropped.
  spec works_here = accounts.get(notice.id)?.disabled != true
  claim if result is :send {
    works_here and db.mailings.row((notice.id, notice.serial))?.may_have_gone == true
  }

  claim if works_here and is_owed(db, notice.id, notice.serial) { result is not :drop }

  if account.has_left_company(accounts, notice.id) { return :drop }
  mailing = db.mailings.get((notice.id, notice.serial)) else return :drop

  // The relay may yet refuse the reminder that this is about, or accept a later period's.
  if db.mailings.all().under(notice.id).values().any(it => not it.unanswered.is_empty()) {
    return :wait
  }

  if mailing.may_have_gone { :send } else { :drop }
}

// If this fails, it's called again later.
fn send(mailer: Mailer, site_url: Href, notice: Notice, job: Str) {
  db = database.state()
  match next_step(db, database.members(), notice) {
    :drop => return
    :wait => fail jobs.again_in(2s)
    :send => {}
  }

  cancellation = db.cancellations.get(notice.serial) else panic("it's saved with the job")

  // There's no address if their invitation has just been withdrawn.
  email = account.email_of(database.members(), notice.id) else return
  text = letter(account.name_of(db, notice.id), cancellation, site_url)
  message = letters.addressed(mailer, email, subject, text)

  // Every try says the same, so the job's key lets a mailbox hide a second copy.
  jobs.require_sent(mail.try_send_smtp_if(mailer.relay, job, message, confirm: () => {
    accounts = database.members()
    next_step(database.state(), accounts, notice) is :send
      and account.email_of(accounts, notice.id) == email
  }))
}

// A subject can show on a locked screen, and a period's name could have a percentage in it.
const subject = "A share plan enrollment period was canceled"

// Another period may have opened by the time that this is read, so it says nothing of what's open.
fn letter(name: Str, cancellation: Cancellation, site_url: Href) -> Text {
  period = cancellation.period
  link: Href = "{site_url}/"
  """
    Hello {name},

    We reminded you about enrollment for {period.name}. That period was canceled on {letters.local_time(period, cancellation.at)}.

    What that reminder told you no longer holds. If you do nothing, your contribution may now carry on.

    Any later period has its own terms, even if it has the same name. Sign in and check where you stand at {link}

    """
}
