// Writing to those who are being chased. Each mail tells one person what silence means for them.
// mailings.stet says where it's saved that one has gone.
import json { Json }
import smtp
import server/backend { Staff }
import server/jobs
import server/mail
import server/members { Members }
import server/password_reset
import server/private_rows { Private }
import server/rules
import server/saved_state { Tx }
import ../share/enrollment { Enrollment }
import ../share/reminder { Reminder }
import ../share/wording
import ./access
import ./account
import ./account_mail
import ./letters
import ./mail_settings { Mailer }
import ./mailings { RelayAnswer }
import ./state { database, Entry, Period, PeriodNumber, State }

// A job only says which reminder it's for, so each try goes by what's true at that time. Without
// `queued_at`, it's for whichever is waiting.
data Recipient { number: Int, id: Text, queued_at: Moment? = none }

Recipient is Json { is_saved = true }

data Outbox {}

Outbox is jobs.Queue {
  name = "reminders"
  Value = Recipient
}

// A reminder still only goes once if it has several jobs.
pub fn add(edit tx: Tx, number: PeriodNumber, id: Str, queued_at: Moment) {
  Outbox {}.add(edit tx, letters.job_owner, Recipient { number, id, queued_at })
}

// Call this when their address changes. A job is given up if its address can't be mailed, while its
// reminder goes on waiting. So this gives any reminder that's waiting a new job.
pub fn retry_waiting(db: State, edit tx: Tx, staff: Staff, id: Str) {
  number = db.latest_number()
  if access.entry_of(db, staff, number, id)?.reminder is some(reminder) and not reminder.is_sent {
    add(edit tx, number, id, reminder.queued_at)
  }
}

// Runs until the server stops. account_mail.stet logs what's wrong with the settings.
pub fn send_queued() {
  (mailer, site_url) = (mail_settings.mailer(), mail_settings.site_url()) catch _ { return }

  // A relay words a sending limit or a full mailbox just as it does a wrong address, and nothing
  // would tell the list of a job that was given up. Each ends by itself when its period closes.
  Outbox {}.run(
    database,
    :one_peer,
    job => send(mailer, site_url, job.value, job.idempotency_key),
    finish,
    options: jobs.Options { give_up: :not_ever },
  )
}

// ## One try

type Ending = sent(job: Text) | not_wanted

// A mailbox may hide a second mail that has the same key, and a later try can say something new,
// such as a later deadline. So unlike a notice, a reminder doesn't go under its job's key.
const no_key = ""

// If this fails, it's called again later.
fn send(mailer: Mailer, site_url: Href, recipient: Recipient, job: Str) -> Ending {
  note_failed_try(recipient.id, job, :lost)  // in case a crash cut the last try short
  (basis, message) = write(mailer, site_url, recipient) else return :not_wanted
  verdict = mail.try_send_smtp_if(mailer.relay, no_key, message, confirm: () => {
    database.change(rules.no_caller(), (db, tx) => hand_over(edit db, tx, recipient, job, basis))
  })

  answer = mailings.answer_in(verdict)
  if answer is not :accepted { note_failed_try(recipient.id, job, answer) }
  jobs.require_sent(verdict)
  :sent(job)
}

// What a mail relies on. If any of it changes while the relay is taking the mail, that try is off.
data Basis { entry: Entry, email: Text } where entry.enrollment.needs_chasing()

// Returns none if the reminder is no longer wanted.
fn basis_for(db: State, accounts: Members, recipient: Recipient, now: Moment) -> Basis? {
  entry = try awaiting_mail(db, recipient, now)
  if not entry.enrollment.needs_chasing() { return none }
  Basis { entry, email: try account.email_of(accounts, recipient.id) }
}

// Jobs run side by side, so one whose reminder has been replaced mustn't send the new one as well.
fn awaiting_mail(db: State, recipient: Recipient, now: Moment) -> Entry? {
  if not db.is_open(recipient.number, now) { return none }
  stored = try db.entries.get((recipient.number, recipient.id))
  entry = try stored.read(private_rows.read_as(recipient.id))
  waiting = try entry.reminder
  is_replaced = recipient.queued_at is some(time) and time != waiting.queued_at
  if waiting.is_sent or is_replaced { none } else { entry }
}

// Runs when the relay has all but the end of the mail, and returns whether to finish it. This is a
// change, so any other either comes first and stops the mail, or finds that it was handed over.
fn hand_over(edit db: State, tx: Tx, recipient: Recipient, job: Str, basis: Basis) -> Bool {
  if basis_for(db, tx.members, recipient, tx.now) != basis { return false }
  if mailings.is_with_relay(db, recipient.id) { return false }  // Another job got there first.
  mailings.hand_over(edit db, recipient.id, job)
  true
}

// ## Saving what became of it

// Most tries that fail never get as far as the handover, and save nothing.
fn note_failed_try(id: Str, job: Str, answer: RelayAnswer) {
  if mailings.unanswered(database.state(), id, job) is none { return }
  database.change(rules.no_caller(), (db, tx) => {
    mailings.settle(edit db, id, job, answer)
    if answer is :lost { renew_invitation(edit tx, id) }
  })
}

// Runs in the change that removes the job.
fn finish(edit db: State, edit tx: Tx, recipient: Recipient, ending: Ending) {
  match ending {
    :sent(job) => {
      mailings.settle(edit db, recipient.id, job, :accepted)
      renew_invitation(edit tx, recipient.id)
      mark_as_sent(edit db, recipient, tx.now)
    }
    :not_wanted => forget_unsent(edit db, recipient, tx.now)
  }
}

// A new invitation ends the last, so only call this once a reminder may have gone. Anyone who has
// accepted by then would get a password reset instead, so they're sent nothing.
fn renew_invitation(edit tx: Tx, id: Str) {
  if tx.members.get(id)?.invited == true { password_reset.queue_code(edit tx, id, database) }
}

fn mark_as_sent(edit db: State, recipient: Recipient, now: Moment) {
  var entry = awaiting_mail(db, recipient, now) else return
  entry.reminder = entry.reminder.map(it => Reminder { ..it, is_sent: true })
  entry.mailed_at = now
  db.entries.put((recipient.number, recipient.id), Private(recipient.id, entry))
}

// Otherwise the list would go on saying that it's waiting.
fn forget_unsent(edit db: State, recipient: Recipient, now: Moment) {
  var entry = awaiting_mail(db, recipient, now) else return
  entry.reminder = none
  db.entries.put((recipient.number, recipient.id), Private(recipient.id, entry))
}

// ## The letter

// Returns none if the reminder is no longer wanted.
fn write(mailer: Mailer, site_url: Href, recipient: Recipient) -> (Basis, smtp.Mail)? {
  (db, accounts) = (database.state(), database.members())
  basis = try basis_for(db, accounts, recipient, Clock.now())
  period = db.periods.get(recipient.number) else panic("it's open")
  (name, enrollment) = (account.name_of(db, recipient.id), basis.entry.enrollment)
  is_invited = accounts.get(recipient.id)?.invited == true
  text = letter(name, period, enrollment, site_url, is_invited)
  (basis, letters.addressed(mailer, basis.email, subject(enrollment), text))
}

// This has no percentage in it, since a subject can show on a locked screen.
fn subject(enrollment: Enrollment) -> Text {
  proved require enrollment.needs_chasing()
  claim result.ends_with("will stop") == (enrollment.outcome() is :out)
  claim result.ends_with("will drop") == (enrollment.outcome() is :contributing(_))

  change = if enrollment.silence() is :stops { "stop" } else { "drop" }
  "If you don't reply, your share plan contribution will {change}"
}

fn letter(
  name: Str,
  period: Period,
  enrollment: Enrollment,
  site_url: Href,
  is_invited: Bool,
) -> Text {
  deadline = letters.local_time(period, period.deadline)
  link: Href = "{site_url}/"
  sign_up_first = if is_invited {
    "You haven't signed up yet, so we're also sending you a new invitation. Look for an email called \"{account_mail.invitation_subject}\", and use the newest one to choose a password.\n\n"
  } else {
    ""
  }

  """
    Hello {name},

    Enrollment for {period.name} closes on {deadline}. If you don't reply by then:

    {wording.silence_headline(enrollment)}

    {wording.silence_reason(enrollment)}

    {sign_up_first}You can reply at {link}

    We only write to people whose contribution would drop or stop.

    """
}
