// Writing to those who are being chased. Each mail tells one person what silence means for them.
import json { Json }
import server/jobs
import server/mail
import server/password_reset
import server/private_rows { Private }
import server/rules
import server/saved_state { Tx }
import ../share/enrollment { Enrollment }
import ../share/reminder { Reminder }
import ../share/wording
import ./account
import ./account_mail
import ./letters
import ./mail_settings { Mailer }
import ./mailings { RelayAnswer }
import ./state { database, Entry, Period, PeriodNumber, State }

// A job only says which reminder it's for, so each try goes by what's true at that time. One that
// an earlier release saved has no `queued_at`, and stands for whichever reminder is waiting.
data Recipient { number: Int, id: Text, queued_at: Moment? = none }

Recipient is Json { is_saved = true }

data Outbox {}

Outbox is jobs.Queue {
  name = "reminders"
  Value = Recipient
}

// A reminder still only goes once if it has several jobs.
pub fn add(edit tx: Tx, number: PeriodNumber, id: Str, queued_at: Moment) {
  recipient = Recipient { number, id, queued_at }
  Outbox {}.add(edit tx, "plan", recipient)
}

data Ending { job: Text, was_sent: Bool }

// Runs until the server stops. account_mail.stet logs what's wrong with the settings.
pub fn send_queued() {
  (mailer, site_url) = (mail_settings.mailer(), mail_settings.site_url()) catch _ { return }

  // A relay words a sending limit or a full mailbox just as it does a wrong address, and nothing
  // would tell the list of a job that was given up. Each ends by itself when its period closes.
  Outbox {}.run(
    database,
    :one_peer,
    job => Ending {
      job: job.idempotency_key,
      was_sent: send(mailer, site_url, job.value, job.idempotency_key),
    },
    mark_as_sent,
    options: jobs.Options { give_up: :not_ever },
  )
}

// Returns false if the mail is no longer wanted. If this fails, it's called again later.
fn send(mailer: Mailer, site_url: Href, recipient: Recipient, job: Str) -> Bool {
  note_answer(recipient.id, job, :lost)  // in case the last try was cut short
  db = database.state()
  entry = awaiting_mail(db, recipient, Clock.now()) else return false
  if not entry.enrollment.needs_chasing() { return false }
  period = db.periods.get(recipient.number) else panic("it's open")
  member = database.members().get(recipient.id) else return false
  name = account.name_of(db, recipient.id)
  text = letter(name, period, entry.enrollment, site_url, member.invited)
  message = letters.addressed(mailer, member.name, subject(entry.enrollment), text)

  // The handover is a change, so a cancellation either comes first and stops the mail, or finds it.
  // The same goes for a corrected address, and for another job.
  verdict = mail.try_send_smtp_if(mailer.relay, "", message, confirm: () => {
    database.change(rules.no_caller(), (latest, tx) => {
      is_wanted = awaiting_mail(latest, recipient, tx.now) == entry
        and tx.members.get(recipient.id)?.name == member.name
        and not mailings.is_with_relay(latest, recipient.id)
      if not is_wanted { return false }
      mailings.hand_over(edit latest, recipient.id, job)
      true
    })
  })

  match verdict {
    :done(_) => {}  // `mark_as_sent` saves this.
    :outcome_unknown(_) => note_answer(recipient.id, job, :lost)
    else => note_answer(recipient.id, job, :refused)
  }

  jobs.require_sent(verdict)
  true
}

// Most tries that fail never get as far as the handover, and save nothing.
fn note_answer(id: Str, job: Str, answer: RelayAnswer) {
  if mailings.unanswered(database.state(), id, job) is none { return }
  database.change(rules.no_caller(), (db, tx) => save_answer(edit db, edit tx, id, job, answer))
}

// A new invitation ends the last, so it waits until its reminder may have gone. Anyone who has
// accepted by then would get a password reset instead.
fn save_answer(edit db: State, edit tx: Tx, id: Str, job: Str, answer: RelayAnswer) {
  mailings.settle(edit db, id, job, answer)
  if answer is not :refused and tx.members.get(id)?.invited == true {
    password_reset.queue_code(edit tx, id, database)
  }
}

// A reminder that wasn't needed after all is forgotten, so that the list doesn't say it was sent.
fn mark_as_sent(edit db: State, edit tx: Tx, recipient: Recipient, ending: Ending) {
  if ending.was_sent {
    save_answer(edit db, edit tx, recipient.id, ending.job, :accepted)
  }

  var entry = awaiting_mail(db, recipient, tx.now) else return
  if ending.was_sent {
    entry.reminder = entry.reminder.map(it => Reminder { ..it, is_sent: true })
    entry.mailed_at = tx.now
  } else {
    entry.reminder = none
  }

  db.entries.put((recipient.number, recipient.id), Private(recipient.id, entry))
}

// Jobs run side by side, so one whose reminder has been replaced mustn't send the new one as well.
fn awaiting_mail(db: State, recipient: Recipient, now: Moment) -> Entry? {
  if not db.is_open(recipient.number, now) { return none }
  stored = try db.entries.get((recipient.number, recipient.id))
  entry = try stored.read(private_rows.read_as(recipient.id))
  waiting = try entry.reminder
  is_replaced = recipient.queued_at is some(time) and time != waiting.queued_at
  if waiting.is_sent or is_replaced { none } else { entry }
}

// This has no percentage in it, since a subject can show on a locked screen.
fn subject(enrollment: Enrollment) -> Text {
  proved require enrollment.needs_chasing()
  claim result.ends_with("will stop") == (enrollment.outcome() is :out)
  claim result.ends_with("will drop") == (enrollment.outcome() is :contributing(_))

  change = if enrollment.silence() is :stops { "stop" } else { "drop" }
  "If you don't reply, your share plan contribution will {change}"
}

fn letter(
  name: Str,
  period: Period,
  enrollment: Enrollment,
  site_url: Href,
  is_invited: Bool,
) -> Text {
  deadline = letters.local_time(period, period.deadline)
  link: Href = "{site_url}/"
  sign_up_first = if is_invited {
    "You haven't signed up yet, so we're also sending you a new invitation. Look for an email called \"{account_mail.invitation_subject}\", and use the newest one to choose a password.\n\n"
  } else {
    ""
  }

  """
    Hello {name},

    Enrollment for {period.name} closes on {deadline}. If you don't reply by then:

    {wording.silence_headline(enrollment)}

    {wording.silence_reason(enrollment)}

    {sign_up_first}You can reply at {link}

    We only write to people whose contribution would drop or stop.

    """
}
