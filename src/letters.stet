// What reminders and notices have in common.
import error
import smtp
import tzdata
import zone { Zone }
import server/jobs
import ./mail_settings { Mailer }
import ./state { Period }

// A queue's owners take turns, and each new one goes to the back of the line. So a mailing to many
// people has just one, whose name doesn't matter (`stet doc JOBS.calls`).
pub const job_owner = "plan"

// Call this in a job, which is given up if no mail could ever go to that address.
pub fn addressed(mailer: Mailer, to: Str, subject: Str, text: Str) -> smtp.Mail {
  address = smtp.Address.parse_international(to) else fail jobs.give_up(error.other("bad address"))
  smtp.Mail {
    sender: smtp.Mailbox { name: "", address: mailer.sender },
    to: [smtp.Mailbox { name: "", address }],
    subject,
    text,
  }
}

pub fn local_time(period: Period, at: Moment) -> Text {
  local = tzdata.load(period.time_zone) else Zone.new_utc()
  local.format("%A, %B %-d, %Y at %-I:%M %p %Z", at)
}
