// Reading the mail that the server has sent.
import server/scenarios {
  Checkpoint, OutgoingCall, becomes_true, kill, listen_at, start, wait, write, write,
}

pub table MailKind    | label: Str {
  invitation          | "invitation"
  reset               | "reset"
  reminder            | "reminder"
  reminder_to_sign_up | "reminder to sign up"  // It also says to look for a new invitation.
  notice              | "notice"
}

pub data SentMail { at: Int, to: Text, kind: MailKind, subject: Text, body: Text }

// Returns what the relay has been given so far, in order. For just one person's, pass their name
// or address as `to`.
pub fn sent_mail(since: Checkpoint, to: Str = "") -> List<SentMail> {
  address: Text = if to.is_empty() or to.has('@') { to } else { "{to.lower_ascii()}@example.com" }
  since.outgoing_calls("MAIL {address}").map(call => read(call))
}

fn read(call: OutgoingCall) -> SentMail {
  // Mail puts quotes around a name that has an odd dot.
  to = call.text["MAIL ".size..].cut('\n').0.cut(' ').0.replace("\"", "")
  subject = call.header("subject")
  SentMail { at: call.at, to, kind: kind_of(subject, call.body), subject, body: call.body }
}

fn kind_of(subject: Str, body: Str) -> MailKind {
  match subject {
    "You're invited to the employee share plan" => :invitation
    "Reset your password" => :reset
    "A share plan enrollment period was canceled" => :notice
    _ if not subject.starts_with("If you don't reply") => panic("no such mail is ever sent")
    _ if body.contains("a new invitation. Look for an email") => :reminder_to_sign_up
    else => :reminder
  }
}

// The code in its link to choose a password, if it has one.
pub fn SentMail.code(self) -> Text? {
  Text((try @body.cut_text("https://app.example/reset#").1).cut('\n').0)
}

// Gives "ann" for ann@example.com, and an address at any other domain in full.
fn SentMail.recipient(self) -> Text { @to.trim_suffix("@example.com") }

// Waits for the mail to go, and returns whom each one went to, in alphabetical order.
pub fn mailed(since: Checkpoint) -> List<Text> {
  wait(10s)
  sent_mail(since).map(it => it.recipient()).sorted()
}

// Waits, by default for long enough to try a failed mail again. Then lists each one in the order
// that it went, as in "ann reminder".
pub fn mail_log(since: Checkpoint, to: Str = "", after: Duration = 30m) -> List<Text> {
  wait(after, jumps: after.ms().ceil_div(1m.ms()))
  sent_mail(since, to: to).map(it => "{it.recipient()} {it.kind.label}")
}

// Waits until they've been mailed a link to choose a password, and returns the newest one's code.
pub fn mailed_code(name: Str, since: Checkpoint) -> Text {
  expect becomes_true(20s, () => sent_mail(since, to: name).any(it => it.code() is not none))
  copy (sent_mail(since, to: name).filter_map(it => it.code()).last() else never)
}

// ## Playing the relay by hand

// Restarts the server with the test as its relay. `sent_mail` doesn't see what that's given.
pub fn become_relay() {
  kill()
  listen_at("relay", 2525)
  start(["SMTP=127.0.0.1:2525"])
}

// Says each line as the relay, and returns all that the server says in reply.
pub fn relay_says(lines: [Str]) -> Text {
  lines.flat_map(line => write("relay", "{line}\r\n", 1m).map(it => it.body)).join("")
}
