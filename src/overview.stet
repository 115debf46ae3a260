// What an administrator sees of the periods, and of everyone's part in them.
import calls
import server/backend { Now, Staff }
import ../share/edition { Edition }
import ../share/enrollment { Enrollment, Terms }
import ../share/reminder { Reminder }
import ../share/tally { Tally }
import ./access
import ./account
import ./addresses
import ./notice_mail
import ./state { database, Entry, PeriodNumber, State }

pub data PeriodSummary {
  key number: Int,
  name: Text,
  terms: Terms,
  deadline: Moment,
  is_final: Bool,
  tally: Tally,
  contributing: Int,
  has_answers: Bool,
}

pub data Participant {
  key id: Text,
  name: Text,
  email: Text,
  can_be_mailed: Bool,
  is_invited: Bool,
  enrollment: Enrollment,
  reminder: Reminder?,
  mailed_at: Moment?,
  may_remind: Bool,
}

pub data PeriodDetails {
  summary: PeriodSummary,
  note: Text,
  last_call: Moment?,
  participants: List<Participant>,
  to_tell_if_canceled: Int,
}

// Gives the newest first.
export query periods(staff: Staff, db: State, _edition: Edition) -> List<PeriodSummary> {
  db.periods.all().reversed().keys().map(number => summary_of(db, staff, number))
}

// Email addresses are kept with the accounts, which a query that takes `db` can't read.
export query period(staff: Staff, now: Now, number: Int, _edition: Edition) -> PeriodDetails {
  db = database.state()
  PeriodDetails {
    summary: summary_of(db, staff, number),
    note: db.periods.get(number)?.note else "",
    last_call: db.last_calls.get(number),
    participants: entries(db, staff, number).map((id, entry) => {
      member = database.members().get(id)
      Participant {
        id,
        name: account.name_of(db, id),
        email: member?.name else "",
        can_be_mailed: addresses.can_be_mailed(member?.name else ""),
        is_invited: member?.invited == true,
        enrollment: entry.enrollment,
        reminder: entry.reminder,
        mailed_at: entry.mailed_at,
        may_remind: entry.enrollment.needs_chasing()
          and not reminder.is_too_soon(entry.reminder, entry.mailed_at, now),
      }
    }),
    to_tell_if_canceled: if db.is_open(number, now) {
      notice_mail.to_tell(db, staff, number).size
    } else {
      0
    },
  }
}

fn summary_of(db: State, staff: Staff, number: PeriodNumber) -> PeriodSummary {
  // The screen calls the results final exactly when payroll can have them.
  claim if succeeds { result.is_final == (db.closings.row(number) is none) }

  saved = db.periods.get(number) else fail calls.not_found("There's no such period.")
  everyone = entries(db, staff, number).map((_, entry) => entry.enrollment)
  PeriodSummary {
    number,
    name: saved.name,
    terms: saved.terms,
    deadline: saved.deadline,
    is_final: db.is_final(number),
    tally: Tally(everyone),
    contributing: everyone.count(it => it.outcome() is :contributing(_)),
    has_answers: everyone.any(it => it.answer is not none),
  }
}

// Everyone who was in the plan when the period opened, or has answered, by id.
pub fn entries(db: State, staff: Staff, number: PeriodNumber) -> Map<Text, Entry> {
  claim every id: Text {
    result.get(id) == match access.entry_of(db, staff, number, id) {
      some(entry) if entry.enrollment.before is not :out or entry.enrollment.answer is not none =>
        some(entry)
      else => none
    }
  }

  var found = Map<Text, Entry>()
  for (_, id) in db.entries.all().under(number).keys() {
    entry = access.entry_of(db, staff, number, id) else continue
    if entry.enrollment.before is not :out or entry.enrollment.answer is not none {
      found[id] = entry
    }
  }

  found
}
