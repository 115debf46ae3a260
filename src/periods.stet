// Opening periods.
import calls
import tzdata
import server/backend { Staff, Tx }
import server/members { Members }
import server/private_rows { Private }
import ../share/edition { Edition }
import ../share/enrollment { Enrollment, Standing, Terms }
import ./access
import ./account
import ./last_call
import ./state { database, Entry, Period, PeriodNumber, State }

pub type PeriodName = state.PeriodName
pub type Note = state.Note

pub data NewPeriod { name: PeriodName, note: Note, terms: Terms, deadline: Moment, time_zone: Text }

// A deadline can never be brought forward, so a slip in the year would hold the plan up for as
// long.
const max_days_ahead = 90

// What the next period would start from: a standing for each person who is in the plan.
pub data Outlook { standings: List<Standing>, last_terms: Terms? }

export query outlook(staff: Staff, _edition: Edition) -> Outlook {
  (db, accounts) = (database.state(), database.members())
  last = db.latest_number()
  results = ids_in(db, last)
    .filter(id => not account.has_left_company(accounts, id))
    .map(id => result_of(db, staff, last, id))
  Outlook {
    standings: results.filter(it => it is not :out),
    last_terms: db.periods.get(last)?.terms,
  }
}

// Everyone who may have ended period `last` in the plan. Starting points stand for period 0.
fn ids_in(db: State, last: PeriodNumber) -> List<Text> {
  if last == 0 { return db.starts.all().keys() }
  db.entries.all().under(last).keys().map(key => key.1)
}

fn result_of(db: State, staff: Staff, last: PeriodNumber, id: Str) -> Standing {
  if last == 0 { return access.start_of(db, staff, id) }
  access.entry_of(db, staff, last, id)?.enrollment.outcome() else :out
}

export mutation open(staff: Staff, edit db: State, edit tx: Tx, new: NewPeriod) -> Int {
  last = db.latest_number()
  if db.is_open(last, tx.now) {
    fail calls.invalid("A period is already open. The next can open once its deadline has passed.")
  }

  check_deadline(new.deadline, tx.now)
  NewPeriod { name, note, terms, deadline, .. } = new
  time_zone = if tzdata.load(new.time_zone) is none { "UTC" } else { new.time_zone }
  db.periods.insert(last + 1, Period { name, note, terms, deadline, time_zone })
  schedule(edit db, last + 1, deadline, tx.now)
  carry_forward(edit db, staff, last, terms, tx.members)
  last + 1
}

// Gives everyone who ended period `last` in the plan an entry in the next one.
fn carry_forward(
  edit db: State,
  staff: Staff,
  last: PeriodNumber,
  terms: Terms,
  accounts: Members,
) {
  spec earlier = db
  ids = ids_in(db, last)
  for done, id in ids {
    // The proofs of `State.rules` need to know that the loop adds these entries, and no others.
    invariant every passed in ids[..done] {
      carried_entry(earlier, staff, last, passed, terms, accounts) is none
        or db.entries.row((last + 1, passed)) is not none
    }

    invariant identical(db, State { ..earlier, entries: db.entries })
    invariant every key: (PeriodNumber, Text) {
      identical(db.entries.row(key), earlier.entries.row(key))
        or (key.0 == last + 1
          and earlier.entries.row(key) is none
          and identical(
            db.entries.row(key),
            carried_entry(earlier, staff, last, key.1, terms, accounts),
          ))
    }

    if carried_entry(db, staff, last, id, terms, accounts) is some(entry) {
      db.entries.insert((last + 1, id), entry)
    }
  }
}

fn carried_entry(
  db: State,
  staff: Staff,
  last: PeriodNumber,
  id: Str,
  terms: Terms,
  accounts: Members,
) -> Private<Entry>? {
  before = result_of(db, staff, last, id)
  if before is :out { return none }
  has_left_company = account.has_left_company(accounts, id)
  Private(id, Entry { enrollment: Enrollment { terms, before, has_left_company } })
}

pub fn schedule(edit db: State, number: PeriodNumber, deadline: Moment, now: Moment) {
  db.last_calls.put(number, last_call.time_for(deadline, now))
  db.closings.put(number, deadline)
}

pub fn check_deadline(deadline: Moment, now: Moment) {
  if deadline <= now { fail calls.invalid("That deadline has already passed.") }
  if deadline > now + 24h * max_days_ahead {
    fail calls.invalid("Choose a deadline within the next {max_days_ahead} days.")
  }
}
