// What each rule in `State.rules` and `State.invariants` tests. They compare the data before a
// change with the data after.
import server/private_rows { Private }
import server/saved_state { Tx }
import ../share/enrollment { Standing }
import ./roles { Role }
import ./state { Entry, Mailing, PeriodNumber, State }

fn is_administrator(tx: Tx) -> Bool { tx.role >= Role.administrator.rank() }

// ## People

pub fn sets_only_own_name(before: State, after: State, tx: Tx) -> Bool {
  is_administrator(tx) or after.names.all_changes(before.names, (id, _, _) => id == tx.user_id)
}

pub fn sets_starts_beforehand(before: State, after: State, tx: Tx) -> Bool {
  after.starts.all_changes(before.starts, (id, _, new_row) => {
    is_administrator(tx)
      and not before.has_begun()
      and not after.has_begun()
      and (new_row is none or new_row?.owner == id)
  })
}

// ## Periods

pub fn periods_by_administrator(before: State, after: State, tx: Tx) -> Bool {
  after.periods.all_changes(before.periods, (_, _, _) => is_administrator(tx))
}

pub fn opens_in_turn(before: State, after: State, tx: Tx) -> Bool {
  last = before.latest_number()
  after.periods.all_changes(before.periods, (number, old_period, _) => {
    old_period is not none or (number == last + 1 and not before.is_open(last, tx.now))
  })
}

pub fn leaves_closed_periods(before: State, after: State, tx: Tx) -> Bool {
  after.periods.all_changes(before.periods, (number, old_period, _) => {
    old_period is none or before.is_open(number, tx.now)
  })
}

pub fn never_reopens(before: State, after: State) -> Bool {
  after.closings.all_changes(before.closings, (number, old_time, _) => {
    old_time is not none or not before.periods.has(number)
  })
}

pub fn never_closes_early(before: State, after: State, tx: Tx) -> Bool {
  after.closings.all_changes(before.closings, (number, _, new_time) => {
    period = after.periods.get(number) else return true
    new_time is not none or tx.now >= period.deadline
  })
}

pub fn keeps_terms(before: State, after: State) -> Bool {
  after.periods.all_changes(before.periods, (_, old_period, new_period) => {
    (some(was), some(now)) = (old_period, new_period) else return true
    now.terms == was.terms and now.deadline >= was.deadline
  })
}

// ## Entries

// A claim in main.stet only lets this be reached from `State.rules` and `State.invariants`.
fn inside<T: Copy>(stored: Private<T>?) -> T? {
  row = try stored
  row.read(private_rows.read_as(row.owner))
}

// A starting point stands for the result of the period before the first.
fn result_of(db: State, number: PeriodNumber, id: Str) -> Standing {
  if number == 0 { return inside(db.starts.get(id)) else :out }
  inside(db.entries.get((number, id)))?.enrollment.outcome() else :out
}

pub fn meets_deadline(before: State, after: State, tx: Tx) -> Bool {
  after.entries.all_changes(before.entries, ((number, _), _, _) => {
    if before.periods.has(number) {
      before.is_open(number, tx.now)
    } else {
      after.is_open(number, tx.now)
    }
  })
}

pub fn answers_for_oneself(before: State, after: State, tx: Tx) -> Bool {
  after.entries.all_changes(before.entries, ((_, id), old_row, new_row) => {
    is_same_answer = inside(old_row)?.enrollment.answer == inside(new_row)?.enrollment.answer
    (is_same_answer or id == tx.user_id) and (new_row is none or new_row?.owner == id)
  })
}

pub fn times_answers_truly(before: State, after: State, tx: Tx) -> Bool {
  after.entries.all_changes(before.entries, ((_, id), old_row, new_row) => {
    (was, now) = (inside(old_row), inside(new_row))
    if now?.enrollment.answer is none { return true }
    is_untouched =
      was?.enrollment.answer == now?.enrollment.answer and was?.answered_at == now?.answered_at
    is_untouched or (id == tx.user_id and now?.answered_at == tx.now)
  })
}

// The screen goes by an entry's time, and the result by its answer. A proof starts from any rows at
// all, so this lets off a row that was wrong already. At a start, every row counts as new.
pub fn times_match_answers(before: State, after: State) -> Bool {
  after.entries.all_changes(before.entries, (_, old_row, new_row) => {
    time_matches_answer(new_row) or not time_matches_answer(old_row)
  })
}

fn time_matches_answer(stored: Private<Entry>?) -> Bool {
  entry = inside(stored) else return true
  (entry.answered_at is none) == (entry.enrollment.answer is none)
}

// An Enrollment works out its outcome from its own fields, so this ties them to the other rows.
pub fn starts_from_last_result(before: State, after: State) -> Bool {
  after.entries.all_changes(before.entries, ((number, id), old_row, new_row) => {
    now = inside(new_row)?.enrollment else return true
    if inside(old_row)?.enrollment is some(was) {
      return now.terms == was.terms and now.before == was.before
    }

    after.periods.get(number)?.terms == now.terms
      and now.before == result_of(before, number - 1, id)
  })
}

pub fn leavers_by_administrator(before: State, after: State, tx: Tx) -> Bool {
  is_administrator(tx) or after.entries.all_changes(before.entries, (_, old_row, new_row) => {
    has_left(old_row) == has_left(new_row)
  })
}

// The mark stops a contribution, so it's tested whenever it's set, cleared or first written. A rule
// can't see which accounts have changed, so `people.set_has_left` claims that the mark follows
// them.
pub fn leavers_match_accounts(before: State, after: State, tx: Tx) -> Bool {
  after.entries.all_changes(before.entries, ((_, id), old_row, new_row) => {
    is_same_mark = old_row is not none and has_left(old_row) == has_left(new_row)
    new_row is none or is_same_mark or has_left(new_row) == (tx.members.get(id)?.disabled == true)
  })
}

fn has_left(stored: Private<Entry>?) -> Bool { inside(stored)?.enrollment.has_left_company == true }

pub fn reminds_only_affected(before: State, after: State, tx: Tx) -> Bool {
  after.entries.all_changes(before.entries, (_, old_row, new_row) => {
    entry = inside(new_row) else return true

    // A mail that has gone is never forgotten, or the next could follow it too soon.
    mailed_at = inside(old_row)?.mailed_at
    if entry.mailed_at != mailed_at and entry.mailed_at != tx.now { return false }

    (last, next) = (inside(old_row)?.reminder?.queued_at, entry.reminder?.queued_at)
    if next is none or next == last { return true }
    entry.enrollment.needs_chasing()
      and next == tx.now
      and (last.map(at => tx.now >= at + 24h) else true)
      and (mailed_at.map(at => tx.now >= at + 24h) else true)
  })
}

pub fn keeps_answers(before: State, after: State) -> Bool {
  after.entries.all_changes(before.entries, (_, old_row, new_row) => {
    new_row is not none or inside(old_row)?.enrollment.answer is none
  })
}

pub fn cancels_whole_periods(before: State, after: State) -> Bool {
  after.periods.all_changes(before.periods, (number, _, new_period) => {
    new_period is not none or after.entries.count_under(number) == 0
  })
}

pub fn carries_everyone(before: State, after: State) -> Bool {
  keeps_entries = after.entries.all_changes(before.entries, ((number, _), _, new_row) => {
    new_row is not none or not after.periods.has(number)
  })

  keeps_entries and after.periods.all_changes(before.periods, (number, old_period, _) => {
    if old_period is not none { return true }
    if number == 1 {
      return before.starts.all().keys().all(id => {
        result_of(before, 0, id) is :out or after.entries.has((1, id))
      })
    }

    before.entries.all().under(number - 1).keys().all(((_, id)) => {
      result_of(before, number - 1, id) is :out or after.entries.has((number, id))
    })
  })
}

// ## What notices go by

pub fn records_cancellations(before: State, after: State) -> Bool {
  (number, serial) = (before.latest_number(), before.latest_serial())
  are_real = after.cancellations.all_changes(before.cancellations, (key, old_row, new_row) => {
    (none, some(cancellation)) = (old_row, new_row) else return false
    key == serial
      and before.periods.get(number) == cancellation.period
      and not after.periods.has(number)
  })

  are_real and after.periods.all_changes(before.periods, (_, _, new_period) => {
    new_period is not none or after.cancellations.has(serial)
  })
}

pub fn mailings_follow_reminders(before: State, after: State) -> Bool {
  after.mailings.all_changes(before.mailings, ((id, serial), old_row, new_row) => {
    (was, now) = (old_row else Mailing {}, new_row else Mailing {})
    entry = if serial == before.latest_serial() {
      inside(before.entries.get((before.latest_number(), id)))
    } else {
      none
    }

    is_handed_over = now.unanswered.size > was.unanswered.size
    is_found_gone = now.may_have_gone and not was.may_have_gone
    (not is_handed_over or entry?.reminder?.is_sent == false)
      and (not is_found_gone or not was.unanswered.is_empty() or entry?.was_mailed() == true)
  })
}
