// What each rule in `State.rules` tests. They compare the data before a change with the data after.
import server/saved_state { Tx }
import ./roles { Role }
import ./state { State }

fn is_administrator(tx: Tx) -> Bool { tx.role >= Role.administrator.rank() }

// ## People

pub fn sets_only_own_name(before: State, after: State, tx: Tx) -> Bool {
  is_administrator(tx) or after.names.all_changes(before.names, (id, _, _) => id == tx.user_id)
}

// ## Periods

pub fn periods_by_administrator(before: State, after: State, tx: Tx) -> Bool {
  after.periods.all_changes(before.periods, (_, _, _) => is_administrator(tx))
}

pub fn opens_in_turn(before: State, after: State, tx: Tx) -> Bool {
  last = before.latest_number()
  after.periods.all_changes(before.periods, (number, old_period, _) => {
    old_period is not none or (number == last + 1 and not before.is_open(last, tx.now))
  })
}

pub fn leaves_closed_periods(before: State, after: State, tx: Tx) -> Bool {
  after.periods.all_changes(before.periods, (number, old_period, _) => {
    old_period is none or before.is_open(number, tx.now)
  })
}

pub fn keeps_terms(before: State, after: State) -> Bool {
  after.periods.all_changes(before.periods, (_, old_period, new_period) => {
    (some(was), some(now)) = (old_period, new_period) else return true
    now.terms == was.terms and now.deadline >= was.deadline
  })
}
