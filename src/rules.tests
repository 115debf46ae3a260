// These tests break each rule on purpose. The mutations never do, so nothing else would notice if a
// rule were weakened or removed.
import server/members
import server/saved_state
import ../share/reminder { Reminder }
import ./state { Cancellation, database, Period }
import ../share/enrollment { Answer, Enrollment, Terms }

// Spring has closed by noon, and Fall is open until midnight.
const noon = Moment.epoch() + 12h
const midnight = Moment.epoch() + 24h
const terms = Terms { limit: 10, needs_fresh_answers: false }

fn period(deadline: Moment) -> Period { Period { name: "A period", note: "", terms, deadline } }

fn entry(
  owner: Str,
  before: Standing,
  answer: Answer? = none,
  at: Moment = noon,
) -> Private<Entry> {
  enrollment = Enrollment { terms, before, answer }
  Private(owner, Entry { enrollment, answered_at: answer.map(_ => at) })
}

// Ann chose 8% in Spring, and hasn't answered in Fall.
fn sample_state() -> State {
  var sample = State {}
  sample.periods.insert(1, period(noon - 1h))
  sample.periods.insert(2, period(midnight))
  sample.closings.insert(2, midnight)
  sample.entries.insert((1, "ann"), entry("ann", :out, :contribute(8)))
  sample.entries.insert((2, "ann"), entry("ann", :contributing(8)))
  sample
}

// Returns the name of the first rule that the edit breaks, or "" if it's allowed.
fn broken_by(user_id: Str, at: Moment = noon, make_edit: fn(edit State)) -> Text {
  role = if user_id == "admin" { Role.administrator } else { Role.employee }
  before = sample_state()
  var after = copy before, tx = saved_state.fake_tx(user_id, at, role.rank())
  make_edit(edit after)
  saved_state.run_rules(before, after, edit tx)
  first_broken(tx)
}

fn first_broken(tx: Tx) -> Text {
  if tx.broken_rule is some(error) { "{error.text()}" } else { "" }
}

test "only an administrator can set someone else's name" {
  expect broken_by(each("ann", "admin"), db => db.names.put("ann", "Ann")) == ""
  expect broken_by("bo", db => db.names.put("ann", "Ann"))
    == "only an administrator can set someone else's name"
}

test "only an administrator can open or change a period" {
  rule = "only an administrator can open or change a period"
  expect broken_by("ann", db => db.periods.put(2, period(midnight + 1h))) == rule
  expect broken_by("ann", at: midnight, db => db.periods.put(3, period(midnight + 1h))) == rule
}

test "a period opens only after the last one closes" {
  (rule, next) = ("a period opens only after the last one closes", period(midnight + 1h))
  expect broken_by("admin", at: midnight, db => {
    db.periods.put(3, next)
    db.closings.put(3, next.deadline)
    db.entries.put((3, "ann"), entry("ann", :contributing(8)))
  }) == ""

  expect broken_by("admin", at: midnight - 1ms, db => db.periods.put(3, next)) == rule
  expect broken_by("admin", at: midnight, db => db.periods.put(4, next)) == rule
}

test "a closed period never changes, even if the clock is set back" {
  (rule, later) = ("a closed period never changes", period(midnight + 1h))
  expect broken_by("admin", at: midnight, db => db.periods.put(2, later)) == rule
  expect broken_by("admin", at: midnight, db => db.periods.remove(2)) == rule
  expect broken_by("admin", at: each(noon, noon - 2h), db => db.periods.put(1, later)) == rule
}

test "a period never closes early, and never reopens" {
  expect broken_by("", at: midnight, db => db.closings.remove(2)) == ""
  expect broken_by("", at: midnight - 1ms, db => db.closings.remove(2))
    == "a period never closes early"
  expect broken_by("admin", db => db.closings.put(1, midnight)) == "a closed period never reopens"
}

test "terms never change, and a deadline only moves later" {
  rule = "terms never change, and a deadline only moves later"
  other_terms = each(
    Terms { ..terms, minimum: 2 },
    Terms { ..terms, limit: 11 },
    Terms { ..terms, needs_fresh_answers: true },
  )
  changed = Period { ..period(midnight), terms: other_terms }
  expect broken_by("admin", db => db.periods.put(2, changed)) == rule
  expect broken_by("admin", db => db.periods.put(2, period(midnight - 1ms))) == rule
  expect broken_by("admin", db => db.periods.put(2, period(midnight + 1h))) == ""
}

test "nothing is entered after the deadline" {
  (rule, leaving) =
    ("nothing is entered after the deadline", entry("ann", :contributing(8), :leave))
  just_in_time = entry("ann", :contributing(8), :leave, at: midnight - 1ms)
  expect broken_by("ann", at: midnight - 1ms, db => db.entries.put((2, "ann"), just_in_time)) == ""
  expect broken_by("ann", at: midnight, db => db.entries.put((2, "ann"), leaving)) == rule
  expect broken_by("ann", db => db.entries.put((1, "ann"), entry("ann", :out, :leave))) == rule
  expect broken_by("ann", db => db.entries.put((3, "ann"), leaving)) == rule
}

test "nobody answers for someone else" {
  (rule, leaving) = ("nobody answers for someone else", entry("ann", :contributing(8), :leave))
  expect broken_by(each("bo", "admin"), db => db.entries.put((2, "ann"), leaving)) == rule
  expect broken_by("admin", db => db.entries.put((2, "bo"), entry("bo", :out, :contribute(1))))
    == rule
  expect broken_by("bo", db => db.entries.put((2, "ann"), entry("bo", :contributing(8)))) == rule
}

test "an answer's time is when its owner gave it" {
  leaving = Enrollment { terms, before: :contributing(8), answer: :leave }
  row = Private("ann", Entry { enrollment: leaving, answered_at: each(none, some(noon - 1ms)) })
  expect broken_by("ann", db => db.entries.put((2, "ann"), row))
    == "an answer's time is when its owner gave it"

  var before = State {}
  before.entries.put((2, "ann"), entry("ann", :out, :leave, at: noon - 1h))
  var after = copy before
  after.entries.put((2, "ann"), entry("ann", :out, :leave, at: noon))
  expect times_answers_truly(before, after, saved_state.fake_tx("ann", noon))
  expect not times_answers_truly(before, after, saved_state.fake_tx("admin", noon))
}

test "an entry has a time exactly when it has an answer" {
  silent = Enrollment { terms, before: :contributing(8) }
  row = Private("ann", Entry { enrollment: silent, answered_at: noon })
  expect broken_by("ann", db => db.entries.put((2, "ann"), row))
    == "an entry has a time exactly when it has an answer"

  var restored = State {}
  restored.entries.put((2, "ann"), Private("ann", Entry {
    enrollment: Enrollment { ..silent, answer: :leave },
  }))

  expect not times_match_answers(State {}, restored)
}

test "an entry has its period's terms, and starts from the last period's result" {
  rule = "an entry has its period's terms, and starts from the last period's result"
  expect broken_by("ann", db => db.entries.put((2, "ann"), entry("ann", :contributing(9)))) == rule
  expect broken_by("bo", db => db.entries.put((2, "bo"), entry("bo", :paused(5)))) == rule

  looser = Enrollment { terms: Terms { ..terms, limit: 50 }, before: :out }
  row = Private("bo", Entry { enrollment: looser })
  expect broken_by("bo", db => db.entries.put((2, "bo"), row)) == rule
}

test "everyone in the plan is carried forward" {
  rule = "everyone in the plan is carried forward"
  expect broken_by("admin", at: midnight, db => db.periods.put(3, period(midnight + 1h))) == rule
  expect broken_by("admin", db => db.entries.remove((2, "ann"))) == rule
}

test "someone who is paused has to be carried forward, and someone who has left the plan needn't be" {
  (answer, must_be_carried) = each((Answer.pause, true), (Answer.leave, false))
  var before = sample_state()
  before.entries.put((2, "bo"), entry("bo", :contributing(5), answer))
  var after = copy before
  after.periods.put(3, period(midnight + 1h))
  after.entries.put((3, "ann"), entry("ann", :contributing(8)))
  expect carries_everyone(before, after) == not must_be_carried
}

test "only an administrator can say who has left the company" {
  gone = Enrollment { terms, before: :contributing(8), has_left_company: true }
  row = Private("ann", Entry { enrollment: gone })
  expect broken_by(each("ann", "bo"), db => db.entries.put((2, "ann"), row))
    == "only an administrator can say who has left the company"
}

test "a reminder's day counts from the last mail too, which is never forgotten" {
  (gap, is_forgotten) = (each(24h, 24h - 1ms), each(false, true))
  mailed = Entry {
    enrollment: Enrollment { terms, before: :contributing(11) },
    mailed_at: noon - gap,
  }

  var before = State {}, reminded = Entry { ..mailed, reminder: Reminder { queued_at: noon } }
  if is_forgotten { reminded.mailed_at = none }
  before.entries.put((2, "bo"), Private("bo", mailed))
  var after = copy before
  after.entries.put((2, "bo"), Private("bo", reminded))
  expect reminds_only_affected(before, after, saved_state.fake_tx("admin", noon))
    == (gap == 24h and not is_forgotten)
}

test "an entry says that someone has left exactly when their account does" {
  (is_disabled, is_marked, is_new) = (each(false, true), each(false, true), each(false, true))
  var tx = saved_state.fake_tx("admin", noon, Role.administrator.rank())
  id = copy members.add_account(edit tx, "bo@example.com", members.no_password(), database).id
  if is_disabled {
    members.disable(edit tx, id, members.allowed_by_app(), database)
  }

  var before = sample_state()
  if not is_new { before.entries.put((2, id), marked_entry(id, not is_marked)) }
  var after = copy before
  after.entries.put((2, id), marked_entry(id, is_marked))
  saved_state.run_rules(before, after, edit tx)
  rule = "an entry says that someone has left exactly when their account does"
  expect first_broken(tx) == if is_marked == is_disabled { "" } else { rule }
}

fn marked_entry(owner: Str, has_left_company: Bool) -> Private<Entry> {
  Private(owner, Entry { enrollment: Enrollment { terms, before: :out, has_left_company } })
}

test "a period is canceled with all of its entries, and only if none has an answer" {
  expect broken_by("admin", db => db.periods.remove(2)) == "a canceled period leaves no entries"

  var before = sample_state()
  before.entries.put((2, "admin"), entry("admin", :out, :contribute(5)))
  var after = copy before
  after.entries.remove((2, "ann"))
  expect keeps_answers(before, after)
  after.entries.remove((2, "admin"))
  expect not keeps_answers(before, after)
}

test "only those whom silence would affect are reminded, once a day at most" {
  reminder = Reminder { queued_at: noon }
  unaffected = Entry { enrollment: Enrollment { terms, before: :contributing(8) }, reminder }
  expect broken_by("admin", db => db.entries.put((2, "ann"), Private("ann", unaffected)))
    == "only those whom silence would affect are reminded, once a day at most"

  (gap, is_allowed) = each((24h, true), (24h - 1ms, false))
  dropping = Enrollment { terms, before: :contributing(11) }
  var before = State {}
  before.entries.put((2, "bo"), Private("bo", Entry {
    enrollment: dropping,
    reminder: Reminder { queued_at: noon - gap },
  }))

  var after = copy before
  after.entries.put((2, "bo"), Private("bo", Entry { enrollment: dropping, reminder }))
  expect reminds_only_affected(before, after, saved_state.fake_tx("admin", noon)) == is_allowed
}

test "a cancellation is recorded exactly when a period is canceled" {
  rule = "a cancellation is recorded exactly when a period is canceled"
  (is_canceled, serial, deadline) =
    (each(false, true), each(none, some(2), some(3)), each(midnight, noon))
  broken = broken_by("admin", db => {
    if is_canceled {
      db.entries.remove((2, "ann"))
      db.periods.remove(2)
    }

    if serial is some(key) {
      db.cancellations.put(key, Cancellation { period: period(deadline), at: noon })
    }
  })

  is_right = if is_canceled { serial == 2 and deadline == midnight } else { serial is none }
  expect broken == if is_right { "" } else { rule }

  var before = State {}
  before.cancellations.put(1, Cancellation { period: period(midnight), at: noon })
  expect not records_cancellations(before, State {})
}

test "nobody counts as mailed about a period without a reminder about it" {
  mailing = each(Mailing { unanswered: ["a job"] }, Mailing { may_have_gone: true })
  expect broken_by("", db => db.mailings.put(("ann", 2), mailing))
    == "nobody counts as mailed about a period without a reminder about it"

  (is_sent, serial) = (each(false, true), each(1, 2))
  var before = sample_state()
  before.entries.put((2, "bo"), Private("bo", Entry {
    enrollment: Enrollment { terms, before: :contributing(11) },
    reminder: Reminder { queued_at: noon, is_sent },
  }))

  var after = copy before
  after.mailings.put(("bo", serial), mailing)
  expect mailings_follow_reminders(before, after)
    == (serial == 2 and is_sent == mailing.may_have_gone)
}

// Returns the first rule that's broken by an edit made before any period, when Ann starts at 8%.
fn broken_beforehand(role: Role = :administrator, make_edit: fn(edit State)) -> Text {
  var before = State {}
  before.starts.put("ann", Private("ann", Standing.contributing(8)))
  var after = copy before, tx = saved_state.fake_tx("ann", noon, role.rank())
  make_edit(edit after)
  saved_state.run_rules(before, after, edit tx)
  first_broken(tx)
}

fn open_first(edit db: State) {
  db.periods.put(1, period(midnight))
  db.closings.put(1, midnight)
}

test "only an administrator sets a starting point, and only while there's no period" {
  rule = "only an administrator sets a starting point, and only while there's no period"
  raised = Private("ann", Standing.contributing(9))
  expect broken_beforehand(db => db.starts.put("ann", raised)) == ""
  expect broken_beforehand(role: :employee, db => db.starts.put("ann", raised)) == rule
  expect broken_beforehand(role: :employee, db => db.starts.remove("ann")) == rule
  expect broken_beforehand(db => db.starts.put("bo", raised)) == rule
  expect broken_by("admin", at: each(noon, midnight), db => db.starts.put("ann", raised)) == rule
  expect broken_beforehand(db => {
    open_first(edit db)
    db.entries.put((1, "ann"), entry("ann", :contributing(8)))
    db.starts.put("ann", raised)
  }) == rule
}

test "the first period has to begin from everyone's starting point" {
  (before, rule) = each(
    (Standing.contributing(8), ""),
    (:out, "an entry has its period's terms, and starts from the last period's result"),
  )
  expect broken_beforehand(db => {
    open_first(edit db)
    db.entries.put((1, "ann"), entry("ann", before))
  }) == rule

  expect broken_beforehand(db => open_first(edit db)) == "everyone in the plan is carried forward"
}
