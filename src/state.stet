// What the server saves. Rows are held in memory, and each change is synced to a log on disk before
// the reply is sent.
import server/members
import server/private_rows { Private }
import server/saved_state
import server/store
import ../share/enrollment { Enrollment, Standing, Terms }
import ../share/reminder { Reminder }
import ./roles { Role }
import ./rules

// A form shows the message that follows each `where`.
pub type UserName = Text
  where not it.is_blank() and it.char_count() <= 100, "Enter a name of up to 100 characters."

pub type PeriodName = Text
  where not it.is_blank() and it.char_count() <= 60, "Enter a name of up to 60 characters."

pub type Note = Text where it.char_count() <= 1_000, "Keep the note to 1,000 characters."

// Periods are numbered from 1, in the order that they opened.
pub type PeriodNumber = Int

// This counts canceled periods too, so unlike a number, it's never used again.
pub type Serial = Int

pub data Period {
  name: PeriodName,
  note: Note,
  terms: Terms,
  deadline: Moment,
  time_zone: Text = "UTC",  // Mail gives the deadline in this, since it can't know the reader's.
}

// One person's part in one period, which README.md calls their record. Everyone who is in the plan
// gets one when a period opens, and anyone else when they answer. mailings.stet says how
// `reminder`, `mailed_at` and a Mailing relate.
pub data Entry {
  enrollment: Enrollment,
  answered_at: Moment? = none,
  reminder: Reminder? = none,
  mailed_at: Moment? = none,  // when a reminder last went, whatever became of any newer one
}

pub fn Entry.was_mailed(self) -> Bool { @mailed_at is not none or @reminder?.is_sent == true }

pub data Cancellation { period: Period, at: Moment }

// The reminders to one person about one period that the relay has been handed.
pub data Mailing {
  unanswered: List<Text> = [],  // the keys of the jobs that are waiting for the relay's answer
  may_have_gone: Bool = false,  // whether it accepted one, or its answer was lost
}

pub data LastCallIndexes { due: store.Due }
pub data ClosingIndexes { due: store.Due }

pub LastCallIndexes is store.Indexes<PeriodNumber, Moment> {
  fn add_keys(edit self, _number: PeriodNumber, time: Moment) { @due.add(time) }
}

pub ClosingIndexes is store.Indexes<PeriodNumber, Moment> {
  fn add_keys(edit self, _number: PeriodNumber, time: Moment) { @due.add(time) }
}

pub type State {
  pub names: store.Table<Text, UserName> = store.Table(),  // by user id
  pub periods: store.Table<PeriodNumber, Period> = store.Table(),
  pub entries: store.Table<(PeriodNumber, Text), Private<Entry>> = store.Table(),  // and user id
  pub cancellations: store.Table<Serial, Cancellation> = store.Table(),
  pub mailings: store.Table<(Text, Serial), Mailing> = store.Table(),  // by user id

  // Where a roster has each person start, by user id. Someone who starts outside the plan has none.
  pub starts: store.Table<Text, Private<Standing>> = store.Table(),

  // When the open period's two jobs are due. Each removes its row once it has run.
  pub last_calls: store.Table<PeriodNumber, Moment, store.InMemory, LastCallIndexes> =
    store.Table(),
  pub closings: store.Table<PeriodNumber, Moment, store.InMemory, ClosingIndexes> = store.Table(),
}

pub State is store.Tables

// A period closes by the clock, so a job that runs late can't let an answer in. The other two tests
// keep it closed if the clock is then set back.
pub fn State.is_open(self, number: PeriodNumber, now: Moment) -> Bool {
  // The rules and the mutations both call this, so only a claim would notice a mistake in it.
  claim result
    == (@periods.row(number) is some(saved)
      and now < saved.deadline
      and number == @periods.size()
      and @closings.row(number) is not none)

  period = @periods.get(number) else return false
  now < period.deadline and number == @latest_number() and @closings.has(number)
}

// What the screens and payroll go by. The clock isn't enough, since an answer that was just in time
// may still be on its way to the disk. The closing is saved after any such answer.
pub fn State.is_final(self, number: PeriodNumber) -> Bool {
  claim result == (@periods.row(number) is not none and @closings.row(number) is none)

  @periods.has(number) and not @closings.has(number)
}

// Returns 0 if no period has opened yet.
pub fn State.latest_number(self) -> PeriodNumber { @periods.size() }

// Starting points can only be set until then. A canceled period doesn't count.
pub fn State.has_begun(self) -> Bool {
  claim result == (@periods.size() > 0)

  @latest_number() > 0
}

// The serial of the open period, if there is one.
pub fn State.latest_serial(self) -> Serial { @periods.size() + @cancellations.size() }

pub const database = saved_state.Database<State>.new()

// Users sign in with an email address that they've shown is theirs. Their session is in a cookie.
pub const store_options: saved_state.Options = saved_state.Options {
  members: members.Options {
    token_transport: :cookie,
    names: :confirmed_emails,
    // This lets one administrator remove another who has left.
    top_role: Role.administrator.rank(),
  },
}

pub State is saved_state.Stored {
  keeps_members = true
  keeps_jobs = true
  staff_role = Role.administrator.rank()

  // This runs after every change, whichever mutation or job made it. If a rule is broken, nothing
  // is saved. The `proved require` after each has it proved never to be broken.
  fn rules(before: State, after: State, edit tx: saved_state.Tx) {
    // A new table won't compile until it's listed here, which is the time to give it rules.
    State {
      names: _,
      periods: _,
      entries: _,
      cancellations: _,
      mailings: _,
      starts: _,
      last_calls: _,
      closings: _,
    } = after

    own_name = tx.keeps_rule(
      "only an administrator can set someone else's name",
      rules.sets_only_own_name(before, after, tx),
    )
    proved require own_name

    by_administrator = tx.keeps_rule(
      "only an administrator can open or change a period",
      rules.periods_by_administrator(before, after, tx),
    )
    proved require by_administrator

    in_turn = tx.keeps_rule(
      "a period opens only after the last one closes",
      rules.opens_in_turn(before, after, tx),
    )
    proved require in_turn

    closed_periods_stay =
      tx.keeps_rule("a closed period never changes", rules.leaves_closed_periods(before, after, tx))
    proved require closed_periods_stay

    never_reopens =
      tx.keeps_rule("a closed period never reopens", rules.never_reopens(before, after))
    proved require never_reopens

    terms_stay = tx.keeps_rule(
      "terms never change, and a deadline only moves later",
      rules.keeps_terms(before, after),
    )
    proved require terms_stay

    in_time = tx.keeps_rule(
      "nothing is entered after the deadline",
      rules.meets_deadline(before, after, tx),
    )
    proved require in_time

    own_answers =
      tx.keeps_rule("nobody answers for someone else", rules.answers_for_oneself(before, after, tx))
    proved require own_answers

    true_times = tx.keeps_rule(
      "an answer's time is when its owner gave it",
      rules.times_answers_truly(before, after, tx),
    )
    proved require true_times

    follows_on = tx.keeps_rule(
      "an entry has its period's terms, and starts from the last period's result",
      rules.starts_from_last_result(before, after),
    )
    proved require follows_on

    leavers_by_administrator = tx.keeps_rule(
      "only an administrator can say who has left the company",
      rules.leavers_by_administrator(before, after, tx),
    )
    proved require leavers_by_administrator

    leavers_are_real = tx.keeps_rule(
      "an entry says that someone has left exactly when their account does",
      rules.leavers_match_accounts(before, after, tx),
    )
    proved require leavers_are_real

    answers_stay = tx.keeps_rule(
      "an entry that has an answer is never removed",
      rules.keeps_answers(before, after),
    )
    proved require answers_stay

    chases_only_affected = tx.keeps_rule(
      "only those whom silence would affect are reminded, once a day at most",
      rules.reminds_only_affected(before, after, tx),
    )
    proved require chases_only_affected

    closes_on_time =
      tx.keeps_rule("a period never closes early", rules.never_closes_early(before, after, tx))
    proved require closes_on_time

    cancels_whole = tx.keeps_rule(
      "a canceled period leaves no entries",
      rules.cancels_whole_periods(before, after),
    )
    proved require cancels_whole

    nobody_is_lost = tx.keeps_rule(
      "everyone in the plan is carried forward",
      rules.carries_everyone(before, after),
    )
    proved require nobody_is_lost

    true_cancellations = tx.keeps_rule(
      "a cancellation is recorded exactly when a period is canceled",
      rules.records_cancellations(before, after),
    )
    proved require true_cancellations

    true_mailings = tx.keeps_rule(
      "nobody counts as mailed about a period without a reminder about it",
      rules.mailings_follow_reminders(before, after),
    )
    proved require true_mailings

    starts_come_first = tx.keeps_rule(
      "only an administrator sets a starting point, and only while there's no period",
      rules.sets_starts_beforehand(before, after, tx),
    )
    proved require starts_come_first
  }

  // This runs after every change too, and on all the rows when another build has saved them.
  fn invariants(before: State, after: State, edit checks: saved_state.Checks) {
    times_match = checks.keeps_rule(
      "an entry has a time exactly when it has an answer",
      rules.times_match_answers(before, after),
    )
    proved require times_match
  }
}
