// Runs the real server beside a payroll clerk's ledger, which is written from SPEC.md and NOTES.md
// and calls none of the app's rules. This covers what joins the proved parts: rosters, the
// lists, the forecast, the mail and the payroll file.
import calls { Edit, Seen }
import random
import sim
import server/scenarios { Checkpoint, TestClient, anonymous, checkpoint, kill, start, wait }
import ../share/edition { this_edition }
import ../share/enrollment { Answer, Enrollment, Terms }
import ../share/tally { Tally }
import ./amending
import ./answers
import ./history
import ./overview
import ./people
import ./periods
import ./reminders
import ./helpers/scenes { play }
import ./helpers/sent_mail { mailed }
import ./helpers/steps {
  id_of, import_roster, invited, latest_period, open_period, payroll_lines, proposal_for,
  question_for, reply, signed_in,
}

// One person's line in the ledger. The two percentages are how the last period ended, or what the
// latest roster said before there was one.
data Employee {
  name: Text,
  mailbox: Text,  // what's before the @ in their address
  id: Text,
  client: TestClient,
  on_file: Int = 0,
  deducted: Int = 0,
  past_deductions: List<Int> = [],
  has_left: Bool = false,
  is_invited: Bool = false,  // They never accept.
  answer: Answer? = none,
  is_reminded: Bool = false,
}

// Returns the percentage that would be on file, and the one deducted, if the period closed now.
fn Employee.result(self, terms: Terms) -> (Int, Int) {
  carried = min(@on_file, terms.limit)
  if @has_left { return (0, 0) }
  match @answer {
    some(:contribute(percent)) => (percent, percent)
    some(:pause) => (carried, 0)
    some(:leave) => (0, 0)
    none if terms.needs_fresh_answers or @on_file < terms.minimum => (0, 0)
    none => (carried, carried)
  }
}

fn Employee.is_chased(self, terms: Terms) -> Bool {
  not @has_left and @answer is none and @result(terms).0 < @on_file
}

fn Employee.takes_part(self) -> Bool { @on_file > 0 or @answer is not none }

fn Employee.can_sign_in(self) -> Bool { not @has_left and not @is_invited }

type Ledger { admin: TestClient, everyone: List<Employee>, rng: random.Rng, closed: Int = 0 }

test "through any run of periods, the server agrees with a clerk's ledger" (seed: sim.Seed)
    with scenarios {
  set_time_limit(2m)
  play(() => {
    everyone = ["ann", "bo", "cy"].map(name => {
      (client, id) = invited(name)
      Employee { name, mailbox: name, id, client }
    })

    var ledger = Ledger { admin: signed_in("admin"), everyone, rng: random.new(seed) }
    for _ in 0..6 { ledger.run_period() }
  })
}

// With only three, a percentage is often at the limit, and as often over it.
fn Ledger.any_percent(edit self) -> Int { 3 + 3 * @rng.below(3) }

fn Ledger.run_period(edit self) {
  if @rng.below(5) == 0 { @toggle_has_left(@rng.below(@everyone.size)) }
  for _ in 0..@rng.below(4) { @import_any_roster(sets_starts: @closed == 0) }
  if @rng.below(3) == 0 { @correct_address() }
  limit = @any_percent()
  minimum = if @rng.below(2) == 0 { 1 } else { min(@any_percent(), limit) }
  terms = Terms { minimum, limit, needs_fresh_answers: @rng.below(4) == 0 }
  standings = @admin.send(Server.periods.outlook(this_edition)).standings
  expect Tally(standings.map(before => Enrollment { terms, before })) == @tally(terms)

  open_period(@admin, "A period", limit, is_fresh: terms.needs_fresh_answers, minimum: minimum)
  @compare_open_period(terms)
  for _ in 0..@rng.below(7) {
    who = @rng.below(@everyone.size)
    match @rng.below(17) {
      0..=5 => @reply(who, terms, :contribute(@any_percent()))
      6 | 7 => @reply(who, terms, :pause)
      8 => @reply(who, terms, :leave)
      9 => @reply(who, terms, none)
      10 => @toggle_has_left(who)
      11 => {
        since = checkpoint()
        _ = @admin.post_call(Server.reminders.send(@closed + 1, @everyone.map(it => it.id)))
        @expect_reminders(terms, since)
      }
      12 => if @cancel() { return }
      13 => @import_any_roster(sets_starts: false)
      14 | 15 => @correct_address()
      else => {
        kill()
        start([])
      }
    }

    @compare_open_period(terms)
  }

  @close(terms)
}

// The roster has some of the staff, who may include Di. She's new the first time.
fn Ledger.import_any_roster(edit self, sets_starts: Bool) {
  has_percent = @rng.below(5) > 0
  var file = if has_percent { "Email,Name,Percent,Paused\n" } else { "Email,Name\n" }
  var to_invite = List<Text>(), to_change = List<(Text, Int, Int)>()
  for name in ["ann", "bo", "cy", "di"] {
    if @rng.below(3) == 0 { continue }
    percent = 3 * @rng.below(4)
    is_paused = percent > 0 and @rng.below(3) == 0
    mailbox = @everyone.first_where(it => it.name == name)?.mailbox else name
    file.add("{mailbox}@example.com,{name}")
    file.add(if has_percent { ",{percent},{if is_paused { "yes" } else { "" }}\n" } else { "\n" })

    if not @everyone.any(it => it.name == name) {
      to_invite.push(name)
      @everyone.push(Employee { name, mailbox, id: "", client: anonymous(), is_invited: true })
    }

    if not sets_starts or not has_percent { continue }
    edit person = @everyone[@everyone.find_where(it => it.name == name) else never]
    start = (percent, if is_paused { 0 } else { percent })
    if start != (person.on_file, person.deducted) and not to_invite.has(name) {
      to_change.push((person.id, person.on_file, percent))
    }

    (person.on_file, person.deducted) = start
  }

  (shown, since) = (proposal_for(@admin, file).effect, checkpoint())
  expect shown.newcomers.map(it => it.name) == to_invite
  expect shown.changes.map(it => (it.id, it.was.kept_percent(), it.becomes.kept_percent()))
    == to_change
  import_roster(@admin, file)
  expect mailed(since) == to_invite
  for edit person in @everyone { person.id = id_of(@admin, person.mailbox) }
}

fn Ledger.reply(edit self, who: Int, terms: Terms, answer: Answer?) {
  edit person = @everyone[who]
  if not person.can_sign_in() { return }
  seen = Seen.of(question_for(person.client))
  status = person.client.post_call(match answer {
    some(given) => Server.answers.give(seen, given)
    none => Server.answers.take_back(seen)
  }).status()

  is_allowed = match answer {
    some(:contribute(percent)) => terms.minimum <= percent <= terms.limit
    some(:pause) => person.deducted > 0
    else => true
  }

  expect status == if is_allowed { 200 } else { 400 }
  if is_allowed { person.answer = answer }
}

fn Ledger.toggle_has_left(edit self, who: Int) {
  edit person = @everyone[who]
  person.has_left = not person.has_left
  @admin.send(Server.people.set_has_left(person.id, person.has_left))
  if person.can_sign_in() { person.client = signed_in(person.name) }
}

// Nothing else in the ledger changes. Only Di can be corrected, so she's picked most.
fn Ledger.correct_address(edit self) {
  edit person = @everyone[min(@rng.below(8), @everyone.size - 1)]
  (was, now) = ("{person.mailbox}@example.com", "{person.mailbox}x@example.com")
  since = checkpoint()
  status = @admin.post_call(Server.people.correct_address(person.id, Edit.of(was, now))).status()
  is_allowed = person.is_invited and not person.has_left
  expect (status == 200) == is_allowed and status < 500
  if is_allowed { person.mailbox.add("x") }
  expect mailed(since) == if is_allowed { [person.mailbox] } else { [] }
}

// A period lasts an hour, so nobody is reminded twice in one.
fn Ledger.expect_reminders(edit self, terms: Terms, since: Checkpoint) {
  due = @everyone.filter(it => it.is_chased(terms) and not it.is_reminded).map(it => it.mailbox)
  invited_again =
    @everyone.filter(it => it.is_invited and due.has(it.mailbox)).map(it => it.mailbox)
  expect mailed(since) == (due + invited_again).sorted()
  for edit person in @everyone {
    person.is_reminded = person.is_reminded or due.has(person.mailbox)
  }
}

// Who would get a notice if the period were canceled now.
fn Ledger.to_tell(self) -> List<Text> {
  @everyone.filter(it => it.is_reminded and not it.has_left).map(it => it.mailbox)
}

fn Ledger.cancel(edit self) -> Bool {
  since = checkpoint()
  is_canceled = @admin.post_call(Server.amending.cancel(latest_period(@admin))).status() == 200
  expect is_canceled == @everyone.all(it => it.answer is none)
  expect mailed(since) == if is_canceled { @to_tell() } else { [] }
  for edit person in @everyone { person.is_reminded = person.is_reminded and not is_canceled }
  is_canceled
}

fn Ledger.close(edit self, terms: Terms) {
  since = checkpoint()
  wait(1h, jumps: 8)
  @expect_reminders(terms, since)  // The last call has gone out by itself.
  @closed += 1
  expect payroll_lines(@admin, @closed).map(line => Text(line.cut_last(',').0))
    == @everyone.filter(it => it.takes_part()).map(it => {
      "{it.name},{it.mailbox}@example.com,{it.deducted},{it.result(terms).1}"
    })

  for edit person in @everyone {
    (person.on_file, person.deducted) = person.result(terms)
    (person.answer, person.is_reminded) = (none, false)
    person.past_deductions.push(person.deducted)
    if not person.can_sign_in() { continue }

    // Their history leaves out the periods before they first took part.
    past = person.client.send(Server.history.mine(this_edition))
    shown = past.map(it => it.enrollment.outcome().deducted_percent())
    expect List.filled(@closed - shown.size, 0) + shown == person.past_deductions
  }
}

fn Ledger.tally(self, terms: Terms) -> Tally {
  here = @everyone.filter(it => not it.has_left)
  silent = here.filter(it => it.answer is none and it.on_file > 0)
  Tally {
    stopping: silent.count(it => it.result(terms).1 == 0),
    dropping: silent.count(it => 0 < it.result(terms).1 < it.on_file),
    carrying_on: silent.count(it => it.result(terms).1 == it.on_file),
    replied: here.count(it => it.answer is not none),
  }
}

fn Ledger.compare_open_period(self, terms: Terms) {
  details = @admin.send(Server.overview.period(@closed + 1, this_edition))
  expect details.summary.tally == @tally(terms)
  expect details.to_tell_if_canceled == @to_tell().size
  expect details.summary.contributing == @everyone.count(it => it.result(terms).1 > 0)
  expect details.participants
      .map(it => (it.name, it.enrollment.needs_chasing(), it.may_remind))
      .sorted()
    == @everyone.filter(it => it.takes_part()).map(it => {
      (it.name, it.is_chased(terms), it.is_chased(terms) and not it.is_reminded)
    })

  for person in @everyone {
    if not person.can_sign_in() { continue }
    shown = person.client.send(Server.answers.current(this_edition)) else panic("a period is open")
    outcome = shown.question.enrollment.outcome()
    expect (outcome.kept_percent(), outcome.deducted_percent()) == person.result(terms)
    expect (shown.answered_at is none) == (person.answer is none)
  }
}
