import json
import sim
import test_tabs { css, open_blank_tab }
import time
import server/scenarios { Reply, TestClient, anonymous, day, wait }
import ../share/edition { this_edition }
import ./overview
import ./people
import ./helpers/companies { ann_at_ten_percent, company }
import ./helpers/scenes { play, race }
import ./helpers/screens { figures, sign_in_by_form }
import ./helpers/steps { id_of, invited, new_period, question_for, signed_in }

with scenarios

test "the next period opens only once the last one's deadline has passed" {
  play(() => {
    admin = signed_in("admin")
    expect admin.send(Server.periods.open(new_period("Spring", 10))) == 1
    expect admin.send(Server.periods.open(new_period("Fall", 10))) fails e
      and e.message.starts_with("A period is already open.")
    wait(1h)
    expect admin.send(Server.periods.open(new_period("Fall", 10))) == 2
  })
}

test "a deadline has to be in the next 90 days" {
  play(() => {
    admin = signed_in("admin")
    expect admin.send(Server.periods.open(new_period("Spring", 10, lasts: 0s))) fails past
      and past.message == "That deadline has already passed."
    expect admin.send(Server.periods.open(new_period("Spring", 10, lasts: day * 91))) fails far
      and far.message == "Choose a deadline within the next 90 days."
    expect admin.send(Server.periods.open(new_period("Spring", 10, lasts: day * 90))) == 1
  })
}

// A call that's built from the export's types can't have a name or a note that's too long.
fn post_period(admin: TestClient, name: Str, note: Str) -> Reply {
  terms = json.fill_raw(`{"limit": 6, "needs_fresh_answers": false}`)
  new = json.fill_raw(
    `{"name": ?, "note": ?, "terms": ?, "deadline": "2027-03-15T17:00:00Z", "time_zone": "UTC"}`,
    name,
    note,
    terms,
  )
  admin.post("/_calls/periods/open", json.fill(`{"new": ?}`, new))
}

test "a name can have 60 characters and a note 1,000, however many bytes they take" {
  play(() => {
    admin = signed_in("admin")
    (name, note, reason) = each(
      ("é".repeat(61), Text(""), "Enter a name of up to 60 characters."),
      (Text("   "), Text(""), "Enter a name of up to 60 characters."),
      (Text("Spring"), "é".repeat(1_001), "Keep the note to 1,000 characters."),
    )
    refusal = post_period(admin, name, note)
    expect refusal.status() == 400 and refusal.contains(reason)

    expect post_period(admin, "é".repeat(60), "é".repeat(1_000)).status() == 200
    opened = admin.send(Server.overview.period(1, this_edition))
    expect opened.summary.name == "é".repeat(60) and opened.note == "é".repeat(1_000)
  })
}

test "only an administrator opens a period" {
  play(() => {
    opening = Server.periods.open(new_period("Spring", 10))
    expect invited("ann").0.send(opening) fails refusal and refusal.kind is :forbidden
    expect anonymous().send(opening) fails e and e.kind is :signed_out
  })
}

test "of several periods that are opened at once, one opens" (seed: sim.Seed) {
  play(() => {
    admins = [signed_in("admin"), invited("Ann", :administrator).0]
    were_taken = race(seed, List.filled_by(4, i => {
      admins[i % 2].new_call(Server.periods.open(new_period("Spring", i + 1)))
    }))

    expect were_taken.count(it => it) == 1
    winner = were_taken.find(true) else never
    expect admins[0].send(Server.overview.periods(this_edition)).map(it => it.terms.limit)
      == [winner + 1]
  })
}

test "a period opens once, with everyone carried into it, even if the server or its disk fails" {
  set_time_limit(3m)
  play(() => {
    (admin, ann) = ann_at_ten_percent()
    wait(1h)
    same_call = admin.with_header("idempotency-key", "summer")
    opening = Server.periods.open(new_period("Summer", 6, lasts: day * 30))
    _ = simulate(() => same_call.post_call(opening))
    expect same_call.send(opening) == 2
    expect admin.send(Server.overview.period(2, this_edition)).summary.tally.dropping == 1
    expect question_for(ann).enrollment.outcome() == :contributing(6)
  })
}

// ## Through the page

test "the forecast follows the terms as they're typed, and comes true" with test_tabs {
  play(() => {
    admin = company()
    admin.send(Server.people.set_has_left(id_of(admin, "Ed"), true))
    tab = admin.open_tab("/periods")
    tab.click("Open a period")
    expect tab.value("Limit, as a percentage of pay") == "15"
    expect figures(tab) == ["Would stop 0", "Would drop 0", "Would carry on 4"]
    tab.click("Require a fresh answer from everyone")
    expect figures(tab) == ["Would stop 4", "Would drop 0", "Would carry on 0"]
    tab.click("Require a fresh answer from everyone")
    tab.type("Limit, as a percentage of pay", "7")
    expect figures(tab) == ["Would stop 0", "Would drop 3", "Would carry on 1"]
    expect tab.is_visible("You'd have 3 people to chase, of the 4 in the plan.")

    tab.type("Name", "Fall")
    tab.type("Deadline", "2027-03-15")
    tab.type("Note to employees (optional)", "Deductions begin in April.")
    tab.click("Open the period")
    tab.click("Open it")
    expect tab.address() == "/periods/3"
    expect figures(tab) == ["Would stop 0", "Would drop 3", "Would carry on 1", "Replied 0"]
    expect signed_in("Gus").open_tab("/").is_visible("Deductions begin in April.")
  })
}

test "a deadline is read in the administrator's time zone, and a past one is explained"
    with test_tabs {
  play(() => {
    tab = open_blank_tab()
    tab.set_time_zone("America/New_York")
    tab.visit("/periods/new")
    sign_in_by_form(tab, "admin", "a-password")
    tab.type("Name", "Spring")
    tab.type("Limit, as a percentage of pay", "10")
    tab.click("Require a fresh answer from everyone")
    tab.type("Deadline", "2027-02-15")
    tab.click("Open the period")
    tab.click("Open it")
    expect tab.is_visible("That deadline has already passed.") and tab.value("Name") == "Spring"

    // The clocks there go forward on March 14.
    tab.type("Deadline", "2027-03-15")
    tab.click("Open the period")
    tab.click("Open it")
    opened = copy signed_in("admin").send(Server.overview.periods(this_edition))[0]
    expect opened.deadline == time.parse("2027-03-15T21:00:00Z")
    expect opened.terms == Terms { limit: 10, needs_fresh_answers: true }
  })
}

test "a limit that isn't a whole percentage is explained" with test_tabs {
  play(() => {
    tab = signed_in("admin").open_tab("/periods/new")
    tab.type("Name", "Spring")
    tab.type("Deadline", "2027-03-15")
    tab.type("Limit, as a percentage of pay", each("7.5", "0", "101"))
    tab.click("Open the period")
    expect tab.is_visible("The limit has to be a whole percentage from 1 to 100.")
  })
}
