// A period's minimum, from the form that sets it to payroll's file.
import calls { Seen }
import test_tabs { BrowserTab, css }
import server/scenarios { TestClient, anonymous, checkpoint, wait }
import ../share/edition { this_edition }
import ./amending
import ./answers
import ./overview
import ./people
import ./helpers/saved_stores { before_minimums, play_on_store }
import ./helpers/scenes { play }
import ./helpers/screens { figures, table_rows }
import ./helpers/sent_mail { mailed, sent_mail }
import ./helpers/steps {
  accept, id_of, import_roster, latest_period, open_period, payroll_lines, question_for, reply,
  signed_in,
}

with scenarios

// Returns the administrator. Ann starts at 10%, Bo at 4% and Cy paused at 8%, and Di isn't in the
// plan. They have all signed up.
fn signed_up_company() -> TestClient {
  admin = signed_in("admin")
  import_roster(admin, """
    Name,Email,Percent,Paused
    Ann,ann@example.com,10,
    Bo,bo@example.com,4,
    Cy,cy@example.com,8,yes
    Di,di@example.com,,
    """)
  for name in ["Ann", "Bo", "Cy", "Di"] { _ = accept(name) }
  admin
}

// The same, once Spring has opened.
fn spring(minimum: Int = 3, limit: Int = 6) -> TestClient {
  admin = signed_up_company()
  open_period(admin, "Spring", limit, minimum: minimum)
  admin
}

fn chased(admin: TestClient, number: Int) -> List<Text> {
  everyone = admin.send(Server.overview.period(number, this_edition)).participants
  everyone.filter(it => it.enrollment.needs_chasing()).map(it => it.name).sorted()
}

const under_three = "The minimum for this period is 3%."

test "the server refuses a minimum that isn't a whole number from 1 up to the limit" {
  play(() => {
    admin = signed_in("admin")
    (minimum, reason) = each(
      ("7", "The minimum can't be more than the limit."),
      ("0", "Enter a whole percentage from 1 to 100."),
      ("2.5", "minimum"),
      (`"some"`, "minimum"),
    )
    terms = `{"limit":6,"needs_fresh_answers":false,"minimum":` + minimum + "}"
    new = `{"name":"Spring","note":"","time_zone":"UTC","deadline":"2027-03-15T17:00:00Z","terms":`
    refusal = admin.post("/_calls/periods/open", `{"new":` + new + terms + "}}")
    expect refusal.status() == 400 and refusal.contains(reason)
    expect admin.send(Server.overview.periods(this_edition)).is_empty()
  })
}

test "an answer has to be from the minimum to the limit, and a refusal leaves the last one" {
  play(() => {
    (_, di) = (spring(), signed_in("Di"))
    expect reply(di, :contribute(2)) fails under and under.message == under_three
    expect reply(di, :contribute(7)) fails over
      and over.message == "The limit for this period is 6%."
    reply(di, :contribute(6))
    reply(di, :contribute(3))
    expect reply(di, :contribute(2)) fails e and e.message == under_three
    expect question_for(di).enrollment.answer == :contribute(3)
  })
}

test "a minimum changes nothing for those who are within it or over the limit" {
  play(() => {
    admin = spring()
    reply(signed_in("Di"), :contribute(3))
    expect chased(admin, 1) == ["Ann", "Cy"]
    wait(1h)
    expect payroll_lines(admin, 1) == [
      "Ann,ann@example.com,10,6,Cut to the limit",
      "Bo,bo@example.com,4,4,Carried forward",
      "Cy,cy@example.com,0,6,Cut to the limit",
      "Di,di@example.com,0,3,Chose a percentage",
    ]
  })
}

test "pausing and leaving are allowed in a period that has a minimum" {
  play(() => {
    (admin, ann, bo) = (spring(), signed_in("Ann"), signed_in("Bo"))
    reply(ann, :pause)
    reply(bo, :leave)
    expect reply(signed_in("Cy"), :pause) fails e and e.message.contains("you paused the last one")
    wait(1h)
    expect payroll_lines(admin, 1)[..2]
      == ["Ann,ann@example.com,10,0,Chose to pause", "Bo,bo@example.com,4,0,Chose to leave"]

    open_period(admin, "Fall", 15, minimum: 5)
    expect question_for(ann).enrollment.outcome() == :contributing(6)
    expect question_for(bo).enrollment.outcome() == :out
    expect chased(admin, 2).is_empty()
  })
}

test "a minimum can equal the limit" {
  play(() => {
    (admin, di) = (spring(minimum: 4, limit: 4), signed_in("Di"))
    expect reply(di, :contribute(3)) fails under
      and under.message == "The minimum for this period is 4%."
    expect reply(di, :contribute(5)) fails e and e.message == "The limit for this period is 4%."
    reply(di, :contribute(4))
    expect chased(admin, 1) == ["Ann", "Cy"]
    for name in ["Ann", "Bo", "Cy", "Di"] {
      expect question_for(signed_in(name)).enrollment.outcome() == :contributing(4)
    }
  })
}

test "someone under the minimum is reminded, and stops for good if they don't reply" {
  play(() => {
    (admin, since) = (spring(minimum: 9, limit: 15), checkpoint())
    expect chased(admin, 1) == ["Bo", "Cy"]
    wait(1h)
    expect mailed(since) == ["bo", "cy"]
    mail = copy sent_mail(since, to: "bo")[0]
    expect mail.subject.contains("your share plan contribution will stop")
    expect mail.body.contains(
      "Your 4% contribution stops.\n\nThis period's minimum is 9%, and your"
    )
    expect payroll_lines(admin, 1) == [
      "Ann,ann@example.com,10,10,Carried forward",
      "Bo,bo@example.com,4,0,Under the minimum",
      "Cy,cy@example.com,0,0,Under the minimum",
    ]

    open_period(admin, "Fall", 15)
    expect question_for(signed_in("Bo")).enrollment.outcome() == :out
  })
}

// ## Through the administrator's pages

const minimum_field = "Minimum, as a percentage of pay"

fn filled_form(admin: TestClient, name: Str, limit: Str) -> BrowserTab {
  tab = admin.open_tab("/periods/new")
  tab.type("Name", name)
  tab.type("Limit, as a percentage of pay", limit)
  tab.type("Deadline", "2027-03-15")
  tab
}

fn mentions_minimum(tab: BrowserTab) -> Bool { tab.screen().lower_ascii().contains("minimum") }

test "a minimum that can't be used is explained, and no period opens" with test_tabs {
  play(() => {
    admin = signed_up_company()
    tab = filled_form(admin, "Spring", "6")
    tab.type(minimum_field, each("7", "0", "2.5", "some"))
    expect tab.is_visible("Enter a minimum from 1 to 6 to see whom it would affect.")
    tab.click("Open the period")
    expect tab.is_visible("The minimum has to be a whole percentage from 1 up to the limit of 6%.")
    expect not tab.is_visible("Open it")
      and admin.send(Server.overview.periods(this_edition)).is_empty()
  })
}

test "the forecast follows the minimum, and the dialog, page and list give it" with test_tabs {
  play(() => {
    tab = filled_form(signed_up_company(), "Spring", "6")
    expect tab.value(minimum_field) == "1"
    warning =
      "Those who are under the minimum would stop, since a percentage never rises by itself."
    tab.type(minimum_field, "6")
    expect figures(tab) == ["Would stop 1", "Would drop 2", "Would carry on 0"]
    expect tab.is_visible(warning)
    tab.type(minimum_field, "3")
    expect figures(tab) == ["Would stop 0", "Would drop 2", "Would carry on 1"]
    expect not tab.is_visible(warning)

    terms = "The minimum is 3% of pay, and the limit is 6%. Earlier choices carry forward, but anyone under the minimum stops unless they reply."
    tab.click("Open the period")
    expect tab.has_text(css("dialog"), terms)
    tab.click("Open it")
    expect tab.address() == "/periods/1" and tab.is_visible(terms)
    tab.click("Periods")
    expect tab.address() == "/periods" and tab.is_visible(terms)
  })
}

test "the next form begins with the last minimum, and a blank one is 1% and isn't mentioned"
    with test_tabs {
  play(() => {
    admin = spring()
    wait(61m)
    expect table_rows(admin.open_tab("/periods"))
      == ["Spring | Mar 1, 2027 | Carried forward | 6% (minimum 3%) | 3 | 2"]

    tab = filled_form(admin, "Fall", "15")
    expect tab.value(minimum_field) == "3"
    tab.type(minimum_field, each("", " "))
    tab.click("Open the period")
    expect tab.has_text(css("dialog"), "The limit is 15% of pay. Earlier choices carry forward.")
    tab.click("Open it")
    expect tab.address() == "/periods/2" and not mentions_minimum(tab)
    reply(signed_in("Bo"), :contribute(1))
    tab.click("Periods")
    expect not tab.has_text(css(".card"), "minimum")
  })
}

// ## Through an employee's page

test "the form gives the range, and explains a percentage that's under it" with test_tabs {
  play(() => {
    (_, di) = (spring(), signed_in("Di"))
    tab = di.open_tab("/")
    expect tab.is_visible("From 3% to 6%, to buy company shares.")
    tab.click("Send my answer")
    expect tab.is_visible("Enter a whole percentage from 3 to 6.")
    tab.type("Your paycheck", "2000")
    tab.type("Percent of pay", "2")
    expect tab.texts(css(".estimate")) == ["That's under the minimum of 3%."]
    tab.click("Send my answer")
    expect tab.is_visible(under_three) and question_for(di).enrollment.answer is none

    tab.type("Percent of pay", "7")
    expect tab.texts(css(".estimate")) == ["That's over the limit of 6%."]
    tab.type("Percent of pay", "3")
    expect tab.texts(css(".estimate")) == ["That's about 60.00 from each paycheck."]
    tab.click("Send my answer")
    wait(61m)
    expect table_rows(tab) == ["Spring | 6% (minimum 3%) | 3% | Chose a percentage"]
    expect tab.texts(css(".reason")) == [
      "That carries forward, unless the next period has a lower limit, has a minimum above 3% or requires fresh answers.",
    ]
  })
}

test "the form gives one figure if the minimum is the limit" with test_tabs {
  play(() => {
    _ = spring(minimum: 4, limit: 4)
    tab = signed_in("Di").open_tab("/")
    expect tab.is_visible("Exactly 4%, to buy company shares.")
    tab.click("Send my answer")
    expect tab.is_visible("Enter 4, which is this period's only percentage.")
  })
}

test "someone under the minimum is told that they'd stop, and can choose more or pause"
    with test_tabs {
  play(() => {
    (admin, bo) = (spring(minimum: 5), signed_in("Bo"))
    tab = bo.open_tab("/")
    expect tab.texts(css(".headline, .reason")) == [
      "Your 4% contribution stops.",
      "This period's minimum is 5%, and your percentage never rises by itself. You'd be out of the plan until you join again.",
    ]
    expect tab.value("Percent of pay") == ""
    expect table_rows(admin.open_tab("/periods/1"))[1]
      == "Bo | bo@example.com | 4% | Stops | Not yet | Remind"

    tab.type("Percent of pay", "5")
    tab.click("Send my answer")
    expect tab.is_visible("You'll set aside 5% of your pay.") and chased(admin, 1) == ["Ann", "Cy"]
    tab.click("Pause for one period")
    tab.click("Send my answer")
    expect tab.has_text(
      css(".reason"),
      "You restart at 4% in the next period, unless that has a lower limit, has a minimum above 4%",
    )

    wait(61m)
    open_period(admin, "Fall", 6, minimum: 5)
    wait(3s)
    expect tab.is_visible("Your pause ends, but your 4% doesn't restart.")
    expect chased(admin, 2) == ["Bo"]
  })
}

test "a screen that was open under a canceled period's minimum can't get under the new one"
    with test_tabs {
  play(() => {
    (admin, di) = (spring(minimum: 1), signed_in("Di"))
    stale = Server.answers.give(Seen.of(question_for(di)), :contribute(2))
    tab = di.open_tab("/")
    tab.type("Percent of pay", "2")
    tab.hide()
    admin.send(Server.amending.cancel(latest_period(admin)))
    open_period(admin, "Spring", 6, minimum: 3)
    expect di.send(stale) fails e and e.code == "changed_elsewhere"

    tab.show()
    wait(5s)
    expect tab.is_visible("That's under the minimum of 3%.")
    tab.click("Send my answer")
    expect tab.has_text(css("body"), "has changed since")
    tab.click("Send my answer")
    expect tab.is_visible(under_three) and question_for(di).enrollment.answer is none
  })
}

test "the form's first percentage doesn't go by a canceled period's minimum" with test_tabs {
  play(() => {
    (first, second, percent) = each((1, 5, ""), (5, 1, "4"))
    admin = spring(minimum: first)
    tab = signed_in("Bo").open_tab("/")
    tab.hide()
    admin.send(Server.amending.cancel(latest_period(admin)))
    open_period(admin, "Spring", 6, minimum: second)
    tab.show()
    wait(5s)
    expect tab.value("Percent of pay") == percent
  })
}

// ## Data from before there were minimums

test "periods that were saved before there were minimums have one of 1%" with test_tabs {
  play_on_store(before_minimums, admin => {
    for number in [1, 2] {
      tab = admin.open_tab("/periods/{number}")
      expect tab.has_text(css(".card"), "The limit is") and not mentions_minimum(tab)
    }

    // The release that saved this store gave the same file.
    expect admin.get("/payroll/1").body
      == [
        "\u{feff}Name,Email,Percent deducted last period,Percent to deduct,Why",
        `"Admin","admin@example.com","0","2","Chose a percentage"`,
        `"Ann","ann@example.com","12","10","Cut to the limit"`,
        "",
      ].join("\r\n")

    admin.send(Server.people.invite_again(id_of(admin, "Ann")))
    wait(10s)
    ann = accept("Ann")
    expect table_rows(ann.open_tab("/")) == ["Spring | 10% | 10% | Cut to the limit"]
    reply(ann, :contribute(1))
    expect question_for(ann).enrollment.outcome() == :contributing(1)
  })
}
