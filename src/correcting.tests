// Correcting the address of someone who hasn't signed up.
import calls { Edit }
import sim
import test_tabs { BrowserTab }
import server/scenarios { Checkpoint, TestClient, anonymous, checkpoint, day, wait }
import ./account { mailed_code, signed_in }
import ./answers { reply }
import ./history { table_rows }
import ./main { play, race }
import ./people { Person }
import ./periods { open_period }
import ./reset
import ./roster { accept, import_roster, payroll_lines }

with scenarios

// Returns the administrator and Ann. Ed, at 8%, hasn't signed up, and Spring's limit is 6%.
fn ed_is_mistyped() -> (TestClient, TestClient) {
  admin = signed_in("admin")
  import_roster(admin, "Name,Email,Percent\nEd,ed@exmaple.com,8\nAnn,ann@example.com,10")
  wait(10s)
  open_period(admin, "Spring", 6, lasts: day * 10)
  (admin, accept("Ann"))
}

// Waits for the mail to go, and lists each one, as "ed@example.com invitation".
fn mail_log(since: Checkpoint) -> List<Text> {
  wait(20m, jumps: 20)
  since.outgoing_calls("MAIL ").map(it => {
    subject = it.header("subject")
    kind = if subject.contains("invited") {
      "invitation"
    } else if subject.contains("canceled") {
      "notice"
    } else {
      "reminder"
    }

    "{it.text["MAIL ".size..].cut('\n').0.cut(' ').0} {kind}"
  })
}

// Tries each link that has ever gone there, and returns whether one let them sign up.
fn any_link_works(email: Str) -> Bool {
  Checkpoint {}.outgoing_calls("MAIL {email}").any(mail => {
    code = (mail.body.cut_text("/reset#").1 else "").cut('\n').0
    anonymous().post_call(Server.reset.set_password(code, "a-password")).status() == 200
  })
}

fn listed(admin: TestClient, name: Str) -> Person {
  copy (admin.send(Server.people.list()).first_where(it => it.name == name)
    else panic("not listed"))
}

fn correction(person: Person, email: Str) -> calls.ExportCall<Text> {
  Server.people.correct_address(person.id, Edit.of(person.email, email))
}

fn correct(admin: TestClient, name: Str, email: Str) {
  _ = admin.send(correction(listed(admin, name), email))
}

fn open_form(admin: TestClient, name: Str) -> BrowserTab {
  office = admin.open_tab("/people")
  office.click("Manage {name}")
  office.click("Correct address")
  office
}

test "Ed's address is corrected, he signs up and chooses, and payroll has one line for him"
    with test_tabs {
  play(() => {
    (admin, _) = ed_is_mistyped()
    (office, since) = (open_form(admin, "Ed"), checkpoint())
    expect office.value("Email for Ed") == "ed@exmaple.com"
    office.type("Email for Ed", "ed@example.com")
    office.click("Save and invite")
    expect table_rows(office)[2..] == ["Ed | ed@example.com | Employee | Invited | "]
    office.click("Periods")
    office.click("See who to chase")
    expect table_rows(office)[1..]
      == ["Ed Not signed up | ed@example.com | 8% | Drops to 6% | Not yet | Remind"]
    office.close()
    expect mail_log(since) == ["ed@example.com invitation"]
    expect not any_link_works("ed@exmaple.com")

    ed = accept("Ed")
    tab = ed.open_tab("/")
    expect tab.screen().contains("Your starting point, from the company's records, is 8%.")
    tab.close()
    reply(ed, :contribute(5))
    wait(day * 10)
    expect payroll_lines(admin, 1)[1..] == ["Ed,ed@example.com,8,5,Chose a percentage"]
  })
}

type Wrong = taken | own | invalid | signed_up | by_employee | by_visitor | left | overtaken

test "a correction that's refused changes nothing, and mails nobody" {
  play(() => {
    ((admin, ann), wrong) = (ed_is_mistyped(), each(Wrong.all))
    ed = listed(admin, "Ed")
    if wrong is :left { admin.send(Server.people.set_has_left(ed.id, true)) }
    if wrong is :overtaken { correct(admin, "Ed", "eddie@example.com") }
    wait(10s)
    (before, since) = (admin.send(Server.people.list()), checkpoint())
    reply = match wrong {
      :taken => admin.post_call(correction(ed, "ANN@example.com"))
      :own => admin.post_call(correction(ed, "ed@exmaple.com"))
      :invalid => admin.post_call(correction(ed, "ed@-example.com"))
      :signed_up => admin.post_call(correction(listed(admin, "Ann"), "annie@example.com"))
      :by_employee => ann.post_call(correction(ed, "ed@example.com"))
      :by_visitor => anonymous().post_call(correction(ed, "ed@example.com"))
      :left | :overtaken => admin.post_call(correction(ed, "ed@example.com"))
    }

    expect reply.status() == match wrong {
      :by_employee => 403
      :by_visitor => 401
      else => 400
    }

    expect admin.send(Server.people.list()) == before and mail_log(since).is_empty()
    expect any_link_works("ed@exmaple.com") == (wrong is not :left | :overtaken)
  })
}

test "the form says why it's refused, and isn't offered for someone who has signed up or left"
    with test_tabs {
  play(() => {
    (admin, _) = ed_is_mistyped()
    (office, since) = (open_form(admin, "Ed"), checkpoint())
    office.type("Email for Ed", "ed@-example.com")
    office.click("Save and invite")
    expect office.screen().contains("That email address isn't valid.")

    office.type("Email for Ed", "ed@example.com")
    reason = if each(true, false) {
      expect any_link_works("ed@exmaple.com")
      "They've signed up, so their address can't be changed."
    } else {
      admin.send(Server.people.set_has_left(listed(admin, "Ed").id, true))
      "They've been marked as having left the company."
    }

    wait(5s)
    office.click("Save and invite")
    expect office.screen().contains(reason)
    office.click("Cancel")
    office.click("Manage Ed")
    expect office.is_visible("Change name") and not office.is_visible("Correct address")
    office.close()
    expect listed(admin, "Ed").email == "ed@exmaple.com" and mail_log(since).is_empty()
  })
}

test "a closed period's file changes only in the address, even if the invitation had expired" {
  play(() => {
    (admin, _) = ed_is_mistyped()
    wait(day * 20)
    before = admin.get("/payroll/1").body
    correct(admin, "Ed", "ed@example.com")
    expect admin.get("/payroll/1").body == before.replace("exmaple", "example")
    expect payroll_lines(admin, 1)[1..] == ["Ed,ed@example.com,8,6,Cut to the limit"]
    expect accept("Ed").send(Server.account.me()).name == "Ed"
  })
}

test "an invited administrator keeps their role, and holds the new address and not the old" {
  play(() => {
    admin = signed_in("admin")
    admin.send(Server.people.invite("Bo", "bo@exmaple.com", :administrator))
    correct(admin, "Bo", " bo@example.com ")
    expect admin.send(Server.people.invite("Cy", "bo@example.com", :employee)) fails _
    admin.send(Server.people.invite("Cy", "bo@exmaple.com", :employee))
    expect accept("Bo").send(Server.account.me()).is_administrator
  })
}

test "of a sign-up by the old link and a correction that come together, just one is taken" (
  seed: sim.Seed,
) {
  play(() => {
    (admin, since) = (signed_in("admin"), checkpoint())
    admin.send(Server.people.invite("Ed", "ed@example.com", :employee))
    were_taken = race(seed, [
      anonymous().new_call(Server.reset.set_password(mailed_code("Ed", since), "a-password")),
      admin.new_call(correction(listed(admin, "Ed"), "edward@example.com")),
    ])
    ed = listed(admin, "Ed")
    expect were_taken[0] != were_taken[1] and ed.is_invited == were_taken[1]
    expect ed.email == if were_taken[1] { "edward@example.com" } else { "ed@example.com" }
  })
}

test "a correction and an invitation that come together can't share a domain's two spellings" (
  seed: sim.Seed,
) {
  play(() => {
    admin = signed_in("admin")
    admin.send(Server.people.invite("Jo", "jo@muller.example", :employee))
    were_taken = race(seed, [
      admin.new_call(correction(listed(admin, "Jo"), "jo@müller.example")),
      admin.new_call(Server.people.invite("Jo Again", "jo@xn--mller-kva.example", :employee)),
    ])
    expect were_taken[0] != were_taken[1]
  })
}
