// In a log of mail, "ed" is Ed's corrected address, ed@example.com.
import calls { Edit }
import random
import sim
import test_tabs { BrowserTab }
import server/scenarios {
  Checkpoint, TestClient, anonymous, checkpoint, day, kill, set_peer, start, wait,
}
import ./account
import ./amending
import ./people { Person }
import ./reminders
import ./reset
import ./helpers/saved_stores { before_corrections, play_on_store }
import ./helpers/scenes { play, race }
import ./helpers/screens { row_for, table_rows }
import ./helpers/sent_mail { become_relay, mail_log, mailed_code, relay_says, sent_mail }
import ./helpers/steps {
  accept, import_roster, latest_period, open_period, payroll_lines, reply, signed_in,
}

with scenarios

// Returns the administrator and Ann. Ed, at 8%, hasn't signed up, and Spring's limit is 6%.
fn ed_is_mistyped() -> (TestClient, TestClient) {
  admin = signed_in("admin")
  import_roster(admin, "Name,Email,Percent\nEd,ed@exmaple.com,8\nAnn,ann@example.com,10")
  wait(10s)
  open_period(admin, "Spring", 6, lasts: day * 10)
  (admin, accept("Ann"))
}

// Tries each link that has ever gone there, and returns whether one let them sign up.
fn any_link_works(email: Str) -> Bool {
  sent_mail(Checkpoint {}, to: email).filter_map(it => it.code()).any(code => {
    anonymous().post_call(Server.reset.set_password(code, "a-password")).status() == 200
  })
}

fn listed(admin: TestClient, name: Str) -> Person {
  copy (admin.send(Server.people.list()).first_where(it => it.name == name)
    else panic("not listed"))
}

fn correction(person: Person, email: Str) -> calls.ExportCall<Text> {
  Server.people.correct_address(person.id, Edit.of(person.email, email))
}

fn correct(admin: TestClient, name: Str, email: Str) {
  _ = admin.send(correction(listed(admin, name), email))
}

fn open_form(admin: TestClient, name: Str) -> BrowserTab {
  office = admin.open_tab("/people")
  office.click("Manage {name}")
  office.click("Correct address")
  office
}

test "Ed's address is corrected, he signs up and chooses, and payroll has one line for him"
    with test_tabs {
  play(() => {
    (admin, _) = ed_is_mistyped()
    (office, since) = (open_form(admin, "Ed"), checkpoint())
    expect office.value("Email for Ed") == "ed@exmaple.com"
    office.type("Email for Ed", "ed@example.com")
    office.click("Save and invite")
    expect table_rows(office)[2..] == ["Ed | ed@example.com | Employee | Invited | "]
    office.click("Periods")
    office.click("See who to chase")
    expect table_rows(office)[1..]
      == ["Ed Not signed up | ed@example.com | 8% | Drops to 6% | Not yet | Remind"]
    office.close()
    expect mail_log(since, after: 20m) == ["ed invitation"]
    expect not any_link_works("ed@exmaple.com")

    ed = accept("Ed")
    tab = ed.open_tab("/")
    expect tab.screen().contains("Your starting point, from the company's records, is 8%.")
    tab.close()
    reply(ed, :contribute(5))
    wait(day * 10)
    expect payroll_lines(admin, 1)[1..] == ["Ed,ed@example.com,8,5,Chose a percentage"]
  })
}

type Wrong = taken | own | invalid | signed_up | by_employee | by_visitor | left | overtaken

test "a correction that's refused changes nothing, and mails nobody" {
  play(() => {
    ((admin, ann), wrong) = (ed_is_mistyped(), each(Wrong.all))
    ed = listed(admin, "Ed")
    if wrong is :left { admin.send(Server.people.set_has_left(ed.id, true)) }
    if wrong is :overtaken { correct(admin, "Ed", "eddie@example.com") }
    wait(10s)
    (before, since) = (admin.send(Server.people.list()), checkpoint())
    reply = match wrong {
      :taken => admin.post_call(correction(ed, "ANN@example.com"))
      :own => admin.post_call(correction(ed, "ed@exmaple.com"))
      :invalid => admin.post_call(correction(ed, "ed@-example.com"))
      :signed_up => admin.post_call(correction(listed(admin, "Ann"), "annie@example.com"))
      :by_employee => ann.post_call(correction(ed, "ed@example.com"))
      :by_visitor => anonymous().post_call(correction(ed, "ed@example.com"))
      :left | :overtaken => admin.post_call(correction(ed, "ed@example.com"))
    }

    expect reply.status() == match wrong {
      :by_employee => 403
      :by_visitor => 401
      else => 400
    }

    expect admin.send(Server.people.list()) == before and mail_log(since, after: 20m).is_empty()
    expect any_link_works("ed@exmaple.com") == (wrong is not :left | :overtaken)
  })
}

test "the form says why it's refused, and isn't offered for someone who has signed up or left"
    with test_tabs {
  play(() => {
    (admin, _) = ed_is_mistyped()
    (office, since) = (open_form(admin, "Ed"), checkpoint())
    office.type("Email for Ed", "ed@-example.com")
    office.click("Save and invite")
    expect office.screen().contains("That email address isn't valid.")

    office.type("Email for Ed", "ed@example.com")
    reason = if each(true, false) {
      expect any_link_works("ed@exmaple.com")
      "They've signed up, so their address can't be changed."
    } else {
      admin.send(Server.people.set_has_left(listed(admin, "Ed").id, true))
      "They've been marked as having left the company."
    }

    wait(5s)
    office.click("Save and invite")
    expect office.screen().contains(reason)
    office.click("Cancel")
    office.click("Manage Ed")
    expect office.is_visible("Change name") and not office.is_visible("Correct address")
    office.close()
    expect listed(admin, "Ed").email == "ed@exmaple.com" and mail_log(since, after: 20m).is_empty()
  })
}

test "a closed period's file changes only in the address, even if the invitation had expired" {
  play(() => {
    (admin, _) = ed_is_mistyped()
    wait(day * 20)
    before = admin.get("/payroll/1").body
    correct(admin, "Ed", "ed@example.com")
    expect admin.get("/payroll/1").body == before.replace("exmaple", "example")
    expect payroll_lines(admin, 1)[1..] == ["Ed,ed@example.com,8,6,Cut to the limit"]
    expect accept("Ed").send(Server.account.me()).name == "Ed"
  })
}

test "an invited administrator keeps their role, and holds the new address and not the old" {
  play(() => {
    admin = signed_in("admin")
    admin.send(Server.people.invite("Bo", "bo@exmaple.com", :administrator))
    correct(admin, "Bo", " bo@example.com ")
    expect admin.send(Server.people.invite("Cy", "bo@example.com", :employee)) fails _
    admin.send(Server.people.invite("Cy", "bo@exmaple.com", :employee))
    expect accept("Bo").send(Server.account.me()).is_administrator
  })
}

test "of a sign-up by the old link and a correction that come together, just one is taken" (
  seed: sim.Seed,
) {
  play(() => {
    (admin, since) = (signed_in("admin"), checkpoint())
    admin.send(Server.people.invite("Ed", "ed@example.com", :employee))
    were_taken = race(seed, [
      anonymous().new_call(Server.reset.set_password(mailed_code("Ed", since), "a-password")),
      admin.new_call(correction(listed(admin, "Ed"), "edward@example.com")),
    ])
    ed = listed(admin, "Ed")
    expect were_taken[0] != were_taken[1] and ed.is_invited == were_taken[1]
    expect ed.email == if were_taken[1] { "edward@example.com" } else { "ed@example.com" }
  })
}

test "a correction and an invitation that come together can't share a domain's two spellings" (
  seed: sim.Seed,
) {
  play(() => {
    admin = signed_in("admin")
    admin.send(Server.people.invite("Jo", "jo@muller.example", :employee))
    were_taken = race(seed, [
      admin.new_call(correction(listed(admin, "Jo"), "jo@müller.example")),
      admin.new_call(Server.people.invite("Jo Again", "jo@xn--mller-kva.example", :employee)),
    ])
    expect were_taken[0] != were_taken[1]
  })
}

// ## Mail that's waiting

fn remind_ed(admin: TestClient) {
  _ = admin.send(Server.reminders.send(1, [listed(admin, "Ed").id]))
}

fn without_invitations(log: [Text]) -> List<Text> { log.filter(it => it != "ed invitation") }

test "a reminder that's waiting goes once, to the new address" {
  play(() => {
    ((admin, _), since) = (ed_is_mistyped(), checkpoint())
    set_peer("smtp", :down)
    admin.send(Server.people.invite_again(listed(admin, "Ed").id))
    remind_ed(admin)
    wait(each(0s, 5m))
    if each(false, true) { correct(admin, "Ed", "ed@example.org") }
    correct(admin, "Ed", "ed@example.com")
    if each(false, true) {
      kill()
      start([])
    }

    set_peer("smtp", :ok)
    expect without_invitations(mail_log(since, after: 20m)) == ["ed reminder to sign up"]
    expect remind_ed(admin) fails e and e.message.contains("in the last 24 hours")
    expect accept("Ed").send(Server.account.me()).name == "Ed"
  })
}

test "a reminder that has gone isn't sent again, and a notice that's waiting follows the address" {
  play(() => {
    (admin, _) = ed_is_mistyped()
    remind_ed(admin)
    wait(10s)
    (is_canceled, since) = (each(false, true), checkpoint())
    set_peer("smtp", :down)
    if is_canceled { admin.send(Server.amending.cancel(latest_period(admin))) }
    correct(admin, "Ed", "ed@example.com")
    set_peer("smtp", :ok)
    expect without_invitations(mail_log(since, after: 20m))
      == if is_canceled { ["ed notice"] } else { [] }
  })
}

test "a correction that comes as a reminder is being sent leaves one reminder, and no old link" (
  seed: sim.Seed,
) {
  play(() => {
    var rng = random.new(seed)
    ((admin, _), since) = (ed_is_mistyped(), checkpoint())
    ed = listed(admin, "Ed")
    if rng.below(2) == 0 { set_peer("smtp", :slow(1s)) }
    expect race(seed, [
      admin.new_call(Server.reminders.send(1, [ed.id])),
      admin.new_call(correction(ed, "ed@example.com")),
    ]) == [true, true]
    expect mail_log(since, after: 20m).count(it => it.contains("reminder")) == 1
    expect not any_link_works("ed@exmaple.com") and any_link_works("ed@example.com")
  })
}

test "once an address that couldn't be mailed is corrected, its invitation and reminder arrive"
    with test_tabs {
  play_on_store(before_corrections, admin => {
    since = checkpoint()
    correct(admin, "Cy", "cy@example.com")
    log = mail_log(since, after: 20m)
    expect log.has("cy invitation")
    expect log.filter(it => it != "cy invitation") == ["cy reminder to sign up"]
    expect row_for(admin.open_tab("/people"), "Cy") == "Cy | cy@example.com | Employee | Invited | "
    expect row_for(admin.open_tab("/periods/1"), "Cy")
      == "Cy Not signed up | cy@example.com | 2% | Stops | 20 minutes ago | "
    expect accept("Cy").send(Server.account.me()).name == "Cy"
  })
}

test "a reminder or a notice that has been addressed, but not finished, is stopped by a correction" {
  play(() => {
    ((admin, _), is_notice) = (ed_is_mistyped(), each(false, true))
    is_corrected = each(false, true)
    if is_notice {
      remind_ed(admin)
      wait(10s)
    }

    become_relay()
    if is_notice {
      admin.send(Server.amending.cancel(latest_period(admin)))
    } else {
      remind_ed(admin)
    }

    said = relay_says(["220 hello", "250 ok", "250 ok", "250 ok"])
    expect said.contains("RCPT TO:<ed@exmaple.com>") and said.ends_with("DATA\r\n")
    if is_corrected { correct(admin, "Ed", "ed@example.com") }
    expect relay_says(["354 go on"]).ends_with("\r\n.\r\n") == not is_corrected
  })
}
