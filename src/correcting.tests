// Correcting the address of someone who hasn't signed up.
import test_tabs { BrowserTab }
import server/scenarios { Checkpoint, TestClient, anonymous, checkpoint, day, wait }
import ./account { signed_in }
import ./answers { reply }
import ./history { table_rows }
import ./main { play }
import ./periods { open_period }
import ./reset
import ./roster { accept, import_roster, payroll_lines }

with scenarios

// Returns the administrator and Ann. Ed, at 8%, hasn't signed up, and Spring's limit is 6%.
fn ed_is_mistyped() -> (TestClient, TestClient) {
  admin = signed_in("admin")
  import_roster(admin, "Name,Email,Percent\nEd,ed@exmaple.com,8\nAnn,ann@example.com,10")
  wait(10s)
  open_period(admin, "Spring", 6, lasts: day * 10)
  (admin, accept("Ann"))
}

// Waits for the mail to go, and lists each one, as "ed@example.com invitation".
fn mail_log(since: Checkpoint) -> List<Text> {
  wait(20m, jumps: 20)
  since.outgoing_calls("MAIL ").map(it => {
    subject = it.header("subject")
    kind = if subject.contains("invited") {
      "invitation"
    } else if subject.contains("canceled") {
      "notice"
    } else {
      "reminder"
    }

    "{it.text["MAIL ".size..].cut('\n').0.cut(' ').0} {kind}"
  })
}

// Tries each link that has ever gone there, and returns whether one let them sign up.
fn any_link_works(email: Str) -> Bool {
  Checkpoint {}.outgoing_calls("MAIL {email}").any(mail => {
    code = (mail.body.cut_text("/reset#").1 else "").cut('\n').0
    anonymous().post_call(Server.reset.set_password(code, "a-password")).status() == 200
  })
}

fn open_form(admin: TestClient, name: Str) -> BrowserTab {
  office = admin.open_tab("/people")
  office.click("Manage {name}")
  office.click("Correct address")
  office
}

test "Ed's address is corrected, he signs up and chooses, and payroll has one line for him"
    with test_tabs {
  play(() => {
    (admin, _) = ed_is_mistyped()
    (office, since) = (open_form(admin, "Ed"), checkpoint())
    expect office.value("Email for Ed") == "ed@exmaple.com"
    office.type("Email for Ed", "ed@example.com")
    office.click("Save and invite")
    expect table_rows(office)[2..] == ["Ed | ed@example.com | Employee | Invited | "]
    office.click("Periods")
    office.click("See who to chase")
    expect table_rows(office)[1..]
      == ["Ed Not signed up | ed@example.com | 8% | Drops to 6% | Not yet | Remind"]
    office.close()
    expect mail_log(since) == ["ed@example.com invitation"]
    expect not any_link_works("ed@exmaple.com")

    ed = accept("Ed")
    tab = ed.open_tab("/")
    expect tab.screen().contains("Your starting point, from the company's records, is 8%.")
    tab.close()
    reply(ed, :contribute(5))
    wait(day * 10)
    expect payroll_lines(admin, 1)[1..] == ["Ed,ed@example.com,8,5,Chose a percentage"]
  })
}
