import calls { Seen }
import json
import sim
import test_tabs { open_tab }
import server/scenarios { TestClient, anonymous, checkpoint, day, kill, set_peer, start, wait }
import ../share/edition { this_edition }
import ../share/enrollment { Standing }
import ./account
import ./amending
import ./answers
import ./history
import ./overview
import ./people
import ./periods
import ./reminders
import ./reset
import ./roles { Role }
import ./helpers/companies { ann_at_ten_percent, imported_company }
import ./helpers/scenes { play, race }
import ./helpers/screens { table_rows }
import ./helpers/sent_mail { mailed, mailed_code, sent_mail }
import ./helpers/steps {
  accept, id_of, import_roster, invited, latest_period, new_period, next_period, open_period,
  payroll_lines, question_for, signed_in,
}

test "an admin invites another, demotes them, and disables them" with scenarios, test_tabs {
  play(() => {
    (office, since) = (signed_in("admin").open_tab("/account"), checkpoint())
    office.click("People")
    office.click("Invite someone")
    office.type("Their name", "ann")
    office.type("Their email", "ann@example.com")
    office.type("Their role", "administrator")
    office.click("Send invitation")
    anonymous().send(Server.reset.set_password(mailed_code("ann", since), "a-password"))

    ann = signed_in("ann")
    expect ann.send(Server.people.list()).size == 2
    wait(3s)  // The list asks for news every two seconds.
    expect table_rows(office) == [
      "Admin | admin@example.com | Administrator | Active | ",
      "ann | ann@example.com | Administrator | Active | ",
    ]
    office.click("Manage ann")
    office.click("Make an employee")
    expect ann.send(Server.people.list()) fails e and e.kind is :forbidden
    office.click("Manage ann")
    office.click("Mark as left the company")
    office.click("Mark as left")
    expect table_rows(office)[1] == "ann | ann@example.com | Employee | Left the company | "
    expect ann.send(Server.people.list()) fails e and e.kind is :signed_out
  })
}

test "an employee can't invite anyone, or make themselves an administrator" with scenarios {
  play(() => {
    (ann, ann_id) = invited("ann")
    expect ann.send(Server.people.invite("cy", "cy@example.com", :employee)) fails inviting
      and inviting.kind is :forbidden
    expect ann.send(Server.people.set_role(ann_id, :administrator)) fails e and e.kind is :forbidden
  })
}

test "an admin can disable another, even the first, but not themselves" with scenarios {
  play(() => {
    ((ann, ann_id), first) = (invited("ann", :administrator), signed_in("admin"))
    ann.send(Server.people.set_has_left(id_of(ann, "admin"), true))
    expect first.send(Server.people.list()) fails e and e.kind is :signed_out
    expect ann.send(Server.people.set_has_left(ann_id, true)) fails e and e.kind is :forbidden
  })
}

test "leaving the company stops a contribution, from the open period or else the next"
    with scenarios {
  play(() => {
    ((admin, _), is_between_periods) = (ann_at_ten_percent(), each(false, true))
    if is_between_periods { wait(1h) }
    admin.send(Server.people.set_has_left(id_of(admin, "Ann"), true))
    next_period(admin, "Summer", 15)
    next_period(admin, "Fall", 15)

    admin.send(Server.people.set_has_left(id_of(admin, "Ann"), false))
    ann = signed_in("Ann")
    results = ann.send(Server.history.mine(this_edition))
      .map(it => it.enrollment.outcome().deducted_percent())
    expect results == [if is_between_periods { 10 } else { 0 }, 0]
    expect question_for(ann).enrollment.outcome() is :out
  })
}

test "nothing is deducted for a newcomer who joins just as they're marked as left" (seed: sim.Seed)
    with scenarios {
  play(() => {
    (admin, (bo, id)) = (signed_in("admin"), invited("Bo"))
    open_period(admin, "Spring", 15)
    were_taken = race(seed, [
      admin.new_call(Server.people.set_has_left(id, true)),
      bo.new_call(Server.answers.give(Seen.of(question_for(bo)), :contribute(5))),
    ])
    expect were_taken[0]
    listed = admin.send(Server.overview.period(1, this_edition)).participants
    expect listed.size == if were_taken[1] { 1 } else { 0 }
    expect listed.all(it => it.enrollment.outcome() is :out)
  })
}

test "someone who is marked as left just as a period opens isn't carried on" (seed: sim.Seed)
    with scenarios {
  play(() => {
    (admin, _) = ann_at_ten_percent()
    wait(1h, jumps: 4)
    expect race(seed, [
      admin.new_call(Server.people.set_has_left(id_of(admin, "Ann"), true)),
      admin.new_call(Server.periods.open(new_period("Summer", 15))),
    ]) == [true, true]
    listed = admin.send(Server.overview.period(2, this_edition)).participants
    expect listed.map(it => it.enrollment.outcome()) == [Standing.out]
  })
}

test "someone who is marked as left by mistake gets their answer back" with scenarios {
  play(() => {
    (admin, _) = ann_at_ten_percent()
    for has_left in [true, false] {
      admin.send(Server.people.set_has_left(id_of(admin, "Ann"), has_left))
    }

    expect question_for(signed_in("Ann")).enrollment.outcome() == :contributing(10)
  })
}

test "an invitation can be withdrawn until it's accepted" with scenarios, test_tabs {
  play(() => {
    admin = signed_in("admin")
    admin.send(Server.people.invite("Bo", "bo@example.com", :employee))
    office = admin.open_tab("/people")
    expect table_rows(office)[1] == "Bo | bo@example.com | Employee | Invited | "
    office.click("Manage Bo")
    office.click("Withdraw invitation")
    expect table_rows(office).size == 1
    expect admin.send(Server.people.withdraw(invited("Cy").1)) fails _
  })
}

test "a name can have 100 characters, however many bytes they take" with scenarios {
  play(() => {
    admin = signed_in("admin")
    replies = [101, 100].map(
      length => admin.post(
        "/_calls/people/invite",
        json.fill(`{"name": ?, "email": "bo@example.com", "role": "employee"}`, "é".repeat(length)),
      )
    )

    expect replies.map(it => it.status()) == [400, 200]
    expect replies[0].contains("Enter a name of up to 100 characters.")
    expect admin.send(Server.people.list())[1].name == "é".repeat(100)
  })
}

test "an invitation says what the site is for before it gives its link" with scenarios {
  play(() => {
    (admin, since) = (signed_in("admin"), checkpoint())
    admin.send(Server.people.invite("Bo", "bo@example.com", :employee))
    import_roster(admin, "Name,Email\nCy,cy@example.com")
    wait(10s)
    admin.send(Server.people.invite_again(id_of(admin, "Bo")))
    expect mailed(since) == ["bo", "bo", "cy"]
    for mail in sent_mail(since) {
      expect mail.body.starts_with("Your company uses this site for its employee share plan.")
      expect mail.body.lines()[2].starts_with("https://app.example/reset#")
    }
  })
}

test "an invitation that has expired can be sent again" with scenarios, test_tabs {
  play(() => {
    admin = signed_in("admin")
    admin.send(Server.people.invite("Bo", "bo@example.com", :employee))
    wait(200h)
    (office, since) = (admin.open_tab("/people"), checkpoint())
    office.click("Manage Bo")
    office.click("Send a new invitation")
    anonymous().send(Server.reset.set_password(mailed_code("Bo", since), "a-password"))
    expect signed_in("Bo").send(Server.account.me()).name == "Bo"
  })
}

test "an administrator corrects a name, even their own, but an employee can't"
    with scenarios, test_tabs {
  play(() => {
    office = signed_in("admin").open_tab("/people")
    office.click("Manage Admin")
    expect not office.is_visible("Make an employee")
    office.click("Change name")
    office.type("Name for admin@example.com", "Priya Nair")
    office.click("Save")
    expect table_rows(office) == ["Priya Nair | admin@example.com | Administrator | Active | "]

    (ann, id) = invited("Ann")
    expect ann.send(Server.people.rename(id, Edit.of("Ann", "Priya Nair"))) fails e
      and e.kind is :forbidden
  })
}

test "sending a new invitation from a list that's behind doesn't restore an administrator"
    with scenarios, test_tabs {
  play(() => {
    admin = signed_in("admin")
    admin.send(Server.people.invite("Bo", "bo@example.com", :administrator))
    (office, id) = (admin.open_tab("/people"), id_of(admin, "Bo"))
    office.click("Manage Bo")
    admin.send(each(Server.people.set_role(id, :employee), Server.people.withdraw(id)))
    office.click("Send a new invitation")
    expect admin.send(Server.people.list()).count(it => it.role is :administrator) == 1
  })
}

test "inviting Cy at Bo's address by mistake doesn't rename Bo or change his role" with scenarios {
  play(() => {
    admin = signed_in("admin")
    admin.send(Server.people.invite("Bo", "bo@example.com", :employee))
    expect admin.send(Server.people.invite("Cy", "BO@example.com", :administrator)) fails e
      and e.message == "That address has already been invited, or has an account."
    expect admin.send(Server.people.list()).map(it => (it.name, it.role))
      == [("Admin", Role.administrator), ("Bo", Role.employee)]
  })
}

test "a press on a list that's behind does what its button says, and undoes nothing else"
    with scenarios, test_tabs {
  set_time_limit(2m)
  play(() => {
    (admin, role) = (signed_in("admin"), each(Role.employee, Role.administrator))
    other_role = if role is :employee { Role.administrator } else { Role.employee }
    since = checkpoint()
    admin.send(Server.people.invite("Bo", "bo@example.com", role))
    (office, id, code) = (admin.open_tab("/people"), id_of(admin, "Bo"), mailed_code("Bo", since))
    office.click("Manage Bo")
    match each("renamed", "given the other role", "withdrawn", "accepted") {
      "renamed" => _ = admin.send(Server.people.rename(id, Edit.of("Bo", "Bo Chen")))
      "given the other role" => admin.send(Server.people.set_role(id, other_role))
      "withdrawn" => admin.send(Server.people.withdraw(id))
      else => anonymous().send(Server.reset.set_password(code, "a-password"))
    }

    var expected = admin.send(Server.people.list())
    button = each("Send a new invitation", "Withdraw invitation", "Make an {other_role.name}")
    office.click(button)
    if button == "Withdraw invitation" { expected.retain(it => not it.is_invited) }
    for edit person in expected {
      if person.id == id and button.starts_with("Make") { person.role = other_role }
    }

    expect admin.send(Server.people.list()) == expected
  })
}

// ## Those who haven't accepted their invitation

test "they're chased like anyone else, and marked as not signed up until they are"
    with scenarios, test_tabs {
  play(() => {
    (admin, _) = imported_company()
    open_period(admin, "Spring", 6)
    tab = admin.open_tab("/periods/1")
    expect table_rows(tab) == [
      "Ann Not signed up | ann@example.com | 10% | Drops to 6% | Not yet | Remind",
      "Cy Not signed up | cy@example.com | Paused at 8% | Drops to 6% | Not yet | Remind",
    ]
    _ = accept("Ann")
    wait(3s)
    expect table_rows(tab)[0] == "Ann | ann@example.com | 10% | Drops to 6% | Not yet | Remind"
  })
}

test "they can be marked as having left, before the first period or during it"
    with scenarios, test_tabs {
  play(() => {
    ((admin, _), is_open) = (imported_company(), each(false, true))
    if is_open { open_period(admin, "Spring", 15) }
    office = admin.open_tab("/people")
    office.click("Manage Ann")
    office.click("Mark as left the company")
    office.click("Mark as left")
    office.close()
    expect accept("Ann") fails _
    if not is_open {
      expect admin.send(Server.periods.outlook(this_edition)).standings.size == 2
      open_period(admin, "Spring", 15)
    }

    wait(61m)
    expect payroll_lines(admin, 1)[0] == "Ann,ann@example.com,10,0,Left the company"

    admin.send(Server.people.set_has_left(id_of(admin, "Ann"), false))
    admin.send(Server.people.invite_again(id_of(admin, "Ann")))
    wait(10s)
    expect accept("Ann").send(Server.account.me()).name == "Ann"
  })
}

test "an invitation can't be withdrawn while its owner has a part in an open or closed period"
    with scenarios {
  play(() => {
    (admin, _) = imported_company()
    open_period(admin, "Spring", 15, is_fresh: true)
    for _ in 0..each(0, 2) { next_period(admin, "A period that Cy has no part in", 15) }
    expect admin.send(Server.people.withdraw(id_of(admin, "Cy"))) fails e
      and e.message.starts_with("They have a part in a period")
    admin.send(Server.people.withdraw(id_of(admin, "Di")))
    expect admin.send(Server.people.list()).map(it => it.name).sorted()
      == ["Admin", "Ann", "Bo, Jr.", "Cy"]
    expect accept("Cy").send(Server.account.me()).name == "Cy"
  })
}

test "a leaver's invitation can be withdrawn too, and a refusal says why"
    with scenarios, test_tabs {
  play(() => {
    (admin, _) = imported_company()
    open_period(admin, "Spring", 15)
    for name in ["Cy", "Di"] {
      admin.send(Server.people.set_has_left(id_of(admin, name), true))
    }

    office = admin.open_tab("/people")
    for name in ["Di", "Cy"] {
      office.click("Manage {name}")
      office.click("Withdraw invitation")
    }

    expect office.screen().contains("They have a part in a period")
    expect table_rows(office)[3..] == ["Cy | cy@example.com | Employee | Left the company | "]
  })
}

test "withdrawing an invitation removes its starting point, and any mail that's waiting"
    with scenarios {
  play(() => {
    (admin, _) = imported_company()
    open_period(admin, "Spring", 6, lasts: day * 10)
    (ann_id, cy_id) = (id_of(admin, "Ann"), id_of(admin, "Cy"))
    _ = admin.send(Server.reminders.send(1, [ann_id, cy_id]))
    wait(25h)

    // A reminder, a notice and an invitation are each left waiting for Ann.
    set_peer("smtp", :down)
    _ = admin.send(Server.reminders.send(1, [ann_id]))
    admin.send(Server.amending.cancel(latest_period(admin)))
    admin.send(Server.people.invite_again(ann_id))
    admin.send(Server.people.withdraw(ann_id))
    if each(false, true) {
      kill()
      start([])
    }

    set_peer("smtp", :ok)
    since = checkpoint()
    wait(2h)
    expect mailed(since) == ["cy"]
    for table in ["names", "starts", "mailings", "kit_jobs"] {
      expect not scenarios.stored_rows(table).any(it => "{it.key} {it.value}".contains(ann_id))
    }

    import_roster(admin, "Name,Email\nAnn,ann@example.com")
    expect admin.send(Server.periods.outlook(this_edition)).standings.size == 2
  })
}

test "someone whose invitation is withdrawn as the first period opens is in it, or is gone" (
  seed: sim.Seed,
) with scenarios {
  play(() => {
    (admin, _) = imported_company()
    were_taken = race(seed, [
      admin.new_call(Server.people.withdraw(id_of(admin, "Ann"))),
      admin.new_call(Server.periods.open(new_period("Spring", 15))),
    ])
    listed =
      admin.send(Server.overview.period(1, this_edition)).participants.map(it => it.name).sorted()
    expect listed == if were_taken[0] { ["Bo, Jr.", "Cy"] } else { ["Ann", "Bo, Jr.", "Cy"] }
  })
}
