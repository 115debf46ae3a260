import sim
import test_tabs { BrowserTab, css }
import server/scenarios { TestClient, anonymous, checkpoint, day, kill, set_peer, start, wait }
import ../share/edition { this_edition }
import ../share/enrollment { Enrollment, Terms }
import ../share/tally { Tally }
import ../share/wording { standing_label }
import ./amending
import ./answers
import ./history
import ./overview
import ./people { Person }
import ./periods
import ./helpers/companies { faulty_roster, first_roster, imported_company, large_roster }
import ./helpers/scenes { play, race }
import ./helpers/screens { choose_file, table_rows }
import ./helpers/sent_mail { mailed }
import ./helpers/steps {
  accept, confirm_shown, id_of, import_roster, invited, latest_period, new_period, next_period,
  open_period, payroll_lines, proposal_for, question_for, reply, signed_in,
}

with scenarios

// What a roster would do, as a line for each person.
fn effects(admin: TestClient, file: Str) -> List<Text> {
  Proposal { effect, already_here, .. } = proposal_for(admin, file)
  invitations = effect.newcomers.map(it => "Invite {it.name}: {standing_label(it.start)}")
  invitations + effect.changes.map(change => {
    name = already_here.first_where(it => it.id == change.id)?.name else ""
    "{name}: {standing_label(change.was)} to {standing_label(change.becomes)}"
  })
}

// Where each person in period 1 began it, and where they'd end it.
fn first_period(admin: TestClient) -> List<Text> {
  admin.send(Server.overview.period(1, this_edition)).participants
    .map(it => {
      "{it.name}: {standing_label(it.enrollment.before)} to {standing_label(it.enrollment.outcome())}"
    })
    .sorted()
}

test "a preview saves and mails nothing, and confirming invites each new person once" {
  play(() => {
    (admin, since) = (signed_in("admin"), checkpoint())
    saved = scenarios.stored_rows()
    expect effects(admin, first_roster) == [
      "Invite Ann: 10%",
      "Invite Bo, Jr.: 4%",
      "Invite Cy: Paused at 8%",
      "Invite Di: Not in the plan",
    ]
    expect mailed(since).is_empty() and scenarios.stored_rows() == saved

    import_roster(admin, first_roster)
    expect mailed(since) == ["ann", "bo", "cy", "di"]
    expect admin.send(Server.people.list()).count(it => it.role is :employee and it.is_invited) == 4
    expect scenarios.count_writes_containing("Bo, Jr.") > 0
    expect scenarios.count_writes_containing("52000") == 0 and not since.was_logged("52000")

    again: Text = "\u{feff}{first_roster.replace("\n", "\r\n")}"
    expect effects(admin, again).is_empty() and proposal_for(admin, again).already_here.size == 4
    import_roster(admin, again)
    expect mailed(since) == ["ann", "bo", "cy", "di"]
  })
}

test "an employee can neither preview nor import a roster" {
  play(() => {
    (admin, bo) = imported_company()
    file = "Name,Email,Percent\nBo,bo@example.com,15"
    expect proposal_for(bo, file) fails refusal and refusal.kind is :forbidden
    expect confirm_shown(bo, file, proposal_for(admin, file)) fails e and e.kind is :forbidden
  })
}

test "the first period takes a starting point as last period's result" {
  play(() => {
    (admin, bo) = imported_company()
    terms = Terms { limit: 6, needs_fresh_answers: false }
    standings = admin.send(Server.periods.outlook(this_edition)).standings
    expect Tally(standings.map(before => Enrollment { terms, before }))
      == Tally { stopping: 0, dropping: 2, carrying_on: 1, replied: 0 }

    open_period(admin, "Spring", 6)
    (ann, cy) = (accept("Ann"), accept("Cy"))
    expect reply(cy, :pause) fails e and e.message.starts_with("A pause lasts one period")
    reply(ann, :pause)
    ann.send(Server.answers.take_back(calls.Seen.of(question_for(ann))))
    expect bo.send(Server.history.mine(this_edition)).is_empty()

    next_period(admin, "Fall", 15)
    expect payroll_lines(admin, 1) == [
      "Ann,ann@example.com,10,6,Cut to the limit",
      "Bo, Jr.,bo@example.com,4,4,Carried forward",
      "Cy,cy@example.com,0,6,Cut to the limit",
    ]
    expect question_for(ann).enrollment.outcome() == :contributing(6)
    expect ann.send(Server.history.mine(this_edition)).map(it => it.name) == ["Spring"]
  })
}

test "nobody is invited from a faulty file, whatever is sent with it" {
  play(() => {
    ((admin, _), since) = (imported_company(), checkpoint())
    expect admin.send(Server.roster.preview(faulty_roster.bytes)) is :faulty(faults)
      and faults.filter_map(it => it.row) == [4, 5, 6, 7]
    only_ed = proposal_for(admin, "Name,Email,Percent\nEd,ed@example.com,5")
    expect confirm_shown(admin, faulty_roster, only_ed) fails e and e.code == "out_of_date"
    expect mailed(since).is_empty() and admin.send(Server.people.list()).size == 5
  })
}

test "after a canceled period, a roster changes only the starting points that it gives" {
  play(() => {
    (admin, _) = imported_company()
    open_period(admin, "Spring", 6)
    admin.send(Server.amending.cancel(latest_period(admin)))
    (file, since) =
      ("Name,Email,Percent\nAnnie,ANN@example.com,12\nBo,bo@example.com,0", checkpoint())
    expect effects(admin, file) == ["Ann: 10% to 12%", "Bo, Jr.: 4% to Not in the plan"]
    import_roster(admin, file)

    names_only = "Name,Email\nAnn,ann@example.com"
    expect proposal_for(admin, names_only).percentages is :not_given
    import_roster(admin, names_only)
    expect mailed(since).is_empty()
    open_period(admin, "Spring", 15)
    expect first_period(admin) == ["Ann: 12% to 12%", "Cy: Paused at 8% to 8%"]
  })
}

test "anyone who is already here keeps their name, role and account, and isn't mailed" {
  play(() => {
    (admin, (_, ann_id)) = (signed_in("admin"), invited("Ann"))
    admin.send(Server.people.invite("Zoë", "zoë@example.com", :administrator))
    admin.send(Server.people.set_has_left(ann_id, true))
    wait(10s)
    (accounts, since) = (admin.send(Server.people.list()), checkpoint())
    import_roster(
      admin,
      "Name,Email,Percent\nX,Admin@example.com,1\nY,ANN@EXAMPLE.COM,2\nZ,ZOË@example.com,3",
    )
    expect mailed(since).is_empty()
    open_period(admin, "Spring", 15)
    expect admin.send(Server.people.list()) == accounts.map(it => Person { ..it, start: none })
    expect first_period(admin) == ["Admin: 1% to 1%", "Ann: 2% to Not in the plan", "Zoë: 3% to 3%"]
  })
}

test "once an address is corrected, a roster finds its owner by the new one and not the old" {
  play(() => {
    (admin, mistyped) = (signed_in("admin"), "Name,Email,Percent\nEd,ed@exmaple.com,8")
    import_roster(admin, mistyped)
    ed = copy admin.send(Server.people.list())[1]
    _ = admin.send(Server.people.correct_address(ed.id, calls.Edit.of(ed.email, "ed@example.com")))

    corrected = "Name,Email,Percent\nEddie,ED@example.com,9"
    expect proposal_for(admin, corrected).already_here
      == [Known { id: ed.id, name: "Ed", email: "ed@example.com" }]
    expect effects(admin, corrected) == ["Ed: 8% to 9%"]

    again = proposal_for(admin, mistyped)
    newcomer = Newcomer { name: "Ed", email: "ed@exmaple.com", start: :contributing(8) }
    expect again.effect == Effect { newcomers: [newcomer], changes: [] }
    expect again.already_here.is_empty()
  })
}

test "a roster takes just the addresses that could be invited one by one" {
  play(() => {
    admin = signed_in("admin")
    pairs: [(Str, Str)] = [
      ("zoë@x.test", "ZOË@x.test"), ("chloë@x.test", "chloe\u{308}@x.test"),
      ("ß@x.test", "ss@x.test"), ("İ@x.test", "i@x.test"), ("ς@x.test", "Σ@x.test"),
      ("ǰ@x.test", "J\u{30c}@x.test"), ("a/b@x.test", "o'neil+plan@x.test"),
      ("c@x.test", "c@localhost"), ("d@x.test", "d e@x.test"), ("f@x.test", "<g@x.test>"),
      ("h@x.test", "h\u{200b}@x.test"), ("j@x.test", "j..l@x.test"), ("m@x.test", "../..@x.test"),
    ]
    for (first, second) in pairs {
      preview = admin.send(Server.roster.preview("Name,Email\nA,{first}\nB,{second}".bytes))
      admin.send(Server.people.invite("A", first, :employee))
      is_invited = admin.post_call(Server.people.invite("B", second, :employee)).status() == 200
      expect (second, preview is :ready(_)) == (second, is_invited)
    }
  })
}

test "while a period is open, and once it has closed, a roster's percentages are ignored" {
  play(() => {
    (admin, _) = imported_company()
    open_period(admin, "Spring", 6)
    is_closed = each(false, true)
    if is_closed { wait(1h) }
    file = "Name,Email,Percent\nAnn,ann@example.com,15\nBo,bo@example.com,lots\nEd,ed@example.com,5"
    expect proposal_for(admin, file).percentages is :ignored
    expect effects(admin, file) == ["Invite Ed: Not in the plan"]
    import_roster(admin, file)
    expect first_period(admin) == ["Ann: 10% to 6%", "Bo, Jr.: 4% to 4%", "Cy: Paused at 8% to 6%"]
    if is_closed { open_period(admin, "Fall", 15) }
    expect question_for(accept("Ed")).enrollment.outcome() is :out
  })
}

const ann_and_ed =
  "Name,Email,Percent\nAnn,ann@example.com,12\nEd,ed@example.com,5\nDi,di@example.com,"

test "an import is refused exactly if its effect is no longer the one that was shown" {
  play(() => {
    (admin, _) = imported_company()
    shown = proposal_for(admin, ann_and_ed)
    (event, is_refused) = each(
      ("a period opens", true),
      ("Ed is invited", true),
      ("Di's invitation is withdrawn", true),
      ("Ann's start changes", true),
      ("Cy's start changes", false),
      ("Ann accepts, and is renamed", false),
    )
    match event {
      "a period opens" => open_period(admin, "Spring", 15)
      "Ed is invited" => _ = invited("Ed")
      "Di's invitation is withdrawn" => admin.send(Server.people.withdraw(id_of(admin, "Di")))
      "Ann's start changes" => import_roster(admin, "Name,Email,Percent\nAnn,ann@example.com,11")
      "Cy's start changes" => import_roster(admin, "Name,Email,Percent\nCy,cy@example.com,11")
      else => {
        _ = accept("Ann")
        _ = admin.send(Server.people.rename(id_of(admin, "Ann"), calls.Edit.of("Ann", "Ann Lee")))
      }
    }

    (to_do, since) = (effects(admin, ann_and_ed), checkpoint())
    status = admin.post_call(Server.roster.confirm(ann_and_ed.bytes, shown.effect)).status()
    expect status == if is_refused { 400 } else { 200 }
    expect effects(admin, ann_and_ed) == if is_refused { to_do } else { [] }
    expect mailed(since) == if is_refused { [] } else { ["ed"] }
  })
}

test "of two imports and an opening that race, each takes effect whole or not at all" (
  seed: sim.Seed,
) {
  play(() => {
    ((admin, _), since) = (imported_company(), checkpoint())
    confirming = Server.roster.confirm(ann_and_ed.bytes, proposal_for(admin, ann_and_ed).effect)
    were_taken = race(seed, [
      admin.new_call(confirming),
      admin.new_call(Server.periods.open(new_period("Spring", 15))),
      admin.new_call(confirming),
    ])
    expect were_taken[1] and not (were_taken[0] and were_taken[2])
    is_imported = were_taken[0] or were_taken[2]
    expect mailed(since) == if is_imported { ["ed"] } else { [] }
    expect first_period(admin).filter(it => it.starts_with("Ann") or it.starts_with("Ed"))
      == if is_imported { ["Ann: 12% to 12%", "Ed: 5% to 5%"] } else { ["Ann: 10% to 10%"] }
  })
}

test "an import is saved whole or not at all, even if the server or its disk fails" {
  set_time_limit(3m)
  play(() => {
    (admin, _) = imported_company()
    (shown, to_do) = (proposal_for(admin, ann_and_ed), effects(admin, ann_and_ed))
    reply = simulate(() => {
      admin.post_call(Server.roster.confirm(ann_and_ed.bytes, shown.effect))
    })

    left_to_do = effects(admin, ann_and_ed)
    expect left_to_do.is_empty() or (left_to_do == to_do and reply.end != :status(200))
  })
}

test "5,000 people each get one invitation, through an outage and a restart, and reach payroll" {
  set_time_limit(5m)
  play(() => {
    admin = signed_in("admin")
    set_peer("smtp", :down)
    import_roster(admin, large_roster(5_000))
    kill()
    start([])
    wait(1h, jumps: 4)
    set_peer("smtp", :ok)
    since = checkpoint()
    wait(3h)
    expect mailed(since) == List.filled_by(5_000, i => "person{i}").sorted()

    open_period(admin, "Spring", 6, lasts: day * 30)
    expect admin.send(Server.overview.period(1, this_edition)).summary.tally.dropping == 5_000
    kill()
    wait(day * 30)
    start([])
    wait(10s)
    lines = payroll_lines(signed_in("admin"), 1)
    expect lines.size == 5_000 and lines.all(it => it.ends_with(",10,6,Cut to the limit"))
  })
}

// ## Through the page

// The numbers to invite, already here, and whose starting point would change.
fn counts(tab: BrowserTab) -> List<Text> { tab.texts(css(".stats dd")) }

fn cells(tab: BrowserTab, table: Str) -> Text {
  tab.texts(css("table[aria-label='{table}'] tbody td")).join(" | ")
}

test "an administrator previews a roster, confirms it, and then finds nothing to change"
    with test_tabs {
  play(() => {
    (tab, since) = (signed_in("admin").open_tab("/people"), checkpoint())
    tab.click("Import a roster")
    choose_file(tab, first_roster)
    expect counts(tab) == ["4", "0", "0"] and tab.count(css(".alert")) == 0
    expect cells(tab, "To invite")
      == [
        "Ann | ann@example.com | 10%",
        "Bo, Jr. | bo@example.com | 4%",
        "Cy | cy@example.com | Paused at 8%",
        "Di | di@example.com | Not in the plan",
      ].join(" | ")
    expect mailed(since).is_empty()

    tab.click("Confirm import")
    expect tab.address() == "/people" and mailed(since) == ["ann", "bo", "cy", "di"]
    tab.click("Import a roster")
    choose_file(tab, "\u{feff}{first_roster.replace("\n", "\r\n")}")
    expect counts(tab) == ["0", "4", "0"] and tab.is_visible("This roster would change nothing.")
    expect not tab.is_visible("Confirm import")
  })
}

test "the preview says whose starting point would change, from what to what" with test_tabs {
  play(() => {
    tab = imported_company().0.open_tab("/people/import")
    choose_file(
      tab,
      "Name,Email,Percent\nAnnie,ANN@example.com,12\nBo,bo@example.com,0\nC,cy@example.com,8\nD,di@example.com,",
    )
    expect counts(tab) == ["0", "4", "3"]
    expect cells(tab, "Starting points to change")
      == [
        "Ann | ann@example.com | 10% | 12%",
        "Bo, Jr. | bo@example.com | 4% | Not in the plan",
        "Cy | cy@example.com | Paused at 8% | 8%",
      ].join(" | ")

    choose_file(tab, "Name,Email\nAnnie,ANN@example.com")
    expect counts(tab) == ["0", "1", "0"] and cells(tab, "Already here") == "Ann | ann@example.com"
    expect tab.is_visible("There's no Percent column, so no starting point is set.")
  })
}

test "a faulty file's faults are listed by row, and no import is offered" with test_tabs {
  play(() => {
    tab = signed_in("admin").open_tab("/people/import")
    choose_file(tab, first_roster)
    choose_file(tab, faulty_roster)
    expect tab.texts(css("tbody td:first-child")) == ["4", "5", "6", "7"]
    expect tab.is_visible("The same email address is in row 2.")
    expect not tab.is_visible("Confirm import")

    choose_file(tab, [0xff, 0xfe, 'N', 0])
    expect cells(tab, "Faults") == "Whole file | The file isn't UTF-8. Save it as CSV UTF-8."
    choose_file(tab, List.filled(5_000_001, u8('x')))
    expect tab.has_text(css("body"), "The file is larger than 5 MB.")
  })
}

test "if a period opens after the preview, confirming is refused and a fresh one is shown"
    with test_tabs {
  play(() => {
    ((admin, _), since) = (imported_company(), checkpoint())
    tab = admin.open_tab("/people/import")
    choose_file(tab, "Name,Email,Percent\nAnn,ann@example.com,12\nEd,ed@example.com,5")
    expect counts(tab) == ["1", "1", "1"]
    open_period(admin, "Spring", 15)
    wait(3s)
    tab.click("Confirm import")
    expect tab.texts(css(".alert")) == [
      "Something changed after that preview, so nothing was imported. This is a fresh one.",
      "Percentages and pauses are ignored, since a period has already been opened.",
    ]
    expect mailed(since).is_empty() and counts(tab) == ["1", "1", "0"]
    expect cells(tab, "To invite") == "Ed | ed@example.com | Not in the plan"

    tab.click("Confirm import")
    expect mailed(since) == ["ed"]
    expect first_period(admin) == ["Ann: 10% to 10%", "Bo, Jr.: 4% to 4%", "Cy: Paused at 8% to 8%"]
  })
}

test "an import whose reply is lost is still made once, and reported as made" with test_tabs {
  play(() => {
    (tab, since) = (signed_in("admin").open_tab("/people/import"), checkpoint())
    choose_file(tab, first_roster)
    tab.set_network(:lost_reply(1))
    tab.click("Confirm import")
    expect mailed(since) == ["ann", "bo", "cy", "di"] and tab.address() == "/people"
  })
}

test "with 5,000 people, each list shows a page at a time, and finds anyone" with test_tabs {
  set_time_limit(5m)
  play(() => {
    admin = signed_in("admin")
    set_peer("smtp", :down)
    tab = admin.open_tab("/people/import")
    choose_file(tab, large_roster(5_000))
    expect counts(tab) == ["5,000", "0", "0"]
    expect found_in_list(tab) == "Person 4321 | person4321@example.com | 10%"
    tab.click("Confirm import")
    expect found_in_list(tab)
      == "Person 4321 | person4321@example.com | Employee | Invited | 10% | "
    open_period(admin, "Spring", 6)
    tab.visit("/periods/1")
    expect found_in_list(tab).contains("person4321@example.com | 10% | Drops to 6%")
    tab.click("Everyone taking part (5000)")
    expect found_in_list(tab).ends_with("person4321@example.com | 10% | 6% | Cut to the limit")
  })
}

fn found_in_list(tab: BrowserTab) -> Text {
  expect tab.count(css("tbody tr")) == 25
  tab.type(css("input[type=search]"), "person4321@")
  wait(1s)
  table_rows(tab).join("\n")
}
