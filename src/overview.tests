import calls { Seen }
import test_tabs { BrowserTab, css }
import server/scenarios { TestClient, wait }
import ../share/edition { this_edition }
import ./answers
import ./people
import ./helpers/companies { ann_at_ten_percent, company }
import ./helpers/scenes { play }
import ./helpers/screens { figures, table_rows }
import ./helpers/steps { id_of, invited, next_period, open_period, question_for, reply, signed_in }

with scenarios, test_tabs

test "a lower limit lists only those who are over it, until they reply or leave the company" {
  play(() => {
    admin = company()
    open_period(admin, "Fall", 6)
    tab = admin.open_tab("/periods")
    expect figures(tab) == ["Would stop 0", "Would drop 4", "Would carry on 1", "Replied 0"]
    tab.click("See who to chase")
    expect tab.is_visible("To chase (4)")

    reply(signed_in("Di"), :contribute(5))
    admin.send(Server.people.set_has_left(id_of(admin, "Ed"), true))
    wait(3s)
    expect table_rows(tab) == [
      "Ann | ann@example.com | 10% | Drops to 6% | Not yet | Remind",
      "Cy | cy@example.com | Paused at 8% | Drops to 6% | Not yet | Remind",
    ]
    expect figures(tab) == ["Would stop 0", "Would drop 2", "Would carry on 1", "Replied 1"]
    shares = [".dropping", ".steady", ".answered"].map(
      part => tab.attribute(css(".shares {part}"), "style") else ""
    )
    expect shares == ["flex-grow: 2;", "flex-grow: 1;", "flex-grow: 1;"]
    expect tab.count(css(".shares .stopping")) == 0
  })
}

test "fresh answers list everyone in the plan, and the results follow at the deadline" {
  play(() => {
    admin = company()
    open_period(admin, "Fall", 15, is_fresh: true, lasts: 1m)
    reply(signed_in("Ann"), :contribute(10))
    reply(signed_in("Bo"), :pause)
    reply(signed_in("Flo"), :contribute(2))
    admin.send(Server.people.set_has_left(id_of(admin, "Ed"), true))
    tab = admin.open_tab("/periods/3")
    expect tab.is_visible("The limit is 15% of pay. Everyone has to answer afresh, or they stop.")
    expect table_rows(tab) == [
      "Cy | cy@example.com | Paused at 8% | Stops | Not yet | Remind",
      "Di | di@example.com | 12% | Stops | Not yet | Remind",
    ]

    results: List<Text> = [
      "Ann | ann@example.com | 10% | 10% | Chose a percentage",
      "Bo | bo@example.com | 6% | Paused at 6% | Chose to pause",
      "Cy | cy@example.com | Paused at 8% | Not in the plan | No fresh answer",
      "Di | di@example.com | 12% | Not in the plan | No fresh answer",
      "Ed | ed@example.com | 9% | Not in the plan | Left the company",
      "Flo | flo@example.com | Not in the plan | 2% | Chose a percentage",
    ]
    tab.click("Everyone taking part (6)")
    expect table_rows(tab) == results
    wait(1m)
    expect figures(tab)
      == ["Stopped by silence 2", "Dropped by silence 0", "Carried on 0", "Replied 3"]
    expect table_rows(tab) == results

    tab.click("Periods")
    expect table_rows(tab) == [
      "Fall | Mar 1, 2027 | Fresh answers | 15% | 2 | 2",
      "Summer | Mar 1, 2027 | Carried forward | 15% | 4 | 0",
      "Spring | Mar 1, 2027 | Carried forward | 15% | 6 | 0",
    ]
  })
}

test "nobody is listed when silence changes nothing, even if a pause ends" {
  play(() => {
    admin = company()
    open_period(admin, "Fall", 12)
    tab = admin.open_tab("/periods/3")
    expect figures(tab) == ["Would stop 0", "Would drop 0", "Would carry on 5", "Replied 0"]
    expect tab.has_text(css(".empty"), "There's nobody to chase.")
  })
}

test "a reply doesn't count once it's taken back, or its giver has left the company" {
  play(() => {
    (admin, _) = ann_at_ten_percent()
    (bo, _) = invited("Bo")
    reply(bo, :contribute(5))
    bo.send(Server.answers.take_back(Seen.of(question_for(bo))))
    admin.send(Server.people.set_has_left(id_of(admin, "Ann"), true))
    tab = admin.open_tab("/periods/1")
    expect figures(tab) == ["Would stop 0", "Would drop 0", "Would carry on 0", "Replied 0"]
    tab.click("Everyone taking part (1)")
    expect table_rows(tab)
      == ["Ann | ann@example.com | Not in the plan | Not in the plan | Left the company"]
  })
}

test "an employee isn't offered the lists, and is refused them" {
  play(() => {
    (_, ann) = ann_at_ten_percent()
    tab = ann.open_tab("/")
    expect not tab.is_visible("Periods")
    tab.visit(each("/periods", "/periods/1", "/people", "/people/import"))
    expect tab.is_visible("Go to your enrollment")
    expect ann.send(Server.overview.period(1, this_edition)) fails e and e.kind is :forbidden
  })
}

test "no run of presses breaks the page" {
  set_time_limit(3m)
  play(() => {
    (admin, _) = ann_at_ten_percent()
    next_period(admin, "Summer", 6)
    admin.open_tab(each("/", "/periods/2", "/people")).run_random_steps(40)
  })
}
