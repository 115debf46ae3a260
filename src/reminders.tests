import sim
import test_tabs { css }
import time
import server/scenarios { Checkpoint, TestClient, checkpoint, day, kill, set_peer, start, wait }
import ../share/edition { this_edition }
import ./overview
import ./people
import ./periods { NewPeriod }
import ./helpers/companies { ann_at_ten_percent, company }
import ./helpers/scenes { play, race }
import ./helpers/screens { table_rows }
import ./helpers/sent_mail { mailed, sent_mail }
import ./helpers/steps {
  accept, id_of, import_roster, new_period, next_period, open_period, reply, signed_in,
}

with scenarios

fn remind_everyone(admin: TestClient, number: Int) -> Int {
  admin.send(Server.reminders.send(number, admin.send(Server.people.list()).map(it => it.id)))
}

test "only those who would drop are mailed, whoever is asked for, and at most once a day" {
  play(() => {
    admin = company()
    open_period(admin, "Fall", 6, lasts: day * 10)
    reply(signed_in("Di"), :contribute(5))
    admin.send(Server.people.set_has_left(id_of(admin, "Ed"), true))
    since = checkpoint()
    expect remind_everyone(admin, 3) == 2 and mailed(since) == ["ann", "cy"]

    wait(23h)
    expect remind_everyone(admin, 3) fails e and e.message.contains("in the last 24 hours")
    reply(signed_in("Cy"), :leave)
    wait(1h)
    expect remind_everyone(admin, 3) == 1 and mailed(since) == ["ann", "ann", "cy"]
  })
}

test "a reminder says what silence means for its reader, and by when to reply" {
  play(() => {
    (is_fresh, change, headline) = each(
      (false, "drop", "Your contribution drops from 10% to 6%."),
      (true, "stop", "Your 10% contribution stops."),
    )
    (admin, _) = ann_at_ten_percent()
    wait(1h)
    summer = NewPeriod {
      ..new_period("Summer", 6, is_fresh: is_fresh, lasts: day * 10),
      time_zone: "America/Chicago",
    }

    _ = admin.send(Server.periods.open(summer))
    since = checkpoint()
    expect remind_everyone(admin, 2) == 1 and mailed(since) == ["ann"]
    mail = copy sent_mail(since)[0]
    expect mail.subject.contains("your share plan contribution will {change}")
    expect mail.body.starts_with("Hello Ann,")
    expect mail.body.contains("Summer closes on Thursday, March 11, 2027 at 4:00 AM CST.")
    expect mail.body.contains(headline)
      and mail.body.contains("You can reply at https://app.example/\n")
  })
}

test "a period in a time zone that isn't known opens, and its reminder gives the time in UTC" {
  play(() => {
    admin = signed_in("admin")
    import_roster(admin, "Name,Email,Percent\nAnn,ann@example.com,10")
    _ = accept("Ann")
    deadline = time.parse("2027-03-15T17:00:00Z") else never
    spring = NewPeriod { ..new_period("Spring", 6), deadline, time_zone: "Mars/Olympus" }
    expect admin.send(Server.periods.open(spring)) == 1
    since = checkpoint()
    expect remind_everyone(admin, 1) == 1 and mailed(since) == ["ann"]
    expect sent_mail(since)[0].body.contains("closes on Monday, March 15, 2027 at 5:00 PM UTC.")
  })
}

test "an employee can't send reminders, and nobody can after the deadline" {
  play(() => {
    (admin, ann) = ann_at_ten_percent()
    next_period(admin, "Summer", 6)
    expect ann.send(Server.reminders.send(2, [id_of(admin, "Ann")])) fails refusal
      and refusal.kind is :forbidden
    wait(1h)
    expect remind_everyone(admin, 2) fails e
      and e.message.starts_with("That period is no longer open")
  })
}

test "presses at the same time send one mail" (seed: sim.Seed) {
  play(() => {
    (admin, _) = ann_at_ten_percent()
    next_period(admin, "Summer", 6)
    (id, since) = (id_of(admin, "Ann"), checkpoint())
    presses = List.filled_by(3, _ => admin.new_call(Server.reminders.send(2, [id, id])))
    expect race(seed, presses).count(it => it) == 1 and mailed(since) == ["ann"]
  })
}

test "a reminder waits out a mail outage and a restart, and is dropped if they reply meanwhile" {
  play(() => {
    admin = company()
    open_period(admin, "Fall", 9, lasts: day * 10)
    set_peer("smtp", :down)
    expect remind_everyone(admin, 3) == 2
    wait(1m)
    waiting = admin.send(Server.overview.period(3, this_edition)).participants
    expect waiting.count(it => it.reminder?.is_sent == false) == 2

    reply(signed_in("Di"), :contribute(9))
    kill()
    set_peer("smtp", :ok)
    since = checkpoint()
    start([])
    wait(20m)
    expect mailed(since) == ["ann"]
    reminded = admin.send(Server.overview.period(3, this_edition)).participants
      .filter(it => it.reminder is not none)
    expect reminded.map(it => (it.name, it.reminder?.is_sent)) == [("Ann", some(true))]
  })
}

test "two reminders that both wait out an outage go as one mail" {
  play(() => {
    (admin, _) = ann_at_ten_percent()
    wait(1h)
    open_period(admin, "Summer", 6, lasts: day * 10)
    set_peer("smtp", :down)
    expect remind_everyone(admin, 2) == 1
    wait(24h)
    expect remind_everyone(admin, 2) == 1
    kill()
    wait(1h)
    set_peer("smtp", :ok)
    since = checkpoint()
    start([])
    wait(2h)
    expect mailed(since) == ["ann"]
  })
}

test "a reminder that's still waiting at the deadline is never sent" {
  play(() => {
    (admin, _) = ann_at_ten_percent()
    next_period(admin, "Summer", 6)
    set_peer("smtp", :down)
    expect remind_everyone(admin, 2) == 1
    (outage, expected_mails) = each((40m, 1), (1h, 0))
    wait(outage)
    set_peer("smtp", :ok)
    since = checkpoint()
    wait(30m)
    expect mailed(since).size == expected_mails
  })
}

test "the list reminds one person or the rest, and shows who has been" with test_tabs {
  play(() => {
    admin = company()
    open_period(admin, "Fall", 8)
    (tab, since) = (admin.open_tab("/periods/3"), checkpoint())
    tab.click("Remind Di")
    expect mailed(since) == ["di"]
    wait(2m)
    expect table_rows(tab) == [
      "Ann | ann@example.com | 10% | Drops to 8% | Not yet | Remind",
      "Di | di@example.com | 12% | Drops to 8% | 2 minutes ago | ",
      "Ed | ed@example.com | 9% | Drops to 8% | Not yet | Remind",
    ]
    tab.click("Remind 2 people")
    expect tab.has_text(css("body"), "Reminding 2 people by email.")
    expect mailed(since) == ["ann", "di", "ed"] and tab.is_disabled("All reminded in the last day")
  })
}
