import calls { Seen }
import test_tabs { css }
import server/scenarios { checkpoint, day, kill, start, wait }
import ./amending
import ./reminders
import ./helpers/companies { ann_at_ten_percent, company }
import ./helpers/scenes { play, scene_time }
import ./helpers/sent_mail { mailed }
import ./helpers/steps { id_of, latest_period, open_period, reply, signed_in }

with scenarios

expect time_for(Moment.epoch() + 240h, Moment.epoch()) == Moment.epoch() + 192h
expect time_for(Moment.epoch() + 10h, Moment.epoch()) == Moment.epoch() + 5h

test "two days before the deadline, those who would drop are mailed, unless they just were" {
  play(() => {
    admin = company()
    open_period(admin, "Fall", 6, lasts: day * 5)
    reply(signed_in("Di"), :contribute(5))
    wait(60h)
    since = checkpoint()
    _ = admin.send(Server.reminders.send(3, [id_of(admin, "Ed")]))
    wait(11h + 59m)
    expect mailed(since) == ["ed"]
    wait(1m)
    expect mailed(since) == ["ann", "cy", "ed"]
    wait(day * 3)
    expect mailed(since) == ["ann", "cy", "ed"]
  })
}

test "an extended deadline gets a last call of its own, and the page says when" with test_tabs {
  play(() => {
    (admin, _) = ann_at_ten_percent()
    wait(1h)
    open_period(admin, "Summer", 6)
    since = checkpoint()
    wait(31m)
    expect mailed(since) == ["ann"]
    admin.send(Server.amending.extend(latest_period(admin), scene_time() + day * 5))
    tab = admin.open_tab("/periods/2")
    expect tab.has_text(css(".last-call"), "on Thursday, March 4, 2027 at 10:31")
    tab.close()
    wait(day * 3)
    expect mailed(since) == ["ann", "ann"]
  })
}

test "a last call that the server was down for goes late, but not after the deadline" {
  play(() => {
    (admin, _) = ann_at_ten_percent()
    wait(1h)
    open_period(admin, "Summer", 6)
    (outage, expected_mails) = each((50m, 1), (61m, 0))
    since = checkpoint()
    kill()
    wait(outage)
    start([])
    expect mailed(since).size == expected_mails
  })
}
