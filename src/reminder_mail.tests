import calls { Seen }
import random
import sim
import test_tabs { css }
import time
import server/scenarios {
  Checkpoint, PeerResponse, TestClient, anonymous, checkpoint, day, kill, set_peer, start, wait,
}
import ../share/edition { this_edition }
import ./answers
import ./overview { Participant }
import ./people
import ./reminders
import ./reset
import ./helpers/companies { ann_at_ten_percent, imported_company }
import ./helpers/scenes { play, scene_time }
import ./helpers/screens { table_rows }
import ./helpers/sent_mail { mail_log, mailed, mailed_code, sent_mail }
import ./helpers/steps { accept, id_of, open_period, payroll_lines, question_for, reply, signed_in }

with scenarios

// Returns the administrator, and Ann, who would drop from 10% to 6% in period 2.
fn ann_to_chase(lasts: Duration = day * 10) -> (TestClient, TestClient) {
  (admin, ann) = ann_at_ten_percent()
  wait(1h)
  open_period(admin, "Summer", 6, lasts: lasts)
  (admin, ann)
}

fn remind_ann(admin: TestClient) {
  _ = admin.send(Server.reminders.send(2, [id_of(admin, "Ann")]))
}

test "a last call that the relay refuses for a while still arrives before the deadline" {
  play(() => {
    _ = ann_to_chase()
    wait(day * 8 - 1h)
    set_peer("smtp", :status(550))
    wait(2h)
    set_peer("smtp", :ok)
    since = checkpoint()
    wait(1h)
    expect mailed(since) == ["ann"]
  })
}

test "a reminder waits out an outage of over three days" {
  play(() => {
    (admin, _) = ann_to_chase()
    set_peer("smtp", :down)
    remind_ann(admin)
    wait(80h)
    set_peer("smtp", :ok)
    since = checkpoint()
    wait(1h)
    expect mailed(since) == ["ann"]
  })
}

test "a reminder that was held up is listed from when it went, and gets its full day"
    with test_tabs {
  play(() => {
    (admin, _) = ann_to_chase()
    set_peer("smtp", :down)
    remind_ann(admin)
    wait(23h + 40m)
    set_peer("smtp", :ok)
    since = checkpoint()
    wait(90m)
    expect mailed(since) == ["ann"]
    expect table_rows(admin.open_tab("/periods/2"))
      == ["Ann | ann@example.com | 10% | Drops to 6% | 1 hour ago | "]
    expect remind_ann(admin) fails e and e.message.contains("in the last 24 hours")
  })
}

test "dropping a second reminder doesn't make the list forget the first" with test_tabs {
  play(() => {
    (admin, ann) = ann_to_chase()
    remind_ann(admin)
    wait(48h)
    set_peer("smtp", :down)
    remind_ann(admin)
    reply(ann, :leave)
    wait(20m)
    ann.send(Server.answers.take_back(Seen.of(question_for(ann))))
    expect table_rows(admin.open_tab("/periods/2"))
      == ["Ann | ann@example.com | 10% | Drops to 6% | 2 days ago | Remind"]
  })
}

fn listed_ann(admin: TestClient) -> Participant {
  copy admin.send(Server.overview.period(2, this_edition)).participants[0]
}

// The time that the list gives under "Reminded".
fn listed_time(admin: TestClient) -> Moment? {
  tab = admin.open_tab("/periods/2")
  shown = if tab.is_visible("Not yet") { none } else { tab.attribute(css("td time"), "datetime") }
  tab.close()
  time.parse(try shown)
}

test "whatever the relay does, wanted mail goes, a day apart, and the list says when" (
  seed: sim.Seed,
) with test_tabs {
  set_time_limit(2m)
  play(() => {
    (admin, ann) = ann_to_chase(lasts: day * 90)
    troubles: List<PeerResponse> = [:down, :status(452), :status(550), :status(554)]
    lengths: List<Duration> = [1m, 5h, 23h, 25h, 80h]
    var rng = random.new(seed)
    from_the_start = checkpoint()
    var last_delivery: (Moment, Moment)? = none  // The newest mail went between these times.
    for _ in 0..4 {
      set_peer("smtp", troubles[rng.below(troubles.size)], optional: true)
      since = checkpoint()
      is_queued = admin.post_call(Server.reminders.send(2, [listed_ann(admin).id])).status() == 200
      expect is_queued or (last_delivery is some((_, latest)) and scene_time() < latest + 24h)
      wait(lengths[rng.below(lengths.size)], jumps: 4)
      has_replied = rng.below(4) == 0
      if has_replied { reply(ann, :leave) }
      if rng.below(4) == 0 {
        kill()
        start([])
      }

      set_peer("smtp", :ok, optional: true)
      back_at = scene_time()
      wait(30m, jumps: 6)
      expect mailed(since).size == if is_queued and not has_replied { 1 } else { 0 }
      expect listed_ann(admin).reminder?.is_sent != false
      if has_replied {
        ann.send(Server.answers.take_back(Seen.of(question_for(ann))))
      }

      if is_queued and not has_replied { last_delivery = (back_at, scene_time()) }
      listed = listed_time(admin)
      expect match last_delivery {
        some((earliest, latest)) => listed is some(at) and earliest <= at <= latest
        none => listed is none
      }

      wait(lengths[rng.below(lengths.size)], jumps: 4)
    }

    mails = sent_mail(from_the_start)
    for i in 1..mails.size {
      expect Duration.from_ms(mails[i].at - mails[i - 1].at) >= 24h
    }
  })
}

// ## Those who haven't accepted their invitation

test "a reminder comes with a new invitation, by which someone whose link ran out can answer" {
  play(() => {
    from_the_start = checkpoint()
    (admin, _) = imported_company()
    open_period(admin, "Spring", 15, is_fresh: true, lasts: day * 30)
    wait(day * 8)
    first_code = mailed_code("Ann", from_the_start)
    expect anonymous().send(Server.reset.set_password(first_code, "a-password")) fails _

    since = checkpoint()
    expect admin.send(Server.reminders.send(1, [id_of(admin, "Ann"), id_of(admin, "Bo")])) == 2
    expect mail_log(since, to: "bo", after: 10s) == ["bo reminder"]
    expect mail_log(since, to: "ann", after: 10s) == ["ann reminder to sign up", "ann invitation"]
    wait(day * 6)
    reply(accept("Ann"), :contribute(7))

    expect admin.send(Server.people.withdraw(id_of(admin, "Cy"))) fails _
    admin.send(Server.people.withdraw(id_of(admin, "Di")))
    admin.send(Server.people.set_has_left(id_of(admin, "Cy"), true))
    wait(day * 16)
    expect payroll_lines(signed_in("admin"), 1) == [
      "Ann,ann@example.com,10,7,Chose a percentage",
      "Bo, Jr.,bo@example.com,4,0,No fresh answer",
      "Cy,cy@example.com,0,0,Left the company",
    ]
    expect mail_log(since, to: "cy", after: 10s).is_empty()
  })
}

test "the automatic reminder comes with one too, even after an outage of over three days" {
  play(() => {
    (admin, _) = imported_company()
    open_period(admin, "Spring", 6, lasts: day * 20)
    since = checkpoint()
    if each(false, true) {
      set_peer("smtp", :down)
      _ = admin.send(Server.reminders.send(1, [id_of(admin, "Ann")]))
      wait(day * 4)
      set_peer("smtp", :ok)
    } else {
      wait(day * 18)
    }

    wait(1h)
    expect mail_log(since, to: "ann", after: 10s) == ["ann reminder to sign up", "ann invitation"]
    expect mail_log(since, to: "di", after: 10s).is_empty()
    reply(accept("Ann"), :pause)
  })
}

test "a reminder that's refused or dropped leaves their link alone" {
  play(() => {
    (admin, _) = imported_company()
    open_period(admin, "Spring", 6)
    code = mailed_code("Ann", Checkpoint {})
    set_peer("smtp", each(PeerResponse.down, :status(550)))
    _ = admin.send(Server.reminders.send(1, [id_of(admin, "Ann")]))
    wait(61m)
    set_peer("smtp", :ok)
    since = checkpoint()
    wait(2h)
    expect mail_log(since, to: "ann", after: 10s).is_empty()
    anonymous().send(Server.reset.set_password(code, "a-password"))
  })
}

test "someone who accepts before their reminder has gone is sent no further link" {
  play(() => {
    (admin, _) = imported_company()
    open_period(admin, "Spring", 6, lasts: day * 10)
    (since, is_being_sent) = (checkpoint(), each(false, true))
    set_peer("smtp", if is_being_sent { :slow(20s) } else { :down })
    _ = admin.send(Server.reminders.send(1, [id_of(admin, "Ann")]))
    wait(5s)
    _ = accept("Ann")
    set_peer("smtp", :ok)
    wait(1h)
    expect mail_log(since, to: "ann", after: 10s)
      == [if is_being_sent { "ann reminder to sign up" } else { "ann reminder" }]
  })
}

test "a crash as a reminder is sent doesn't lose its invitation" {
  play(() => {
    (admin, _) = imported_company()
    open_period(admin, "Spring", 6, lasts: day * 10)
    since = checkpoint()
    set_peer("smtp", :slow(20s))
    _ = admin.send(Server.reminders.send(1, [id_of(admin, "Ann")]))
    wait(each(5s, 25s))
    kill()
    set_peer("smtp", :ok)
    wait(day * 8)
    start([])
    wait(1h)
    expect mail_log(since, to: "ann", after: 10s).last() == "ann invitation"
    _ = accept("Ann")
  })
}
