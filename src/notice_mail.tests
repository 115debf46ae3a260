import random
import sim
import test_tabs { css }
import server/scenarios {
  Checkpoint, PeerResponse, TestClient, checkpoint, day, kill, set_peer, start, wait,
}
import ../share/edition { this_edition }
import ./amending
import ./people
import ./reminders
import ./overview
import ./helpers/companies { ann_at_ten_percent }
import ./helpers/scenes { play, race }
import ./helpers/screens { table_rows }
import ./helpers/sent_mail { mail_log, sent_mail }
import ./helpers/steps {
  id_of, invited, latest_period, open_period, payroll_lines, reply, signed_in,
}

with scenarios

// Returns the administrator. Ann and Bo ended Spring at 10%, and Cy isn't in the plan. Fall is open
// for 14 days, and requires fresh answers.
fn fall_is_open(name: Str = "Fall") -> TestClient {
  (admin, _) = ann_at_ten_percent()
  reply(invited("Bo").0, :contribute(10))
  _ = invited("Cy")
  wait(1h, jumps: 4)
  open_period(admin, name, 15, is_fresh: true, lasts: day * 14)
  admin
}

fn remind(admin: TestClient, name: Str) {
  _ = admin.send(Server.reminders.send(2, [id_of(admin, name)]))
  wait(1s)
}

fn cancel(admin: TestClient) { admin.send(Server.amending.cancel(latest_period(admin))) }

test "someone who was reminded twice gets one notice, and nobody else gets any" {
  play(() => {
    (admin, since) = (fall_is_open(), checkpoint())
    remind(admin, "Ann")
    wait(25h)
    remind(admin, "Ann")
    expect admin.send(Server.overview.period(2, this_edition)).to_tell_if_canceled == 1
    cancel(admin)
    expect mail_log(since) == ["ann reminder", "ann reminder", "ann notice"]

    reopened = checkpoint()
    open_period(admin, "Fall", 15, lasts: day * 14)
    wait(day * 14)
    expect mail_log(reopened) == []
    expect payroll_lines(admin, 2)
      == ["Ann,ann@example.com,10,10,Carried forward", "Bo,bo@example.com,10,10,Carried forward"]
  })
}

test "a notice outlasts a restart and four days of trouble, and a waiting reminder doesn't" {
  play(() => {
    (admin, since) = (fall_is_open(), checkpoint())
    remind(admin, "Ann")
    set_peer("smtp", each(:down, :status(550)))
    remind(admin, "Bo")
    cancel(admin)
    kill()
    start([])
    wait(day * 4)
    set_peer("smtp", :ok)
    expect mail_log(since) == ["ann reminder", "ann notice"]
  })
}

test "someone who has left the company gets no notice" {
  play(() => {
    (admin, since) = (fall_is_open(), checkpoint())
    remind(admin, "Ann")
    remind(admin, "Bo")
    leaving = Server.people.set_has_left(id_of(admin, "Bo"), true)
    if each(true, false) {
      admin.send(leaving)
      cancel(admin)
    } else {
      set_peer("smtp", :down)
      cancel(admin)
      wait(1m)
      admin.send(leaving)
      set_peer("smtp", :ok)
    }

    expect mail_log(since) == ["ann reminder", "bo reminder", "ann notice"]
  })
}

test "nobody is told of a cancellation that was refused" {
  play(() => {
    (admin, since) = (fall_is_open(), checkpoint())
    remind(admin, "Ann")
    reply(signed_in("Cy"), :contribute(5))
    expect cancel(admin) fails e
      and e.message == "Someone has answered, so this period can't be canceled."
    expect mail_log(since) == ["ann reminder"]
  })
}

test "a notice isn't a reminder, and a second cancellation gets its own" with test_tabs {
  play(() => {
    (admin, since) = (fall_is_open(), checkpoint())
    remind(admin, "Ann")
    wait(1m)
    cancel(admin)
    wait(1s)
    open_period(admin, "Fall", 6, lasts: day * 14)
    expect table_rows(admin.open_tab("/periods/2"))[0]
      == "Ann | ann@example.com | 10% | Drops to 6% | Not yet | Remind"
    remind(admin, "Ann")
    cancel(admin)
    expect mail_log(since) == ["ann reminder", "ann notice", "ann reminder", "ann notice"]
    expect sent_mail(since)[2].body.contains("Your contribution drops from 10% to 6%.")
  })
}

test "the dialog says how many will be told, and keeps up while it's open" with test_tabs {
  play(() => {
    admin = fall_is_open()
    tab = admin.open_tab("/periods/2")
    tab.click("Cancel period")
    expect tab.texts(css("dialog p")) == ["Everyone stays as the last period left them."]
    tab.click("Keep it")

    remind(admin, "Ann")
    set_peer("smtp", :down)
    remind(admin, "Bo")
    tab.click("Cancel period")
    expect tab.has_text(css("dialog"), "them. 1 person will be told by email")
    set_peer("smtp", :slow(8m))
    wait(2m)
    expect tab.has_text(css("dialog"), "them. 2 people will be told by email")
    set_peer("smtp", :ok)
    admin.send(Server.people.set_has_left(id_of(admin, "Ann"), true))
    wait(3s)
    expect tab.has_text(css("dialog"), "them. 1 person will be told by email")

    since = checkpoint()
    tab.click("Cancel it")
    tab.close()
    expect mail_log(since) == ["bo notice"]
  })
}

test "a notice names the period, says what that changes, and is true once another has opened" {
  play(() => {
    admin = fall_is_open("Fall at 15%")
    remind(admin, "Ann")
    set_peer("smtp", :down)
    since = checkpoint()
    cancel(admin)
    wait(1h)
    open_period(admin, "Winter", 15, is_fresh: true, lasts: day * 14)
    set_peer("smtp", :ok)
    expect mail_log(since) == ["ann notice"] and not sent_mail(since)[0].subject.has('%')
    expect sent_mail(since)[0].body.lines().filter(it => not it.is_empty()) == [
      "Hello Ann,",
      "We reminded you about enrollment for Fall at 15%. That period was canceled on Monday, March 1, 2027 at 10:00 AM UTC.",
      "What that reminder told you no longer holds. If you do nothing, your contribution may now carry on.",
      "Any later period has its own terms, even if it has the same name. Sign in and check where you stand at https://app.example/",
    ]
  })
}

test "a reminder that's being sent gets its notice, even if the relay's answer is lost" {
  play(() => {
    (admin, since) = (fall_is_open(), checkpoint())
    set_peer("smtp", :slow(2m))
    remind(admin, "Ann")
    cancel(admin)
    each({}, kill(), set_peer("smtp", :down))
    wait(5s)
    if not scenarios.program_is_running() { start([]) }
    set_peer("smtp", :ok)
    expect mail_log(since) == ["ann reminder", "ann notice"]
  })
}

test "a reminder that races a cancellation is followed by a notice exactly if it goes" (
  seed: sim.Seed,
) {
  play(() => {
    (admin, since) = (fall_is_open(), checkpoint())
    were_taken = race(seed, [
      admin.new_call(Server.reminders.send(2, [id_of(admin, "Ann")])),
      admin.new_call(Server.amending.cancel(latest_period(admin))),
      admin.new_call(Server.amending.cancel(latest_period(admin))),
    ])
    expect were_taken[1] != were_taken[2]
    mails = mail_log(since)
    expect mails == [] or (were_taken[0] and mails == ["ann reminder", "ann notice"])
  })
}

test "a waiting notice holds back no reminder, and is dropped once a later period's goes" {
  play(() => {
    (admin, since) = (fall_is_open(), checkpoint())
    remind(admin, "Ann")
    remind(admin, "Bo")
    set_peer("smtp", :status(550))
    cancel(admin)
    wait(4m)
    set_peer("smtp", each(:ok, :slow(8m)))
    open_period(admin, "Fall", 6, lasts: day * 14)
    remind(admin, "Ann")
    expect mail_log(since) == ["ann reminder", "bo reminder", "ann reminder", "bo notice"]
  })
}

test "a later reminder that never goes doesn't take a notice's place, or get one of its own" {
  play(() => {
    (admin, since) = (fall_is_open(), checkpoint())
    remind(admin, "Ann")
    set_peer("smtp", :down)
    cancel(admin)
    open_period(admin, "Winter", 6)
    remind(admin, "Ann")
    each(cancel(admin), wait(2h))
    set_peer("smtp", :ok)
    expect mail_log(since) == ["ann reminder", "ann notice"]
    expect sent_mail(since)[1].body.contains("enrollment for Fall.")
  })
}

// ## Any run of events, judged by what the relay was given

// The test below names its periods "Term 0." and so on, so that each mail says which it's about.
data SeenMail { at: Int, term: Int, is_notice: Bool }

fn seen_by_relay(since: Checkpoint, name: Str) -> List<SeenMail> {
  sent_mail(since, to: name).map(it => SeenMail {
    at: it.at,
    term: (it.body.cut_text("Term ").1 else "").cut('.').0.to_int() else panic("it names none"),
    is_notice: it.kind is :notice,
  })
}

test "whatever happens, those who were mailed about a canceled period are told, and only they" (
  seed: sim.Seed,
) {
  set_time_limit(2m)
  play(() => {
    (admin, since) = (fall_is_open("Term 0."), checkpoint())
    (ann_id, bo_id) = (id_of(admin, "Ann"), id_of(admin, "Bo"))
    relays: List<PeerResponse> = [:ok, :ok, :slow(40s), :slow(3m), :down, :status(550), :drop]
    pauses: List<Duration> = [0s, 1s, 1s, 1m, 25h]
    var rng = random.new(seed), relay = PeerResponse.ok
    var canceled_at = List<Int>()  // by term
    var bo_left_at: Int? = none

    // A mail whose answer was lost may be sent again, and can't be counted on to have gone.
    var has_lost_answers = false
    var slow_until = 0  // A slow relay may owe an answer until then.
    for _ in 0..12 {
      match rng.below(12) {
        0..=3 => {
          ids = if rng.below(2) == 0 { [ann_id, bo_id] } else { [ann_id, ann_id] }
          _ = admin.post_call(Server.reminders.send(2, ids))
        }
        4..=6 => {
          canceled_at.push(scenarios.now())
          cancel(admin)
          open_period(admin, "Term {canceled_at.size}.", 6, lasts: day * 90)
        }
        7..=9 => {
          relay = relays[rng.below(relays.size)]
          if relay is :drop or (relay is :down and scenarios.now() < slow_until) {
            has_lost_answers = true
          }

          set_peer("smtp", relay, optional: true)
        }
        10 => {
          if scenarios.now() < slow_until { has_lost_answers = true }
          wait(1s)
          kill()
          start([])
        }
        else => if bo_left_at is none {
          wait(1s)
          admin.send(Server.people.set_has_left(bo_id, true))
          bo_left_at = scenarios.now()
        }
      }

      // A long jump of the clock would time out a slow relay, so any mail is given time to go
      // first.
      pause = pauses[rng.below(pauses.size)]
      if pause > 1h { wait(30m, jumps: 30) }
      wait(pause, jumps: 4)
      if relay is :slow(_) { slow_until = scenarios.now() + 3m.ms() }
    }

    set_peer("smtp", :ok, optional: true)
    wait(1h, jumps: 60)
    for (name, left_at) in [("Ann", none), ("Bo", bo_left_at), ("Cy", none)] {
      mails = seen_by_relay(since, name)
      for i, notice in mails {
        if not notice.is_notice { continue }
        expect canceled_at.get(notice.term) is some(time) and time <= notice.at
        expect mails[..i].any(it => it.term == notice.term and not it.is_notice)
        expect left_at.map(time => notice.at <= time) else true
        expect has_lost_answers
          or mails[..i].all(
            it => it.term < notice.term or (it.term == notice.term and not it.is_notice)
          )
      }

      for i, reminder in mails {
        if reminder.is_notice or reminder.term == canceled_at.size or left_at is not none {
          continue
        }

        expect mails[i..].any(it => if it.is_notice {
          it.term == reminder.term
        } else {
          it.term > reminder.term
        })
      }
    }
  })
}
