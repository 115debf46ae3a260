import test_tabs
import server/scenarios { Checkpoint, TestClient, checkpoint, day, kill, set_peer, start, wait }
import ./account { signed_in }
import ./amending { latest_period }
import ./answers { ann_at_ten_percent, reply }
import ./history { table_rows }
import ./main { play }
import ./people { id_of, invited }
import ./periods { open_period }
import ./reminders

with scenarios

// Returns the administrator. Ann and Bo ended Spring at 10%, and Cy isn't in the plan. Fall is open
// for 14 days, and requires fresh answers.
fn fall_is_open(name: Str = "Fall") -> TestClient {
  (admin, _) = ann_at_ten_percent()
  reply(invited("Bo").0, :contribute(10))
  _ = invited("Cy")
  wait(1h, jumps: 4)
  open_period(admin, name, 15, is_fresh: true, lasts: day * 14)
  admin
}

fn remind(admin: TestClient, name: Str) {
  _ = admin.send(Server.reminders.send(2, [id_of(admin, name)]))
  wait(1s)
}

fn cancel(admin: TestClient) { admin.send(Server.amending.cancel(latest_period(admin))) }

const notice_subject = "A share plan enrollment period was canceled"

// Waits for the mail to go, and lists each one in order, as "ann reminder" or "ann notice".
fn mail_log(since: Checkpoint) -> List<Text> {
  wait(30m, jumps: 30)
  since.outgoing_calls("MAIL ").map(it => {
    kind = if it.header("subject") == notice_subject { "notice" } else { "reminder" }
    "{it.text["MAIL ".size..].cut('@').0} {kind}"
  })
}

test "someone who was reminded twice gets one notice, and nobody else gets any" {
  play(() => {
    (admin, since) = (fall_is_open(), checkpoint())
    remind(admin, "Ann")
    wait(25h)
    remind(admin, "Ann")
    cancel(admin)
    expect mail_log(since) == ["ann reminder", "ann reminder", "ann notice"]

    reopened = checkpoint()
    open_period(admin, "Fall", 15, lasts: day * 14)
    wait(day * 14)
    expect mail_log(reopened) == []
    expect admin.get("/payroll/2").body.replace("\"", "").lines()[1..]
      == ["Ann,ann@example.com,10,10,Carried forward", "Bo,bo@example.com,10,10,Carried forward"]
  })
}

test "a notice outlasts a restart and four days of trouble, and a waiting reminder doesn't" {
  play(() => {
    (admin, since) = (fall_is_open(), checkpoint())
    remind(admin, "Ann")
    set_peer("smtp", each(:down, :status(550)))
    remind(admin, "Bo")
    cancel(admin)
    kill()
    start([])
    wait(day * 4)
    set_peer("smtp", :ok)
    expect mail_log(since) == ["ann reminder", "ann notice"]
  })
}

test "someone who has left the company gets no notice" {
  play(() => {
    (admin, since) = (fall_is_open(), checkpoint())
    remind(admin, "Ann")
    remind(admin, "Bo")
    leaving = Server.people.set_has_left(id_of(admin, "Bo"), true)
    if each(true, false) {
      admin.send(leaving)
      cancel(admin)
    } else {
      set_peer("smtp", :down)
      cancel(admin)
      wait(1m)
      admin.send(leaving)
      set_peer("smtp", :ok)
    }

    expect mail_log(since) == ["ann reminder", "bo reminder", "ann notice"]
  })
}

test "nobody is told of a cancellation that was refused" {
  play(() => {
    (admin, since) = (fall_is_open(), checkpoint())
    remind(admin, "Ann")
    reply(signed_in("Cy"), :contribute(5))
    expect cancel(admin) fails e
      and e.message == "Someone has answered, so this period can't be canceled."
    expect mail_log(since) == ["ann reminder"]
  })
}

test "a notice isn't a reminder, and a second cancellation gets its own" with test_tabs {
  play(() => {
    (admin, since) = (fall_is_open(), checkpoint())
    remind(admin, "Ann")
    wait(1m)
    cancel(admin)
    wait(1s)
    open_period(admin, "Fall", 6, lasts: day * 14)
    expect table_rows(admin.open_tab("/periods/2"))[0]
      == "Ann | ann@example.com | 10% | Drops to 6% | Not yet | Remind"
    remind(admin, "Ann")
    cancel(admin)
    expect mail_log(since) == ["ann reminder", "ann notice", "ann reminder", "ann notice"]
    expect since.outgoing_calls("MAIL ")[2].contains("Your contribution drops from 10% to 6%.")
  })
}
