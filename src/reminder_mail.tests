import server/scenarios { TestClient, checkpoint, day, set_peer, wait }
import ./answers { ann_at_ten_percent }
import ./main { play }
import ./people { id_of }
import ./periods { open_period }
import ./reminders { mailed }

with scenarios

// Returns the administrator, and Ann, who would drop from 10% to 6% in period 2.
fn ann_to_chase(lasts: Duration = day * 10) -> (TestClient, TestClient) {
  (admin, ann) = ann_at_ten_percent()
  wait(1h)
  open_period(admin, "Summer", 6, lasts: lasts)
  (admin, ann)
}

fn remind_ann(admin: TestClient) {
  _ = admin.send(Server.reminders.send(2, [id_of(admin, "Ann")]))
}

test "a last call that the relay refuses for a while still arrives before the deadline" {
  play(() => {
    _ = ann_to_chase()
    wait(day * 8 - 1h)
    set_peer("smtp", :status(550))
    wait(2h)
    set_peer("smtp", :ok)
    since = checkpoint()
    wait(1h)
    expect mailed(since) == ["ann"]
  })
}

test "a reminder waits out an outage of over three days" {
  play(() => {
    (admin, _) = ann_to_chase()
    set_peer("smtp", :down)
    remind_ann(admin)
    wait(80h)
    set_peer("smtp", :ok)
    since = checkpoint()
    wait(1h)
    expect mailed(since) == ["ann"]
  })
}
