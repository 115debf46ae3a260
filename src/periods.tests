import server/scenarios { TestClient, anonymous, day, wait }
import ./account { signed_in }
import ./main { play, scene_time }
import ./people { invited }

with scenarios

pub fn new_period(
  name: Str,
  limit: Int,
  is_fresh: Bool = false,
  lasts: Duration = 1h,
) -> NewPeriod {
  terms = Terms { limit, needs_fresh_answers: is_fresh }
  NewPeriod { name, note: "", terms, deadline: scene_time() + lasts }
}

// Opens a period that lasts an hour, unless `lasts` says otherwise.
pub fn open_period(
  admin: TestClient,
  name: Str,
  limit: Int,
  is_fresh: Bool = false,
  lasts: Duration = 1h,
) {
  _ = admin.send(Server.periods.open(new_period(name, limit, is_fresh: is_fresh, lasts: lasts)))
}

test "the next period opens only once the last one's deadline has passed" {
  play(() => {
    admin = signed_in("admin")
    expect admin.send(Server.periods.open(new_period("Spring", 10))) == 1
    expect admin.send(Server.periods.open(new_period("Fall", 10))) fails e
      and e.message.starts_with("A period is already open.")
    wait(1h)
    expect admin.send(Server.periods.open(new_period("Fall", 10))) == 2
  })
}

test "a deadline has to be in the next 90 days" {
  play(() => {
    admin = signed_in("admin")
    expect admin.send(Server.periods.open(new_period("Spring", 10, lasts: 0s))) fails past
      and past.message == "That deadline has already passed."
    expect admin.send(Server.periods.open(new_period("Spring", 10, lasts: day * 91))) fails far
      and far.message == "Choose a deadline within the next 90 days."
    expect admin.send(Server.periods.open(new_period("Spring", 10, lasts: day * 90))) == 1
  })
}

test "only an administrator opens a period" {
  play(() => {
    opening = Server.periods.open(new_period("Spring", 10))
    expect invited("ann").0.send(opening) fails refusal and refusal.kind is :forbidden
    expect anonymous().send(opening) fails e and e.kind is :signed_out
  })
}
