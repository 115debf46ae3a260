import calls { Seen }
import server/access_test { Customer }
import server/scenarios { anonymous }
import server/two_worlds
import ./account { signed_in }
import ./answers { next_period, question_for, reply }
import ./periods { open_period }
import ./main { play }
import ./people { invited }
import ./reminders

// This fails if a user can see or change what's another's, or use what's only for administrators.
// It finds each export by itself.
test "each route keeps users apart" with scenarios {
  set_time_limit(5m)
  access_test.run(play, set_up_users, [
    :shared("/_calls/reset/*"),
    // Everyone sees the same periods. A test below shows that these give away nothing else.
    :shared_reply("/_calls/answers/current"),
    :shared_reply("/_calls/history/mine"),
  ])
}

// This plays a scene twice, changing only a secret, and fails if any route then sends an outsider
// something different.
test "only an administrator can tell what someone's email address is" with scenarios {
  set_time_limit(5m)
  two_worlds.run(play, worlds => {
    (admin, (bo, _)) = (signed_in("admin"), invited("bo"))
    _ = worlds.secretly_either(
      owner: admin,
      outsiders: [bo, anonymous()],
      () => admin.post_call(Server.people.invite("Ann", "ann@example.com", :employee)),
      () => admin.post_call(Server.people.invite("Ann", "amy@example.com", :employee)),
    )
  })
}

test "a colleague can't tell whether Ann has answered, or what she chose" with scenarios {
  set_time_limit(5m)
  two_worlds.run(play, worlds => {
    (admin, (ann, _), (bo, _)) = (signed_in("admin"), invited("Ann"), invited("Bo"))
    open_period(admin, "Spring", 15)
    joining = Server.answers.give(Seen.of(question_for(ann)), :contribute(10))
    _ = worlds.secretly(owner: ann, outsiders: [copy bo, anonymous()], () => ann.post_call(joining))
    reply(bo, :contribute(5))
    next_period(admin, "Summer", 8)
    reply(bo, :pause)
  })
}

// This is called for each of two users, on one server.
fn set_up_users(name: Str) -> Customer {
  ((employee, id), (signed_out, _)) = (invited(name), invited("old-{name}"))
  expect signed_out.post("/_calls/sign_out", "").status() == 204
  (admin, (leaver, leaver_id)) = (signed_in("admin"), invited("left-{name}"))

  // Each user gets a past, and is being chased in the period that's left open.
  next_period(admin, "Spring", 100)
  reply(employee, :contribute(if name == access_test.names[0] { 90 } else { 80 }))
  next_period(admin, "Summer", 75)
  _ = admin.send(Server.reminders.send(question_for(employee).number, [id]))

  Customer {
    people: [employee],
    staff: [copy admin],  // They may see every employee's data.
    staff_only: [
      "/_calls/people/*", "/_calls/periods/*", "/_calls/overview/*", "/_calls/amending/*",
      "/_calls/reminders/*", "/payroll/*",
    ],
    refused: [(signed_out, "/_calls/account/me")],
    leavers: [(leaver, admin.new_call(Server.people.set_has_left(leaver_id, true)))],
  }
}
