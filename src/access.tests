import calls { Seen }
import server/access_test { Customer }
import server/scenarios { Reply, TestClient, anonymous }
import server/two_worlds
import ../share/edition { this_edition }
import ../share/enrollment { Answer }
import ./amending
import ./answers
import ./history
import ./overview
import ./periods
import ./people
import ./reminders
import ./roster { Effect, StartChange }
import ./starting_point
import ./helpers/scenes { play }
import ./helpers/steps {
  invited, latest_period, next_period, open_period, proposal_for, question_for, reply, signed_in,
}

// This fails if a user can see or change what's another's, or use what's only for administrators.
// It finds each export by itself.
test "each route keeps users apart" with scenarios {
  set_time_limit(5m)
  access_test.run(play, set_up_users, [
    :shared("/_calls/reset/*"),
    // Everyone sees the same periods. privacy.stet proves that these give away nothing else.
    :shared_reply("/_calls/answers/current"),
    :shared_reply("/_calls/history/mine"),
  ])
}

// This plays a scene twice, changing only a secret, and fails if any route then sends an outsider
// something different.
test "only an administrator can tell what someone's email address is" with scenarios {
  set_time_limit(5m)
  two_worlds.run(play, worlds => {
    (admin, (bo, _)) = (signed_in("admin"), invited("bo"))
    _ = worlds.secretly_either(
      owner: admin,
      outsiders: [copy bo, anonymous()],
      () => admin.post_call(Server.people.invite("Ann", "ann@example.com", :employee)),
      () => admin.post_call(Server.people.invite("Ann", "amy@example.com", :employee)),
    )
    guess_by_importing([copy bo, anonymous()], "")
    read_outcomes([bo, anonymous()])
  })
}

test "a colleague can't tell whether Ann has answered, or what she chose" with scenarios {
  set_time_limit(5m)
  two_worlds.run(play, worlds => {
    (admin, (ann, _), (bo, _)) = (signed_in("admin"), invited("Ann"), invited("Bo"))
    open_period(admin, "Spring", 15)
    joining = Server.answers.give(Seen.of(question_for(ann)), :contribute(10))
    _ = worlds.secretly(owner: ann, outsiders: [copy bo, anonymous()], () => ann.post_call(joining))
    reply(bo, :contribute(5))
    read_outcomes([copy bo, anonymous()])
    next_period(admin, "Summer", 8)
    reply(bo, :pause)
    read_outcomes([bo, anonymous()])
  })
}

test "a colleague can't tell what Ann's starting point is, or that she has one" with scenarios {
  set_time_limit(5m)
  other_start = each("0,", "10,yes")
  two_worlds.run(play, worlds => {
    (admin, (_, ann_id), (bo, _)) = (signed_in("admin"), invited("Ann"), invited("Bo"))
    _ = worlds.secretly_either(
      owner: admin,
      outsiders: [copy bo, anonymous()],
      () => post_roster(admin, "10,"),
      () => post_roster(admin, other_start),
    )
    guess_by_importing([copy bo, anonymous()], ann_id)
    read_outcomes([copy bo, anonymous()])
    open_period(admin, "Spring", 8)
    _ = bo.post_call(Server.amending.cancel(latest_period(admin)))
    _ = post_answer(bo, :pause)
    read_outcomes([bo, anonymous()])
  })
}

fn post_roster(admin: TestClient, anns_start: Str) -> Reply {
  file: Text = "Name,Email,Percent,Paused\nBo,bo@example.com,4,\nAnn,ann@example.com,{anns_start}"
  admin.post_call(Server.roster.confirm(file.bytes, proposal_for(admin, file).effect))
}

// To an administrator, these calls would give away whether Ann is here, and starts at 10%.
fn guess_by_importing(outsiders: [TestClient], ann_id: Str) {
  file = "Name,Email,Percent\nAnn,ann@example.com,0".bytes
  guess = StartChange { id: ann_id, was: :contributing(10), becomes: :out }
  for outsider in outsiders {
    _ = outsider.post_call(Server.roster.preview(file))
    _ = outsider.post_call(Server.roster.confirm(file, Effect { newcomers: [], changes: [guess] }))
  }
}

// A made-up edition would be refused, so these tests have to be shown the calls that take one.
fn read_outcomes(clients: [TestClient]) {
  for client in clients {
    _ = client.post_call(Server.answers.current(this_edition))
    _ = client.post_call(Server.history.mine(this_edition))
    _ = client.post_call(Server.starting_point.mine(this_edition))
    _ = client.post_call(Server.periods.outlook(this_edition))
    _ = client.post_call(Server.overview.periods(this_edition))
    for number in [1, 2] {
      _ = client.post_call(Server.overview.period(number, this_edition))
    }
  }
}

type Secret = pause | leaving | taking_back | cut | reminder | left_company

// privacy.stet proves this of today's exports. These scenes call every route, even a new one.
test "a colleague can't tell of Ann's pause, leaving, cut or reminder" with scenarios {
  set_time_limit(5m)
  secret = each(Secret.pause, :leaving, :taking_back, :cut, :reminder, :left_company)
  is_past = each(false, true)

  // Signing in with Ann's own password is meant to say that she's been shut out.
  meant_to_tell: List<Str> = if secret is :left_company {
    ["POST /_calls/account/sign_in"]
  } else {
    []
  }

  two_worlds.run(play, except: meant_to_tell, worlds => {
    (admin, (ann, ann_id), (bo, _)) = (signed_in("admin"), invited("Ann"), invited("Bo"))
    outsiders: List<TestClient> = [copy bo, anonymous()]
    open_period(admin, "Spring", 15)
    reply(bo, :contribute(12))
    if secret is :cut {
      _ = worlds.secretly_either(
        owner: ann,
        outsiders: outsiders,
        () => post_answer(ann, :contribute(10)),
        () => post_answer(ann, :contribute(5)),
      )
    } else {
      reply(ann, :contribute(10))
    }

    next_period(admin, "Summer", 8)
    if secret is :taking_back { reply(ann, :contribute(3)) }
    seen = Seen.of(question_for(ann))
    if secret is not :cut {
      owner = if secret is :reminder | :left_company { copy admin } else { copy ann }
      _ = worlds.secretly(owner: owner, outsiders: outsiders, () => match secret {
        :pause => ann.post_call(Server.answers.give(seen, :pause))
        :leaving => ann.post_call(Server.answers.give(seen, :leave))
        :taking_back => ann.post_call(Server.answers.take_back(seen))
        :reminder => admin.post_call(Server.reminders.send(2, [ann_id]))
        :left_company => admin.post_call(Server.people.set_has_left(ann_id, true))
        :cut => never
      })
    }

    if is_past { next_period(admin, "Fall", 8) }

    // An answer has to agree with its question, so made-up writes wouldn't get this far.
    _ = post_answer(bo, :contribute(9))
    _ = post_answer(bo, :pause)
    _ = bo.post_call(Server.answers.take_back(Seen.of(question_for(bo))))
    guess_by_importing(outsiders, ann_id)
    read_outcomes(outsiders)
  })
}

fn post_answer(employee: TestClient, answer: Answer) -> Reply {
  employee.post_call(Server.answers.give(Seen.of(question_for(employee)), answer))
}

// This is called for each of two users, on one server.
fn set_up_users(name: Str) -> Customer {
  ((employee, id), (signed_out, _)) = (invited(name), invited("old-{name}"))
  expect signed_out.post("/_calls/sign_out", "").status() == 204
  (admin, (leaver, leaver_id)) = (signed_in("admin"), invited("left-{name}", :administrator))

  // Each user gets a past, and is being chased in the period that's left open.
  next_period(admin, "Spring", 100)
  reply(employee, :contribute(if name == access_test.names[0] { 90 } else { 80 }))
  next_period(admin, "Summer", 75)
  _ = admin.send(Server.reminders.send(question_for(employee).number, [id]))
  read_outcomes([copy employee, copy admin])

  Customer {
    people: [employee],
    staff: [copy admin],  // They may see every employee's data.
    staff_only: [
      "/_calls/people/*", "/_calls/periods/*", "/_calls/overview/*", "/_calls/amending/*",
      "/_calls/reminders/*", "/_calls/roster/*", "/payroll/*",
    ],
    refused: [(signed_out, "/_calls/account/me")],
    leavers: [(leaver, admin.new_call(Server.people.set_has_left(leaver_id, true)))],
  }
}
