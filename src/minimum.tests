// A period's minimum, from the form that sets it to payroll's file.
import calls { Seen }
import json
import server/scenarios { TestClient, checkpoint, wait }
import ./account { signed_in }
import ./answers { question_for, reply }
import ./history
import ./main { play, scene_time }
import ./overview
import ./periods { open_period }
import ./reminders { mailed }
import ./roster { accept, import_roster, payroll_lines }

with scenarios

// Returns the administrator. Ann starts at 10%, Bo at 4% and Cy paused at 8%, and Di isn't in the
// plan. They have all signed up.
fn signed_up_company() -> TestClient {
  admin = signed_in("admin")
  import_roster(admin, """
    Name,Email,Percent,Paused
    Ann,ann@example.com,10,
    Bo,bo@example.com,4,
    Cy,cy@example.com,8,yes
    Di,di@example.com,,
    """)
  for name in ["Ann", "Bo", "Cy", "Di"] { _ = accept(name) }
  admin
}

// The same, once Spring has opened.
fn spring(minimum: Int = 3, limit: Int = 6) -> TestClient {
  admin = signed_up_company()
  open_period(admin, "Spring", limit, minimum: minimum)
  admin
}

fn chased(admin: TestClient, number: Int) -> List<Text> {
  everyone = admin.send(Server.overview.period(number)).participants
  everyone.filter(it => it.enrollment.needs_chasing()).map(it => it.name).sorted()
}

const under_three = "The minimum for this period is 3%."

test "the server refuses a minimum that isn't a whole number from 1 up to the limit" {
  play(() => {
    admin = signed_in("admin")
    (minimum, reason) = each(
      ("7", "The minimum can't be more than the limit."),
      ("0", "Enter a whole percentage from 1 to 100."),
      ("2.5", "minimum"),
      (`"some"`, "minimum"),
    )
    terms = `{"limit":6,"needs_fresh_answers":false,"minimum":` + minimum + "}"
    new = `{"name":"Spring","note":"","time_zone":"UTC","deadline":"2027-03-15T17:00:00Z","terms":`
    refusal = admin.post("/_calls/periods/open", `{"new":` + new + terms + "}}")
    expect refusal.status() == 400 and refusal.contains(reason)
    expect admin.send(Server.overview.periods()).is_empty()
  })
}

test "an answer has to be from the minimum to the limit, and a refusal leaves the last one" {
  play(() => {
    (_, di) = (spring(), signed_in("Di"))
    expect reply(di, :contribute(2)) fails under and under.message == under_three
    expect reply(di, :contribute(7)) fails over
      and over.message == "The limit for this period is 6%."
    reply(di, :contribute(6))
    reply(di, :contribute(3))
    expect reply(di, :contribute(2)) fails e and e.message == under_three
    expect question_for(di).enrollment.answer == :contribute(3)
  })
}

test "a minimum changes nothing for those who are within it or over the limit" {
  play(() => {
    admin = spring()
    reply(signed_in("Di"), :contribute(3))
    expect chased(admin, 1) == ["Ann", "Cy"]
    wait(1h)
    expect payroll_lines(admin, 1) == [
      "Ann,ann@example.com,10,6,Cut to the limit",
      "Bo,bo@example.com,4,4,Carried forward",
      "Cy,cy@example.com,0,6,Cut to the limit",
      "Di,di@example.com,0,3,Chose a percentage",
    ]
  })
}

test "pausing and leaving are allowed as ever" {
  play(() => {
    (admin, ann, bo) = (spring(), signed_in("Ann"), signed_in("Bo"))
    reply(ann, :pause)
    reply(bo, :leave)
    expect reply(signed_in("Cy"), :pause) fails e and e.message.contains("you paused the last one")
    wait(1h)
    expect payroll_lines(admin, 1)[..2]
      == ["Ann,ann@example.com,10,0,Chose to pause", "Bo,bo@example.com,4,0,Chose to leave"]

    open_period(admin, "Fall", 15, minimum: 5)
    expect question_for(ann).enrollment.outcome() == :contributing(6)
    expect question_for(bo).enrollment.outcome() == :out
    expect chased(admin, 2).is_empty()
  })
}

test "a minimum can equal the limit" {
  play(() => {
    (admin, di) = (spring(minimum: 4, limit: 4), signed_in("Di"))
    expect reply(di, :contribute(3)) fails under
      and under.message == "The minimum for this period is 4%."
    expect reply(di, :contribute(5)) fails e and e.message == "The limit for this period is 4%."
    reply(di, :contribute(4))
    expect chased(admin, 1) == ["Ann", "Cy"]
    for name in ["Ann", "Bo", "Cy", "Di"] {
      expect question_for(signed_in(name)).enrollment.outcome() == :contributing(4)
    }
  })
}

test "someone under the minimum is reminded, and stops for good if they don't reply" {
  play(() => {
    (admin, since) = (spring(minimum: 9, limit: 15), checkpoint())
    expect chased(admin, 1) == ["Bo", "Cy"]
    wait(1h)
    expect mailed(since) == ["bo", "cy"]
    mail = copy since.outgoing_calls("MAIL bo")[0]
    expect mail.contains("your share plan contribution will stop")
    expect mail.contains("Your 4% contribution stops.\n\nThis period's minimum is 9%, and your")
    expect payroll_lines(admin, 1) == [
      "Ann,ann@example.com,10,10,Carried forward",
      "Bo,bo@example.com,4,0,Under the minimum",
      "Cy,cy@example.com,0,0,Under the minimum",
    ]

    open_period(admin, "Fall", 15)
    expect question_for(signed_in("Bo")).enrollment.outcome() == :out
  })
}
