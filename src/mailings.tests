import ../share/enrollment { Terms }
import ./state { Cancellation, Period }

const fall = Period {
  name: "Fall",
  note: "",
  terms: Terms { limit: 10, needs_fresh_answers: true },
  deadline: Moment.epoch(),
}

// Period 1 was canceled while the first job's mail was on its way, and has been opened again.
fn after_reopening() -> State {
  var db = State {}
  db.periods.put(1, fall)
  hand_over(edit db, "ann", "first")
  db.cancellations.put(1, Cancellation { period: fall, at: Moment.epoch() })
  db
}

test "a late answer counts for the period that the mail was about" {
  (answer, may_have_gone) =
    each((RelayAnswer.accepted, true), (RelayAnswer.lost, true), (RelayAnswer.refused, false))
  var db = after_reopening()
  hand_over(edit db, "ann", "second")
  settle(edit db, "ann", "first", answer)
  expect db.mailings.get(("ann", 1)) == Mailing { may_have_gone }
  expect db.mailings.get(("ann", 2)) == Mailing { unanswered: ["second"] }
}

test "a refusal doesn't undo a mail that went, or one that's still on its way" {
  var db = after_reopening()
  for job in ["second", "third", "fourth"] { hand_over(edit db, "bo", job) }
  settle(edit db, "bo", "second", :lost)
  settle(edit db, "bo", "third", :refused)
  expect db.mailings.get(("bo", 2)) == Mailing { unanswered: ["fourth"], may_have_gone: true }
}

test "only a reminder that surely went takes the place of an earlier period's, and only for them" {
  (id, answer) = (each("ann", "an", "anna"), each(RelayAnswer.accepted, :lost, :refused))
  var db = after_reopening()
  hand_over(edit db, id, "second")
  settle(edit db, id, "second", answer)
  settle(edit db, "ann", "first", :accepted)
  expect db.mailings.has(("ann", 1)) == not (id == "ann" and answer is :accepted)
  expect db.mailings.has((id, 2))
}
