import ../share/enrollment { Terms }
import ./state { Period }

test "a closing is recorded at the deadline, and not if its job comes sooner" {
  (deadline, terms) = (Moment.epoch() + 24h, Terms { limit: 10, needs_fresh_answers: false })
  (early_by, is_recorded) = each((1ms, false), (0ms, true))
  var db = State {}, tx = saved_state.fake_tx("", deadline - early_by)
  db.periods.put(1, Period { name: "Spring", note: "", terms, deadline })
  db.closings.put(1, deadline)
  close(edit db, edit tx, 1)
  expect db.is_open(1, deadline - 1h) != is_recorded
}
