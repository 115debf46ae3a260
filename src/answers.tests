import tasks
import server/scenarios { TestClient, anonymous, kill, move_clock, start, wait }
import ../share/enrollment { Standing }
import ./account { signed_in }
import ./main { play }
import ./people { invited }
import ./periods { open_period }

with scenarios

pub fn question_for(employee: TestClient) -> Question {
  copy (employee.send(Server.answers.current()) else panic("no period is open")).question
}

pub fn reply(employee: TestClient, answer: Answer) {
  employee.send(Server.answers.give(Seen.of(question_for(employee)), answer))
}

fn outcome_for(employee: TestClient) -> Standing { question_for(employee).enrollment.outcome() }

// Lets the open period's hour run out, and opens another.
pub fn next_period(admin: TestClient, name: Str, limit: Int, is_fresh: Bool = false) {
  wait(1h)
  open_period(admin, name, limit, is_fresh: is_fresh)
}

// Returns the administrator, and Ann, who has chosen 10% in a period that's still open.
pub fn ann_at_ten_percent() -> (TestClient, TestClient) {
  (admin, (ann, _)) = (signed_in("admin"), invited("Ann"))
  open_period(admin, "Spring", 15)
  reply(ann, :contribute(10))
  (admin, ann)
}

test "a percentage carries forward, is cut by a lower limit, and doesn't come back" {
  play(() => {
    (admin, ann) = ann_at_ten_percent()
    next_period(admin, "Summer", 12)
    expect outcome_for(ann) == :contributing(10)
    next_period(admin, "Fall", 6)
    expect outcome_for(ann) == :contributing(6)
    next_period(admin, "Winter", 15)
    expect outcome_for(ann) == :contributing(6)
  })
}

test "a pause ends by itself after one period, and can't be repeated" {
  play(() => {
    (admin, ann) = ann_at_ten_percent()
    next_period(admin, "Summer", 15)
    reply(ann, :pause)
    expect outcome_for(ann) == :paused(10)
    next_period(admin, "Fall", 15)
    expect reply(ann, :pause) fails e
      and e.message == "A pause lasts one period, and you paused the last one."
    expect outcome_for(ann) == :contributing(10)
  })
}

test "someone who leaves, or misses a fresh answer, stays out until they choose a percentage" {
  play(() => {
    ((admin, ann), is_fresh) = (ann_at_ten_percent(), each(false, true))
    next_period(admin, "Summer", 15, is_fresh: is_fresh)
    if not is_fresh { reply(ann, :leave) }
    next_period(admin, "Fall", 15)
    expect outcome_for(ann) == :out
    expect reply(ann, :pause) fails e and e.message.contains("there's nothing to pause")
    reply(ann, :contribute(3))
    expect outcome_for(ann) == :contributing(3)
  })
}

test "an answer can be at the limit but not over it, and can be taken back" {
  play(() => {
    (admin, ann) = ann_at_ten_percent()
    next_period(admin, "Summer", 12)
    expect reply(ann, :contribute(13)) fails e and e.message == "The limit for this period is 12%."
    reply(ann, :contribute(12))
    ann.send(Server.answers.take_back(Seen.of(question_for(ann))))
    expect outcome_for(ann) == :contributing(10)
    expect ann.send(Server.answers.current())?.answered_at is none
  })
}

test "after the deadline nothing is taken, even once the next period is open" {
  play(() => {
    (admin, ann) = ann_at_ten_percent()
    wait(59m)
    reply(ann, :contribute(9))
    seen = Seen.of(question_for(ann))
    late = each(Server.answers.give(seen, :leave), Server.answers.take_back(seen))
    wait(1m)
    too_late = "The deadline for Spring has passed, so nothing was changed."
    expect ann.send(late) fails closed and closed.message == too_late

    open_period(admin, "Summer", 15)
    move_clock(0s - 30m)
    expect ann.send(late) fails e and e.message == too_late
    expect outcome_for(ann) == :contributing(9)
  })
}

test "a caller can't make up their own terms, or answer without signing in" {
  play(() => {
    (_, ann) = ann_at_ten_percent()
    var forged = question_for(ann)
    forged.enrollment = Enrollment { ..forged.enrollment, before: :contributing(50) }
    pausing = Server.answers.give(Seen.of(forged), :pause)
    expect ann.send(pausing) fails refusal and refusal.code == "changed_elsewhere"
    expect anonymous().send(pausing) fails e and e.kind is :signed_out
  })
}

test "of answers that are sent at once from the same screen, one is saved" {
  play(() => {
    simulate(only: [], () => {
      (_, ann) = ann_at_ten_percent()
      seen = Seen.of(question_for(ann))
      replies =
        tasks.map_index(4, i => ann.post_call(Server.answers.give(seen, :contribute(i + 1))))
      expect replies.count(it => it.status() == 200) == 1
      winner = replies.find_where(it => it.status() == 200) else never
      expect outcome_for(ann) == :contributing(winner + 1)
    })
  })
}

test "an answer survives a crash, and a deadline passes while the server is down" {
  play(() => {
    (admin, ann) = ann_at_ten_percent()
    kill()
    wait(2h)
    start([])
    expect ann.send(Server.answers.current()) is none
    open_period(admin, "Summer", 15)
    expect outcome_for(ann) == :contributing(10)
  })
}
