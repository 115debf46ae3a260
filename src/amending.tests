import sim
import test_tabs { css }
import server/scenarios { TestClient, day, wait }
import ../share/edition { this_edition }
import ../share/enrollment { Answer }
import ./answers
import ./people
import ./periods
import ./helpers/companies { ann_at_ten_percent }
import ./helpers/scenes { play, race, scene_time, wait_until_nearly }
import ./helpers/steps {
  id_of, latest_period, new_period, next_period, open_period, question_for, reply,
}

with scenarios

test "a deadline moves later but not earlier, and answers are taken until then" with test_tabs {
  play(() => {
    (admin, ann) = ann_at_ten_percent()
    tab = admin.open_tab("/periods/1")
    tab.click("Extend deadline")
    tab.type("Deadline", "2027-03-01")
    tab.type("Time", "09:30")
    tab.click("Extend")
    expect tab.has_text(css("dialog"), "A deadline can only move later")
    tab.type("Time", "12:00")
    tab.click("Extend")
    expect tab.has_text(css(".deadline"), "March 1, 2027 at 12:00")
    tab.close()

    wait(2h)
    reply(ann, :contribute(3))
    too_far = Server.amending.extend(latest_period(admin), scene_time() + day * 91)
    expect admin.send(too_far) fails e and e.message.contains("within the next 90 days")
  })
}

test "a closed period can't be extended or canceled, and an employee can do neither" {
  play(() => {
    (admin, ann) = ann_at_ten_percent()
    next_period(admin, "Summer", 6)
    seen = latest_period(admin)
    call = each(Server.amending.extend(seen, scene_time() + day), Server.amending.cancel(seen))
    expect ann.send(call) fails refusal and refusal.kind is :forbidden
    wait(1h)
    expect admin.send(call) fails e and e.message == "Summer has closed, and its results are final."
  })
}

test "canceling a period with the wrong limit cuts nobody's percentage" with test_tabs {
  play(() => {
    (admin, ann) = ann_at_ten_percent()
    next_period(admin, "Summer", 1)
    (question, mistake) = (Seen.of(question_for(ann)), latest_period(admin))
    tab = admin.open_tab("/periods/2")
    tab.click("Cancel period")
    tab.click("Cancel it")
    expect tab.address() == "/periods" and tab.is_visible("Open a period")
    expect ann.send(Server.answers.give(question, :leave)) fails gone
      and gone.message == "That period has been canceled."

    // Screens that still show the canceled period don't reach the one that takes its number.
    open_period(admin, "Summer", 15)
    expect ann.send(Server.answers.give(question, :leave)) fails old_form
      and old_form.code == "changed_elsewhere"
    expect admin.send(Server.amending.cancel(mistake)) fails e and e.code == "changed_elsewhere"
    expect question_for(ann).enrollment.outcome() == :contributing(10)
  })
}

test "a period that has an answer can't be canceled, even if its giver has left" with test_tabs {
  play(() => {
    (admin, _) = ann_at_ten_percent()
    admin.send(Server.people.set_has_left(id_of(admin, "Ann"), each(false, true)))
    expect not admin.open_tab("/periods/1").is_visible("Cancel period")
    expect admin.send(Server.amending.cancel(latest_period(admin))) fails e
      and e.message == "Someone has answered, so this period can't be canceled."
  })
}

test "of an answer and a cancellation that are sent at once, exactly one is taken" (
  seed: sim.Seed,
) {
  play(() => {
    (admin, ann) = ann_at_ten_percent()
    next_period(admin, "Summer", 6)
    were_taken = race(seed, [
      admin.new_call(Server.amending.cancel(latest_period(admin))),
      ann.new_call(Server.answers.give(Seen.of(question_for(ann)), :leave)),
    ])
    expect were_taken[0] != were_taken[1]
    expect (ann.send(Server.answers.current(this_edition)) is none) == were_taken[0]
  })
}

test "an extension that races the deadline keeps the period open exactly if it's taken" (
  seed: sim.Seed,
) {
  play(() => {
    (admin, ann) = ann_at_ten_percent()
    spring = latest_period(admin)
    later = spring.value.deadline + 1h
    extending = admin.new_call(Server.amending.extend(spring, later))
    opening = admin.new_call(Server.periods.open(new_period("Summer", 15, lasts: 2h)))
    wait_until_nearly(spring.value.deadline)
    were_taken = race(seed, [extending, opening])
    wait(1m)

    expect not (were_taken[0] and were_taken[1])
    shown = ann.send(Server.answers.current(this_edition))
    expect (shown?.question.period_name == "Spring") == were_taken[0]
    expect admin.get("/payroll/1").status() == if were_taken[0] { 409 } else { 200 }
  })
}

test "the form doesn't go on suggesting a canceled period's limit" with test_tabs {
  play(() => {
    (admin, ann) = ann_at_ten_percent()
    next_period(admin, "Summer", 1)
    tab = ann.open_tab("/")
    tab.hide()
    admin.send(Server.amending.cancel(latest_period(admin)))
    open_period(admin, "Summer", 15)
    tab.show()
    wait(5s)
    expect tab.is_visible("You keep setting aside 10% of your pay.")
    expect tab.value("Percent of pay") == "10"
  })
}

test "an untouched tab that has missed a period's end is the same as a fresh one" with test_tabs {
  set_time_limit(2m)
  play(() => {
    (admin, ann) = ann_at_ten_percent()
    next_period(admin, "Summer", each(1, 15))
    answer = each(none, some(Answer.contribute(1)), some(Answer.pause), some(Answer.leave))
    if answer is some(given) { reply(ann, given) }
    tab = ann.open_tab("/")
    tab.hide()
    if answer is none and each(true, false) {
      admin.send(Server.amending.cancel(latest_period(admin)))
    } else {
      wait(1h, jumps: 4)
    }

    open_period(admin, "Summer", each(6, 15), lasts: day * 3 + 12h)
    tab.show()
    wait(5s)
    expect tab.screen() == ann.open_tab("/").screen()
  })
}
