import random
import sim
import test_tabs { BrowserTab, css, open_blank_tab }
import server/scenarios { TestClient, anonymous, kill, move_clock, start, wait }
import ../share/edition { this_edition }
import ../share/enrollment { Standing }
import ./periods
import ./history
import ./helpers/companies { ann_at_ten_percent }
import ./helpers/scenes { play, race, wait_until_nearly }
import ./helpers/screens { sign_in_by_form }
import ./helpers/steps {
  invited, new_period, next_period, open_period, question_for, reply, signed_in,
}

with scenarios

fn outcome_for(employee: TestClient) -> Standing { question_for(employee).enrollment.outcome() }

test "a percentage carries forward, is cut by a lower limit, and doesn't come back" {
  play(() => {
    (admin, ann) = ann_at_ten_percent()
    next_period(admin, "Summer", 12)
    expect outcome_for(ann) == :contributing(10)
    next_period(admin, "Fall", 6)
    expect outcome_for(ann) == :contributing(6)
    next_period(admin, "Winter", 15)
    expect outcome_for(ann) == :contributing(6)
  })
}

test "a pause ends by itself after one period, and can't be repeated" {
  play(() => {
    (admin, ann) = ann_at_ten_percent()
    next_period(admin, "Summer", 15)
    reply(ann, :pause)
    expect outcome_for(ann) == :paused(10)
    next_period(admin, "Fall", 15)
    expect reply(ann, :pause) fails e
      and e.message == "A pause lasts one period, and you paused the last one."
    expect outcome_for(ann) == :contributing(10)
  })
}

test "someone who leaves, or misses a fresh answer, stays out until they choose a percentage" {
  play(() => {
    ((admin, ann), is_fresh) = (ann_at_ten_percent(), each(false, true))
    next_period(admin, "Summer", 15, is_fresh: is_fresh)
    if not is_fresh { reply(ann, :leave) }
    next_period(admin, "Fall", 15)
    expect outcome_for(ann) == :out
    expect reply(ann, :pause) fails e and e.message.contains("there's nothing to pause")
    reply(ann, :contribute(3))
    expect outcome_for(ann) == :contributing(3)
  })
}

test "an answer can be at the limit but not over it, and can be taken back" {
  play(() => {
    (admin, ann) = ann_at_ten_percent()
    next_period(admin, "Summer", 12)
    expect reply(ann, :contribute(13)) fails e and e.message == "The limit for this period is 12%."
    reply(ann, :contribute(12))
    ann.send(Server.answers.take_back(Seen.of(question_for(ann))))
    expect outcome_for(ann) == :contributing(10)
    expect ann.send(Server.answers.current(this_edition))?.answered_at is none
  })
}

test "after the deadline nothing is taken, even once the next period is open" {
  play(() => {
    (admin, ann) = ann_at_ten_percent()
    wait(59m)
    reply(ann, :contribute(9))
    seen = Seen.of(question_for(ann))
    late = each(Server.answers.give(seen, :leave), Server.answers.take_back(seen))
    wait(1m)
    too_late = "The deadline for Spring has passed, so nothing was changed."
    expect ann.send(late) fails closed and closed.message == too_late

    open_period(admin, "Summer", 15)
    move_clock(0s - 30m)
    expect ann.send(late) fails e and e.message == too_late
    expect outcome_for(ann) == :contributing(9)
  })
}

test "a period that has closed stays closed if the clock is set back" {
  play(() => {
    (_, ann) = ann_at_ten_percent()
    leaving = Server.answers.give(Seen.of(question_for(ann)), :leave)
    wait(61m)
    move_clock(0s - 30m)
    expect ann.send(leaving) fails e and e.message.starts_with("The deadline for Spring has passed")
  })
}

test "a caller can't make up their own terms, or answer without signing in" {
  play(() => {
    (_, ann) = ann_at_ten_percent()
    var forged = question_for(ann)
    forged.enrollment = Enrollment { ..forged.enrollment, before: :contributing(50) }
    pausing = Server.answers.give(Seen.of(forged), :pause)
    expect ann.send(pausing) fails refusal and refusal.code == "changed_elsewhere"
    expect anonymous().send(pausing) fails e and e.kind is :signed_out
  })
}

test "of answers that are sent at once from the same screen, one is saved" (seed: sim.Seed) {
  play(() => {
    (_, ann) = ann_at_ten_percent()
    seen = Seen.of(question_for(ann))
    answers = List.filled_by(4, i => ann.new_call(Server.answers.give(seen, :contribute(i + 1))))
    were_taken = race(seed, answers)
    expect were_taken.count(it => it) == 1
    winner = were_taken.find(true) else never
    expect outcome_for(ann) == :contributing(winner + 1)
  })
}

test "an answer that races the deadline and the next period counts exactly if it's taken" (
  seed: sim.Seed,
) {
  play(() => {
    (admin, ann) = ann_at_ten_percent()
    spring = ann.send(Server.answers.current(this_edition)) else never
    answering = ann.new_call(Server.answers.give(Seen.of(spring.question), :contribute(3)))
    opening = admin.new_call(Server.periods.open(new_period("Summer", 15, lasts: 2h)))
    wait_until_nearly(spring.deadline)
    were_taken = race(seed, [answering, opening])
    wait(1s)
    if not were_taken[1] { open_period(admin, "Summer", 15) }

    result = Standing.contributing(if were_taken[0] { 3 } else { 10 })
    expect ann.send(Server.history.mine(this_edition)).map(it => it.enrollment.outcome())
      == [result]
    expect outcome_for(ann) == result
  })
}

test "an answer survives a crash, and a deadline passes while the server is down" {
  play(() => {
    (admin, ann) = ann_at_ten_percent()
    kill()
    wait(2h)
    start([])
    expect ann.send(Server.answers.current(this_edition)) is none
    open_period(admin, "Summer", 15)
    expect outcome_for(ann) == :contributing(10)
  })
}

// ## Through the page

fn headline(tab: BrowserTab) -> Text { tab.texts(css(".headline")).join("|") }

test "the page says what silence means, and that's what then happens" with test_tabs {
  play(() => {
    (was_paused, limit, is_fresh, expected, result) = each(
      (false, 10, false, "You keep setting aside 10% of your pay.", "10%"),
      (false, 6, false, "Your contribution drops from 10% to 6%.", "6%"),
      (false, 15, true, "Your 10% contribution stops.", "Not in the plan"),
      (true, 15, false, "Your pause ends, and you restart at 10%.", "10%"),
      (true, 6, false, "Your pause ends, and you restart at 6%, down from 10%.", "6%"),
      (true, 15, true, "Your pause ends, but your 10% doesn't restart.", "Not in the plan"),
    )
    (admin, ann) = ann_at_ten_percent()
    next_period(admin, "Summer", 15)
    if was_paused { reply(ann, :pause) }
    next_period(admin, "Fall", limit, is_fresh: is_fresh)

    tab = ann.open_tab("/")
    expect headline(tab) == expected
    expect tab.texts(css(".bar strong"))
      == [if was_paused { "Paused at 10%" } else { "10%" }, result]
    expect tab.has_text(css(".verdict"), "We won't chase you.") == (result == "10%")
    expect tab.is_disabled("Pause for one period") == was_paused

    tab.close()
    next_period(admin, "Winter", 100)
    expect ann.open_tab("/").texts(css(".bar strong")) == [result, result]
  })
}

test "the page gives the reason, with this period's limit" with test_tabs {
  play(() => {
    (limit, is_fresh, reason) = each(
      (12, false, "Your percentage carries forward, since it's within this period's limit of 12%."),
      (6, false, "This period's limit is 6%. Your percentage won't go back up by itself"),
      (12, true, "This period requires a fresh answer from everyone"),
    )
    (admin, ann) = ann_at_ten_percent()
    next_period(admin, "Summer", limit, is_fresh: is_fresh)
    tab = ann.open_tab("/")
    expect tab.has_text(css(".reason"), reason)
    expect tab.is_visible("From 1% to {limit}%, to buy company shares.")
  })
}

test "the bars and the limit are drawn to one scale" with test_tabs {
  play(() => {
    (admin, ann) = ann_at_ten_percent()
    next_period(admin, "Summer", 6)
    reply(ann, :contribute(3))
    tab = ann.open_tab("/")
    width_of = [".bar:nth-child(1) .fill", ".bar:nth-child(2) .fill", ".limit"]
    expect width_of.map(part => tab.attribute(css(part), "style") else "")
      == ["width: 100%;", "width: 30%;", "width: 60%;"]
    expect tab.texts(css(".limit")) == ["Limit 6%"]
    expect tab.is_visible("Without your answer: Your contribution drops from 10% to 6%.")
  })
}

test "a newcomer is told of mistakes, joins, and takes it back" with test_tabs {
  play(() => {
    open_period(signed_in("admin"), "Spring", 15)
    tab = invited("Bo").0.open_tab("/")
    expect headline(tab) == "You stay out of the plan."
    tab.click("Send my answer")
    expect tab.is_visible("Enter a whole percentage from 1 to 15.")
    tab.type("Percent of pay", "16")
    tab.click("Send my answer")
    expect tab.is_visible("The limit for this period is 15%.")

    tab.type("Percent of pay", "7")
    tab.type("Your paycheck", "2450.50")
    expect tab.is_visible("That's about 171.53 from each paycheck.")
    tab.click("Send my answer")
    expect headline(tab) == "You'll set aside 7% of your pay."
    tab.click("Take back my answer")
    expect headline(tab) == "You stay out of the plan."
  })
}

test "a percentage that isn't whole is explained, and nothing else is sent in its place"
    with test_tabs {
  play(() => {
    (_, ann) = ann_at_ten_percent()
    tab = ann.open_tab("/")
    tab.type("Percent of pay", "7")
    tab.type("Percent of pay", each("7.5", "0", "ten", "1%2%"))
    tab.click("Send my answer")
    expect tab.is_visible("Enter a whole percentage from 1 to 15.")
    expect outcome_for(ann) == :contributing(10)
  })
}

test "a paycheck gives an estimate, and isn't kept on the device" with test_tabs {
  play(() => {
    tab = ann_at_ten_percent().1.open_tab("/")
    tab.type("Your paycheck", "2,450.50")
    expect tab.is_visible("That's about 245.05 from each paycheck.")
    wait(5s)
    tab.reload()
    expect tab.value("Your paycheck") == ""
  })
}

const paycheck_hint = "Enter an amount such as 2,450.50."

test "a paycheck with a currency sign gives an estimate, and the answer is sent" with test_tabs {
  play(() => {
    (_, ann) = ann_at_ten_percent()
    tab = ann.open_tab("/")
    tab.type("Percent of pay", "3")
    tab.type("Your paycheck", each("$2,450", "2450 €", " £2,450.00 "))
    tab.click("Send my answer")
    expect outcome_for(ann) == :contributing(3)
    expect tab.is_visible("That's about 73.50 from each paycheck.")
    expect not tab.is_visible(paycheck_hint)
  })
}

test "a paycheck that can't be read gets a hint, and the answer is sent" with test_tabs {
  play(() => {
    (_, ann) = ann_at_ten_percent()
    tab = ann.open_tab("/")
    tab.type("Percent of pay", "3")
    tab.type("Your paycheck", "2450")
    tab.type("Your paycheck", each("about 2k", "-5", "$$5", "9".repeat(40)))
    expect tab.is_visible(paycheck_hint) and not tab.has_text(css(".estimate"), "That's about")
    tab.click("Send my answer")
    expect outcome_for(ann) == :contributing(3)
    tab.type("Your paycheck", each("", "  "))
    expect not tab.is_visible(paycheck_hint)
  })
}

type PaycheckPiece = number(Int) | sign | comma | point | space | other(Text)

table PaycheckPiece.text(self) -> Text {
  :number(n)   => "{n}"
  :sign        => "$"
  :comma       => ","
  :point       => "."
  :space       => " "
  :other(text) => text
}

test "whatever is typed as the paycheck, the answer is the one that was chosen" (
  pieces: List<PaycheckPiece>,
  seed: sim.Seed,
) with test_tabs {
  set_time_limit(2m)
  play(() => {
    (admin, ann) = ann_at_ten_percent()
    next_period(admin, "Summer", 15)
    var rng = random.new(seed)
    percent = 1 + rng.below(15)
    tab = ann.open_tab("/")
    tab.type("Percent of pay", "{percent}")
    tab.paste("Your paycheck", pieces.map(it => it.text()).join(""))
    tab.press_in("Your paycheck", "enter")
    expect question_for(ann).enrollment.answer == :contribute(percent)

    (option, answer) = if rng.below(2) == 0 {
      ("Pause for one period", Answer.pause)
    } else {
      ("Leave the plan", Answer.leave)
    }

    tab.click(option)
    tab.click("Send my answer")
    expect question_for(ann).enrollment.answer == answer
  })
}

test "an amount is read in the reader's own spelling, with a sign or without" with test_tabs {
  set_time_limit(2m)
  play(() => {
    (language, amounts, others) = each(
      (
        "en-US",
        ["2450.5", "2,450.50", "+2450.50", "٢٤٥٠٫٥", "２４５０．５"],
        ["2450,50", "24,50.5"],
      ),
      ("de-DE", ["2450.5", "2450,50", "2450,5", "٢٤٥٠,٥", "\u{200f}2450,5"], ["2.450", "2,450"]),
    )
    (_, tab) = (ann_at_ten_percent(), open_blank_tab())
    tab.set_language(language)
    tab.visit("/")
    sign_in_by_form(tab, "ann", "a-password")
    for (before, after) in [("", ""), (" $", ""), ("€ ", " "), ("", "£"), ("", "\u{a0}€")] {
      for amount in amounts {
        tab.type("Your paycheck", "{before}{amount}{after}")
        expect tab.is_visible("That's about 245.05 from each paycheck.")
      }

      for other in others {
        tab.type("Your paycheck", "{before}{other}{after}")
        expect not tab.has_text(css(".estimate"), "That's about")
      }
    }
  })
}

test "the form says where a pause will restart, before and after it's chosen" with test_tabs {
  play(() => {
    (admin, ann) = ann_at_ten_percent()
    next_period(admin, "Summer", 6)
    tab = ann.open_tab("/")
    expect tab.value("Percent of pay") == "6" and tab.has_text(css(".answer"), "You restart at 6%")
    tab.click("Pause for one period")
    tab.click("Send my answer")
    expect headline(tab) == "You'll pause for this period."
    expect tab.has_text(css(".reason"), "You restart at 6%")
    tab.click("Leave the plan")
    tab.click("Send my answer")
    expect headline(tab) == "You'll leave the plan."
  })
}

test "an answer that's sent in time but arrives late is refused, with the reason" with test_tabs {
  play(() => {
    (admin, ann) = ann_at_ten_percent()
    tab = ann.open_tab("/")
    tab.click("Stay out of the plan")
    wait(59m + 55s)
    tab.set_network(:offline)
    tab.click("Send my answer")
    wait(8s)
    tab.set_network(:ok)
    wait(30s)
    expect tab.has_text(css("body"), "The deadline for Spring has passed, so nothing was changed.")
    open_period(admin, "Summer", 15)
    expect outcome_for(ann) == :contributing(10)
  })
}

test "a screen that's left open closes at the deadline" with test_tabs {
  play(() => {
    (_, tab) = (ann_at_ten_percent(), open_blank_tab())
    tab.set_time_zone("America/New_York")
    tab.visit("/")
    sign_in_by_form(tab, "ann", "a-password")
    expect tab.has_text(css(".deadline"), "on Monday, March 1, 2027 at 5:00")
    wait(59m)
    expect tab.is_visible("Send my answer")
    wait(65s)
    expect tab.is_visible("Enrollment is closed") and not tab.is_visible("Send my answer")
  })
}

test "an answer from another device isn't overwritten unseen" with test_tabs {
  play(() => {
    (_, ann) = ann_at_ten_percent()
    tab = ann.open_tab("/")
    tab.type("Percent of pay", "12")
    reply(ann, :contribute(4))
    wait(5s)
    tab.click("Send my answer")
    expect tab.has_text(css("body"), "has changed since") and outcome_for(ann) == :contributing(4)
    tab.click("Send my answer")
    expect outcome_for(ann) == :contributing(12)
  })
}

test "an answer is saved, and shown as saved, whatever the network does" with test_tabs {
  play(() => {
    tab = ann_at_ten_percent().1.open_tab("/")
    tab.type("Percent of pay", "12")
    tab.set_network(each(:lost_request(1), :lost_reply(1), :repeat(5s)))
    tab.click("Send my answer")
    wait(45s)
    expect headline(tab) == "You'll set aside 12% of your pay."
    expect not tab.has_text(css("body"), "has changed since")
  })
}
