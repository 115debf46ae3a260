// Opening a period. Its terms can't be changed afterward, so this shows whom they'd affect first.
import calls
import locale
import router
import time
import widgets/dialog
import ../../share/enrollment { Enrollment, Standing, Terms }
import ../../share/tally { Tally }
import ../../share/wording
import ../../src/periods { NewPeriod, Note, PeriodName }
import ./deadline { DeadlineFields, deadline_text, local_moment }
import ./layout { Field, Shell }
import ./tally_chart { TallyChart }

view NewPeriodScreen() at "/periods/new" in Shell {
  live outlook = await Server.periods.outlook()
  var limit = @outlook.last_limit.map(it => "{it}") else ""
  var is_fresh = false
  live terms = wording.read_percent(@limit)
    .map(percent => Terms { limit: percent, needs_fresh_answers: @is_fresh })

  action open(name: PeriodName, note: Note, day: time.Date, time_of_day: time.TimeOfDay) {
    skip if running

    chosen = @terms else fail calls.invalid("The limit has to be a whole percentage from 1 to 100.")
    new = NewPeriod {
      name: name.trim(),
      note,
      terms: chosen,
      deadline: local_moment(day, time_of_day),
      time_zone: locale.zone_name() else "UTC",
    }

    detail = "{wording.terms_text(chosen)} That can't be changed later. It closes on {deadline_text(new.deadline)}."
    if await dialog.confirm("Open {new.name}?", detail: detail, accept: "Open it") {
      number = await Server.periods.open(new)
      router.push("/periods/{number}")
    }
  }

  <title>"Open a period"</title>
  <h1>"Open a period"</h1>
  <div class="main-and-side">
    <form class="card" on.submit={open(form)}>
      <Field
        label="Name"
        name="name"
        placeholder="Such as July to December"
        required
        autocomplete="off"
      />
      <Field
        label="Limit, as a percentage of pay"
        inputmode="numeric"
        value={edit @limit}
        required
      />
      <label>
        <input type="checkbox" checked={edit @is_fresh}/>
        "Require a fresh answer from everyone"
      </label>
      <small class="muted hint">
        "Then nothing carries forward, and anyone who doesn't reply stops contributing."
      </small>
      <DeadlineFields/>
      <label>
        "Note to employees (optional)"
        <textarea
          name="note"
          rows="3"
          placeholder="Such as when deductions begin, or why the limit has changed"
        ></textarea>
      </label>
      <footer>
        <button type="button" on.click={router.push("/periods")}>"Cancel"</button>
        <button class="primary">"Open the period"</button>
      </footer>
    </form>
    <Forecast standings={@outlook.standings} terms={@terms}/>
  </div>
}

view Forecast(standings: List<Standing>, terms: Terms?) {
  <aside class="card stack">
    <h2>"If nobody replies"</h2>
    if standings.is_empty() {
      <p class="muted">"Nobody is in the plan yet, so silence will change nothing for anyone."</p>
    } else if terms is some(chosen) {
      tally = Tally(standings.map(before => Enrollment { terms: chosen, before }))
      <TallyChart tally={tally} has_replies={false}/>
      <p role="status">
        "You'd have {tally.affected().with_noun("person", "people")} to chase, of the {locale.number(tally.total())} in the plan."
      </p>
      if tally.dropping > 0 {
        <p class="muted">
          "Those who drop won't go back up by themselves if you raise the limit later."
        </p>
      }
    } else {
      <p class="muted">"Enter a limit to see whom it would affect."</p>
    }
  </aside>
}
