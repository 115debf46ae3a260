// Opening a period. Its terms can't be changed afterward, so this shows whom they'd affect first.
import calls
import locale
import router
import time
import widgets/dialog
import ../../share/edition { this_edition }
import ../../share/enrollment { Enrollment, Percent, Standing, Terms }
import ../../share/tally { Tally }
import ../../share/wording
import ../../src/periods { NewPeriod, Note, PeriodName }
import ./deadline { DeadlineFields, deadline_text, local_moment }
import ./layout { Field, Shell }
import ./tally_chart { TallyChart }

type TypedTerms = valid(Terms) | bad_limit | bad_minimum(limit: Percent)

fn read_terms(minimum_text: Str, limit_text: Str, needs_fresh_answers: Bool) -> TypedTerms {
  limit = wording.read_percent(limit_text) else return :bad_limit
  if minimum_text.is_blank() { return :valid(Terms { limit, needs_fresh_answers }) }
  minimum = wording.read_percent(minimum_text) else return :bad_minimum(limit)
  if minimum > limit { return :bad_minimum(limit) }
  :valid(Terms { minimum, limit, needs_fresh_answers })
}

fn minimum_rule(limit: Percent) -> Text {
  "The minimum has to be a whole percentage from 1 up to the limit of {limit}%."
}

view NewPeriodScreen() at "/periods/new" in Shell {
  live outlook = await Server.periods.outlook(this_edition)
  var minimum = "{@outlook.last_terms?.minimum else 1}"
  var limit = @outlook.last_terms.map(it => "{it.limit}") else ""
  var is_fresh = false
  live terms = read_terms(@minimum, @limit, @is_fresh)

  action open(name: PeriodName, note: Note, day: time.Date, time_of_day: time.TimeOfDay) {
    skip if running

    chosen = match @terms {
      :valid(valid) => valid
      :bad_limit => fail calls.invalid("The limit has to be a whole percentage from 1 to 100.")
      :bad_minimum(highest) => fail calls.invalid(minimum_rule(highest))
    }

    new = NewPeriod {
      name: name.trim(),
      note,
      terms: chosen,
      deadline: local_moment(day, time_of_day),
      time_zone: locale.zone_name() else "UTC",
    }

    detail = "{wording.terms_text(chosen)} That can't be changed later. It closes on {deadline_text(new.deadline)}."
    if await dialog.confirm("Open {new.name}?", detail: detail, accept: "Open it") {
      number = await Server.periods.open(new)
      router.push("/periods/{number}")
    }
  }

  <title>"Open a period"</title>
  <h1>"Open a period"</h1>
  <div class="main-and-side">
    <form class="card" on.submit={open(form)}>
      <Field
        label="Name"
        name="name"
        placeholder="Such as July to December"
        required
        autocomplete="off"
      />
      <Field label="Minimum, as a percentage of pay" inputmode="numeric" value={edit @minimum}/>
      <Field
        label="Limit, as a percentage of pay"
        inputmode="numeric"
        value={edit @limit}
        required
      />
      <label>
        <input type="checkbox" checked={edit @is_fresh}/>
        "Require a fresh answer from everyone"
      </label>
      <small class="muted hint">
        "Then nothing carries forward, and anyone who doesn't reply stops contributing."
      </small>
      <DeadlineFields/>
      <label>
        "Note to employees (optional)"
        <textarea
          name="note"
          rows="3"
          placeholder="Such as when deductions begin, or why the limit has changed"
        ></textarea>
      </label>
      <footer>
        <button type="button" on.click={router.push("/periods")}>"Cancel"</button>
        <button class="primary">"Open the period"</button>
      </footer>
    </form>
    <Forecast standings={@outlook.standings} terms={@terms}/>
  </div>
}

view Forecast(standings: List<Standing>, terms: TypedTerms) {
  <aside class="card stack">
    <h2>"If nobody replies"</h2>
    if standings.is_empty() {
      <p class="muted">"Nobody is in the plan yet, so silence will change nothing for anyone."</p>
    } else if terms is :valid(chosen) {
      tally = Tally(standings.map(before => Enrollment { terms: chosen, before }))
      <TallyChart tally={tally} has_replies={false}/>
      <p role="status">
        "You'd have {tally.affected().with_noun("person", "people")} to chase, of the {locale.number(tally.total())} in the plan."
      </p>
      if tally.stopping > 0 and not chosen.needs_fresh_answers {
        <p class="muted">
          "Those who are under the minimum would stop, since a percentage never rises by itself."
        </p>
      }
      if tally.dropping > 0 {
        <p class="muted">
          "Those who drop won't go back up by themselves if you raise the limit later."
        </p>
      }
    } else if terms is :bad_minimum(limit) {
      <p class="muted">"Enter a minimum from 1 to {limit} to see whom it would affect."</p>
    } else {
      <p class="muted">"Enter a limit to see whom it would affect."</p>
    }
  </aside>
}
