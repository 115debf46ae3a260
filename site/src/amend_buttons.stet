// Extending or canceling the open period.
import calls
import router
import time
import widgets/dialog
import ../../src/amending { ShownPeriod }
import ../../src/overview { PeriodSummary }
import ./deadline { DeadlineFields, deadline_text, local_moment }

pub view AmendButtons(period: PeriodSummary, to_tell: Int) {
  live decision = calls.deciding_on(ShownPeriod {
    number: period.number,
    name: period.name,
    terms: period.terms,
    deadline: period.deadline,
  })

  var is_extending = false
  var is_canceling = false

  action extend(day: time.Date, time_of_day: time.TimeOfDay) {
    skip if running

    await Server.amending.extend(@decision.seen, local_moment(day, time_of_day))
    @is_extending = false
  }

  action cancel() {
    skip if running

    await Server.amending.cancel(@decision.seen)
    router.replace("/periods")
  }

  <div class="row">
    if not period.has_answers {
      <button class="ghost" on.click={@is_canceling = true}>"Cancel period"</button>
    }
    <button on.click={@is_extending = true}>"Extend deadline"</button>
  </div>

  // `dialog.confirm` can't change its words, and reminders may still be going out while this is
  // open.
  if @is_canceling {
    <dialog.AlertDialog
      aria-label="Cancel {period.name}?"
      aria-describedby="cancel-effects"
      on.close={@is_canceling = false}
    >
      <form on.submit={cancel()}>
        <h2>"Cancel {period.name}?"</h2>
        <p id="cancel-effects">
          "Everyone stays as the last period left them."
          if to_tell > 0 {
            " {to_tell.with_noun("person", "people")} will be told by email, since they were reminded about it."
          }
        </p>
        <footer>
          <button type="button" autofocus on.click={@is_canceling = false}>"Keep it"</button>
          <button class="danger">"Cancel it"</button>
        </footer>
      </form>
    </dialog.AlertDialog>
  }
  if @is_extending {
    <dialog.Dialog aria-label="New deadline" on.close={@is_extending = false}>
      <form on.submit={extend(form)}>
        <h2>"Extend the deadline"</h2>
        <p>
          "The deadline is {deadline_text(period.deadline)}. You can't move it earlier afterward."
        </p>
        <DeadlineFields/>
        <footer>
          <button type="button" on.click={@is_extending = false}>"Cancel"</button>
          <button class="primary">"Extend"</button>
        </footer>
      </form>
    </dialog.Dialog>
  }
}
