// Extending or canceling the open period.
import calls
import router
import time
import widgets/dialog
import ../../src/amending { ShownPeriod }
import ../../src/overview { PeriodSummary }
import ./deadline { DeadlineFields, deadline_text, local_moment }

pub view AmendButtons(period: PeriodSummary) {
  live decision = calls.deciding_on(ShownPeriod {
    number: period.number,
    name: period.name,
    terms: period.terms,
    deadline: period.deadline,
  })

  var is_extending = false

  action extend(day: time.Date, time_of_day: time.TimeOfDay) {
    skip if running

    await Server.amending.extend(@decision.seen, local_moment(day, time_of_day))
    @is_extending = false
  }

  action cancel() {
    skip if running

    is_sure = await dialog.confirm(
      "Cancel {period.name}?",
      detail: "Everyone stays as the last period left them.",
      accept: "Cancel it",
      decline: "Keep it",
      is_destructive: true,
    )
    if not is_sure { return }
    await Server.amending.cancel(@decision.seen)
    router.replace("/periods")
  }

  <div class="row">
    if not period.has_answers {
      <button class="ghost" on.click={cancel()}>"Cancel period"</button>
    }
    <button on.click={@is_extending = true}>"Extend deadline"</button>
  </div>
  if @is_extending {
    <dialog.Dialog aria-label="New deadline" on.close={@is_extending = false}>
      <form on.submit={extend(form)}>
        <h2>"Extend the deadline"</h2>
        <p>
          "The deadline is {deadline_text(period.deadline)}. You can't move it earlier afterward."
        </p>
        <DeadlineFields/>
        <footer>
          <button type="button" on.click={@is_extending = false}>"Cancel"</button>
          <button class="primary">"Extend"</button>
        </footer>
      </form>
    </dialog.Dialog>
  }
}
