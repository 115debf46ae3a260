// One period, for an administrator: who to chase while it's open, and the results once it's closed.
import icons { Icon }
import widgets/tabs
import ../../share/edition { this_edition }
import ../../share/wording
import ../../src/overview { PeriodDetails }
import ./amend_buttons { AmendButtons }
import ./chase_list { ChaseList }
import ./deadline { Countdown, deadline_text }
import ./everyone_table { EveryoneTable }
import ./layout { Shell }
import ./tally_chart { TallyChart }

view PeriodScreen(number: Int) at "/periods/{number}" in Shell {
  live details = await Server.overview.period(number, this_edition)
  live period = @details.summary

  <title>{@period.name}</title>
  <header>
    <hgroup>
      <h1>{@period.name}</h1>
      <p>
        if @period.is_final {
          "Closed on {deadline_text(@period.deadline)}. These results are final."
        } else {
          <Countdown deadline={@period.deadline}/>
        }
      </p>
    </hgroup>
    if @period.is_final {
      <a class="button primary" href="/payroll/{number}" download="">
        <Icon name={icons.download}/>"Download for payroll"
      </a>
    } else {
      <AmendButtons period={@period} to_tell={@details.to_tell_if_canceled}/>
    }
  </header>
  <div class="card stack">
    <p>{wording.terms_text(@period.terms)}</p>
    if not @details.note.is_blank() { <p class="note muted">{@details.note}</p> }
    <TallyChart tally={@period.tally} is_past={@period.is_final}/>
  </div>
  if @period.is_final {
    <EveryoneTable participants={@details.participants} result_label="Result"/>
  } else {
    <OpenLists details={@details}/>
  }
}

type Listing = to_chase | everyone

view OpenLists(details: PeriodDetails) {
  var listing = Listing.to_chase
  live affected = details.participants.filter(it => it.enrollment.needs_chasing())

  <tabs.Tabs
    id="lists"
    aria-label="Lists"
    items={Listing.all}
    selected={@listing}
    on.select={@listing = value}
  >
    view label(tab) {
      match tab {
        :to_chase => "To chase ({@affected.size})"
        :everyone => "Everyone taking part ({details.participants.size})"
      }
    }
  </tabs.Tabs>
  <tabs.Panel id="lists">
    match @listing {
      :to_chase => {
        if details.last_call is some(time) and not @affected.is_empty() {
          <p class="last-call muted">
            "Anyone still listed on {deadline_text(time)} is reminded automatically, unless they just were."
          </p>
        }
        <ChaseList number={details.summary.number} affected={@affected}/>
      }
      :everyone => <EveryoneTable participants={details.participants} result_label="As it stands"/>
    }
  </tabs.Panel>
}
