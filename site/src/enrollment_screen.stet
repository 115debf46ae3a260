// An employee's own screen, which leads with what happens if they do nothing.
import ../../share/edition { this_edition }
import ../../share/enrollment { Standing }
import ../../src/account
import ../../src/answers { OpenPeriod }
import ../../src/history
import ../../src/starting_point
import ./answer_form { AnswerForm }
import ./deadline { Countdown }
import ./history_section { History }
import ./layout { Shell }
import ./outcome_card { AnswerCard, ResultCard, SilenceCard, StartCard }

view EnrollmentScreen() at "/" in Shell {
  live current = await Server.answers.current(this_edition)
  live me = await Server.account.me()
  live past = await Server.history.mine(this_edition)
  live start = await Server.starting_point.mine(this_edition)

  <title>"Your enrollment"</title>
  if @current is some(period) {
    // A canceled period's number is used again, and the form's first percentage goes by the terms.
    mine = period.question.enrollment
    form_key = (period.question.number, mine.terms.limit, mine.is_under_minimum())
    <OpenEnrollment period={period} start={@start} key={form_key}/>
  } else {
    <header>
      <hgroup>
        <h1>"Enrollment is closed"</h1>
        <p>"When a period opens, this page will say what happens if you don't reply."</p>
      </hgroup>
      if @me.is_administrator {
        <a class="button primary" href="/periods/new">"Open a period"</a>
      }
    </header>
    if @past.last() is some(latest) {
      <ResultCard period={latest}/>
    } else if @start is some(start) {
      <StartCard start={start}/>
    } else {
      <p class="empty">"You aren't in the plan yet."</p>
    }
  }
  if not @past.is_empty() { <History past={@past}/> }
}

view OpenEnrollment(period: OpenPeriod, start: Standing?) {
  <header>
    <hgroup>
      <h1>{period.question.period_name}</h1>
      <p><Countdown deadline={period.deadline}/></p>
    </hgroup>
  </header>
  <div class="main-and-side">
    <div class="stack">
      if period.answered_at is some(answered_at) {
        <AnswerCard question={period.question} answered_at={answered_at}/>
      } else {
        <SilenceCard enrollment={period.question.enrollment}/>
      }
      if start is some(standing) {
        pause = if standing is :paused(_) { "a pause at " } else { "" }
        <p class="start muted">
          "Your starting point, from the company's records, is {pause}{standing.kept_percent()}%. It counts as your last period."
        </p>
      }
      if not period.note.is_blank() {
        <aside class="note">
          <h2 class="eyebrow">"From your plan administrator"</h2>
          <p>{period.note}</p>
        </aside>
      }
    </div>
    <AnswerForm question={period.question}/>
  </div>
}
