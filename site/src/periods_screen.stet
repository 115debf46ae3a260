// The administrators' list of periods.
import fields
import locale
import extra/data_table
import ../../share/edition { this_edition }
import ../../share/wording
import ../../src/overview { PeriodSummary }
import ./deadline { Countdown }
import ./layout { Shell }
import ./tally_chart { TallyChart }

view PeriodsScreen() at "/periods" in Shell {
  live periods = await Server.overview.periods(this_edition)
  live closed = @periods.filter(period => period.is_final)

  <title>"Periods"</title>
  <header>
    <hgroup>
      <h1>"Periods"</h1>
      <p>"One is open at a time, and each starts from the results of the last."</p>
    </hgroup>
  </header>
  if @periods.first_where(period => not period.is_final) is some(open) {
    <OpenPeriodCard period={open}/>
  } else {
    <div class="empty">
      <p>"No period is open, so nobody can join or change their percentage."</p>
      <a class="button primary" href="/periods/new">"Open a period"</a>
    </div>
  }
  if not @closed.is_empty() {
    <section>
      <h2>"Closed periods"</h2>
      <ClosedPeriods periods={@closed}/>
    </section>
  }
}

view OpenPeriodCard(period: PeriodSummary) {
  <div class="card stack">
    <div class="row">
      <hgroup>
        <h2 class="row">{period.name} <span class="badge success">"Open"</span></h2>
        <p><Countdown deadline={period.deadline}/></p>
      </hgroup>
      <a class="button primary end" href="/periods/{period.number}">"See who to chase"</a>
    </div>
    if period.terms.minimum > 1 { <p>{wording.terms_text(period.terms)}</p> }
    <TallyChart tally={period.tally}/>
  </div>
}

data PeriodRow {
  number: Int,
  name: Text,
  deadline: Moment,
  limit: Int,
  limit_label: Text,
  fresh: Text,
  contributing: Int,
  affected: Int,
}

PeriodRow is fields.Fields

fn PeriodRow.new(period: PeriodSummary) -> PeriodRow {
  PeriodRow {
    number: period.number,
    name: period.name,
    deadline: period.deadline,
    limit: period.terms.limit,
    limit_label: wording.limit_label(period.terms),
    fresh: if period.terms.needs_fresh_answers { "Fresh answers" } else { "Carried forward" },
    contributing: period.contributing,
    affected: period.tally.affected(),
  }
}

view ClosedPeriods(periods: List<PeriodSummary>) {
  live columns = [
    data_table.column("name", "Period"),
    data_table.column("deadline", "Closed"),
    data_table.column("fresh", "Choices"),
    data_table.column("limit", "Limit"),
    data_table.column("contributing", "Contributing"),
    data_table.column("affected", "Affected by silence"),
  ]
  live rows = periods.map(period => PeriodRow(period))
  live table = data_table.table(@rows, row => "{row.number}", @columns, default_sort: "-deadline")

  <data_table.Table table={@table} label="Closed periods">
    view cell(row, field) {
      match field {
        "name" => <a class="row-link" href="/periods/{row.number}">{row.name}</a>
        "deadline" => "{locale.moment_date(row.deadline)}"
        "limit" => "{row.limit_label}"
        else => "{@table.cell_text(row, field)}"
      }
    }
  </data_table.Table>
  if @table.page_count > 1 { <data_table.Footer table={@table}/> }
}
