// An employee's past periods, as a chart and as a table.
import fields
import extra/data_table
import ../../share/wording
import ../../src/history { PastPeriod }

// More columns than this wouldn't fit on a phone. The table has every period.
const charted_periods = 8

pub view History(past: List<PastPeriod>) {
  <section>
    <h2>"Your past periods"</h2>
    <div class="main-and-side">
      <HistoryTable past={past}/>
      <HistoryChart past={past[max(0, past.size - charted_periods)..]}/>
    </div>
  </section>
}

view HistoryChart(past: [PastPeriod]) {
  live scale = past.map(period => period.enrollment.terms.limit).max() else 1

  <figure>
    // The table beside this says the same to a screen reader.
    <div class="chart" aria-hidden="true">
      for period in past {
        (outcome, limit) = (period.enrollment.outcome(), period.enrollment.terms.limit)
        <div class="slot">
          <div class="plot">
            <div class="ceiling" style.height="{limit * 100 / @scale}%"></div>
            <div class="level" style.height="{outcome.deducted_percent() * 100 / @scale}%"></div>
          </div>
          <strong>
            if outcome is :paused(_) { "Paused" } else { "{outcome.deducted_percent()}%" }
          </strong>
          <small>{period.name}</small>
        </div>
      }
    </div>
    <figcaption class="muted">"What you set aside. The outline is each period's limit."</figcaption>
  </figure>
}

data HistoryRow { number: Int, name: Text, limit: Text, result: Text, cause: Text }

HistoryRow is fields.Fields

fn HistoryRow.new(period: PastPeriod) -> HistoryRow {
  HistoryRow {
    number: period.number,
    name: period.name,
    limit: wording.limit_label(period.enrollment.terms),
    result: wording.standing_label(period.enrollment.outcome()),
    cause: wording.cause_label(period.enrollment),
  }
}

view HistoryTable(past: List<PastPeriod>) {
  live columns = [
    data_table.column("name", "Period", sortable: false),
    data_table.column("limit", "Limit", sortable: false),
    data_table.column("result", "Result", sortable: false),
    data_table.column("cause", "Why", sortable: false),
  ]
  live rows = past.reversed().map(period => HistoryRow(period))
  live table = data_table.table(@rows, row => "{row.number}", @columns)

  <div>
    <data_table.Table table={@table} label="Your past periods"/>
    if @table.page_count > 1 { <data_table.Footer table={@table}/> }
  </div>
}
