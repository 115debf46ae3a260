// The lists in a roster's preview.
import fields
import extra/data_table { DataTable }
import ../../share/enrollment { Standing }
import ../../share/wording
import ../../src/roster { Proposal }
import ../../src/roster_file { Fault }

data FaultRow { position: Int, row: Text, reason: Text }

FaultRow is fields.Fields

pub view FaultTable(faults: List<Fault>) {
  live columns = [
    data_table.column("row", "Row", sortable: false, width: 120),
    data_table.column("reason", "Fault", sortable: false),
  ]
  live rows = List.filled_by(faults.size, position => FaultRow {
    position,
    row: faults[position].row.map(number => "{number}") else "Whole file",
    reason: faults[position].reason,
  })

  live table = data_table.table(@rows, row => "{row.position}", @columns)

  <data_table.Table table={@table} label="Faults"/>
  if @table.page_count > 1 { <data_table.Footer table={@table}/> }
}

// The numbers are what the columns sort by.
data Row { name: Text, email: Text, from: Int, to: Int, was: Standing, becomes: Standing }

Row is fields.Fields

fn Row.new(name: Str, email: Str, was: Standing = :out, becomes: Standing = :out) -> Row {
  Row { name, email, from: was.kept_percent(), to: becomes.kept_percent(), was, becomes }
}

pub view ProposalTables(proposal: Proposal) {
  live newcomers = proposal.effect.newcomers.map(it => Row(it.name, it.email, becomes: it.start))
  live already_here = proposal.already_here.map(it => Row(it.name, it.email))
  live by_id = Map.of(proposal.already_here, it => (it.id, it))
  live changes = proposal.effect.changes.map(change => {
    person = @by_id.get(change.id) else panic("only someone who is here has a start to change")
    Row(person.name, person.email, was: change.was, becomes: change.becomes)
  })

  <PeopleTable
    title="To invite"
    detail="Each is mailed an invitation, and joins as an employee."
    rows={@newcomers}
    standings={[data_table.column("to", "Starting point", searchable: false)]}
  />
  <PeopleTable
    title="Starting points to change"
    detail="The first period will start from the new one."
    rows={@changes}
    standings={[
      data_table.column("from", "From", searchable: false),
      data_table.column("to", "To", searchable: false),
    ]}
  />
  <PeopleTable
    title="Already here"
    detail="They keep their name, role and account, and get no mail."
    rows={@already_here}
    standings={[]}
  />
}

view PeopleTable(title: Str, detail: Str, rows: List<Row>, standings: List<data_table.Column>) {
  live columns =
    [data_table.column("name", "Name"), data_table.column("email", "Email")] + standings
  live table = data_table.table(rows, row => row.email, @columns, default_sort: "name")

  if rows.is_empty() { return }
  <section>
    <hgroup><h2>"{title} ({rows.size.with_commas()})"</h2><p>{detail}</p></hgroup>
    <DataTable table={@table} label={title}>
      view cell(row, field) {
        match field {
          "from" => "{wording.standing_label(row.was)}"
          "to" => "{wording.standing_label(row.becomes)}"
          else => "{@table.cell_text(row, field)}"
        }
      }
    </DataTable>
  </section>
}
