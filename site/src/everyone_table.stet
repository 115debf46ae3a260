// Everyone who takes part in a period, and how it ends for them.
import fields
import extra/data_table { DataTable }
import ../../share/wording
import ../../src/overview { Participant }

// The percentages are what the columns sort by.
data Row {
  id: Text,
  name: Text,
  email: Text,
  before: Int,
  result: Int,
  cause: Text,
  person: Participant,
}

Row is fields.Fields

fn Row.new(person: Participant) -> Row {
  Row {
    id: person.id,
    name: person.name,
    email: person.email,
    before: person.enrollment.before.kept_percent(),
    result: person.enrollment.outcome().deducted_percent(),
    cause: wording.cause_label(person.enrollment),
    person,
  }
}

pub view EveryoneTable(participants: List<Participant>, result_label: Str) {
  live columns = [
    data_table.column("name", "Name"),
    data_table.column("email", "Email"),
    data_table.column("before", "Last period", searchable: false),
    data_table.column("result", result_label, searchable: false),
    data_table.column("cause", "Why", filter: true),
  ]
  live rows = participants.map(person => Row(person))
  live table = data_table.table(@rows, row => row.id, @columns, default_sort: "name")

  <DataTable table={@table} label="Everyone taking part" empty="Nobody is taking part.">
    view cell(row, field) {
      match field {
        "before" => "{wording.standing_label(row.person.enrollment.before)}"
        "result" => <strong>{wording.standing_label(row.person.enrollment.outcome())}</strong>
        else => "{@table.cell_text(row, field)}"
      }
    }
  </DataTable>
}
