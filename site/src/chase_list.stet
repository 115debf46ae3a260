// Those whose contribution would drop or stop, and the buttons that remind them.
import fields
import extra/data_table { DataTable }
import widgets/relative_time { RelativeTime }
import widgets/toasts
import ../../share/wording
import ../../src/overview { Participant }
import ../../src/reminders

// The numbers and the time are what the columns sort by.
data Row {
  name: Text,
  email: Text,
  before: Int,
  result: Int,
  reminded_at: Moment?,
  person: Participant,
}

Row is fields.Fields

fn Row.new(person: Participant) -> Row {
  Row {
    name: person.name,
    email: person.email,
    before: person.enrollment.before.kept_percent(),
    result: person.enrollment.if_silent().kept_percent(),
    // An earlier release only saved when a reminder was asked for.
    reminded_at: person.mailed_at else person.reminder?.queued_at,
    person,
  }
}

fn remind(number: Int, people: [Participant]) {
  count = await Server.reminders.send(number, people.map(person => person.id))
  toasts.show("Reminding {count.with_noun("person", "people")} by email.", kind: :success)
}

pub view ChaseList(number: Int, affected: List<Participant>) {
  live columns = [
    data_table.column("name", "Name"),
    data_table.column("email", "Email"),
    data_table.column("before", "Last period", searchable: false),
    data_table.column("result", "If they don't reply", searchable: false),
    data_table.column("reminded_at", "Reminded", searchable: false),
    data_table.actions_column("Remind", width: 104),
  ]
  live rows = affected.map(person => Row(person))
  live table = data_table.table(@rows, row => row.person.id, @columns, default_sort: "name")
  live due = affected.filter(person => person.may_remind)

  if affected.is_empty() {
    <p class="empty">
      "There's nobody to chase. Silence won't drop or stop anyone's contribution."
    </p>
    return
  }

  <DataTable table={@table} label="People to chase">
    view buttons() {
      <button class="primary" disabled={@due.is_empty()} on.click={await remind(number, @due)}>
        if @due.is_empty() {
          "All reminded in the last day"
        } else {
          "Remind {@due.size.with_noun("person", "people")}"
        }
      </button>
    }
    view cell(row, field) {
      match field {
        "name" if row.person.is_invited => {
          <span>"{row.name} "<span class="badge">"Not signed up"</span></span>
        }
        "before" => "{wording.standing_label(row.person.enrollment.before)}"
        "result" if row.result == 0 => <span class="badge danger">"Stops"</span>
        "result" => <span class="badge warning">"Drops to {row.result}%"</span>
        "reminded_at" => <LastReminder row={row}/>
        "actions" => if row.person.may_remind {
          <button
            class="small"
            aria-label="Remind {row.name}"
            on.click={await remind(number, [row.person])}
          >
            "Remind"
          </button>
        }
        else => "{@table.cell_text(row, field)}"
      }
    }
  </DataTable>
}

view LastReminder(row: Row) {
  if not row.person.can_be_mailed {
    <span class="status danger">"Can't be mailed"</span>
  } else if row.person.reminder?.is_sent == false {
    <span class="status warning">"Waiting to send"</span>
  } else if row.reminded_at is some(time) {
    <RelativeTime at={time} is_past={true}/>
  } else {
    <span class="muted">"Not yet"</span>
  }
}
