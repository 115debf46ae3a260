// The spreadsheet that tells payroll what to deduct.
import csv
import error
import server/backend { Staff }
import server/http
import server/members { Members }
import server/sheets
import ../share/wording
import ./access
import ./account
import ./overview
import ./state { database, PeriodNumber, State }

// Those who pause or stop are listed at 0, since payroll has to act on them too.
pub fn download(staff: Staff, number: Int, _request: http.Request) -> http.Response {
  results = final_results(database.state(), database.members(), staff, number)
  var sheet = csv.Writer.for_people(',', [:words, :words])
  sheet.write_row(["Name", "Email", "Percent deducted last period", "Percent to deduct", "Why"])
  for it in results {
    sheet.write_row([it.name, it.email, "{it.last_percent}", "{it.percent}", it.cause])
  }

  sheets.download("payroll-period-{number}.csv", sheet)
}

data Line { id: Text, name: Text, email: Text, last_percent: Int, percent: Int, cause: Text }

fn final_results(db: State, accounts: Members, staff: Staff, number: PeriodNumber) -> List<Line> {
  claim succeeds == (db.periods.row(number) is not none and db.closings.row(number) is none)

  // Each line is one person's own result, and nobody has two.
  claim if succeeds {
    every line in result {
      access.entry_of(db, staff, number, line.id) is some(entry)
        and line.percent == entry.enrollment.outcome().deducted_percent()
        and line.last_percent == entry.enrollment.before.deducted_percent()
        and line.name == (db.names.row(line.id) else "")
        and line.email == (accounts.get(line.id)?.name else "")
    }
  }

  claim if succeeds { result.all_distinct(line => line.id) }

  // Nobody is missed who has money taken from their pay, or had it taken last period.
  claim if succeeds {
    every id: Text {
      if access.entry_of(db, staff, number, id)?.enrollment is some(it)
          and it.outcome().deducted_percent() + it.before.deducted_percent() > 0 {
        any line in result { line.id == id }
      }
    }
  }

  if not db.periods.has(number) { fail error.not_found() }
  if not db.is_final(number) {
    fail error.new(409, "The results aren't final until the period has closed.")
  }

  lines = overview.entries(db, staff, number).map((id, entry) => Line {
    id,
    name: account.name_of(db, id),
    email: account.email_of(accounts, id) else "",
    last_percent: entry.enrollment.before.deducted_percent(),
    percent: entry.enrollment.outcome().deducted_percent(),
    cause: wording.cause_label(entry.enrollment),
  })

  lines.sorted_by(line => (line.name[..], line.email[..]))
}
