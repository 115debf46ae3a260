// The spreadsheet that tells payroll what to deduct.
import csv
import error
import server/backend { Staff }
import server/http
import server/sheets
import ../share/wording
import ./account
import ./overview
import ./state { database, PeriodNumber, State }

// Those who pause or stop are listed at 0, since payroll has to act on them too.
pub fn download(staff: Staff, number: Int, _request: http.Request) -> http.Response {
  db = database.state()
  if not db.periods.has(number) { fail error.not_found() }

  // The clock isn't enough, since an answer that was just in time may still be on its way to the
  // disk. The closing is saved after any such answer.
  if db.closings.has(number) {
    fail error.new(409, "The results aren't final until the period has closed.")
  }

  var sheet = csv.Writer.for_people(',', [:words, :words])
  sheet.write_row(["Name", "Email", "Percent deducted last period", "Percent to deduct", "Why"])
  for row in rows(db, staff, number).sorted() { sheet.write_row(row) }
  sheets.download("payroll-period-{number}.csv", sheet)
}

fn rows(db: State, staff: Staff, number: PeriodNumber) -> List<List<Text>> {
  overview.entries(db, staff, number).map((id, entry) => [
    account.name_of(db, id),
    database.members().get(id)?.name else "",
    "{entry.enrollment.before.deducted_percent()}",
    "{entry.enrollment.outcome().deducted_percent()}",
    wording.cause_label(entry.enrollment),
  ])
}
