// Who may see what. Entries and starting points are private, so a query can only look inside one
// through these functions. A claim in main.stet makes sure of that, and lets in only the rules and
// the reminders besides.
import server/backend { Staff, User }
import server/private_rows { Private }
import ../share/enrollment { Standing }
import ./state { Entry, PeriodNumber, State }

// An employee sees only their own entries.
pub fn own_entry(db: State, user: User, number: PeriodNumber) -> Entry? {
  claim match db.entries.row((number, user.id)) {
    some(row) => result is some(entry) and identical(row, Private(user.id, entry))
    none => result is none
  }

  stored = try db.entries.get((number, user.id))
  stored.read(private_rows.read_as(user.id)) else panic("an entry is saved under its owner's id")
}

// An administrator sees anyone's. Only the server library can make a `Staff`, and only for them.
pub fn entry_of(db: State, _administrator: Staff, number: PeriodNumber, id: Str) -> Entry? {
  claim match db.entries.row((number, id)) {
    some(row) => result is some(entry) and identical(row, Private(row.owner, entry))
    none => result is none
  }

  stored = try db.entries.get((number, id))
  stored.read(private_rows.read_as(stored.owner))
}

pub fn own_start(db: State, user: User) -> Standing {
  claim match db.starts.row(user.id) {
    some(row) => identical(row, Private(user.id, result))
    none => result is :out
  }

  stored = db.starts.get(user.id) else return :out
  stored.read(private_rows.read_as(user.id)) else panic("a start is saved under its owner's id")
}

pub fn start_of(db: State, _administrator: Staff, id: Str) -> Standing {
  claim match db.starts.row(id) {
    some(row) => identical(row, Private(row.owner, result))
    none => result is :out
  }

  stored = db.starts.get(id) else return :out
  stored.read(private_rows.read_as(stored.owner)) else never
}
