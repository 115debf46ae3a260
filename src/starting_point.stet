// What an employee sees of where a roster had them start.
import server/backend { User }
import server/private_rows { Private }
import ../share/edition { Edition }
import ../share/enrollment { Standing }
import ./access
import ./state { State }

// Gives none if they start outside the plan, and once the first period has a result of its own.
export query mine(user: User, db: State, _edition: Edition) -> Standing? {
  claim succeeds and match result {
    some(start) => db.starts.row(user.id) == Private(user.id, start) and not db.is_final(1)
    none => access.own_start(db, user) is :out or db.is_final(1)
  }

  start = access.own_start(db, user)
  if start is :out or db.is_final(1) { none } else { start }
}
