// Proves that nothing an employee is sent depends on a colleague's entry or starting point.
// Nothing calls this code. Each function asks twice, changing those in between, and claims that the
// replies agree. They can be added, removed or changed in any way, so this covers an answer, a
// pause, a cut, a reminder and the mark of having left.
//
// Add each new export that an employee may call and that takes `db`.
import calls { Seen }
import server/backend { Tx, User }
import server/private_rows { Private }
import ../share/edition { Edition }
import ../share/enrollment { Answer, Standing }
import ./account
import ./answers { Question }
import ./history
import ./starting_point
import ./state { Entry, Mailing, PeriodNumber, Serial, State }

// What someone's entry in one period is changed to, and the record of their mail, and their
// starting point, or none to remove it.
pub data Secret {
  number: PeriodNumber,
  id: Text,
  row: Private<Entry>?,
  serial: Serial,
  mailing: Mailing?,
  start: Private<Standing>?,
}

fn hide(edit db: State, secret: Secret) {
  key = (secret.number, secret.id)
  if secret.row is some(row) { db.entries.put(key, row) } else { db.entries.remove(key) }
  if secret.start is some(row) {
    db.starts.put(secret.id, row)
  } else {
    db.starts.remove(secret.id)
  }

  mail_key = (secret.id, secret.serial)
  if secret.mailing is some(row) {
    db.mailings.put(mail_key, row)
  } else {
    db.mailings.remove(mail_key)
  }
}

// A refusal can give a secret away too, so it's compared like any other reply.
type Outcome<T, E> = replied(T) | refused(E)

fn outcome<T, E>(call: fn() -> T fails E) -> Outcome<T, E> {
  :replied(call() catch failure { return :refused(failure) })
}

pub fn queries_keep_secret(
  edit db: State,
  user: User,
  edition: Edition,
  secret: Secret,
) -> ProofOnly<Bool> fails nothing {
  claim result

  if secret.id == user.id { return proof_only(true) }
  me = outcome(() => account.me(user, db))
  current = outcome(() => answers.current(user, db, edition))
  past = outcome(() => history.mine(user, db, edition))
  start = outcome(() => starting_point.mine(user, db, edition))
  hide(edit db, secret)
  other_me = outcome(() => account.me(user, db))
  other_current = outcome(() => answers.current(user, db, edition))
  other_past = outcome(() => history.mine(user, db, edition))
  other_start = outcome(() => starting_point.mine(user, db, edition))
  proof_only(
    identical((me, current, past, start), (other_me, other_current, other_past, other_start))
  )
}

// An answer is taken or refused in the same words, and leaves its giver with the same entry. It
// changes no other row, as `answers.give` claims. With no answer, this is about taking one back.
pub fn answering_keeps_secret(
  db: State,
  tx: Tx,
  user: User,
  seen: Seen<Question>,
  answer: Answer?,
  secret: Secret,
) -> ProofOnly<Bool> fails nothing {
  claim result

  if secret.id == user.id { return proof_only(true) }
  var other_db = copy db
  hide(edit other_db, secret)
  reply = outcome(() => entry_after(user, copy db, copy tx, seen, answer))
  other_reply = outcome(() => entry_after(user, copy other_db, copy tx, seen, answer))
  proof_only(identical(reply, other_reply))
}

fn entry_after(
  user: User,
  take db: State,
  take tx: Tx,
  seen: Seen<Question>,
  answer: Answer?,
) -> Private<Entry>? {
  match answer {
    // allow(lost-edit): each run has its own copy, which is only compared.
    some(given) => answers.give(user, edit db, edit tx, seen, given)
    none => answers.take_back(user, edit db, edit tx, seen)
  }

  db.entries.get((seen.value.number, user.id))
}
