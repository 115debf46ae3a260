// Previewing a roster, and importing it. The server keeps nothing in between, so the page sends the
// file again, with the effect that it showed.
import calls
import server/backend { After, Staff, Tx }
import server/members { Members }
import server/private_rows { Private }
import ../share/enrollment { Standing }
import ./access
import ./account { UserName }
import ./account_mail
import ./people
import ./roster_file { Fault, Listed }
import ./state { database, State }

pub data Newcomer { name: UserName, email: Text, start: Standing }
pub data StartChange { id: Text, was: Standing, becomes: Standing }

// All that an import does.
pub data Effect { newcomers: List<Newcomer>, changes: List<StartChange> }

// Someone in the file who has an account, under the name and address that it has.
pub data Known { id: Text, name: Text, email: Text }

pub type Percentages = used | not_given | ignored

pub data Proposal { effect: Effect, already_here: List<Known>, percentages: Percentages }

pub type Preview = ready(Proposal) | faulty(List<Fault>)

export query takes_starts(_: Staff, db: State) -> Bool { not db.has_begun() }

// This is a query, so it can't save or mail anything. A query can't take a `calls.Upload`.
export query preview(staff: Staff, file: List<u8>) -> Preview {
  (accounts, db) = (database.members(), database.state())
  everyone = match roster_file.read(file, not db.has_begun()) {
    :sound(listed) => listed
    :faulty(faults) => return :faulty(faults)
  }

  :ready(Proposal {
    effect: effect_of(db, accounts, staff, everyone),
    already_here: everyone.filter_map(listed => {
      member = try accounts.by_name(listed.email)
      Known { id: member.id, name: account.name_of(db, member.id), email: member.name }
    }),
    percentages: if db.has_begun() {
      :ignored
    } else if everyone.any(listed => listed.start is none) {
      :not_given
    } else {
      :used
    },
  })
}

fn effect_of(db: State, accounts: Members, staff: Staff, everyone: [Listed]) -> Effect {
  var effect = Effect { newcomers: [], changes: [] }
  for Listed { name, email, start } in everyone {
    if accounts.by_name(email) is some(member) {
      was = access.start_of(db, staff, member.id)
      if start is some(becomes) and becomes != was {
        effect.changes.push(StartChange { id: member.id, was, becomes })
      }
    } else {
      effect.newcomers.push(Newcomer { name, email, start: start else :out })
    }
  }

  effect
}

export mutation confirm(_: Staff, file: List<u8>, shown: Effect) -> After<Import, ()> {
  if not shown.newcomers.is_empty() { account_mail.check_can_send() }
  After(Import { file, shown })
}

data Import { file: List<u8>, shown: Effect }

Import is backend.Change {
  fn save(self, staff: Staff, edit db: State, edit tx: Tx) {
    :sound(everyone) = roster_file.read(@file, not db.has_begun()) else fail out_of_date()
    if effect_of(db, tx.members, staff, everyone) != @shown { fail out_of_date() }
    carry_out(edit db, edit tx, staff, @shown)
  }
}

fn out_of_date() -> calls.CallError {
  calls.invalid("Something has changed since that preview, so nothing was imported.")
    .with_code("out_of_date")
}

fn carry_out(edit db: State, edit tx: Tx, staff: Staff, effect: Effect) {
  for newcomer in effect.newcomers {
    id = people.add_invitee(edit db, edit tx, staff, newcomer.name, newcomer.email)
    if newcomer.start is not :out { set_start(edit db, id, newcomer.start) }
  }

  for change in effect.changes { set_start(edit db, change.id, change.becomes) }
}

fn set_start(edit db: State, id: Str, start: Standing) {
  if start is :out { db.starts.remove(id) } else { db.starts.put(id, Private(id, start)) }
}
