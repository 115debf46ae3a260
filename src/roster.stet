// Previewing a roster, and importing it. The server keeps nothing in between, so the page sends the
// file again, with the effect that it showed.
import calls
import server/backend { After, Staff, Tx }
import server/private_rows { Private }
import ../share/enrollment { Standing }
import ./access
import ./account { UserName }
import ./account_mail
import ./addresses { Directory }
import ./people
import ./roster_file { Fault, Listed }
import ./state { database, State }

pub data Newcomer { name: UserName, email: Text, start: Standing }
pub data StartChange { id: Text, was: Standing, becomes: Standing }

// All that an import does.
pub data Effect { newcomers: List<Newcomer>, changes: List<StartChange> }

// Someone in the file who has an account, under the name and address that it has.
pub data Known { id: Text, name: Text, email: Text }

pub type Percentages = used | not_given | ignored

pub data Proposal { effect: Effect, already_here: List<Known>, percentages: Percentages }

pub type Preview = ready(Proposal) | faulty(List<Fault>)

export query takes_starts(_: Staff, db: State) -> Bool { not db.has_begun() }

// This is a query, so it can't save or mail anything. A query can't take a `calls.Upload`.
export query preview(staff: Staff, file: List<u8>) -> Preview {
  (accounts, db) = (Directory(database.members()), database.state())
  everyone = match roster_file.read(file, not db.has_begun()) {
    :sound(listed) => listed
    :faulty(faults) => return :faulty(faults)
  }

  :ready(Proposal {
    effect: effect_of(db, accounts, staff, everyone),
    already_here: everyone.filter_map(listed => {
      member = try accounts.find(listed.email)
      Known { id: member.id, name: account.name_of(db, member.id), email: member.name }
    }),
    percentages: if db.has_begun() {
      :ignored
    } else if everyone.any(listed => listed.start is none) {
      :not_given
    } else {
      :used
    },
  })
}

fn effect_of(db: State, accounts: Directory, staff: Staff, everyone: [Listed]) -> Effect {
  // Just those who have no account are invited, as the file has them.
  claim result.newcomers == everyone.filter(it => accounts.find(it.email) is none).map(it => {
    Newcomer { name: it.name, email: it.email, start: it.start else :out }
  })

  // Each change is for someone in the file, from where they start now to where it has them start.
  claim every change in result.changes {
    change.was == access.start_of(db, staff, change.id)
      and change.was != change.becomes
      and any it in everyone {
        accounts.find(it.email)?.id == change.id and it.start == change.becomes
      }
  }

  var effect = Effect { newcomers: [], changes: [] }
  for Listed { name, email, start } in everyone {
    if accounts.find(email) is some(member) {
      was = access.start_of(db, staff, member.id)
      if start is some(becomes) and becomes != was {
        effect.changes.push(StartChange { id: member.id, was, becomes })
      }
    } else {
      effect.newcomers.push(Newcomer { name, email, start: start else :out })
    }
  }

  effect
}

export mutation confirm(_: Staff, file: List<u8>, shown: Effect) -> After<Import, ()> {
  if not shown.newcomers.is_empty() { account_mail.check_can_send() }
  After(Import { file, shown })
}

data Import { file: List<u8>, shown: Effect }

Import is backend.Change {
  fn save(self, staff: Staff, edit db: State, edit tx: Tx) {
    // No period, entry or answer is touched, and no starting point once there's a period.
    claim identical(db, State { ..old db, names: db.names, starts: db.starts })
    claim if db.has_begun() { identical(db.starts, (old db).starts) }

    // Each change that was shown is made, and to the starting point that it was shown to replace.
    claim if succeeds {
      every change in @shown.changes {
        change.was == access.start_of(old db, staff, change.id) and any made in @shown.changes {
          made.id == change.id and starts_at(db, change.id, made.becomes)
        }
      }
    }

    // Everyone who was here keeps their name, and their starting point unless that was shown.
    claim every id: Text {
      if (old db).names.row(id) is some(name) {
        db.names.row(id) == name
          and (identical(db.starts.row(id), (old db).starts.row(id))
            or any change in @shown.changes { change.id == id })
      }
    }

    // The proofs of `State.rules` need to know that a starting point is saved as its owner's.
    claim every id: Text {
      if db.starts.row(id) is some(row) { row.owner == id or (old db).starts.row(id) == row }
    }

    :sound(everyone) = roster_file.read(@file, not db.has_begun()) else fail out_of_date()
    if effect_of(db, Directory(tx.members), staff, everyone) != @shown { fail out_of_date() }
    invite_all(edit db, edit tx, staff, @shown.newcomers)
    change_starts(edit db, @shown.changes)
  }
}

fn out_of_date() -> calls.CallError {
  calls.invalid("Something has changed since that preview, so nothing was imported.")
    .with_code("out_of_date")
}

fn invite_all(edit db: State, edit tx: Tx, staff: Staff, newcomers: [Newcomer]) {
  claim only_adds(old db, db, newcomers)

  spec earlier = db
  for newcomer in newcomers {
    invariant only_adds(earlier, db, newcomers)

    id = people.add_invitee(edit db, edit tx, staff, newcomer.name, newcomer.email)
    if newcomer.start is not :out { db.starts.put(id, Private(id, newcomer.start)) }
  }
}

// Only new people are given a name, or a starting point.
spec fn only_adds(before: State, after: State, newcomers: [Newcomer]) -> Bool {
  identical(after, State { ..before, names: after.names, starts: after.starts })
    and (identical(after.starts, before.starts) or any it in newcomers { it.start is not :out })
    and every id: Text {
      (before.names.row(id) is none or after.names.row(id) == before.names.row(id))
        and (identical(after.starts.row(id), before.starts.row(id))
          or (before.names.row(id) is none and after.starts.row(id)?.owner == id))
    }
}

fn change_starts(edit db: State, changes: [StartChange]) {
  claim only_changes(old db, db, changes)

  spec earlier = db
  for done, StartChange { id, becomes, .. } in changes {
    invariant only_changes(earlier, db, changes[..done])

    if becomes is :out { db.starts.remove(id) } else { db.starts.put(id, Private(id, becomes)) }
  }
}

// Those people start where a change has them start, and nothing else is different.
spec fn only_changes(before: State, after: State, changes: [StartChange]) -> Bool {
  identical(after, State { ..before, starts: after.starts })
    and (identical(after.starts, before.starts) or changes.size > 0)
    and every id: Text {
      if any change in changes { change.id == id } {
        any made in changes { made.id == id and starts_at(after, id, made.becomes) }
      } else {
        identical(after.starts.row(id), before.starts.row(id))
      }
    }
}

spec fn starts_at(db: State, id: Str, start: Standing) -> Bool {
  if start is :out {
    db.starts.row(id) is none
  } else {
    identical(db.starts.row(id), Private(id, start))
  }
}
