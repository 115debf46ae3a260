// What administrators do on the People screen, including to each other's accounts. Nobody can
// demote or remove themselves, so an administrator is always left.
//
// Nothing here sets a password, or the address of someone who has signed up, since whoever can do
// that can sign in as them. People choose their own passwords, by a link that's mailed to them.
import calls { Edit }
import fields
import server/backend { After, Staff, Tx }
import server/members
import server/password_reset
import server/private_rows { Private }
import ../share/enrollment { Enrollment, Standing }
import ./access
import ./account { UserName }
import ./account_mail
import ./addresses
import ./correcting { Correction }
import ./mailings
import ./roles
import ./roles { Role }
import ./state { database, Entry, State }

pub data Person {
  key id: Text,
  name: UserName,
  email: Text,
  can_be_mailed: Bool,
  role: Role,
  is_invited: Bool,
  has_left: Bool,
  is_me: Bool,
  start: Standing?,  // none once the first period has opened
}

pub Person is fields.Fields

export query list(staff: Staff) -> List<Person> {
  // Another core can save a change between these two reads. In this order, the only accounts that
  // can lack a name are invitations that have just been withdrawn.
  accounts = database.members()
  db = database.state()
  remaining = accounts.list().items.filter(member => db.names.has(member.id) or not member.invited)
  remaining.map(member => Person {
    id: member.id,
    name: db.names.get(member.id) else panic("every account has a name"),
    email: member.name,
    can_be_mailed: addresses.can_be_mailed(member.name),
    role: roles.with_rank(member.role),
    is_invited: member.invited,
    has_left: member.disabled,
    is_me: member.id == staff.id,
    start: if db.has_begun() { none } else { access.start_of(db, staff, member.id) },
  })
}

// Adds a member, and mails them a link. Checking the mail settings needs a port, which a
// transaction can't use. So this returns `After`, and Invitation's `save` is the transaction.
export mutation invite(_: Staff, name: UserName, email: Text, role: Role) -> After<Invitation, ()> {
  account_mail.check_can_send()
  After(Invitation { name, email, role })
}

data Invitation { name: UserName, email: Text, role: Role }

Invitation is backend.Change {
  fn save(self, staff: Staff, edit db: State, edit tx: Tx) {
    id = add_invitee(edit db, edit tx, staff, @name, addresses.check_new(tx.members, @email))
    members.set_role(edit tx, id, @role.rank(), members.as_staff(staff), database)
  }
}

// Adds an employee, queues their invitation, and returns their id. Check first that the address is
// valid and new. The library would take a known one for a repeat, and return someone else.
pub fn add_invitee(edit db: State, edit tx: Tx, staff: Staff, name: UserName, email: Str) -> Text {
  member = password_reset.invite(edit tx, email, members.as_staff(staff), database)
  db.names.insert(member.id, name)
  member.id
}

// Mails a new link to someone who hasn't accepted, and ends their old one.
export mutation invite_again(_: Staff, id: Text) -> After<Renewal, ()> {
  account_mail.check_can_send()
  After(Renewal { id })
}

data Renewal { id: Text }

Renewal is backend.Change {
  fn save(self, staff: Staff, edit _db: State, edit tx: Tx) {
    member = tx.members.get(@id) else fail calls.not_found("That invitation has been withdrawn.")
    if not member.invited {
      fail calls.invalid("They've already accepted their invitation.")
    }

    if not addresses.can_be_mailed(member.name) {
      fail calls.invalid("Their address can't be mailed, so it has to be corrected first.")
    }

    _ = password_reset.invite(edit tx, member.name, members.as_staff(staff), database)
  }
}

// Only for someone who hasn't signed up. correcting.stet makes the change.
export mutation correct_address(_: Staff, id: Text, email: Edit<Text>) -> After<Correction, Text> {
  account_mail.check_can_send()
  After(Correction { id, email })
}

// Removes someone who hasn't accepted, which ends their link, drops their waiting mail and frees
// their address.
export mutation withdraw(staff: Staff, edit db: State, edit tx: Tx, id: Text) {
  // No period is left with a line that has no name, and no starting point outlives its owner.
  claim if succeeds {
    db.starts.row(id) is none and every number: Int {
      db.periods.row(number) is none or db.entries.row((number, id)) is none
    }
  }

  claim if succeeds {
    every serial: Int { db.mailings.row((id, serial)) is none }
  }

  claim db.starts.differs_only_at((old db).starts, id)

  members.withdraw_invitation(edit tx, id, members.as_staff(staff), database)
  if takes_part(db, id) {
    fail calls.invalid(
      "They have a part in a period, so their invitation can't be withdrawn. If they've left the company, mark them as left."
    )
  }

  db.names.remove(id)
  db.starts.remove(id)
  mailings.forget(edit db, id)
}

// Once the first period has opened, anyone who has a starting point is in it.
fn takes_part(db: State, id: Str) -> Bool {
  (db.has_begun() and db.starts.has(id))
    or db.periods.all().keys().any(number => db.entries.has((number, id)))
}

// Payroll goes by these names, so people don't change their own.
export mutation rename(_: Staff, edit db: State, id: Text, name: Edit<UserName>) -> UserName {
  new_name = name.over(db.names.get(id) else fail calls.not_found())
  db.names.put(id, new_name)
  new_name
}

export mutation set_role(staff: Staff, edit _db: State, edit tx: Tx, id: Text, role: Role) {
  members.set_role(edit tx, id, role.rank(), members.as_staff(staff), database)
}

// Someone who has left the company can't sign in to stop their own contribution, so this stops it,
// from the open period or else the next. Their answer is kept, in case this is undone in time.
export mutation set_has_left(staff: Staff, edit db: State, edit tx: Tx, id: Text, has_left: Bool) {
  // Their entry in the open period follows their account, and keeps everything else.
  spec open = (old db).latest_number()
  spec earlier = access.entry_of(old db, staff, open, id)
  claim if succeeds and db.is_open(open, tx.now) and earlier is some(was) {
    access.entry_of(db, staff, open, id) == Entry {
      ..was,
      enrollment: Enrollment {
        ..was.enrollment,
        has_left_company: tx.members.get(id)?.disabled == true,
      },
    }
  }

  claim db.entries.differs_only_at((old db).entries, (open, id))

  if has_left {
    members.disable(edit tx, id, members.as_staff(staff), database)
  } else {
    members.enable(edit tx, id, members.as_staff(staff), database)
  }

  number = db.latest_number()
  if not db.is_open(number, tx.now) { return }
  var entry = access.entry_of(db, staff, number, id) else return
  entry.enrollment = Enrollment {
    ..entry.enrollment,
    has_left_company: account.has_left_company(tx.members, id),
  }

  db.entries.put((number, id), Private(id, entry))
}
