// Correcting the address of someone who hasn't signed up, for `people.correct_address`. Their links
// end, and they're invited at the new address. All else stays, since it's saved under their id.
//
// Whoever reads the new address can sign up as them, and administrators are trusted not to misuse
// that. Claims in main.stet keep any other code from changing an address.
import calls { Edit }
import server/backend { Staff, Tx }
import server/members
import server/password_reset
import ./addresses
import ./reminder_mail
import ./state { database, State }

pub data Correction { id: Text, email: Edit<Text> }

pub Correction is backend.Change {
  fn save(self, staff: Staff, edit db: State, edit tx: Tx) -> Text {
    // Nobody's name, starting point, percentage, answer or result changes.
    claim identical(db, old db)

    // It's only ever for someone who hasn't signed up or left, and to an address that's new and can
    // be mailed.
    claim if succeeds {
      (old tx).members.get(@id) is some(was) and was.invited and not was.disabled
    }

    claim if succeeds {
      addresses.can_be_mailed(result) and (old tx).members.by_name(result) is none
    }

    claim before members.set_name(_, id, new_address, _, _) {
      id == @id and addresses.can_be_mailed(new_address)
    }

    member = tx.members.get(@id) else fail calls.not_found("That invitation has been withdrawn.")
    if not member.invited {
      fail calls.invalid("They've signed up, so their address can't be changed.")
    }

    if member.disabled {
      fail calls.invalid("They've been marked as having left the company.")
    }

    email = addresses.check_new(tx.members, @email.over(member.name))

    // `as_staff` wouldn't cover someone who was invited as an administrator.
    members.set_name(edit tx, @id, email, members.allowed_by_app(), database)
    members.confirm_address(edit tx, @id, email, members.allowed_by_app(), database)
    _ = password_reset.invite(edit tx, email, members.as_staff(staff), database)
    reminder_mail.retry_waiting(db, edit tx, staff, @id)
    email
  }
}
