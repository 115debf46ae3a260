// The administrator that ADMIN_EMAIL and ADMIN_PASSWORD add as the server starts, since there's
// nobody yet to invite them. Everyone else is invited, and chooses a password by a mailed link.
import error
import server/members
import ./addresses
import ./roles { Role }
import ./state { database }

// If no administrator can sign in, a new ADMIN_EMAIL adds another, who can then remove the old
// ones.
pub fn add() {
  members.add_admin_from_env_with(
    "ADMIN_EMAIL",
    "ADMIN_PASSWORD",
    database,
    Role.administrator.rank(),
    (draft, admin) => {
      check_admin_address(draft.tx.members, admin.name)
      draft.state.names.insert(admin.id, "Admin")
    },
  )
}

// `accounts` already has the new administrator's.
fn check_admin_address(accounts: members.Members, email: Str) {
  if not addresses.is_valid(email) {
    fail error.bad_request("ADMIN_EMAIL isn't a valid email address.")
  }

  if addresses.count_accounts(accounts, email) > 1 {
    fail error.bad_request("ADMIN_EMAIL already has an account, under its domain's other spelling.")
  }
}
