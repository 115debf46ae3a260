// Looking up an account, and what its owner can do with it, such as signing in. Nobody joins by
// themselves, since the plan is for one company's employees. people.stet invites them.
import server/backend { Password, Session, User }
import server/members { Members }
import ./addresses
import ./roles
import ./state { database, State }

pub type UserName = state.UserName

pub fn name_of(db: State, user_id: Str) -> Text { db.names.get(user_id) else "" }

pub fn email_of(accounts: Members, id: Str) -> Text? { accounts.get(id)?.name }

// Marking someone as having left shuts their account, which the library calls disabling it.
pub fn has_left_company(accounts: Members, id: Str) -> Bool { accounts.get(id)?.disabled == true }

pub data Me { name: Text, is_administrator: Bool }

export query me(user: User, db: State) -> Me {
  Me { name: name_of(db, user.id), is_administrator: roles.with_rank(user.role) is :administrator }
}

export mutation sign_in(edit session: Session, email: Text, password: Password) by anyone {
  safe to repeat

  name = addresses.account_name(database.members(), email)
  backend.sign_in(edit session, name, password, database)
}

export mutation change_password(
  edit session: Session,
  user: User,
  old_password: Password,
  new_password: Password,
) {
  backend.change_password(edit session, user, old_password, new_password, database, (_, _) => {})
}
