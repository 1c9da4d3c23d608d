// Signing in, and a user's own account. Accounts come from the invitations in people.stet.
import calls
import server/backend { Password, Session, User }
import server/members { Members }
import ./access
import ./roles
import ./state { database, State }

pub type UserName = state.UserName

pub fn name_of(db: State, user_id: Str) -> Text { db.names.get(user_id) else "" }

// How a farmer is shown to `user`, who is at the same farm. Two people can share a name, but not an
// address. The accounts are read apart from the State, so they may lack someone who has just come.
pub fn with_address(db: State, accounts: Members, user: User, farmer_id: Str) -> Text {
  name = name_of(db, farmer_id)
  address = access.address_of(db, accounts, user, farmer_id) else return name
  "{name} ({address})"
}

// Someone who is no longer staff is `unassigned`, and can see nothing.
pub type AccountKind = admin | staff | farmer | buyer | unassigned

pub fn kind_of(db: State, user_id: Str, rank: Int) -> AccountKind {
  match (db.seats.get(user_id), roles.with_rank(rank)) {
    (some(:farm(_)), _) => :farmer
    (some(:buyer(_)), _) => :buyer
    (none, :admin) => :admin
    (none, :staff) => :staff
    (none, :member) => :unassigned
  }
}

pub data Me { name: Text, kind: AccountKind }

export query me(user: User, db: State) -> Me {
  Me { name: name_of(db, user.id), kind: kind_of(db, user.id, user.role) }
}

// Everyone is invited, so this only refuses, and the page never calls it.
// allow(unread): without these parameters, a request would be refused for its fields instead.
export mutation join(
  edit session: Session,
  name: UserName,
  email: Text,
  password: Password,
  code: Text?,
) by anyone {
  safe to repeat

  claim backend.sign_up_with_code never called

  fail calls.forbidden("You need an invitation to join.")
}

export mutation sign_in(edit session: Session, email: Text, password: Password) by anyone {
  safe to repeat

  backend.sign_in(edit session, email, password, database)
}

export mutation change_password(
  edit session: Session,
  user: User,
  old_password: Password,
  new_password: Password,
) {
  backend.change_password(edit session, user, old_password, new_password, database, (_, _) => {})
}
