// Signing in, and a user's own account.
import calls
import server/backend { Password, Session, User }
import ../share/roles { Role }
import ./state { database, State }

pub type UserName = state.UserName

pub fn name_of(db: State, user_id: Str) -> Text { db.names.get(user_id) else "" }

// Who did something, and when, as the page shows it.
pub data Signature { user_id: Text, name: Text, at: Moment }

pub fn signature(db: State, stamp: state.Stamp) -> Signature {
  claim result.user_id == stamp.user_id and result.at == stamp.at
  claim if db.names.row(stamp.user_id) is some(name) { result.name == name }

  Signature { user_id: stamp.user_id, name: name_of(db, stamp.user_id), at: stamp.at }
}

// The page offers only what these allow, and the server checks again on each call.
pub data Me {
  id: Text,
  name: Text,
  role: Role,
  may_record: Bool,
  may_lead: Bool,
  may_manage_people: Bool,
}

export query me(user: User, db: State) -> Me {
  role = roles.with_rank(user.role)
  Me {
    id: user.id,
    name: name_of(db, user.id),
    role,
    may_record: state.may(role, :record),
    may_lead: state.may(role, :lead),
    may_manage_people: state.may(role, :manage_people),
  }
}

// Accounts come only from invitations. The page never calls this, and any other caller is told so.
export mutation join(
  edit _session: Session,
  name: UserName,
  email: Text,
  password: Password,
  code: Text?,
) by anyone {
  safe to repeat

  _ = (name, email, password, code)  // A request has these names, so they can't begin with a _.
  fail calls.forbidden("You need an invitation to join.")
}

export mutation sign_in(edit session: Session, email: Text, password: Password) by anyone {
  safe to repeat

  backend.sign_in(edit session, email, password, database)
}

export mutation change_password(
  edit session: Session,
  user: User,
  old_password: Password,
  new_password: Password,
) {
  backend.change_password(edit session, user, old_password, new_password, database, (_, _) => {})
}
