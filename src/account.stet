// Signing in, and a user's own account.
import calls { Edit }
import server/backend { Password, Session, User }
import ../share/requests { RequestId }
import ./access
import ./names { check_visible }
import ./roles { Role }
import ./state { database, State }

pub type UserName = state.UserName

pub data Profile { name: UserName }

pub fn name_of(db: State, user_id: Str) -> UserName {
  db.names.get(user_id) else panic("a name is only removed with an invitation that has no records")
}

// Bills go by name, so two people with the same one could be taken for each other.
pub fn set_name(edit db: State, user_id: Str, name: UserName) {
  check_visible(name)
  db.names.put(user_id, name)
  if db.has_namesake(user_id) {
    fail calls.invalid(
      "Someone here already has that name. Add a surname or an initial.",
      field: "name",
    )
  }
}

export mutation rename(
  user: User,
  edit db: State,
  change: Edit<Profile>,
  _request: RequestId = "",
) -> Profile {
  profile = change.over(profile_of(db, user.id))
  set_name(edit db, user.id, profile.name)
  profile
}

fn profile_of(db: State, user_id: Str) -> Profile { Profile { name: name_of(db, user_id) } }

export query my_profile(user: User, db: State) -> Profile { profile_of(db, user.id) }

export query my_name(user: User, db: State) -> Text { name_of(db, user.id) }

export query is_steward(user: User) -> Bool { access.is_steward(user) }
export query is_admin(user: User) -> Bool { user.role >= Role.admin.rank() }

// People join only by invitation, since a stranger's entries would take machines from members and
// change what they pay. The page never calls this, and it's only here to tell a caller so.
export mutation join(name: UserName, email: Text, password: Password, code: Text?) by anyone {
  safe to repeat

  // A request with a field that isn't a parameter here would be refused for that instead.
  _ = (name, email, password, code)
  fail calls.forbidden("You need an invitation to join.")
}

export mutation sign_in(edit session: Session, email: Text, password: Password) by anyone {
  safe to repeat

  backend.sign_in(edit session, email, password, database)
}

export mutation change_password(
  edit session: Session,
  user: User,
  old_password: Password,
  new_password: Password,
) {
  backend.change_password(edit session, user, old_password, new_password, database, (_, _) => {})
}
