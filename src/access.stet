// Who may do what. An export that's only for stewards takes `Staff`, and every other test of who
// the user is goes here.
import calls
import server/backend { User }
import ./roles { Role }
import ./state { Entry, State }

pub fn is_steward(user: User) -> Bool { user.role >= Role.steward.rank() }

pub fn may_act_for(user: User, member_id: Str) -> Bool { user.id == member_id or is_steward(user) }

pub fn check_may_log_for(user: User, member_id: Str) {
  if not may_act_for(user, member_id) {
    fail calls.forbidden("Only a steward can log or change someone else's time.")
  }
}

pub fn entry_to_change(db: State, user: User, id: Str) -> Entry {
  entry = db.entries.get(id) else fail calls.not_found("That entry has been removed.")
  check_may_log_for(user, entry.member_id)
  entry
}
