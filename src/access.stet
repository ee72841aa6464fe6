// Who may do what. An export that's only for stewards takes `Staff`, and every other test of who
// the user is goes here.
import server/backend { User }
import ./roles { Role }

pub fn is_steward(user: User) -> Bool { user.role >= Role.steward.rank() }
