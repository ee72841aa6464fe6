// Whether people can create their own accounts. They can't, since a stranger's entries would take
// machines from members and change what they pay. A steward invites each of them.
pub const anyone_may_join = false
