// Whether people can create their own accounts. If not, an administrator invites each of them.
pub const anyone_may_join = false
