// Whether people can create their own accounts. If not, moderators have to invite each of them.
pub const anyone_may_join = true
