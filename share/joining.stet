// Whether people can join by themselves. If not, staff have to invite each of them.
pub const anyone_may_join = true
