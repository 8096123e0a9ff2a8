// Whether people can create their own accounts. If not, the coordinator invites each of them.
// The roster says where named people will be standing, so it isn't for strangers.
pub const anyone_may_join = false
