// Whether people can create their own accounts. The board says where a store's checkout is weak, so
// the lead has to invite each of them.
pub const anyone_may_join = false
