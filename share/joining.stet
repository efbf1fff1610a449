// Whether people can create their own accounts. If not, staff have to invite each of them.
// src/main.stet claims that they can't, or a stranger's tunes could stop the bells being saved.
pub const anyone_may_join = false
