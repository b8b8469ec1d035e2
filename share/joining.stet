// Whether people can ask to join by themselves. If not, a keeper has to invite each of them.
pub const anyone_may_join = true

// The code of the refusal that someone gets until a keeper has let them in.
pub const waiting_code = "waiting"
