// The code of a refusal that's only a warning. The call can be sent again with its message, to say
// that the person has accepted it.
pub const needs_accepting = "needs_accepting"
