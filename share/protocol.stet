// The gaps that a study allows between its sessions.

pub const max_sessions = 20

// A session's place in its study's list, from 0.
pub type Position = Int where 0 <= it < max_sessions, "Choose one of the sessions."

pub type Days = Int where 0 <= it <= 1_827, "Enter a number of days from 0 to 1,827."

// Session `to` comes from `least` to `most` days after session `from`. With no `most`, it may come
// any time later.
pub data Gap { from: Position, to: Position, least: Days, most: Days? } where from < to
