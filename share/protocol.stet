// A study's sessions, and the gaps that it allows between them.

pub const max_sessions = 20

// A session's place in its study's list, from 0.
pub type Position = Int where 0 <= it < max_sessions, "Choose one of the sessions."

pub type Days = Int where 0 <= it <= 1_827, "Enter a number of days from 0 to 1,827."

// Session `to` comes from `least` to `most` days after session `from`. With no `most`, it may come
// any time later.
pub data Gap { from: Position, to: Position, least: Days, most: Days? } where from < to

pub fn Gap.joins(self, from: Int, to: Int) -> Bool { @from == from and @to == to }

// Such as "2 to 4 days", or "at least 1 day".
pub fn days_text(least: Int, most: Int?) -> Text {
  match most {
    none => if least == 0 { "any number of days" } else { "at least {day_count(least)}" }
    some(limit) => if limit == least {
      "exactly {day_count(least)}"
    } else {
      "{least} to {day_count(limit)}"
    }
  }
}

pub fn day_count(days: Int) -> Text { days.with_noun("day", "days") }

pub type SessionName = Text
  where not it.is_blank() and it.char_count() <= 60, "Enter a name of up to 60 characters."

// Sessions are attended in the order that they're listed. Two can share a day, unless a gap keeps
// them apart.
pub data Protocol { sessions: List<SessionName> = ["Session 1", "Session 2"], gaps: List<Gap> = [] }
  where 2 <= sessions.size <= max_sessions and gaps.all(gap => gap.to < sessions.size)

pub fn Protocol.without_gap(self, from: Int, to: Int) -> Protocol {
  Protocol { sessions: @sessions, gaps: @gaps.filter(gap => not gap.joins(from, to)) }
}
