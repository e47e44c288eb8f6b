// How a study describes itself, and the days on which it sees participants.
import time { Date }

// A form shows the message that follows each `where`.
pub type Title = Text
  where not it.is_blank() and it.char_count() <= 100, "Enter a title of up to 100 characters."

pub type Directions = Text where it.char_count() <= 1_000, "Keep this to 1,000 characters."

// `directions` tells participants where to come, and whom to ask.
pub data Details { title: Title, directions: Directions = "" }

// Five years. A window is worked out a day at a time, so this limits the work.
pub const max_days = 1_827

// `zone` is the lab's time zone, which decides when one day ends and the next begins.
pub data Calendar { first_day: Date, last_day: Date, zone: Text }
