// Where a participant stands. `tone` is the class that colors a badge.

pub table Status   | label: Str                   | tone: Literal {
  on_track         | "On track"                   | "primary"
  not_started      | "Not started"                | ""
  waiting          | "Waiting for a place"        | "warning"
  cannot_finish    | "Can't finish"               | "danger"
  finished         | "Finished"                   | "success"
  finished_outside | "Finished outside the rules" | "warning"
  withdrawn        | "Withdrawn"                  | ""
}

// Whether they have sessions left, and are offered days for them.
pub fn Status.is_active(self) -> Bool { self is :on_track | :not_started }

// Why someone is on today's list, with the most pressing first.
pub table Urgency | label: Str     | tone: Literal {
  last_day        | "Last day"     | "warning"
  booked          | "Booked today" | "primary"
  in_window       | "In window"    | ""
  can_start       | "Can start"    | ""
}
