// One person's part in one study.
import time { Date }

pub type ParticipantName = Text
  where not it.is_blank() and it.char_count() <= 100, "Enter a name of up to 100 characters."

// What the lab's data files call them, such as P007.
pub type Code = Text
  where not it.is_blank() and it.char_count() <= 20, "Enter an ID of up to 20 characters."

// `email` is the address of the account that can see these dates, and is empty if there's none.
pub data Contact { code: Code, name: ParticipantName, email: Text = "" }

pub type Note = Text where it.char_count() <= 500, "Keep the note to 500 characters."

// `was_offered` is false for a day that was outside the session's window. `by` is an account's id.
pub data Visit { day: Date, by: Text, was_offered: Bool = true }

pub type Event =
  | enrolled
  | edited
  | withdrew
  | reinstated
  | checked_in(session: Int, day: Date)
  | undid(session: Int, day: Date)
  | reinstated_with_booking(day: Date)

// A line of the history that staff see. `by` is an account's id.
pub data Entry { at: Moment, by: Text, event: Event, note: Note = "" }

// `visits` has the sessions that they've attended, in the study's order, so each has one at most.
pub data Enrollment {
  study_id: Text,
  contact: Contact,
  visits: List<Visit> = [],
  booked: Date? = none,  // the day that they mean to come for the next session
  lapsed: Date? = none,  // a booking that has ended for good, which their page tells them of
  is_withdrawn: Bool = false,
  history: List<Entry> = [],
  held: List<Date> = [],    // a day for each remaining session, or none. Read it through `holds`.
  set_aside: Date? = none,  // while they're withdrawn, the booking that their withdrawal dropped
}

pub fn Enrollment.attended(self) -> List<Date> {
  claim result.size == @visits.size and every i in 0..result.size { result[i] == @visits[i].day }

  @visits.map(visit => visit.day)
}

// Once the first of their held days has passed, they all lapse.
pub fn Enrollment.holds(self, today: Date) -> List<Date> {
  if @held.first() is some(first) and first >= today { copy @held } else { [] }
}

// Whether they take a place on `day`, which is `today` or later.
pub spec fn Enrollment.takes(self, today: Date, day: Date) -> Bool {
  day >= today
    and ((any visit in @visits { visit.day == day }) or (@held.has(day) and @held[0] >= today))
}

// A day that has several sessions is repeated.
pub fn Enrollment.places_from(self, today: Date) -> List<Date> {
  claim every day: Date { result.has(day) == @takes(today, day) }

  (@attended() + @holds(today)).filter(day => day >= today)
}

// Leaves no trace of a booking, whether it's current, has lapsed or was set aside by a withdrawal.
pub fn Enrollment.forget_bookings(edit self) { (@booked, @lapsed, @set_aside) = (none, none, none) }

// Ends their booking for good, and keeps its day to tell them of.
pub fn Enrollment.end_booking(edit self) {
  if @booked is some(day) { (@booked, @lapsed) = (none, day) }
}

// A decision about a record names the revision that it was made on. `State.rules` sees to it that
// this goes up with any change but a booking or a hold, even one that puts things back as they
// were.
pub fn Enrollment.revision(self) -> Int { @history.size }
