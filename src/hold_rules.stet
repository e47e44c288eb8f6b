// What has to be true of held days. `State.rules` tests these, whichever mutation made the change.
import time { Date }
import ./enrollment { Enrollment }
import ./places { Places }
import ./situations
import ./state { Study }

// Whatever they hold is a way to finish. In a limited study, a booking is the first of those days.
pub fn is_way_to_finish(study: Study, enrollment: Enrollment, today: Date) -> Bool {
  if study.limit is none { return enrollment.held.is_empty() }
  held = enrollment.holds(today)
  first = held.first() else return enrollment.booked.map(day => day < today) else true
  not enrollment.is_withdrawn
    and (enrollment.booked == first
      or (enrollment.booked is none and not enrollment.visits.is_empty()))
    and situations.keeps_rules(study, enrollment.attended(), today, held)
}

// Each day on which a hold gives them a place that they didn't have is within the limit. `places`
// counts everyone after the change.
pub fn has_room(
  places: Places,
  limit: Int,
  was: Enrollment?,
  now: Enrollment,
  today: Date,
) -> Bool {
  had = now.attended() + (was?.holds(today) else [])
  now.holds(today).all(day => had.has(day) or places.taken_on(day) <= limit)
}
