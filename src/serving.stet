// What a change to a study's rules does to its people's bookings and held days.
import time { Date }
import ./enrollment { Enrollment }
import ./holds
import ./lab_time
import ./places { Places }
import ./situations
import ./standing
import ./state { Study }

// `enrolled` is in order of enrollment. Returns each of them as they'd be after the change.
pub fn after_change(
  study: Study,
  amended: Study,
  enrolled: [(Text, Enrollment)],
  now: Moment,
) -> List<(Text, Enrollment)> {
  claim keeps_records(enrolled, result)

  (today, new_today) = (lab_time.today(study.calendar, now), lab_time.today(amended.calendar, now))
  places = Places(study, enrolled, today)
  var people =
    enrolled.map(((id, it)) => (copy id, without_lapsed(study, it, today, places.full_for(it))))
  var queue = List<Size>()
  for at in 0..people.size {
    invariant keeps_records(enrolled, people)

    edit person = people[at].1
    if amended.limit is none {
      person.held = []
    } else if needs_days(study, amended, person, today, new_today) {
      person.held = []
      queue.push(at)
    }
  }

  if not queue.is_empty() { serve(amended, edit people, queue, new_today) }
  people
}

// All that has changed is what they hold, and that some bookings have ended.
pub spec fn keeps_records(before: [(Text, Enrollment)], after: [(Text, Enrollment)]) -> Bool {
  after.size == before.size and every i in 0..after.size {
    after[i].0 == before[i].0 and keeps_record(before[i].1, after[i].1)
  }
}

pub spec fn keeps_record(was: Enrollment, now: Enrollment) -> Bool {
  identical(now, Enrollment { ..was, held: now.held })
    or identical(now, Enrollment { ..was, held: now.held, booked: none, lapsed: was.booked })
}

// A saved booking holds whenever its day is on offer, and held days until the first has passed. So
// before the rules change, what has lapsed is ended for good, or the new rules might bring it back.
fn without_lapsed(
  study: Study,
  take enrollment: Enrollment,
  today: Date,
  full: [Date],
) -> Enrollment {
  if standing.booking_that_holds(study, enrollment, today, full) is none {
    enrollment.end_booking()
  }

  enrollment.held = enrollment.holds(today)
  enrollment
}

// The change breaks their held days, or else they have none and it's a change of limit.
fn needs_days(
  study: Study,
  amended: Study,
  person: Enrollment,
  today: Date,
  new_today: Date,
) -> Bool {
  if person.held.is_empty() { return amended.limit != study.limit }
  attended = person.attended()
  not situations.keeps_rules(amended, attended, new_today, person.held)
    and situations.keeps_rules(study, attended, today, person.held)
}

// Gives held days to those whose positions are in `queue`: first to each whose booking is offered
// at their turn, and then to the rest.
fn serve(study: Study, edit people: List<(Text, Enrollment)>, queue: [Size], today: Date) {
  claim keeps_records(old people, people)

  var places = Places(study, people, today)
  for at in queue {
    invariant keeps_records(old people, people)

    edit person = people[at].1
    if person.booked is none { continue }
    if standing.booking_that_holds(study, person, today, places.full_for(person)) is none {
      person.end_booking()
    } else {
      give_days(study, edit person, edit places, today)
    }
  }

  for at in queue {
    invariant keeps_records(old people, people)

    edit person = people[at].1
    if person.booked is none { give_days(study, edit person, edit places, today) }
  }
}

fn give_days(study: Study, edit person: Enrollment, edit places: Places, today: Date) {
  had = person.places_from(today)
  person.held = holds.afresh(study, person, today, places.full_for(person))
  places.add(person.held.filter(day => not had.has(day)))
}
