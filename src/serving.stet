// What a change to a study's rules does to its people's bookings and held days.
import time { Date }
import ./enrollment { Enrollment }
import ./holds
import ./lab_time
import ./places { Places, takers }
import ./situations
import ./standing
import ./state { Study }

// `enrolled` is in order of enrollment. Returns each of them as they'd be after the change.
pub fn after_change(
  study: Study,
  amended: Study,
  enrolled: [(Text, Enrollment)],
  now: Moment,
) -> List<(Text, Enrollment)> {
  spec lab_day = lab_time.today(study.calendar, now)
  claim keeps_records(enrolled, result)

  // Held days that still make a way to finish stay.
  claim every i, (_, was) in enrolled {
    if amended.limit is not none
        and not was.holds(lab_day).is_empty()
        and situations.is_plan(
          amended,
          was.attended(),
          lab_time.today(amended.calendar, now),
          was.holds(lab_day),
          [],
        ) {
      identical(result[i].1.held, was.held)
    }
  }

  // A change that only loosens the gaps costs nobody a booking or a held day.
  claim if is_no_stricter(study, amended) {
    every i in 0..result.size {
      loses_nothing(study, enrolled, lab_day, enrolled[i].1, result[i].1)
    }
  }

  (today, new_today) = (lab_time.today(study.calendar, now), lab_time.today(amended.calendar, now))
  var people = without_lapsed(study, enrolled, today)
  if amended.limit is none {
    return people.map(((id, it)) => (copy id, Enrollment { ..it, held: [] }))
  }

  queue = List<Size>
    .filled_by(people.size, at => at)
    .filter(at => needs_days(study, amended, people[at].1, today, new_today))
  prove if queue.first() is some(at) { queue.has(at) and not is_no_stricter(study, amended) }
  if not queue.is_empty() { serve(amended, edit people, queue, new_today) }
  people
}

pub spec fn is_no_stricter(study: Study, amended: Study) -> Bool {
  identical(amended.calendar, study.calendar)
    and amended.limit == study.limit
    and amended.protocol.sessions.size == study.protocol.sessions.size
    and every gap in amended.protocol.gaps { study.protocol.gaps.has(gap) }
}

pub spec fn loses_nothing(
  study: Study,
  enrolled: [(Text, Enrollment)],
  today: Date,
  was: Enrollment,
  now: Enrollment,
) -> Bool {
  full = Places(study, enrolled, today).full_for(was)
  (study.limit is none or every day: Date { now.takes(today, day) == was.takes(today, day) })
    and (standing.valid_booking(study, was, today, full) is none or now.booked == was.booked)
}

// All that has changed is what they hold, and that some bookings have ended.
pub spec fn keeps_records(before: [(Text, Enrollment)], after: [(Text, Enrollment)]) -> Bool {
  after.size == before.size and every i in 0..after.size {
    after[i].0 == before[i].0 and keeps_record(before[i].1, after[i].1)
  }
}

pub spec fn keeps_record(was: Enrollment, now: Enrollment) -> Bool {
  identical(now, Enrollment { ..was, held: now.held })
    or (was.booked is not none
      and identical(now, Enrollment { ..was, held: now.held, booked: none, lapsed: was.booked }))
}

// A saved booking is valid whenever its day is on offer, and held days until the first has passed.
// So before the rules change, what has lapsed is ended for good, or the new rules might bring it
// back.
fn without_lapsed(
  study: Study,
  enrolled: [(Text, Enrollment)],
  today: Date,
) -> List<(Text, Enrollment)> {
  claim keeps_records(enrolled, result)
  claim every i in 0..result.size { identical(result[i].1.held, enrolled[i].1.holds(today)) }
  claim every i in 0..result.size {
    loses_nothing(study, enrolled, today, enrolled[i].1, result[i].1)
  }

  places = Places(study, enrolled, today)
  enrolled.map(((id, was)) => {
    var person = Enrollment { ..was, held: was.holds(today) }
    if standing.valid_booking(study, was, today, places.full_for(was)) is none {
      person.end_booking()
    }

    (copy id, person)
  })
}

// The change breaks their held days, or else they have none and it's a change of limit.
fn needs_days(
  study: Study,
  amended: Study,
  person: Enrollment,
  today: Date,
  new_today: Date,
) -> Bool {
  claim if is_no_stricter(study, amended) and new_today == today { not result }

  if person.held.is_empty() { return amended.limit != study.limit }
  attended = person.attended()
  not situations.keeps_rules(amended, attended, new_today, person.held)
    and situations.keeps_rules(study, attended, today, person.held)
}

// Frees the held days of everyone whose position is in `queue`. Then it serves each whose booking
// is offered at their turn, and then the rest.
fn serve(study: Study, edit people: List<(Text, Enrollment)>, queue: [Size], today: Date) {
  proved require study.limit is not none
  claim keeps_records(old people, people) and only_moves(queue, old people, people)

  // It puts no day over the limit, or further over it.
  claim every day: Date {
    takers(people, today, day) <= room(study, old people, today, day)
  }

  for at in queue {
    invariant keeps_records(old people, people) and only_moves(queue, old people, people)
    invariant every day: Date { takers(people, today, day) <= takers(old people, today, day) }

    people[at].1.held = []
  }

  var places = Places(study, people, today)
  for at in queue {
    invariant keeps_records(old people, people) and only_moves(queue, old people, people)
    invariant places.limit == study.limit and places.today == today
    invariant every day: Date {
      takers(people, today, day) <= places.taken_on(day) <= room(study, old people, today, day)
    }

    edit person = people[at].1
    if person.booked is none { continue }
    if standing.valid_booking(study, person, today, places.full_for(person)) is none {
      person.end_booking()
    } else {
      give_days(study, edit person, edit places, today)
    }
  }

  for at in queue {
    invariant keeps_records(old people, people) and only_moves(queue, old people, people)
    invariant places.limit == study.limit and places.today == today
    invariant every day: Date {
      takers(people, today, day) <= places.taken_on(day) <= room(study, old people, today, day)
    }

    edit person = people[at].1
    if person.booked is none { give_days(study, edit person, edit places, today) }
  }
}

spec fn only_moves(
  queue: [Size],
  before: [(Text, Enrollment)],
  after: [(Text, Enrollment)],
) -> Bool {
  after.size == before.size
    and every i in 0..after.size { queue.has(i) or identical(after[i], before[i]) }
}

spec fn room(study: Study, people: [(Text, Enrollment)], today: Date, day: Date) -> Int {
  max(study.limit else 0, takers(people, today, day))
}

fn give_days(study: Study, edit person: Enrollment, edit places: Places, today: Date) {
  proved require places.limit is not none and places.today == today
  claim identical(person, Enrollment { ..old person, held: person.held })
  claim places.limit == old places.limit and places.today == today
  claim every day: Date {
    if person.takes(today, day) and not (old person).takes(today, day) {
      places.taken_on(day) == (old places).taken_on(day) + 1
        and places.taken_on(day) <= (places.limit else 0)
    } else {
      places.taken_on(day) == (old places).taken_on(day)
    }
  }

  had = person.places_from(today)
  person.held = holds.afresh(study, person, today, places.full_for(person))
  places.add(person.held.filter(day => not had.has(day)))
}
