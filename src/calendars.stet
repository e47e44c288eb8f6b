// A study's places day by day, and who takes them. Only staff can read this.
import time { Date }
import server/backend { Now, Staff }
import ./access
import ./enrollment { Enrollment }
import ./lab_time
import ./standing
import ./state { State, Study }

pub data DayCount { day: Date, taken: Int }

// In order. A day that nobody takes is left out.
export query counts(staff: Staff, db: State, now: Now, study_id: Text) -> List<DayCount> {
  study = access.study(db, staff, study_id)
  today = lab_time.today(study.calendar, now)
  var taken = Map<Date, Int>()
  for (_, enrollment) in access.enrollments_in(db, staff, study_id) {
    for day, _ in days_of(study, enrollment, today) { taken.get_or_insert(day, 0) += 1 }
  }

  taken.map((day, count) => DayCount { day, taken: count }).sorted_by(it => it.day)
}

pub type Place = attended | booked | held

pub data Taker { key id: Text, code: Text, name: Text, place: Place }

// Those who attended are first, and then those who have booked.
export query takers(staff: Staff, db: State, now: Now, study_id: Text, day: Date) -> List<Taker> {
  study = access.study(db, staff, study_id)
  today = lab_time.today(study.calendar, now)
  access.enrollments_in(db, staff, study_id)
    .filter_map(((id, it)) => {
      place = try days_of(study, it, today).get(day)
      Taker { id, code: it.contact.code, name: it.contact.name, place }
    })
    .sorted_by(taker => Int(taker.place))
}

// A visit outranks a booking on the same day, and a booking outranks a hold. In a limited study a
// booked day is always held, so it's never full for them.
fn days_of(study: Study, enrollment: Enrollment, today: Date) -> Map<Date, Place> {
  var days = Map<Date, Place>()
  for day in enrollment.holds(today) { days[day] = :held }
  if standing.valid_booking(study, enrollment, today, []) is some(day) { days[day] = :booked }
  for day in enrollment.attended() { days[day] = :attended }
  days
}
