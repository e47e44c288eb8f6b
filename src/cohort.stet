// A study's people as they stand today. Its places are counted once for them all, where
// `access.full_days` would count them again for each.
import time { Date }
import server/backend { Staff }
import ./access
import ./enrollment { Enrollment }
import ./lab_time
import ./places { Places }
import ./state { State, Study }

// `full` has the days that are full for them.
pub data Person { id: Text, enrollment: Enrollment, full: List<Date> }

// `today` is the day at the study's lab, and `people` is in order of enrollment.
pub data Cohort { today: Date, places: Places, people: List<Person> }

// `study` is the one that has this id.
pub fn Cohort.new(db: State, staff: Staff, study_id: Str, study: Study, now: Moment) -> Cohort {
  today = lab_time.today(study.calendar, now)
  enrolled = access.enrollments_in(db, staff, study_id)
  places = Places(study, enrolled, today)
  var people = List<Person>()
  for (id, enrollment) in take enrolled {
    full = places.full_for(enrollment)
    people.push(Person { id, enrollment, full })
  }

  Cohort { today, places, people }
}
