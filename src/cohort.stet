// A study's people as they stand today. Its places are counted once for them all, where
// `access.full_days` would count them again for each.
import time { Date }
import server/backend { Staff }
import ./access
import ./enrollment { Enrollment }
import ./lab_time
import ./places { Places }
import ./state { State, Study }

// `today` is the day at the study's lab.
pub type Cohort {
  pub readonly today: Date,
  pub readonly places: Places,
  enrolled: List<(Text, Enrollment)>,
}

// `study` is the one that has this id.
pub fn Cohort.new(db: State, staff: Staff, study_id: Str, study: Study, now: Moment) -> Cohort {
  today = lab_time.today(study.calendar, now)
  enrolled = access.enrollments_in(db, staff, study_id)
  places = Places(study, enrolled, today)
  Cohort { today, places, enrolled }
}

// Gives each person's id, their record and the days that are full for them, in order of enrollment.
// Those days aren't kept, since a list for everyone slows a large study down.
pub fn Cohort.for_each(self, visit: fn(Str, Enrollment, [Date])) {
  for (id, enrollment) in @enrolled { visit(id, enrollment, @places.full_for(enrollment)) }
}

pub fn Cohort.map<T: Owned>(self, describe: fn(Str, Enrollment, [Date]) -> T) -> List<T> {
  var described = List<T>()
  @for_each((id, enrollment, full) => described.push(describe(id, enrollment, full)))
  described
}
