// A change to a study's gaps or calendar applies to everyone who's already enrolled. So one that
// would hurt any of them is refused with a warning, until the lead researcher accepts that.
import calls
import server/backend { Staff }
import ../share/warnings { needs_accepting }
import ./access
import ./lab_time
import ./standing
import ./state { State, Study }

// `accepted` is the warning that they were shown. If someone else is affected by now, it no longer
// matches, and they're warned again.
pub fn check_is_accepted(
  db: State,
  staff: Staff,
  id: Str,
  amended: Study,
  now: Moment,
  accepted: Str,
) {
  warning = warning_for(db, staff, id, amended, now)
  if not warning.is_empty() and warning != accepted {
    fail calls.invalid(warning).with_code(needs_accepting)
  }
}

// Returns "" if the change hurts nobody.
fn warning_for(db: State, staff: Staff, id: Str, amended: Study, now: Moment) -> Text {
  study = access.study(db, staff, id)
  (today, new_today) = (lab_time.today(study.calendar, now), lab_time.today(amended.calendar, now))
  var stranded = List<Text>(), unbooked = List<Text>()
  for (_, enrollment) in access.enrollments_in(db, staff, id) {
    if standing.problem(study, enrollment, today) is not none { continue }
    if standing.problem(amended, enrollment, new_today) is not none {
      stranded.push(enrollment.contact.code)
    } else if standing.booking_that_holds(study, enrollment, today) is not none
        and standing.booking_that_holds(amended, enrollment, new_today) is none {
      unbooked.push(enrollment.contact.code)
    }
  }

  var sentences = List<Text>()
  if not stranded.is_empty() {
    sentences.push("This would put {stranded.join(", ")} outside the rules.")
  }

  if not unbooked.is_empty() {
    sentences.push("{unbooked.join(", ")} would have to book another day.")
  }

  sentences.join(" ")
}
