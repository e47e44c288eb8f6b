// What has to be true of held days, after a change to a record or to a study.
part of state

fn held_days_are_a_way_to_finish(before: State, after: State, edit tx: Tx) {
  in_records = after.enrollments.all_changes(before.enrollments, (_, _, new_row) => {
    enrollment = contents(new_row else return true)
    study = after.studies.get(enrollment.study_id) else return true
    holds_a_way_or_nothing(study, enrollment, lab_time.today(study.calendar, tx.now))
  })

  in_studies = after.studies.all_changes(before.studies, (id, _, new_study) => {
    study = new_study else return true
    today = lab_time.today(study.calendar, tx.now)
    people_in(after, id).all(((_, it)) => holds_a_way_or_nothing(study, it, today))
  })

  tx.guard_rule("held days are a way to finish", in_records and in_studies)
}

// In a limited study, a booking is the first of those days.
fn holds_a_way_or_nothing(study: Study, enrollment: Enrollment, today: Date) -> Bool {
  if study.limit is none { return enrollment.held.is_empty() }
  held = enrollment.holds(today)
  first = held.first() else return enrollment.booked.map(day => day < today) else true
  not enrollment.is_withdrawn
    and (enrollment.booked == first
      or (enrollment.booked is none and not enrollment.visits.is_empty()))
    and situations.keeps_rules(study, enrollment.attended(), today, held)
}

fn no_hold_overfills_a_day(before: State, after: State, edit tx: Tx) {
  // A change of rules may give days to everyone, so its study is counted once for them all.
  in_studies = after.studies.all_changes(
    before.studies,
    (id, _, _) => new_holds_fit(before, after, id, tx.now),
  )
  in_records = all_edits(before, after, (_, was, now) => {
    now.held.is_empty()
      or now.held == was.held
      or after.studies.get(now.study_id) != before.studies.get(now.study_id)
      or new_holds_fit(before, after, now.study_id, tx.now)
  })

  tx.guard_rule("nobody gets a place on a day that's full for them", in_records and in_studies)
}

// Each day on which a hold gives someone a place that they didn't have is within the limit, with
// everyone counted after the change.
fn new_holds_fit(before: State, after: State, study_id: Str, now: Moment) -> Bool {
  study = after.studies.get(study_id) else return true
  limit = study.limit else return true
  (people, today) = (people_in(after, study_id), lab_time.today(study.calendar, now))
  places = Places(study, people, today)
  people.all(((key, it)) => {
    was = before.enrollments.get(key).map(stored => contents(stored))
    had = it.attended() + (was?.holds(today) else [])
    it.holds(today).all(day => had.has(day) or places.taken_on(day) <= limit)
  })
}
