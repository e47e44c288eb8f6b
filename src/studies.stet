// The lab's studies. Staff list them, and a lead researcher creates and changes them.
import calls { Edit, Seen }
import text_search
import time { Date }
import tzdata
import zone { format }
import server/backend { Now, Staff, Tx }
import ../share/protocol { Protocol }
import ../share/status { Status }
import ../share/study { Calendar, DayChanges, Details, Limit, Title, UsualDays, max_days }
import ./access
import ./amendments
import ./cohort { Cohort }
import ./enrollment { Enrollment }
import ./lab_time
import ./places { Places, takers }
import ./situations
import ./standing
import ./state { State, Study }

// How many of a study's participants have one status.
pub data Tally { key status: Status, count: Int }

pub data ListedStudy {
  key id: Text,
  title: Text,
  first_day: Date,
  last_day: Date,
  is_open: Bool,
  session_count: Int,
  tallies: List<Tally>,
}

export query list(staff: Staff, db: State, now: Now) -> List<ListedStudy> {
  access.studies(db, staff).map(((id, study)) => ListedStudy {
    id,
    title: study.details.title,
    first_day: study.calendar.first_day,
    last_day: study.calendar.last_day,
    is_open: study.is_open,
    session_count: study.protocol.sessions.size,
    tallies: tallies(study, Cohort(db, staff, id, study, now)),
  })
}

// A status that nobody has is left out.
fn tallies(study: Study, cohort: Cohort) -> List<Tally> {
  statuses = cohort.map((_, it, full) => standing.status(study, it, cohort.today, full))
  Status.all
    .map(status => Tally { status, count: statuses.count(other => other == status) })
    .filter(tally => tally.count > 0)
}

pub data ShownStudy {
  id: Text,
  details: Details,
  calendar: Calendar,
  protocol: Protocol,
  is_open: Bool,
  limit: Limit?,
  today: Date,
  last_start: Date?,  // the last day on which someone could begin and still finish
}

export query get(staff: Staff, db: State, now: Now, id: Text) -> ShownStudy {
  study = access.study(db, staff, id)
  Study { details, calendar, protocol, is_open, limit } = study
  today = lab_time.today(calendar, now)
  last_start = situations.next_ends(study, [], today)?.1
  ShownStudy { id, details, calendar, protocol, is_open, limit, today, last_start }
}

export query time_zones(_: Staff, search: Text) -> List<Text> {
  tzdata.names().filter(name => text_search.contains(name, search.replace(" ", "_")))
}

// Returns the new study's id.
export mutation create(
  staff: Staff,
  edit db: State,
  edit tx: Tx,
  title: Title,
  first_day: Date,
  last_day: Date,
  zone: Text,
) -> Text {
  access.check_is_lead(staff)
  calendar = Calendar { first_day, last_day, zone }
  check_calendar(calendar)
  id = tx.new_id()
  db.studies.insert(id, Study { details: Details { title }, calendar })
  id
}

pub fn check_calendar(calendar: Calendar) {
  length = time.days_between(calendar.first_day, calendar.last_day)
  if length < 0 {
    fail calls.invalid("The last day can't be before the first.", field: "last_day")
  }

  if length > max_days {
    fail calls.invalid("A study can run for up to five years.", field: "last_day")
  }

  if calendar.weekdays.is_empty() { fail calls.invalid("Choose at least one day of the week.") }
  if calendar.closed.size > max_days or calendar.weekdays.size > 7 {
    fail calls.invalid("That's more days than a study can have.")
  }

  if tzdata.load(calendar.zone) is none {
    fail calls.invalid("Choose a time zone from the list.", field: "zone")
  }
}

export mutation set_details(
  staff: Staff,
  edit db: State,
  id: Text,
  change: Edit<Details>,
) -> Details {
  study = access.study_to_change(db, staff, id)
  details = change.over(study.details)
  db.studies.put(id, Study { ..study, details })
  details
}

export mutation set_calendar(
  staff: Staff,
  edit db: State,
  edit tx: Tx,
  id: Text,
  days: DayChanges,
  change: Edit<UsualDays>,
  accepted_warning: Text = "",
) -> UsualDays {
  // Nobody is hurt without a warning.
  claim if succeeds and accepted_warning.is_empty() {
    db.studies.row(id) is some(saved) and amendments.hurts_nobody(old db, staff, id, saved, tx.now)
  }

  study = access.study_to_change(db, staff, id)
  usual = change.over(study.calendar.usual_days())
  calendar = usual.with_closed(days.over(study.calendar.closed))
  check_calendar(calendar)
  amended = Study { ..study, calendar }
  amendments.check_is_accepted(db, staff, id, amended, tx.now, accepted_warning)
  amendments.save(edit db, staff, tx, id, amended)
  usual
}

export mutation set_limit(
  staff: Staff,
  edit db: State,
  edit tx: Tx,
  id: Text,
  change: Edit<Limit?>,
  accepted_warning: Text = "",
) -> Limit? {
  // It's saved as it was sent, and is never lowered below what's taken on a day from today on.
  claim if succeeds {
    (old db).studies.row(id) is some(was)
      and change.over(was.limit) == result
      and identical(db.studies.row(id), some(Study { ..was, limit: result }))
      and if (was.limit, result) is (some(higher), some(lower)) and lower < higher {
        fits_limit(was, access.enrollments_in(old db, staff, id), lower, tx.now)
      }
  }

  // Nobody is hurt without a warning.
  claim if succeeds and accepted_warning.is_empty() {
    db.studies.row(id) is some(saved) and amendments.hurts_nobody(old db, staff, id, saved, tx.now)
  }

  study = access.study_to_change(db, staff, id)
  limit = change.over(study.limit)
  if (study.limit, limit) is (some(was), some(lower)) and lower < was {
    check_fits_limit(study, access.enrollments_in(db, staff, id), lower, tx.now)
  }

  amended = Study { ..study, limit }
  amendments.check_is_accepted(db, staff, id, amended, tx.now, accepted_warning)
  amendments.save(edit db, staff, tx, id, amended)
  limit
}

spec fn fits_limit(
  study: Study,
  enrolled: [(Text, Enrollment)],
  limit: Limit,
  now: Moment,
) -> Bool {
  every day: Date {
    takers(enrolled, lab_time.today(study.calendar, now), day) <= limit
  }
}

fn check_fits_limit(study: Study, enrolled: [(Text, Enrollment)], limit: Limit, now: Moment) {
  claim if study.limit is not none { succeeds == fits_limit(study, enrolled, limit, now) }

  places = Places(study, enrolled, lab_time.today(study.calendar, now))
  day = places.first_day_over(limit) else return
  named = format("%a, %b %-d, %Y", day.start_of_day())
  fail calls.invalid(
    "{places.taken_on(day)} places are taken on {named}, so the limit can't be {limit}."
  )
}

export mutation open(staff: Staff, edit db: State, now: Now, id: Text, seen: Seen<Protocol>) {
  study = access.study_to_change(db, staff, id)
  seen.check_unchanged(study.protocol)
  if not situations.can_finish(study, [], lab_time.today(study.calendar, now)) {
    fail calls.invalid("Nobody could finish this study on the days that its calendar has left.")
  }

  db.studies.put(id, Study { ..study, is_open: true })
}

export mutation return_to_draft(staff: Staff, edit db: State, id: Text) {
  study = access.study_to_change(db, staff, id)
  if db.enrollments.count_by(it => it.study, id) > 0 {
    fail calls.invalid("People are enrolled in this study, so it has to stay open.")
  }

  db.studies.put(id, Study { ..study, is_open: false })
}

// All that's lost when a draft is deleted.
pub data Design { details: Details, calendar: Calendar, protocol: Protocol, limit: Limit? = none }

export mutation delete(staff: Staff, edit db: State, id: Text, seen: Seen<Design>) {
  study = access.study_to_change(db, staff, id)
  if study.is_open {
    fail calls.invalid("This study is open. Only a draft can be deleted.")
  }

  Study { details, calendar, protocol, limit, .. } = study
  seen.check_unchanged(Design { details, calendar, protocol, limit })
  db.studies.remove(id)
  _ = db.amendments.remove_range(:under(id))
  _ = db.erased_codes.remove_range(:under(id))
}
