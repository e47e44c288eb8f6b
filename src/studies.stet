// The lab's studies. Staff list them, and a lead researcher creates and changes them.
import calls { Edit }
import text_search
import time { Date }
import tzdata
import server/backend { Now, Staff, Tx }
import ../share/protocol { Protocol }
import ../share/study { Calendar, Details, Title }
import ./access
import ./lab_time
import ./state { State, Study }

pub data ListedStudy { key id: Text, title: Text, first_day: Date, last_day: Date }

export query list(staff: Staff, db: State) -> List<ListedStudy> {
  access.studies(db, staff).map(((id, study)) => ListedStudy {
    id,
    title: study.details.title,
    first_day: study.calendar.first_day,
    last_day: study.calendar.last_day,
  })
}

pub data ShownStudy {
  id: Text,
  details: Details,
  calendar: Calendar,
  protocol: Protocol,
  today: Date,
}

export query get(staff: Staff, db: State, now: Now, id: Text) -> ShownStudy {
  Study { details, calendar, protocol } = access.study(db, staff, id)
  ShownStudy { id, details, calendar, protocol, today: lab_time.today(calendar, now) }
}

export query time_zones(_: Staff, search: Text) -> List<Text> {
  tzdata.names().filter(name => text_search.contains(name, search.replace(" ", "_")))
}

// Returns the new study's id.
export mutation create(
  staff: Staff,
  edit db: State,
  edit tx: Tx,
  title: Title,
  first_day: Date,
  last_day: Date,
  zone: Text,
) -> Text {
  access.check_is_lead(staff)
  calendar = Calendar { first_day, last_day, zone }
  lab_time.check_calendar(calendar)
  id = tx.new_id()
  db.studies.insert(id, Study { details: Details { title }, calendar })
  id
}

export mutation set_details(
  staff: Staff,
  edit db: State,
  id: Text,
  change: Edit<Details>,
) -> Details {
  study = access.study_to_change(db, staff, id)
  details = change.over(study.details)
  db.studies.put(id, Study { ..study, details })
  details
}

export mutation set_calendar(
  staff: Staff,
  edit db: State,
  id: Text,
  change: Edit<Calendar>,
) -> Calendar {
  study = access.study_to_change(db, staff, id)
  calendar = change.over(study.calendar)
  lab_time.check_calendar(calendar)
  db.studies.put(id, Study { ..study, calendar })
  calendar
}
