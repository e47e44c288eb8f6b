// The lab's studies. Staff list them, and a lead researcher creates them.
import text_search
import time { Date }
import tzdata
import server/backend { Staff, Tx }
import ../share/protocol { Protocol }
import ../share/study { Calendar, Details, Title }
import ./access
import ./lab_time
import ./state { State, Study }

pub data ListedStudy { key id: Text, title: Text, first_day: Date, last_day: Date }

export query list(staff: Staff, db: State) -> List<ListedStudy> {
  access.studies(db, staff).map(((id, study)) => ListedStudy {
    id,
    title: study.details.title,
    first_day: study.calendar.first_day,
    last_day: study.calendar.last_day,
  })
}

pub data ShownStudy { id: Text, details: Details, calendar: Calendar, protocol: Protocol }

export query get(staff: Staff, db: State, id: Text) -> ShownStudy {
  Study { details, calendar, protocol } = access.study(db, staff, id)
  ShownStudy { id, details, calendar, protocol }
}

export query time_zones(_: Staff, search: Text) -> List<Text> {
  tzdata.names().filter(name => text_search.contains(name.replace("_", " "), search))
}

// Returns the new study's id.
export mutation create(
  staff: Staff,
  edit db: State,
  edit tx: Tx,
  title: Title,
  first_day: Date,
  last_day: Date,
  zone: Text,
) -> Text {
  access.check_is_lead(staff)
  calendar = Calendar { first_day, last_day, zone }
  lab_time.check_calendar(calendar)
  id = tx.new_id()
  db.studies.insert(id, Study { details: Details { title }, calendar })
  id
}
