import ../share/study { Details, Weekday }
import ./helpers { march }

type MarchDay = Int where 1 <= it <= 31

test "with no gaps, a window is just the days that are left on the calendar" (
  first: MarchDay,
  last: MarchDay,
  weekdays: List<Weekday>,
  closed: List<MarchDay>,
  full: List<MarchDay>,
  today: MarchDay,
) {
  calendar = Calendar {
    first_day: march(first),
    last_day: march(last),
    zone: "UTC",
    weekdays,
    closed: closed.map(day => march(day)),
  }

  study = Study { details: Details { title: "Faces" }, calendar }
  expect window(study, [], march(today), 0, full.map(day => march(day)))
    == march(today)
      .through(march(31))
      .filter(day => calendar.is_open_on(day) and not full.has(day.day))
}
