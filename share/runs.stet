// Shortens a window's days to the stretches that have no holes.
import time { Date }

pub data Run { first: Date, last: Date }

// `days` has to be in order.
pub fn runs_of(days: [Date]) -> List<Run> {
  var runs = List<Run>()
  for day in days {
    if runs.last() is some(run) and time.days_between(run.last, day) == 1 {
      runs[runs.size - 1].last = day
    } else {
      runs.push(Run { first: day, last: day })
    }
  }

  runs
}

test "the runs cover just the days that were given, and no two could be joined" (
  picks: List<Bool>,
) {
  start = Date { year: 2027, month: 12, day: 28 }
  var days = List<Date>()
  for offset, is_picked in picks {
    if is_picked and start.plus_days(offset) is some(day) { days.push(day) }
  }

  runs = runs_of(days)
  expect runs.flat_map(run => run.first.through(run.last)) == days
  for i in 1..runs.size {
    expect time.days_between(runs[i - 1].last, runs[i].first) > 1
  }
}
