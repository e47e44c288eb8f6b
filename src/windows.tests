import time { Date }
import ../share/protocol { Gap }
import ./helpers { march }
import ./schedule { OpenDays }

const every_day: List<Int> = [1, 2, 3, 4, 5, 6, 7]
const monday_to_friday: List<Int> = [1, 2, 3, 4, 5]

// The second session is 2 to 4 days after the first. The third is 3 to 5 days after the second, and
// 8 to 10 after the first. Days are given as dates in March 2027, which begins on a Monday.
fn memory_study(attended: [Int], today: Int, weekdays: [Int] = every_day) -> Situation {
  Situation {
    session_count: 3,
    gaps: [
      Gap { from: 0, to: 1, least: 2, most: 4 },
      Gap { from: 1, to: 2, least: 3, most: 5 },
      Gap { from: 0, to: 2, least: 8, most: 10 },
    ],
    open: OpenDays(number(1), number(31), weekdays, closed: []),
    attended: attended.map(day => number(day)),
    today: number(today),
  }
}

fn number(day_in_march: Int) -> DayNumber { march(day_in_march).day_number() }

fn offered(situation: Situation, session: Size) -> List<Int> {
  window(situation, session).map(day => Int(Date.from_day_number(day).day))
}

test "a day that fits its own gap isn't offered if a later session would be impossible" {
  // From the 3rd, the last session would have to be by the 8th, but can't be before the 9th.
  expect offered(memory_study([1], today: 1), 1) == [4, 5]
  expect offered(memory_study([1], today: 1), 2) == [9, 10]
}

test "windows narrow as sessions are attended and days go by" {
  expect offered(memory_study([1, 4], today: 4), 2) == [9]
  expect offered(memory_study([1], today: 5), 1) == [5]
  expect offered(memory_study([1], today: 6), 1).is_empty()
  expect can_finish(memory_study([1], today: 5)) and not can_finish(memory_study([1], today: 6))
}

test "the first session is only offered while the rest can be fitted in" {
  expect offered(memory_study([], today: 20), 0) == [20, 21, 22, 23]

  // A start on Wednesday would put the second session on a weekend, and one on Friday the third.
  expect offered(memory_study([], today: 15, monday_to_friday), 0) == [15, 16, 18, 22, 23]
}

test "someone who has attended every session has finished only if they kept the gaps" {
  expect can_finish(memory_study([1, 4, 9], today: 31))
  expect not can_finish(memory_study([1, 4, 10], today: 31))
}

test "the latest way to finish has the last day of each window" {
  expect memory_study([1], today: 1).latest() == [1, 5, 10].map(day => number(day))
  expect memory_study([], today: 1).latest() == [23, 27, 31].map(day => number(day))
  expect memory_study([1], today: 6).latest() is none
}

// ## Against a search of every schedule

type SmallGap { from: Choice, to: Choice, least: Choice, slack: Choice? }
type Choice = Int where 0 <= it <= 3
type Weekday = Int where 1 <= it <= 7
type EarlyMarch = Int where 1 <= it <= 12

test "a window has just the days of the schedules that work" (
  small_gaps: List<SmallGap>,
  closed_weekdays: [Weekday; 2],
  closed_day: EarlyMarch,
  attended: List<EarlyMarch>,
  today: EarlyMarch,
) {
  var gaps = small_gaps.filter(it => it.from < it.to).map(it => Gap {
    from: it.from,
    to: it.to,
    least: it.least,
    most: it.slack.map(slack => it.least + slack),
  })

  gaps.truncate(3)
  so_far = attended[..min(attended.size, 2)].sorted()
  open_days = [2, 3, 4, 5, 6, 7, 8, 9, 10, 11, 12].filter(day => {
    day != closed_day and not closed_weekdays.has(march(day).weekday())
  })

  situation = Situation {
    session_count: 4,
    gaps,
    open: OpenDays(
      first: number(2),
      last: number(12),
      weekdays: every_day.filter(day => not closed_weekdays.has(day)),
      closed: [number(closed_day)],
    ),
    attended: so_far.map(day => number(day)),
    today: number(today),
  }

  working = all_schedules(so_far.map(day => Int(day)), open_days.filter(day => day >= today))
    .filter(
      days => gaps.all(gap => gap.least <= days[gap.to] - days[gap.from] <= (gap.most else 99))
    )
  expect can_finish(situation) == not working.is_empty()
  expect situation.latest() == working.last().map(days => days.map(day => number(day)))
  for session in 0..4 {
    expected = List.filled_by(12, i => i + 1).filter(day => working.any(it => it[session] == day))
    expect offered(situation, session) == expected
    if session < so_far.size { continue }
    expect ends(situation, session)?.0 == expected.first().map(day => number(day))
    expect ends(situation, session)?.1 == expected.last().map(day => number(day))
  }
}

// Every way to take four sessions in order, beginning with `start` and going on with `free_days`.
fn all_schedules(start: List<Int>, free_days: [Int]) -> List<List<Int>> {
  if start.size == 4 { return [start] }
  free_days
    .filter(day => day >= (start.last() else 0))
    .flat_map(day => all_schedules(start + [day], free_days))
}
