// How many people take a place on each day, and so which days are full for whom.
import time { Date }
import ../share/study { Limit }
import ./enrollment { Enrollment }
import ./state { Study }

pub spec fn takers(people: [(Text, Enrollment)], today: Date, day: Date) -> Int {
  people.count(((_, it)) => it.takes(today, day))
}

// They have no place on `day`, and `people` take them all. It makes no difference whether their own
// record is among those.
pub spec fn is_full(
  study: Study,
  people: [(Text, Enrollment)],
  enrollment: Enrollment,
  today: Date,
  day: Date,
) -> Bool {
  study.limit is some(limit)
    and not enrollment.takes(today, day)
    and takers(people, today, day) >= limit
}

// A study's places from `today` on. Nobody is counted unless it has a limit.
pub type Places {
  pub readonly limit: Limit?,
  pub readonly today: Date,
  counts: Map<Date, Int> = Map(),
}

pub fn Places.new(study: Study, people: [(Text, Enrollment)], today: Date) -> Places {
  claim result.are_taken_by(study, people, today)

  var places = Places { limit: study.limit, today }
  if study.limit is none { return places }
  for at, (_, enrollment) in people {
    invariant places.are_taken_by(study, people[..at], today)

    places.add(enrollment.places_from(today))
  }

  places
}

pub spec fn Places.are_taken_by(
  self,
  study: Study,
  people: [(Text, Enrollment)],
  today: Date,
) -> Bool {
  @limit == study.limit
    and @today == today
    and if @limit is not none {
      every day: Date { @taken_on(day) == takers(people, today, day) }
    }
}

// Counts one more person on each of these days.
pub fn Places.add(edit self, days: [Date]) {
  claim @limit == old @limit and @today == old @today
  claim every day: Date {
    @taken_on(day) == old @taken_on(day) + if days.has(day) { 1 } else { 0 }
  }

  for day in Set.of(days) { @counts.get_or_insert(day, 0) += 1 }
}

pub fn Places.taken_on(self, day: Date) -> Int { @counts.get(day) else 0 }

pub fn Places.first_day_over(self, limit: Limit) -> Date? {
  claim if result is some(found) { @taken_on(found) > limit }
  claim every day: Date {
    if @taken_on(day) > limit { result is some(found) and found <= day }
  }

  @counts.keys().filter(day => @taken_on(day) > limit).min()
}

// The days that are full for someone, in order, so that the list says nothing else about the
// others.
pub fn Places.full_for(self, enrollment: Enrollment) -> List<Date> {
  claim every day: Date {
    result.has(day)
      == (@limit is some(limit) and not enrollment.takes(@today, day) and @taken_on(day) >= limit)
  }

  claim every i in 1..result.size { result[i - 1] < result[i] }

  limit = @limit else return []
  own = enrollment.places_from(@today)
  full = @counts.keys().filter(day => @taken_on(day) >= limit and not own.has(day))
  prove every j in 0..full.size {
    every i in 0..j { full[i] != full[j] }
  }

  full.sorted()
}
