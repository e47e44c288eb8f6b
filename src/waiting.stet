// Who is waiting for a place, and the lemmas that show what makes no difference to that.
import time { Date, DayNumber }
import ./access
import ./enrollment { Enrollment }
import ./lab_time
import ./situations
import ./standing
import ./state { State, Study }

// `enrollment` is the one that has this id, as it's saved or would be.
pub fn is_waiting(db: State, study: Study, id: Str, enrollment: Enrollment, now: Moment) -> Bool {
  claim result == waits(db, study, id, enrollment, now)

  (full, today) =
    (access.full_days(db, study, id, enrollment, now), lab_time.today(study.calendar, now))
  proof full_days_are_avoided(study, enrollment.attended(), today, full)
  standing.status(study, enrollment, today, full) is :waiting
}

// They have a way to finish, but each has a day that's full for them.
pub spec fn waits(db: State, study: Study, id: Str, enrollment: Enrollment, now: Moment) -> Bool {
  opaque

  (attended, today) = (enrollment.attended(), lab_time.today(study.calendar, now))
  not enrollment.is_withdrawn
    and attended.size <= study.protocol.sessions.size
    and (any days: List<DayNumber> {
      situations.is_way_to_finish(study, attended, today, days, [])
    })
    and every days: List<DayNumber> {
      if situations.is_way_to_finish(study, attended, today, days, []) {
        any i in attended.size..days.size {
          access.is_full(db, study, id, enrollment, now, Date.from_day_number(days[i]))
        }
      }
    }
}

// `held` has the days that they'd hold afresh. If they have a way to finish with room, those are
// one. If not, holding nothing gives them none.
pub proof fn holding_changes_no_wait(
  db: State,
  study: Study,
  id: Str,
  enrollment: Enrollment,
  now: Moment,
  full: [Date],
  held: List<Date>,
) {
  spec today = lab_time.today(study.calendar, now)
  spec attended = enrollment.attended()
  spec is_owed = study.limit is not none and not enrollment.is_withdrawn and attended.size > 0

  require attended.size <= study.protocol.sessions.size
  require every day: Date {
    full.has(day) == access.is_full(db, study, id, enrollment, now, day)
  }

  require held.is_empty() or situations.is_plan(study, attended, today, held, full)
  require every days: List<DayNumber> {
    if is_owed and situations.is_way_to_finish(study, attended, today, days, full) {
      held.size == days.size - attended.size
    }
  }

  claim if attended.size > 0 {
    waits(db, study, id, Enrollment { ..enrollment, held }, now)
      == waits(db, study, id, enrollment, now)
  }

  spec saved = Enrollment { ..enrollment, held }
  prove identical(saved.attended(), attended)
  full_days_are_avoided(study, attended, today, full)
  prove every days: List<DayNumber> {
    if situations.is_way_to_finish(study, attended, today, days, full) {
      situations.is_way_to_finish(study, attended, today, days, [])
        and (every i in attended.size..days.size {
          not access.is_full(db, study, id, enrollment, now, Date.from_day_number(days[i]))
        })
        and not waits(db, study, id, enrollment, now)
    }
  }

  prove every day in held { saved.takes(today, day) and not full.has(day) }
  prove if not held.is_empty() {
    not waits(db, study, id, saved, now) and not waits(db, study, id, enrollment, now)
  }
}

// Who recorded each visit, their history and their booking make no difference.
pub proof fn waiting_goes_by_days(
  db: State,
  study: Study,
  id: Str,
  a: Enrollment,
  b: Enrollment,
  now: Moment,
) {
  require a.visits.size == b.visits.size
    and every i in 0..a.visits.size { a.visits[i].day == b.visits[i].day }
  require identical(a.held, b.held)
    and a.study_id == b.study_id
    and a.is_withdrawn == b.is_withdrawn
  claim waits(db, study, id, a, now) == waits(db, study, id, b, now)

  prove identical(a.attended(), b.attended())
  prove every day: Date {
    access.is_full(db, study, id, a, now, day) == access.is_full(db, study, id, b, now, day)
  }
}

proof fn full_days_are_avoided(study: Study, attended: [Date], today: Date, full: [Date]) {
  claim if attended.size <= study.protocol.sessions.size {
    every days: List<DayNumber> {
      situations.is_way_to_finish(study, attended, today, days, full)
        == (situations.is_way_to_finish(study, attended, today, days, [])
          and every i in attended.size..days.size { not full.has(Date.from_day_number(days[i])) })
    }
  }
}
