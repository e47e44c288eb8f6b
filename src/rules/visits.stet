// How an enrollment's visits may change.
part of state

// Most rules about an enrollment look only at edits. This one and the next leave no other way to
// get a visit or a booking.
fn enrollment_begins_empty(before: State, after: State, edit tx: Tx) {
  begins_empty = after.enrollments.all_changes(before.enrollments, (_, old_row, new_row) => {
    (none, some(added)) = (old_row, new_row) else return true
    enrollment = contents(added)
    enrollment.visits.is_empty() and enrollment.booked is none and enrollment.set_aside is none
  })

  kept = tx.keeps_rule("an enrollment begins with no visits or booking", begins_empty)
  proved require kept
}

fn enrollment_stays_in_its_study(before: State, after: State, edit tx: Tx) {
  stays = all_edits(before, after, (_, was, now) => now.study_id == was.study_id)
  kept = tx.keeps_rule("an enrollment never moves to another study", stays)
  proved require kept
}

// The visits are as they were, but for one that's added at the end or taken off it.
fn visit_is_never_overwritten(before: State, after: State, edit tx: Tx) {
  keeps_days = all_edits(before, after, (_, was, now) => {
    shared = min(was.visits.size, now.visits.size)
    max(was.visits.size, now.visits.size) <= shared + 1
      and was.visits[..shared] == now.visits[..shared]
  })

  kept = tx.keeps_rule("a recorded day is never overwritten", keeps_days)
  proved require kept
}

// The history only grows, and a change to the visits adds a line in the name of whoever made it.
fn visit_is_signed(before: State, after: State, edit tx: Tx) {
  is_signed = all_edits(before, after, (_, was, now) => {
    count = was.history.size
    if now.history.size < count or now.history[..count] != was.history { return false }
    now.visits == was.visits or (now.history.size > count and now.history[count].by == tx.user_id)
  })

  kept = tx.keeps_rule("the history keeps who recorded or undid each visit", is_signed)
  proved require kept
}

fn visit_day_has_come(before: State, after: State, edit tx: Tx) {
  has_come = all_edits(before, after, (_, was, now) => {
    added = now.visits.get(was.visits.size) else return true
    study = after.studies.get(now.study_id) else return false
    (was.visits.last()?.day else added.day) <= added.day <= lab_time.today(study.calendar, tx.now)
  })

  kept = tx.keeps_rule("a new visit isn't in the future, or before the last", has_come)
  proved require kept
}

// The new line in the history names the session and the day, and a new visit has the same signer.
fn visit_is_described(before: State, after: State, edit tx: Tx) {
  is_described = all_edits(before, after, (_, was, now) => {
    if now.visits.size == was.visits.size { return true }
    line = now.history.get(was.history.size) else return false
    session = min(was.visits.size, now.visits.size)
    if now.visits.get(session) is some(added) {
      line.event == :checked_in(session, added.day) and line.by == added.by
    } else {
      line.event == :undid(session, was.visits[session].day)
    }
  })

  kept = tx.keeps_rule("the history says which visit was recorded or undone", is_described)
  proved require kept
}

fn withdrawn_are_not_checked_in(before: State, after: State, edit tx: Tx) {
  is_taking_part = all_edits(before, after, (_, was, now) => {
    now.visits.size <= was.visits.size or not now.is_withdrawn
  })

  kept = tx.keeps_rule("someone who is withdrawn isn't checked in", is_taking_part)
  proved require kept
}

fn visit_is_offered_or_excused(before: State, after: State, edit tx: Tx) {
  is_allowed = all_edits(before, after, (id, was, now) => {
    added = now.visits.get(was.visits.size) else return true
    study = after.studies.get(now.study_id) else return false

    // A visit past the last session has no window, and `enrollment_fits_its_study` refuses it.
    if was.visits.size >= study.protocol.sessions.size { return true }
    line = now.history.get(was.history.size) else return false

    // Full days only count against a visit today.
    today = lab_time.today(study.calendar, tx.now)
    full = access.full_days(before, study, id, was, tx.now)
    is_offered = if added.day == today {
      situations.is_offered(study, was.attended(), today, full)
    } else {
      situations.is_offered(study, was.attended(), added.day)
    }

    added.was_offered == is_offered and (is_offered or not unicode.trim(line.note).is_empty())
  })

  kept = tx.keeps_rule("a visit outside its window is marked, and has a reason", is_allowed)
  proved require kept
}
