// How a booking is made, dropped and given back.
part of state

fn withdrawn_have_no_booking(before: State, after: State, edit tx: Tx) {
  is_unbooked = after.enrollments.all_new_values(
    before.enrollments,
    stored => (contents(stored).is_withdrawn, contents(stored).booked),
    ((is_withdrawn, booked)) => not is_withdrawn or booked is none,
  )

  kept = tx.keeps_rule("someone who is withdrawn has no booking", is_unbooked)
  proved require kept
}

fn new_booking_is_on_offer(before: State, after: State, edit tx: Tx) {
  is_on_offer = all_edits(before, after, (id, was, now) => {
    day = now.booked else return true
    if was.booked == day { return true }
    study = after.studies.get(now.study_id) else return false
    full = access.full_days(before, study, id, was, tx.now)
    standing.is_on_offer(study, now, lab_time.today(study.calendar, tx.now), day, full)
  })

  kept = tx.keeps_rule("only a day that's on offer is booked", is_on_offer)
  proved require kept
}

fn visit_or_withdrawal_drops_booking(before: State, after: State, edit tx: Tx) {
  is_dropped = all_edits(before, after, (_, was, now) => {
    (now.booked is none and now.lapsed is none)
      or (now.visits == was.visits and (was.is_withdrawn or not now.is_withdrawn))
  })

  kept = tx.keeps_rule("a check-in, an undo or a withdrawal drops a booking", is_dropped)
  proved require kept
}

// A day that's set aside is the one that their latest withdrawal dropped, and their next session is
// still the one that it was for.
fn only_dropped_day_is_set_aside(before: State, after: State, edit tx: Tx) {
  was_dropped = all_edits(before, after, (_, was, now) => {
    day = now.set_aside else return true
    if now.visits != was.visits { return false }
    if now.is_withdrawn == was.is_withdrawn { return was.set_aside == day }
    now.is_withdrawn and was.booked == day
  })

  kept = tx.keeps_rule("only the booking that a withdrawal dropped is set aside", was_dropped)
  proved require kept
}

fn reinstating_books_no_other_day(before: State, after: State, edit tx: Tx) {
  is_same_day = all_edits(before, after, (_, was, now) => {
    if not was.is_withdrawn or now.is_withdrawn { return true }
    now.lapsed is none and (now.booked is none or now.booked == was.set_aside)
  })

  kept = tx.keeps_rule("reinstating someone only books the day that was set aside", is_same_day)
  proved require kept
}

fn change_of_rules_books_nobody(before: State, after: State, edit tx: Tx) {
  gives_none = after.studies.all_changes(before.studies, (id, old_study, new_study) => {
    (some(previous), some(amended)) = (old_study, new_study) else return true
    today = lab_time.today(previous.calendar, tx.now)
    new_today = lab_time.today(amended.calendar, tx.now)
    people_in(after, id).all(((key, it)) => {
      day = standing.valid_booking(amended, it, new_today, []) else return true
      was = before.enrollments.get(key) else return false
      standing.valid_booking(previous, contents(was), today, []) == day
    })
  })

  tx.guard_rule("no change of rules gives anyone a booking", gives_none)
}
