// The rules that every change has to keep, whichever mutation, job or sign-up made it. If one is
// broken, nothing is saved. Those with a `proved require` are also proved never to be broken, and
// state.tests breaks each one on purpose.
part of state

pub State is saved_state.Stored {
  keeps_members = true
  keeps_jobs = true
  staff_role = Role.assistant.rank()  // The lowest rank for an export that takes `Staff`.

  fn rules(before: State, after: State, edit tx: Tx) {
    State { names: _, studies, enrollments, amendments: _, erased_codes: _ } = after

    // rules/permissions.stet
    only_staff_name_others(before, after, edit tx)
    only_leads_change_studies(before, after, edit tx)
    participants_only_book(before, after, edit tx)
    only_leads_erase(before, after, edit tx)
    owner_has_the_address(before, after, edit tx)

    // rules/studies.stet
    open_study_keeps_sessions(before, after, edit tx)
    study_with_people_stays_open(before, after, edit tx)
    change_of_rules_adds_a_line(before, after, edit tx)
    study_history_is_never_altered(before, after, edit tx)
    deleted_study_leaves_nothing(before, after, edit tx)

    // rules/visits.stet
    enrollment_begins_empty(before, after, edit tx)
    enrollment_stays_in_its_study(before, after, edit tx)
    visit_is_never_overwritten(before, after, edit tx)
    visit_is_signed(before, after, edit tx)
    visit_day_has_come(before, after, edit tx)
    visit_is_described(before, after, edit tx)
    withdrawn_are_not_checked_in(before, after, edit tx)
    visit_is_offered_or_excused(before, after, edit tx)

    // ## Bookings

    is_unbooked = enrollments.all_new_values(
      before.enrollments,
      stored => (contents(stored).is_withdrawn, contents(stored).booked),
      ((is_withdrawn, booked)) => not is_withdrawn or booked is none,
    )

    kept_unbooked = tx.keeps_rule("someone who is withdrawn has no booking", is_unbooked)
    proved require kept_unbooked

    is_on_offer = all_edits(before, after, (id, was, now) => {
      day = now.booked else return true
      if was.booked == day { return true }
      study = studies.get(now.study_id) else return false
      full = access.full_days(before, study, id, was, tx.now)
      standing.is_on_offer(study, now, lab_time.today(study.calendar, tx.now), day, full)
    })

    kept_offer = tx.keeps_rule("only a day that's on offer is booked", is_on_offer)
    proved require kept_offer

    is_dropped = all_edits(before, after, (_, was, now) => {
      (now.booked is none and now.lapsed is none)
        or (now.visits == was.visits and (was.is_withdrawn or not now.is_withdrawn))
    })

    kept_drop = tx.keeps_rule("a check-in, an undo or a withdrawal drops a booking", is_dropped)
    proved require kept_drop

    // So a day that's set aside is the one that their latest withdrawal dropped, and their next
    // session is still the one that it was for.
    is_set_aside = all_edits(before, after, (_, was, now) => {
      day = now.set_aside else return true
      if now.visits != was.visits { return false }
      if now.is_withdrawn == was.is_withdrawn { return was.set_aside == day }
      now.is_withdrawn and was.booked == day
    })

    kept_aside =
      tx.keeps_rule("only the booking that a withdrawal dropped is set aside", is_set_aside)
    proved require kept_aside

    is_given_back = all_edits(before, after, (_, was, now) => {
      if not was.is_withdrawn or now.is_withdrawn { return true }
      now.lapsed is none and (now.booked is none or now.booked == was.set_aside)
    })

    kept_return =
      tx.keeps_rule("reinstating someone only books the day that was set aside", is_given_back)
    proved require kept_return

    gives_none = studies.all_changes(before.studies, (id, old_study, new_study) => {
      (some(previous), some(amended)) = (old_study, new_study) else return true
      today = lab_time.today(previous.calendar, tx.now)
      new_today = lab_time.today(amended.calendar, tx.now)
      people_in(after, id).all(((key, it)) => {
        day = standing.booking_that_holds(amended, it, new_today, []) else return true
        was = before.enrollments.get(key) else return false
        standing.booking_that_holds(previous, contents(was), today, []) == day
      })
    })

    tx.guard_rule("no change of rules gives anyone a booking", gives_none)

    // ## Places

    holds_finish = enrollments.all_changes(before.enrollments, (_, _, new_row) => {
      enrollment = contents(new_row else return true)
      study = studies.get(enrollment.study_id) else return true
      hold_rules.is_way_to_finish(study, enrollment, lab_time.today(study.calendar, tx.now))
    })

    all_finish = studies.all_changes(before.studies, (id, _, new_study) => {
      study = new_study else return true
      today = lab_time.today(study.calendar, tx.now)
      people_in(after, id).all(((_, it)) => hold_rules.is_way_to_finish(study, it, today))
    })

    tx.guard_rule("held days are a way to finish", holds_finish and all_finish)

    // A change of rules may give days to everyone, so its study is counted once for them all.
    all_fit = studies.all_changes(before.studies, (id, _, _) => has_room(before, after, id, tx.now))
    holds_fit = all_edits(before, after, (_, was, now) => {
      now.held.is_empty()
        or now.held == was.held
        or studies.get(now.study_id) != before.studies.get(now.study_id)
        or has_room(before, after, now.study_id, tx.now)
    })

    tx.guard_rule("nobody gets a place on a day that's full for them", holds_fit and all_fit)

    // ## Decisions

    is_revised = all_edits(before, after, (_, was, now) => {
      now.revision() > was.revision()
        or now == Enrollment { ..was, booked: now.booked, lapsed: now.lapsed, held: now.held }
    })

    kept_revision =
      tx.keeps_rule("any change to a record but a booking or a hold is a new revision", is_revised)
    proved require kept_revision
  }

  // These are true of every row, and a new release tests them before it starts.
  fn invariants(before: State, after: State, edit checks: Checks) {
    // rules/studies.stet
    gaps_agree(before, after, edit checks)
    enrollment_fits_its_study(before, after, edit checks)
  }
}

// Tests each enrollment that a change has edited, with its id, as it was and as it is now.
fn all_edits(
  before: State,
  after: State,
  is_allowed: fn(Text, Enrollment, Enrollment) -> Bool,
) -> Bool {
  after.enrollments.all_changes(before.enrollments, (id, old_row, new_row) => {
    (some(was), some(now)) = (old_row, new_row) else return true
    is_allowed(id, contents(was), contents(now))
  })
}

fn has_room(before: State, after: State, study_id: Str, now: Moment) -> Bool {
  study = after.studies.get(study_id) else return true
  limit = study.limit else return true
  (people, today) = (people_in(after, study_id), lab_time.today(study.calendar, now))
  places = Places(study, people, today)
  people.all(((key, it)) => {
    was = before.enrollments.get(key).map(stored => contents(stored))
    hold_rules.has_room(places, limit, was, it, today)
  })
}

fn people_in(db: State, study_id: Str) -> List<(Text, Enrollment)> {
  db.enrollments
    .all_with_key(it => it.study, study_id)
    .to_list()
    .map(((key, stored)) => (key, contents(stored)))
}

// This is private, so that only the rules can read everyone's rows with it.
fn contents(stored: Private<Enrollment>) -> Enrollment {
  stored.read(private_rows.read_as(stored.owner)) else panic("its owner can read a row")
}
