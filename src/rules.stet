// The rules that every change has to keep, whichever mutation, job or sign-up made it. If one is
// broken, nothing is saved. Those with a `proved require` are also proved never to be broken, and
// state.tests breaks each one on purpose.
part of state

pub State is saved_state.Stored {
  keeps_members = true
  keeps_jobs = true
  staff_role = Role.assistant.rank()  // The lowest rank for an export that takes `Staff`.

  fn rules(before: State, after: State, edit tx: saved_state.Tx) {
    State { names, studies, enrollments, amendments, erased_codes } = after
    is_staff = tx.role >= Role.assistant.rank()
    is_lead = tx.role >= Role.lead.rank()

    // ## Who may change what

    only_own_name = names.all_changes(before.names, (member_id, _, _) => member_id == tx.user_id)
    kept_names = tx.keeps_rule("only staff can set someone else's name", only_own_name or is_staff)
    proved require kept_names

    led_by_lead = studies.all_changes(before.studies, (_, _, _) => is_lead)
    kept_lead = tx.keeps_rule("only a lead researcher can create or change a study", led_by_lead)
    proved require kept_lead

    only_own_booking = is_staff or only_books_for(before, after, tx.user_id)
    kept_booking =
      tx.keeps_rule("a participant can only change their own booking", only_own_booking)
    proved require kept_booking

    none_erased =
      enrollments.all_changes(before.enrollments, (_, _, new_row) => new_row is not none)
    kept_erasing = tx.keeps_rule("only a lead researcher can erase someone", none_erased or is_lead)
    proved require kept_erasing

    // An enrollment's owner is who can see its dates.
    is_theirs = enrollments.all_new_values(
      before.enrollments,
      stored => (stored.owner, contents(stored).contact.email),
      ((owner, email)) => if email.is_empty() {
        owner == no_account
      } else {
        tx.members.by_name(email)?.id == owner
      },
    )

    tx.guard_rule("an enrollment belongs to the account that has its address", is_theirs)

    // ## Studies

    sessions_are_fixed = studies.all_changes(before.studies, (_, old_study, new_study) => {
      previous = old_study else return true
      not previous.is_open or new_study?.protocol.sessions.size == previous.protocol.sessions.size
    })

    kept_sessions = tx.keeps_rule("an open study keeps its sessions", sessions_are_fixed)
    proved require kept_sessions

    stays_open = studies.all_changes(before.studies, (id, _, new_study) => {
      new_study?.is_open == true or enrollments.count_by(it => it.study, id) == 0
    })

    tx.guard_rule("a study that has participants stays open", stays_open)

    has_line = studies.all_changes(before.studies, (id, old_study, new_study) => {
      (some(was), some(now)) = (old_study, new_study) else return true
      if not was.is_open { return true }
      if now.protocol.sessions.size != was.protocol.sessions.size { return false }
      line = Amendment { at: tx.now, by: tx.user_id, changes: rule_changes.between(was, now) }
      key = (id, before.amendments.count_under(id))
      line.changes.is_empty() or (not before.amendments.has(key) and amendments.get(key) == line)
    })

    kept_line = tx.keeps_rule("a change to an open study's rules is in its history", has_line)
    proved require kept_line

    lines_stay = amendments.all_changes(before.amendments, (key, old_line, new_line) => {
      old_line is none or (new_line is none and not studies.has(key.0))
    })

    kept_old_lines = tx.keeps_rule("no line of a study's history is altered", lines_stay)
    proved require kept_old_lines

    leaves_nothing = studies.all_changes(before.studies, (id, _, new_study) => {
      new_study is not none
        or (amendments.count_under(id) == 0 and erased_codes.count_under(id) == 0)
    })

    tx.guard_rule("a deleted study leaves nothing behind", leaves_nothing)

    // ## Visits

    // The rules after these two look only at edits, so these leave no other way to get a visit.
    begins_empty = enrollments.all_changes(before.enrollments, (_, old_row, new_row) => {
      (none, some(added)) = (old_row, new_row) else return true
      enrollment = contents(added)
      enrollment.visits.is_empty() and enrollment.booked is none and enrollment.set_aside is none
    })

    kept_start = tx.keeps_rule("an enrollment begins with no visits or booking", begins_empty)
    proved require kept_start

    stays_in_study = all_edits(before, after, (_, was, now) => now.study_id == was.study_id)
    kept_study = tx.keeps_rule("an enrollment never moves to another study", stays_in_study)
    proved require kept_study

    keeps_days = all_edits(before, after, (_, was, now) => visit_rules.keeps_days(was, now))
    kept_days = tx.keeps_rule("a recorded day is never overwritten", keeps_days)
    proved require kept_days

    is_signed =
      all_edits(before, after, (_, was, now) => visit_rules.is_signed(was, now, tx.user_id))
    kept_history = tx.keeps_rule("the history keeps who recorded or undid each visit", is_signed)
    proved require kept_history

    has_come = all_edits(before, after, (_, was, now) => {
      if now.visits.size <= was.visits.size { return true }
      study = studies.get(now.study_id) else return false
      visit_rules.has_come(was, now, lab_time.today(study.calendar, tx.now))
    })

    kept_order = tx.keeps_rule("a new visit isn't in the future, or before the last", has_come)
    proved require kept_order

    is_described = all_edits(before, after, (_, was, now) => visit_rules.is_described(was, now))
    kept_lines = tx.keeps_rule("the history says which visit was recorded or undone", is_described)
    proved require kept_lines

    is_taking_part = all_edits(before, after, (_, was, now) => {
      now.visits.size <= was.visits.size or not now.is_withdrawn
    })

    kept_withdrawal = tx.keeps_rule("someone who is withdrawn isn't checked in", is_taking_part)
    proved require kept_withdrawal

    is_excused = all_edits(before, after, (id, was, now) => {
      if now.visits.size <= was.visits.size { return true }
      study = studies.get(now.study_id) else return false
      full = access.full_days(before, study, id, was, tx.now)
      visit_rules.is_offered_or_excused(
        study,
        was,
        now,
        lab_time.today(study.calendar, tx.now),
        full,
      )
    })

    kept_reason =
      tx.keeps_rule("a visit outside its window is marked, and has a reason", is_excused)
    proved require kept_reason

    // ## Bookings

    is_unbooked = enrollments.all_new_values(
      before.enrollments,
      stored => (contents(stored).is_withdrawn, contents(stored).booked),
      ((is_withdrawn, booked)) => not is_withdrawn or booked is none,
    )

    kept_unbooked = tx.keeps_rule("someone who is withdrawn has no booking", is_unbooked)
    proved require kept_unbooked

    is_on_offer = all_edits(before, after, (id, was, now) => {
      day = now.booked else return true
      if was.booked == day { return true }
      study = studies.get(now.study_id) else return false
      full = access.full_days(before, study, id, was, tx.now)
      standing.is_on_offer(study, now, lab_time.today(study.calendar, tx.now), day, full)
    })

    kept_offer = tx.keeps_rule("only a day that's on offer is booked", is_on_offer)
    proved require kept_offer

    is_dropped = all_edits(before, after, (_, was, now) => {
      (now.booked is none and now.lapsed is none)
        or (now.visits == was.visits and (was.is_withdrawn or not now.is_withdrawn))
    })

    kept_drop = tx.keeps_rule("a check-in, an undo or a withdrawal drops a booking", is_dropped)
    proved require kept_drop

    // So a day that's set aside is the one that their latest withdrawal dropped, and their next
    // session is still the one that it was for.
    is_set_aside = all_edits(before, after, (_, was, now) => {
      day = now.set_aside else return true
      if now.visits != was.visits { return false }
      if now.is_withdrawn == was.is_withdrawn { return was.set_aside == day }
      now.is_withdrawn and was.booked == day
    })

    kept_aside =
      tx.keeps_rule("only the booking that a withdrawal dropped is set aside", is_set_aside)
    proved require kept_aside

    is_given_back = all_edits(before, after, (_, was, now) => {
      if not was.is_withdrawn or now.is_withdrawn { return true }
      now.lapsed is none and (now.booked is none or now.booked == was.set_aside)
    })

    kept_return =
      tx.keeps_rule("reinstating someone only books the day that was set aside", is_given_back)
    proved require kept_return

    gives_none = studies.all_changes(before.studies, (id, old_study, new_study) => {
      (some(previous), some(amended)) = (old_study, new_study) else return true
      today = lab_time.today(previous.calendar, tx.now)
      new_today = lab_time.today(amended.calendar, tx.now)
      people_in(after, id).all(((key, it)) => {
        day = standing.booking_that_holds(amended, it, new_today, []) else return true
        was = before.enrollments.get(key) else return false
        standing.booking_that_holds(previous, contents(was), today, []) == day
      })
    })

    tx.guard_rule("no change of rules gives anyone a booking", gives_none)

    // ## Places

    holds_finish = enrollments.all_changes(before.enrollments, (_, _, new_row) => {
      enrollment = contents(new_row else return true)
      study = studies.get(enrollment.study_id) else return true
      hold_rules.is_way_to_finish(study, enrollment, lab_time.today(study.calendar, tx.now))
    })

    all_finish = studies.all_changes(before.studies, (id, _, new_study) => {
      study = new_study else return true
      today = lab_time.today(study.calendar, tx.now)
      people_in(after, id).all(((_, it)) => hold_rules.is_way_to_finish(study, it, today))
    })

    tx.guard_rule("held days are a way to finish", holds_finish and all_finish)

    // A change of rules may give days to everyone, so its study is counted once for them all.
    all_fit = studies.all_changes(before.studies, (id, _, _) => has_room(before, after, id, tx.now))
    holds_fit = all_edits(before, after, (_, was, now) => {
      now.held.is_empty()
        or now.held == was.held
        or studies.get(now.study_id) != before.studies.get(now.study_id)
        or has_room(before, after, now.study_id, tx.now)
    })

    tx.guard_rule("nobody gets a place on a day that's full for them", holds_fit and all_fit)

    // ## Decisions

    is_revised = all_edits(before, after, (_, was, now) => {
      now.revision() > was.revision()
        or now == Enrollment { ..was, booked: now.booked, lapsed: now.lapsed, held: now.held }
    })

    kept_revision =
      tx.keeps_rule("any change to a record but a booking or a hold is a new revision", is_revised)
    proved require kept_revision
  }

  // These are true of every row, and a new release tests them before it starts.
  fn invariants(before: State, after: State, edit checks: saved_state.Checks) {
    gaps_agree = after.studies.all_new_values(
      before.studies,
      study => study.protocol,
      protocol => gaps.agree(protocol),
    )
    checks.guard_rule("no gap contradicts the others", gaps_agree)

    fits_study = after.enrollments.all_new_values(
      before.enrollments,
      stored => (contents(stored).study_id, contents(stored).visits.size),
      ((study_id, visit_count)) => {
        study = after.studies.get(study_id) else return false
        study.is_open and visit_count <= study.protocol.sessions.size
      },
    )

    checks.guard_rule("an enrollment is in an open study, and only has its sessions", fits_study)
  }
}

// Whether all that a change did to the enrollments was to set this user's bookings, and the days
// that they hold.
fn only_books_for(before: State, after: State, user_id: Str) -> Bool {
  after.enrollments.all_changes(before.enrollments, (_, old_row, new_row) => {
    (some(was), some(now)) = (old_row, new_row) else return false
    was.owner == user_id
      and now.owner == user_id
      and contents(now) == Enrollment {
        ..contents(was),
        booked: contents(now).booked,
        lapsed: none,
        held: contents(now).held,
      }
  })
}

// Tests each enrollment that a change has edited, with its id, as it was and as it is now.
fn all_edits(
  before: State,
  after: State,
  is_allowed: fn(Text, Enrollment, Enrollment) -> Bool,
) -> Bool {
  after.enrollments.all_changes(before.enrollments, (id, old_row, new_row) => {
    (some(was), some(now)) = (old_row, new_row) else return true
    is_allowed(id, contents(was), contents(now))
  })
}

fn has_room(before: State, after: State, study_id: Str, now: Moment) -> Bool {
  study = after.studies.get(study_id) else return true
  limit = study.limit else return true
  (people, today) = (people_in(after, study_id), lab_time.today(study.calendar, now))
  places = Places(study, people, today)
  people.all(((key, it)) => {
    was = before.enrollments.get(key).map(stored => contents(stored))
    hold_rules.has_room(places, limit, was, it, today)
  })
}

fn people_in(db: State, study_id: Str) -> List<(Text, Enrollment)> {
  db.enrollments
    .all_with_key(it => it.study, study_id)
    .to_list()
    .map(((key, stored)) => (key, contents(stored)))
}

// This is private, so that only the rules can read everyone's rows with it.
fn contents(stored: Private<Enrollment>) -> Enrollment {
  stored.read(private_rows.read_as(stored.owner)) else panic("its owner can read a row")
}
