// Lists the rules that every change has to keep, whichever mutation, job or sign-up made it. If one
// is broken, nothing is saved. Those with a `proved require` are also proved never to be broken,
// and state.tests breaks each one on purpose.
//
// The rules are there to catch a mutation's slips, so don't merge them with the code that they
// check.
part of state

pub State is saved_state.Stored {
  keeps_members = true
  keeps_jobs = true
  staff_role = Role.assistant.rank()  // The lowest rank for an export that takes `Staff`.

  fn rules(before: State, after: State, edit tx: Tx) {
    // A new table won't compile until it's listed here, as a reminder to give it rules.
    State { names: _, studies: _, enrollments: _, amendments: _, erased_codes: _ } = after

    // rules/permissions.stet
    only_staff_name_others(before, after, edit tx)
    only_leads_change_studies(before, after, edit tx)
    participants_only_book(before, after, edit tx)
    only_leads_erase(before, after, edit tx)
    owner_has_the_address(before, after, edit tx)

    // rules/studies.stet
    open_study_keeps_sessions(before, after, edit tx)
    study_with_people_stays_open(before, after, edit tx)
    change_of_rules_adds_a_line(before, after, edit tx)
    study_history_is_never_altered(before, after, edit tx)
    deleted_study_leaves_nothing(before, after, edit tx)

    // rules/visits.stet
    enrollment_begins_empty(before, after, edit tx)
    enrollment_stays_in_its_study(before, after, edit tx)
    visit_is_never_overwritten(before, after, edit tx)
    visit_is_signed(before, after, edit tx)
    visit_day_has_come(before, after, edit tx)
    visit_is_described(before, after, edit tx)
    withdrawn_are_not_checked_in(before, after, edit tx)
    visit_is_offered_or_excused(before, after, edit tx)

    // rules/bookings.stet
    withdrawn_have_no_booking(before, after, edit tx)
    new_booking_is_on_offer(before, after, edit tx)
    visit_or_withdrawal_drops_booking(before, after, edit tx)
    only_dropped_day_is_set_aside(before, after, edit tx)
    reinstating_books_no_other_day(before, after, edit tx)
    change_of_rules_books_nobody(before, after, edit tx)

    // rules/holds.stet
    held_days_are_a_way_to_finish(before, after, edit tx)
    no_hold_overfills_a_day(before, after, edit tx)

    // This last rule has to stay here. Without a `proved require` of its own, this function
    // wouldn't pass the others' on to be proved of each mutation (`stet doc SPEC.18.2`).
    is_revised = all_edits(before, after, (_, was, now) => {
      now.revision() > was.revision()
        or now == Enrollment { ..was, booked: now.booked, lapsed: now.lapsed, held: now.held }
    })

    kept =
      tx.keeps_rule("any change to a record but a booking or a hold is a new revision", is_revised)
    proved require kept
  }

  // These are true of every row, and a new release tests them before it starts.
  fn invariants(before: State, after: State, edit checks: Checks) {
    // rules/studies.stet
    gaps_agree(before, after, edit checks)
    enrollment_fits_its_study(before, after, edit checks)
  }
}

// ## What the rules share

// Tests each enrollment that a change has edited, with its id, as it was and as it is now.
fn all_edits(
  before: State,
  after: State,
  is_allowed: fn(Text, Enrollment, Enrollment) -> Bool,
) -> Bool {
  after.enrollments.all_changes(before.enrollments, (id, old_row, new_row) => {
    (some(was), some(now)) = (old_row, new_row) else return true
    is_allowed(id, contents(was), contents(now))
  })
}

fn people_in(db: State, study_id: Str) -> List<(Text, Enrollment)> {
  db.enrollments
    .all_with_key(it => it.study, study_id)
    .to_list()
    .map(((key, stored)) => (key, contents(stored)))
}

// This is private, so that only the rules can read everyone's rows with it.
fn contents(stored: Private<Enrollment>) -> Enrollment {
  stored.read(private_rows.read_as(stored.owner)) else panic("its owner can read a row")
}
