// Who may change what.
part of state

fn only_staff_name_others(before: State, after: State, edit tx: Tx) {
  only_own = after.names.all_changes(before.names, (member_id, _, _) => member_id == tx.user_id)
  kept = tx.keeps_rule("only staff can set someone else's name", only_own or is_by(tx, :assistant))
  proved require kept
}

fn only_leads_change_studies(before: State, after: State, edit tx: Tx) {
  is_allowed = after.studies.all_changes(before.studies, (_, _, _) => is_by(tx, :lead))
  kept = tx.keeps_rule("only a lead researcher can create or change a study", is_allowed)
  proved require kept
}

// The days that they hold go with their booking.
fn participants_only_book(before: State, after: State, edit tx: Tx) {
  is_allowed = is_by(tx, :assistant)
    or after.enrollments.all_changes(before.enrollments, (_, old_row, new_row) => {
      (some(was), some(now)) = (old_row, new_row) else return false
      was.owner == tx.user_id
        and now.owner == tx.user_id
        and contents(now) == Enrollment {
          ..contents(was),
          booked: contents(now).booked,
          lapsed: none,
          held: contents(now).held,
        }
    })

  kept = tx.keeps_rule("a participant can only change their own booking", is_allowed)
  proved require kept
}

fn only_leads_erase(before: State, after: State, edit tx: Tx) {
  none_erased =
    after.enrollments.all_changes(before.enrollments, (_, _, new_row) => new_row is not none)
  kept = tx.keeps_rule("only a lead researcher can erase someone", none_erased or is_by(tx, :lead))
  proved require kept
}

// An enrollment's owner is who can see its dates.
fn owner_has_the_address(before: State, after: State, edit tx: Tx) {
  is_theirs = after.enrollments.all_new_values(
    before.enrollments,
    stored => (stored.owner, contents(stored).contact.email),
    ((owner, email)) => if email.is_empty() {
      owner == no_account
    } else {
      tx.members.by_name(email)?.id == owner
    },
  )

  tx.guard_rule("an enrollment belongs to the account that has its address", is_theirs)
}

// Whoever made the change has this role, or a higher one.
fn is_by(tx: Tx, role: Role) -> Bool { tx.role >= role.rank() }
