// How a study and its history may change.
part of state

fn open_study_keeps_sessions(before: State, after: State, edit tx: Tx) {
  are_fixed = after.studies.all_changes(before.studies, (_, old_study, new_study) => {
    previous = old_study else return true
    not previous.is_open or new_study?.protocol.sessions.size == previous.protocol.sessions.size
  })

  kept = tx.keeps_rule("an open study keeps its sessions", are_fixed)
  proved require kept
}

fn study_with_people_stays_open(before: State, after: State, edit tx: Tx) {
  stays_open = after.studies.all_changes(before.studies, (id, _, new_study) => {
    new_study?.is_open == true or after.enrollments.count_by(it => it.study, id) == 0
  })

  tx.guard_rule("a study that has participants stays open", stays_open)
}

fn change_of_rules_adds_a_line(before: State, after: State, edit tx: Tx) {
  has_line = after.studies.all_changes(before.studies, (id, old_study, new_study) => {
    (some(was), some(now)) = (old_study, new_study) else return true
    if not was.is_open { return true }
    if now.protocol.sessions.size != was.protocol.sessions.size { return false }
    line = Amendment { at: tx.now, by: tx.user_id, changes: rule_changes.between(was, now) }
    key = (id, before.amendments.count_under(id))
    line.changes.is_empty()
      or (not before.amendments.has(key) and after.amendments.get(key) == line)
  })

  kept = tx.keeps_rule("a change to an open study's rules is in its history", has_line)
  proved require kept
}

fn study_history_is_never_altered(before: State, after: State, edit tx: Tx) {
  lines_stay = after.amendments.all_changes(before.amendments, (key, old_line, new_line) => {
    old_line is none or (new_line is none and not after.studies.has(key.0))
  })

  kept = tx.keeps_rule("no line of a study's history is altered", lines_stay)
  proved require kept
}

fn deleted_study_leaves_nothing(before: State, after: State, edit tx: Tx) {
  leaves_nothing = after.studies.all_changes(before.studies, (id, _, new_study) => {
    new_study is not none
      or (after.amendments.count_under(id) == 0 and after.erased_codes.count_under(id) == 0)
  })

  tx.guard_rule("a deleted study leaves nothing behind", leaves_nothing)
}

// ## Invariants

fn gaps_agree(before: State, after: State, edit checks: Checks) {
  agree = after.studies.all_new_values(
    before.studies,
    study => study.protocol,
    protocol => gaps.agree(protocol),
  )

  checks.guard_rule("no gap contradicts the others", agree)
}

fn enrollment_fits_its_study(before: State, after: State, edit checks: Checks) {
  fits = after.enrollments.all_new_values(
    before.enrollments,
    stored => (contents(stored).study_id, contents(stored).visits.size),
    ((study_id, visit_count)) => {
      study = after.studies.get(study_id) else return false
      study.is_open and visit_count <= study.protocol.sessions.size
    },
  )

  checks.guard_rule("an enrollment is in an open study, and only has its sessions", fits)
}
