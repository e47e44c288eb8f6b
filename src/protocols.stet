// How a lead researcher edits a study's sessions and gaps. Both go by positions in the list of
// sessions, so each mutation takes the protocol as it was seen, and refuses if it has changed.
import calls { Seen }
import time { DayNumber }
import unicode
import server/backend { Staff, Tx }
import ../share/protocol { Days, Gap, Position, Protocol, SessionName, days_text, max_sessions }
import ./access
import ./amendments
import ./gaps
import ./gaps { Combined }
import ./roles { Role }
import ./state { State, Study }

export query combined(staff: Staff, db: State, id: Text) -> List<Combined> {
  gaps.combine(access.study(db, staff, id).protocol)
}

// ## Sessions

export mutation add_session(staff: Staff, edit db: State, id: Text, name: SessionName) {
  study = access.study_to_change(db, staff, id)
  check_is_draft(study)
  Protocol { sessions, gaps: kept } = study.protocol
  if sessions.size >= max_sessions {
    fail calls.invalid("A study can have up to {max_sessions} sessions.")
  }

  check_name_is_free(sessions, name)
  db.studies.put(id, Study {
    ..study,
    protocol: Protocol { sessions: sessions + [name], gaps: kept },
  })
}

export mutation rename_session(
  staff: Staff,
  edit db: State,
  edit tx: Tx,
  id: Text,
  seen: Seen<Protocol>,
  session: Position,
  name: SessionName,
) {
  // It needs no warning.
  claim if succeeds {
    db.studies.row(id) is some(saved) and amendments.hurts_nobody(old db, staff, id, saved, tx.now)
  }

  study = unchanged_study(db, staff, id, seen)
  check_has_session(study.protocol, session)
  var sessions = study.protocol.sessions
  _ = sessions.remove(session)
  check_name_is_free(sessions, name)
  sessions.insert(session, name)
  amended = Study { ..study, protocol: Protocol { sessions, gaps: study.protocol.gaps } }
  amendments.save(edit db, staff, tx, id, amended)
}

// The session's gaps go with it.
export mutation remove_session(
  staff: Staff,
  edit db: State,
  id: Text,
  seen: Seen<Protocol>,
  session: Position,
) {
  study = unchanged_study(db, staff, id, seen)
  check_is_draft(study)
  check_has_session(study.protocol, session)
  order = positions_without(study.protocol, session)
  if order.size < 2 { fail calls.invalid("A study needs at least two sessions.") }
  db.studies.put(id, Study { ..study, protocol: rearranged(study.protocol, order) })
}

export mutation move_session(
  staff: Staff,
  edit db: State,
  id: Text,
  seen: Seen<Protocol>,
  from: Position,
  to: Position,
) {
  study = unchanged_study(db, staff, id, seen)
  check_is_draft(study)
  check_has_session(study.protocol, max(from, to))
  var order = positions_without(study.protocol, from)
  order.insert(to, from)
  db.studies.put(id, Study { ..study, protocol: rearranged(study.protocol, order) })
}

fn positions_without(protocol: Protocol, session: Position) -> List<Int> {
  List<Int>.filled_by(protocol.sessions.size, i => i).filter(i => i != session)
}

// `order` has the old position of each session that's kept. Gaps follow their sessions.
fn rearranged(protocol: Protocol, order: [Int]) -> Protocol {
  var moved = List<Gap>()
  for gap in protocol.gaps {
    (some(from), some(to)) = (order.find(gap.from), order.find(gap.to)) else continue
    if from >= to {
      (earlier, later) = (protocol.sessions[gap.from], protocol.sessions[gap.to])
      fail calls.invalid("A gap puts {later} after {earlier}. Remove that gap first.")
    }

    moved.push(Gap { ..gap, from, to })
  }

  changed = Protocol { sessions: order.map(i => protocol.sessions[i]), gaps: in_order(moved) }
  if not gaps.agree(changed) {
    fail calls.invalid("The gaps can't all be kept in that order.")
  }

  changed
}

fn check_is_draft(study: Study) {
  if study.is_open {
    fail calls.invalid("This study is open, so its sessions are fixed.")
  }
}

fn check_has_session(protocol: Protocol, session: Position) {
  if session >= protocol.sessions.size { fail calls.invalid("There's no such session.") }
}

fn check_name_is_free(sessions: [SessionName], name: Str) {
  if sessions.any(other => unicode.name_key(other) == unicode.name_key(name)) {
    fail calls.invalid("Another session has that name.", field: "name")
  }
}

// ## Gaps

// Adds a gap, or replaces the one between the same two sessions.
export mutation set_gap(
  staff: Staff,
  edit db: State,
  edit tx: Tx,
  id: Text,
  seen: Seen<Protocol>,
  from: Position,
  to: Position,
  least: Days,
  most: Days?,
  accepted_warning: Text = "",
) {
  // A gap that contradicts the others is refused, and any that's accepted is saved.
  claim if succeeds {
    (old db).studies.row(id) is some(was)
      and from < to
      and fits(was.protocol, Gap { from, to, least, most })
      and db.studies.row(id) is some(saved)
      and identical(saved, Study {
        ..was,
        protocol: with_gap(was.protocol, Gap { from, to, least, most }),
      })
  }

  // One that fits is accepted from a lead whose screen is up to date, if it hurts nobody.
  claim if staff.role >= Role.lead.rank()
      and (old db).studies.row(id) is some(was)
      and seen.value == was.protocol
      and from < to < was.protocol.sessions.size {
    if with_gap(was.protocol, Gap { from, to, least, most }) returns changed {
      succeeds
        or not amendments.hurts_nobody(
          old db,
          staff,
          id,
          Study { ..was, protocol: changed },
          tx.now,
        )
    }
  }

  // Nobody is hurt without a warning.
  claim if succeeds and accepted_warning.is_empty() {
    db.studies.row(id) is some(saved) and amendments.hurts_nobody(old db, staff, id, saved, tx.now)
  }

  study = unchanged_study(db, staff, id, seen)
  if to >= study.protocol.sessions.size or from >= to {
    fail calls.invalid("Choose a session that comes after the first one.", field: "to")
  }

  if most is some(limit) and limit < least {
    fail calls.invalid("The largest gap can't be less than the smallest.", field: "most")
  }

  amended = Study { ..study, protocol: with_gap(study.protocol, Gap { from, to, least, most }) }
  amendments.check_is_accepted(db, staff, id, amended, tx.now, accepted_warning)
  amendments.save(edit db, staff, tx, id, amended)
}

export mutation remove_gap(
  staff: Staff,
  edit db: State,
  edit tx: Tx,
  id: Text,
  seen: Seen<Protocol>,
  from: Position,
  to: Position,
) {
  // It needs no warning.
  claim if succeeds {
    db.studies.row(id) is some(saved) and amendments.hurts_nobody(old db, staff, id, saved, tx.now)
  }

  study = unchanged_study(db, staff, id, seen)
  amended = Study { ..study, protocol: study.protocol.without_gap(from, to) }
  amendments.save(edit db, staff, tx, id, amended)
}

fn unchanged_study(db: State, staff: Staff, id: Str, seen: Seen<Protocol>) -> Study {
  study = access.study_to_change(db, staff, id)
  seen.check_unchanged(study.protocol)
  study
}

// Whether some schedule keeps `gap` and all the others, apart from one that it replaces.
spec fn fits(protocol: Protocol, gap: Gap) -> Bool {
  any days: List<DayNumber> {
    gaps.is_in_order(protocol, days) and gaps.keeps(gap, days) and every other in protocol.gaps {
      (other.from == gap.from and other.to == gap.to) or gaps.keeps(other, days)
    }
  }
}

fn with_gap(protocol: Protocol, gap: Gap) -> Protocol {
  require gap.to < protocol.sessions.size
  claim succeeds == fits(protocol, gap)

  // No other gap is lost or altered.
  claim if succeeds {
    result.sessions == protocol.sessions and every it: Gap {
      result.gaps.has(it)
        == if it.from == gap.from and it.to == gap.to { it == gap } else { protocol.gaps.has(it) }
    }
  }

  others = protocol.without_gap(gap.from, gap.to)
  changed = Protocol { sessions: others.sessions, gaps: in_order(others.gaps + [gap]) }

  if not gaps.agree(changed) { fail calls.invalid(contradiction(others, gap)) }
  changed
}

fn in_order(unsorted: [Gap]) -> List<Gap> { unsorted.sorted_by(gap => (gap.to, gap.from)) }

// Says what the other gaps leave room for.
fn contradiction(others: Protocol, gap: Gap) -> Text {
  room = gaps.combine(others).first_where(it => it.from == gap.from and it.to == gap.to)
    else panic("every pair is combined")
  (earlier, later) = (others.sessions[gap.from], others.sessions[gap.to])
  "That contradicts the other gaps, which put {later} {days_text(room.least, room.most)} after {earlier}."
}
