// How a lead researcher edits a study's sessions and gaps. Both go by positions in the list of
// sessions, so each mutation takes the protocol as it was seen, and refuses if it has changed.
import calls { Seen }
import unicode
import server/backend { Now, Staff }
import ../share/protocol { Days, Gap, Position, Protocol, SessionName, days_text, max_sessions }
import ./access
import ./amendments
import ./gaps
import ./gaps { Combined }
import ./state { State, Study }

export query combined(staff: Staff, db: State, id: Text) -> List<Combined> {
  gaps.combine(access.study(db, staff, id).protocol)
}

// ## Sessions

export mutation add_session(staff: Staff, edit db: State, id: Text, name: SessionName) {
  study = access.study_to_change(db, staff, id)
  check_is_draft(study)
  Protocol { sessions, gaps: kept } = study.protocol
  if sessions.size >= max_sessions {
    fail calls.invalid("A study can have up to {max_sessions} sessions.")
  }

  check_name_is_free(sessions, name)
  db.studies.put(id, Study {
    ..study,
    protocol: Protocol { sessions: sessions + [name], gaps: kept },
  })
}

export mutation rename_session(
  staff: Staff,
  edit db: State,
  id: Text,
  seen: Seen<Protocol>,
  session: Position,
  name: SessionName,
) {
  study = unchanged_study(db, staff, id, seen)
  check_has_session(study.protocol, session)
  var sessions = study.protocol.sessions
  _ = sessions.remove(session)
  check_name_is_free(sessions, name)
  sessions.insert(session, name)
  db.studies.put(id, Study { ..study, protocol: Protocol { sessions, gaps: study.protocol.gaps } })
}

// The session's gaps go with it.
export mutation remove_session(
  staff: Staff,
  edit db: State,
  id: Text,
  seen: Seen<Protocol>,
  session: Position,
) {
  study = unchanged_study(db, staff, id, seen)
  check_is_draft(study)
  check_has_session(study.protocol, session)
  order = positions_without(study.protocol, session)
  if order.size < 2 { fail calls.invalid("A study needs at least two sessions.") }
  db.studies.put(id, Study { ..study, protocol: rearranged(study.protocol, order) })
}

export mutation move_session(
  staff: Staff,
  edit db: State,
  id: Text,
  seen: Seen<Protocol>,
  from: Position,
  to: Position,
) {
  study = unchanged_study(db, staff, id, seen)
  check_is_draft(study)
  check_has_session(study.protocol, max(from, to))
  var order = positions_without(study.protocol, from)
  order.insert(to, from)
  db.studies.put(id, Study { ..study, protocol: rearranged(study.protocol, order) })
}

fn positions_without(protocol: Protocol, session: Position) -> List<Int> {
  List<Int>.filled_by(protocol.sessions.size, i => i).filter(i => i != session)
}

// `order` has the old position of each session that's kept. Gaps follow their sessions.
fn rearranged(protocol: Protocol, order: [Int]) -> Protocol {
  var moved = List<Gap>()
  for gap in protocol.gaps {
    (some(from), some(to)) = (order.find(gap.from), order.find(gap.to)) else continue
    if from >= to {
      (earlier, later) = (protocol.sessions[gap.from], protocol.sessions[gap.to])
      fail calls.invalid("A gap puts {later} after {earlier}. Remove that gap first.")
    }

    moved.push(Gap { ..gap, from, to })
  }

  changed = Protocol { sessions: order.map(i => protocol.sessions[i]), gaps: in_order(moved) }
  if not gaps.agree(changed) {
    fail calls.invalid("The gaps can't all be kept in that order.")
  }

  changed
}

fn check_is_draft(study: Study) {
  if study.is_open {
    fail calls.invalid("This study is open, so its sessions are fixed.")
  }
}

fn check_has_session(protocol: Protocol, session: Position) {
  if session >= protocol.sessions.size { fail calls.invalid("There's no such session.") }
}

fn check_name_is_free(sessions: [SessionName], name: Str) {
  if sessions.any(other => unicode.name_key(other) == unicode.name_key(name)) {
    fail calls.invalid("Another session has that name.", field: "name")
  }
}

// ## Gaps

// Adds a gap, or replaces the one between the same two sessions.
export mutation set_gap(
  staff: Staff,
  edit db: State,
  now: Now,
  id: Text,
  seen: Seen<Protocol>,
  from: Position,
  to: Position,
  least: Days,
  most: Days?,
  accepted_warning: Text = "",
) {
  study = unchanged_study(db, staff, id, seen)
  if to >= study.protocol.sessions.size or from >= to {
    fail calls.invalid("Choose a session that comes after the first one.", field: "to")
  }

  if most is some(limit) and limit < least {
    fail calls.invalid("The largest gap can't be less than the smallest.", field: "most")
  }

  amended = Study { ..study, protocol: with_gap(study.protocol, Gap { from, to, least, most }) }
  amendments.check_is_accepted(db, staff, id, amended, now, accepted_warning)
  db.studies.put(id, amended)
}

export mutation remove_gap(
  staff: Staff,
  edit db: State,
  id: Text,
  seen: Seen<Protocol>,
  from: Position,
  to: Position,
) {
  study = unchanged_study(db, staff, id, seen)
  db.studies.put(id, Study { ..study, protocol: study.protocol.without_gap(from, to) })
}

fn unchanged_study(db: State, staff: Staff, id: Str, seen: Seen<Protocol>) -> Study {
  study = access.study_to_change(db, staff, id)
  seen.check_unchanged(study.protocol)
  study
}

fn with_gap(protocol: Protocol, gap: Gap) -> Protocol {
  others = protocol.without_gap(gap.from, gap.to)
  changed = Protocol { sessions: others.sessions, gaps: in_order(others.gaps + [gap]) }

  if not gaps.agree(changed) { fail calls.invalid(contradiction(others, gap)) }
  changed
}

fn in_order(unsorted: [Gap]) -> List<Gap> { unsorted.sorted_by(gap => (gap.to, gap.from)) }

// Says what the other gaps leave room for.
fn contradiction(others: Protocol, gap: Gap) -> Text {
  room = gaps.combine(others).first_where(it => it.from == gap.from and it.to == gap.to)
    else panic("every pair is combined")
  (earlier, later) = (others.sessions[gap.from], others.sessions[gap.to])
  "That contradicts the other gaps, which put {later} {days_text(room.least, room.most)} after {earlier}."
}
