// Who may see and do what. Queries and mutations get their rows from these functions, and don't
// test the caller themselves.
import calls
import server/backend { Staff }
import ./roles { Role }
import ./state { State, Study }

pub fn check_is_lead(staff: Staff) {
  if staff.role < Role.lead.rank() { fail calls.forbidden("Only a lead researcher can do that.") }
}

// ## Studies
// All of the staff may see every study.

// Returns each study with its id, newest first.
pub fn studies(db: State, _: Staff) -> List<(Text, Study)> { db.studies.all().reversed().to_list() }

pub fn study(db: State, _: Staff, id: Str) -> Study {
  db.studies.get(id) else fail calls.not_found("There's no such study. It may have been deleted.")
}

pub fn study_to_change(db: State, staff: Staff, id: Str) -> Study {
  check_is_lead(staff)
  study(db, staff, id)
}
