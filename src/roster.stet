// Everyone in a study, as staff see them.
import fields
import server/backend { Staff }
import ./access
import ./state { State }

pub data RosterRow { key id: Text, code: Text, name: Text }
pub RosterRow is fields.Fields

// `next_code` is an ID to suggest for the next person who's enrolled.
pub data Roster { rows: List<RosterRow>, next_code: Text }

export query of_study(staff: Staff, db: State, study_id: Text) -> Roster {
  _ = access.study(db, staff, study_id)
  rows = access.enrollments_in(db, staff, study_id).map(((id, enrollment)) => RosterRow {
    id,
    code: enrollment.contact.code,
    name: enrollment.contact.name,
  })

  Roster { next_code: code_after(rows.last()?.code else "P000"), rows }
}

// Adds 1 to the number that a code ends with. Returns "" if it doesn't end with one.
fn code_after(code: Str) -> Text {
  start = code.bytes.find_last_where(byte => not byte.is_digit()).map(at => at + 1) else 0
  number = code[start..].to_int()?.checked_add(1) else return ""
  "{code[..start]}{number.zero_pad(code.size - start)}"
}

expect code_after("P009") == "P010" and code_after("99") == "100" and code_after("É-1") == "É-2"
expect code_after("pilot") == "" and code_after("Zoé") == ""
