// The changes that have been made to a study's rules while it was open. Only staff can read them.
import server/backend { Staff }
import server/http
import ./access
import ./account
import ./account { Author }
import ./rule_changes { RuleChange }
import ./state { database }

pub data StudyLine { at: Moment, by: Author, changes: List<RuleChange> }

// Oldest first.
export query lines(staff: Staff, request: http.Request, id: Text) -> List<StudyLine> {
  accounts = database.members()
  database.read(request, db => access.amendments_to(db, staff, id).map(line => StudyLine {
    at: line.at,
    by: account.author(db, accounts, line.by),
    changes: line.changes,
  }))
}
