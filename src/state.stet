// What the server saves. Rows are held in memory, and each change is synced to a log on disk before
// the reply is sent. rules.stet has the rules that every change has to keep.
part rules
part rules/permissions
part rules/studies
part rules/visits
part rules/bookings
part rules/holds

import time { Date }
import unicode
import server/members
import server/private_rows { Private }
import server/saved_state
import server/saved_state { Checks, Tx }
import server/store
import ../share/protocol { Protocol }
import ../share/study { Calendar, Details, Limit }
import ./access
import ./enrollment { Code, Enrollment }
import ./gaps
import ./lab_time
import ./places { Places }
import ./roles { Role }
import ./rule_changes
import ./rule_changes { Amendment }
import ./situations
import ./standing

// A form shows the message that follows each `where`.
pub type UserName = Text
  where not it.is_blank() and it.char_count() <= 100, "Enter a name of up to 100 characters."

// A study is a draft until it's opened, and only then can people be enrolled.
pub data Study {
  details: Details,
  calendar: Calendar,
  protocol: Protocol = Protocol {},
  is_open: Bool = false,
  limit: Limit? = none,
}

// An enrollment's owner is the participant's account, or else this.
pub const no_account = ""

// Two IDs in a study count as the same if they differ only in case.
pub fn code_key(study_id: Str, code: Str) -> (Text, Text) { (study_id, unicode.name_key(code)) }

pub data EnrollmentIndexes {
  study: store.Index<Text>,
  code: store.Index<(Text, Text)>,     // by study, and then the participant's ID
  account: store.Index<(Text, Text)>,  // by account, and then study
}

pub EnrollmentIndexes is store.Indexes<Text, Private<Enrollment>> {
  fn add_keys(edit self, _id: Text, stored: Private<Enrollment>) {
    enrollment = stored.read_for_index(@study)
    @study.add(enrollment.study_id)
    @code.add_unique(code_key(enrollment.study_id, enrollment.contact.code))
    if stored.owner != no_account { @account.add_unique((stored.owner, enrollment.study_id)) }
  }
}

pub type State {
  pub names: store.Table<Text, UserName> = store.Table(),  // by account id
  pub studies: store.Table<Text, Study> = store.Table(),   // by id

  // By id. Only access.stet and the rules can look inside one.
  pub enrollments: store.Table<Text, Private<Enrollment>, store.InMemory, EnrollmentIndexes> =
    store.Table(),

  // Each study's history, by its id and then the line's number from 0.
  pub amendments: store.Table<(Text, Int), Amendment> = store.Table(),

  // All that's kept of an erased record is its ID, by `code_key`.
  pub erased_codes: store.Table<(Text, Text), Code> = store.Table(),
}

pub State is store.Tables

// Saves a change to an enrollment, which keeps its owner.
pub fn State.put_enrollment(edit self, id: Str, take enrollment: Enrollment) {
  stored = @enrollments.get(id) else panic("it was read in this change")
  @enrollments.put(id, Private(stored.owner, enrollment))
}

pub const database = saved_state.Database<State>.new()

// Users sign in with an email address that they've shown is theirs. Their session is in a cookie.
pub const store_options: saved_state.Options = saved_state.Options {
  members: members.Options {
    token_transport: :cookie,
    names: :confirmed_emails,
    // So that a lead researcher who leaves can be removed by another.
    top_role: Role.lead.rank(),
  },
}
