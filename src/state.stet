// What the server saves, and the rules that it follows. Rows are held in memory, and each change is
// synced to a log on disk before the reply is sent.
import unicode
import server/members
import server/private_rows { Private }
import server/saved_state
import server/store
import ../share/protocol { Protocol }
import ../share/study { Calendar, Details }
import ./enrollment { Enrollment }
import ./gaps
import ./lab_time
import ./roles { Role }
import ./visit_rules

// A form shows the message that follows each `where`.
pub type UserName = Text
  where not it.is_blank() and it.char_count() <= 100, "Enter a name of up to 100 characters."

// A study is a draft until it's opened, and only then can people be enrolled.
pub data Study {
  details: Details,
  calendar: Calendar,
  protocol: Protocol = Protocol {},
  is_open: Bool = false,
}

// An enrollment's owner is the participant's account, or else this.
pub const no_account = ""

pub data EnrollmentIndexes {
  study: store.Index<Text>,
  code: store.Index<(Text, Text)>,     // by study, and then the participant's ID
  account: store.Index<(Text, Text)>,  // by account, and then study
}

pub EnrollmentIndexes is store.Indexes<Text, Private<Enrollment>> {
  fn add_keys(edit self, _id: Text, stored: Private<Enrollment>) {
    enrollment = stored.read_for_index(@study)
    @study.add(enrollment.study_id)
    @code.add_unique((enrollment.study_id, unicode.name_key(enrollment.contact.code)))
    if stored.owner != no_account { @account.add_unique((stored.owner, enrollment.study_id)) }
  }
}

pub type State {
  pub names: store.Table<Text, UserName> = store.Table(),  // by account id
  pub studies: store.Table<Text, Study> = store.Table(),   // by id

  // By id. Only access.stet and the rules below can look inside one.
  pub enrollments: store.Table<Text, Private<Enrollment>, store.InMemory, EnrollmentIndexes> =
    store.Table(),
}

pub State is store.Tables

// Saves a change to an enrollment, which keeps its owner.
pub fn State.put_enrollment(edit self, id: Str, take enrollment: Enrollment) {
  stored = @enrollments.get(id) else panic("it was read in this change")
  @enrollments.put(id, Private(stored.owner, enrollment))
}

pub const database = saved_state.Database<State>.new()

// Users sign in with an email address that they've shown is theirs. Their session is in a cookie.
pub const store_options: saved_state.Options = saved_state.Options {
  members: members.Options {
    token_transport: :cookie,
    names: :confirmed_emails,
    // So that a lead researcher who leaves can be removed by another.
    top_role: Role.lead.rank(),
  },
}

pub State is saved_state.Stored {
  keeps_members = true
  keeps_jobs = true
  staff_role = Role.assistant.rank()  // The lowest rank for an export that takes `Staff`.

  // This runs after every change, whichever mutation, job or sign-up made it. If a rule is broken,
  // nothing is saved. state.tests breaks each one on purpose.
  fn rules(before: State, after: State, edit tx: saved_state.Tx) {
    State { names, studies, enrollments } = after
    is_staff = tx.role >= Role.assistant.rank()
    is_lead = tx.role >= Role.lead.rank()

    only_own_name = names.all_changes(before.names, (member_id, _, _) => member_id == tx.user_id)
    tx.guard_rule("only staff can set someone else's name", only_own_name or is_staff)

    led_by_lead = studies.all_changes(before.studies, (_, _, _) => is_lead)
    tx.guard_rule("only a lead researcher can create or change a study", led_by_lead)

    sessions_are_fixed = studies.all_changes(before.studies, (_, old_study, new_study) => {
      previous = old_study else return true
      not previous.is_open or new_study?.protocol.sessions.size == previous.protocol.sessions.size
    })

    tx.guard_rule("an open study's sessions aren't added or removed", sessions_are_fixed)

    stays_open = studies.all_changes(before.studies, (id, _, new_study) => {
      new_study?.is_open == true or enrollments.count_by(it => it.study, id) == 0
    })

    tx.guard_rule("a study that has participants stays open", stays_open)

    only_own_booking = enrollments.all_changes(before.enrollments, (_, old_row, new_row) => {
      (some(was), some(now)) = (old_row, new_row) else return false
      was.owner == tx.user_id
        and now.owner == tx.user_id
        and contents(now) == Enrollment { ..contents(was), booked: contents(now).booked }
    })

    tx.guard_rule(
      "all that a participant can change is their own booking",
      is_staff or only_own_booking,
    )

    erased_by_lead =
      enrollments.all_changes(before.enrollments, (_, _, new_row) => new_row is not none or is_lead)
    tx.guard_rule("only a lead researcher can erase a participant", erased_by_lead)

    never_overwritten = all_edits(before, after, (was, now) => visit_rules.keeps_days(was, now))
    tx.guard_rule("a recorded day is never overwritten", never_overwritten)

    is_signed = all_edits(before, after, (was, now) => visit_rules.is_signed(was, now, tx.user_id))
    tx.guard_rule("the history keeps who recorded or undid each visit", is_signed)

    has_come = all_edits(before, after, (was, now) => {
      study = studies.get(now.study_id) else return false
      visit_rules.has_come(was, now, lab_time.today(study.calendar, tx.now))
    })

    tx.guard_rule("a new visit isn't in the future, or before the previous one", has_come)
  }

  // These are true of every row, and a new release tests them before it starts.
  fn invariants(before: State, after: State, edit checks: saved_state.Checks) {
    gaps_agree = after.studies.all_new_values(
      before.studies,
      study => study.protocol,
      protocol => gaps.agree(protocol),
    )
    checks.guard_rule("no gap contradicts the others", gaps_agree)

    fits_study = after.enrollments.all_new_values(
      before.enrollments,
      stored => (contents(stored).study_id, contents(stored).visits.size),
      ((study_id, visit_count)) => {
        study = after.studies.get(study_id) else return false
        study.is_open and visit_count <= study.protocol.sessions.size
      },
    )

    checks.guard_rule("an enrollment is in an open study, and only has its sessions", fits_study)
  }
}

// Tests each enrollment that a change has edited, as it was and as it is now.
fn all_edits(before: State, after: State, is_allowed: fn(Enrollment, Enrollment) -> Bool) -> Bool {
  after.enrollments.all_changes(before.enrollments, (_, old_row, new_row) => {
    (some(was), some(now)) = (old_row, new_row) else return true
    is_allowed(contents(was), contents(now))
  })
}

// This is private, so that only the rules can read everyone's rows with it.
fn contents(stored: Private<Enrollment>) -> Enrollment {
  stored.read(private_rows.read_as(stored.owner)) else panic("its owner can read a row")
}
