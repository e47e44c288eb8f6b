// How staff enroll people in a study, correct their details, and take them out of it.
import calls { Edit, Seen }
import smtp
import unicode
import server/backend { After, Staff, Tx }
import server/members
import server/password_reset
import server/private_rows { Private }
import ./access
import ./account_mail
import ./enrollment { Code, Contact, Enrollment, Entry, Event, Note }
import ./holds
import ./lab_time
import ./roles { Role }
import ./state { State, UserName, code_key, database, no_account }
import ./withdrawal

// Returns the enrollment's id. Reading the mail settings needs a port, which a transaction can't
// use, so that's done first, and Enrolling's `save` is the transaction.
export mutation enroll(_: Staff, study_id: Text, contact: Contact) -> After<Enrolling, Text> {
  After(Enrolling { study_id, contact: tidy(contact), can_mail: account_mail.can_send() })
}

data Enrolling { study_id: Text, contact: Contact, can_mail: Bool }

Enrolling is backend.Change {
  fn save(self, staff: Staff, edit db: State, edit tx: Tx) -> Text {
    if not access.study(db, staff, @study_id).is_open {
      fail calls.invalid("This study is still a draft, so nobody can be enrolled yet.")
    }

    id = tx.new_id()
    if @can_mail { renew_invitation(edit tx, staff, @contact.email) }
    owner = account_for(edit db, edit tx, staff, @contact.email, @can_mail)
    entry = Entry { at: tx.now, by: tx.user_id, event: :enrolled }
    enrollment = Enrollment { study_id: @study_id, contact: @contact, history: [entry] }
    check_is_distinct(db, id, owner, enrollment)
    db.enrollments.insert(id, Private(owner, enrollment))
    id
  }
}

// Changing the address moves the dates to that account, and the old one can no longer see them.
export mutation set_contact(
  _: Staff,
  id: Text,
  change: Edit<Contact>,
) -> After<Correcting, Contact> {
  After(Correcting { id, change, can_mail: account_mail.can_send() })
}

data Correcting { id: Text, change: Edit<Contact>, can_mail: Bool }

Correcting is backend.Change {
  fn save(self, staff: Staff, edit db: State, edit tx: Tx) -> Contact {
    var enrollment = access.enrollment(db, staff, @id)
    contact = tidy(@change.over(enrollment.contact))
    if contact == enrollment.contact { return contact }
    if @can_mail and contact.email != enrollment.contact.email {
      renew_invitation(edit tx, staff, contact.email)
    }

    owner = account_for(edit db, edit tx, staff, contact.email, @can_mail)
    enrollment.contact = contact
    enrollment.history.push(Entry { at: tx.now, by: tx.user_id, event: :edited })
    check_is_distinct(db, @id, owner, enrollment)
    db.enrollments.put(@id, Private(owner, enrollment))
    contact
  }
}

export mutation set_withdrawn(
  staff: Staff,
  edit db: State,
  edit tx: Tx,
  id: Text,
  seen: Seen<Int>,
  is_withdrawn: Bool,
  note: Note,
) {
  var enrollment = access.enrollment(db, staff, id)
  seen.check_unchanged(enrollment.revision())
  event: Event = if is_withdrawn { :withdrew } else { :reinstated }
  var entry = Entry { at: tx.now, by: tx.user_id, event, note }
  if enrollment.is_withdrawn == is_withdrawn {
    // A colleague got there first, so only the note is new.
    enrollment.history.push(entry)
    if not note.is_blank() { db.put_enrollment(id, enrollment) }
    return
  }

  study = access.study(db, staff, enrollment.study_id)
  today = lab_time.today(study.calendar, tx.now)
  full = access.full_days(db, study, id, enrollment, tx.now)
  if is_withdrawn {
    withdrawal.withdraw(edit enrollment, study, today, full)
  } else {
    withdrawal.reinstate(edit enrollment, study, today, full)
    if enrollment.booked is some(day) { entry.event = :reinstated_with_booking(day) }
  }

  enrollment.history.push(entry)
  holds.save_afresh(edit db, study, id, enrollment, tx.now)
}

// For someone who was enrolled by mistake, or has asked for their dates to be deleted.
export mutation erase(staff: Staff, edit db: State, id: Text, seen: Seen<Int>) {
  access.check_is_lead(staff)
  enrollment = access.enrollment(db, staff, id)
  seen.check_unchanged(enrollment.revision())
  db.enrollments.remove(id)
  code = enrollment.contact.code
  db.erased_codes.put(code_key(enrollment.study_id, code), code)
}

fn tidy(contact: Contact) -> Contact {
  code = Code.of(unicode.trim(contact.code)) else panic("an ID isn't blank")
  Contact { ..contact, code, email: unicode.trim(contact.email) }
}

// An unused invitation holds its address even after it has expired, so its person couldn't join. A
// colleague's is left for a lead researcher to renew, since it gives them a role.
fn renew_invitation(edit tx: Tx, staff: Staff, email: Str) {
  member = tx.members.by_name(email) else return
  if member.invited and not member.disabled and member.role == Role.participant.rank() {
    _ = password_reset.invite(edit tx, member.name, members.as_staff(staff), database)
  }
}

// Returns the id of the account that has this address, and invites them if there's none.
fn account_for(edit db: State, edit tx: Tx, staff: Staff, email: Str, can_mail: Bool) -> Text {
  if email.is_empty() { return no_account }
  if tx.members.by_name(email) is some(member) { return member.id }
  if smtp.Address.parse(email) is none {
    fail calls.invalid("Enter a valid email address.", field: "email")
  }

  if not can_mail {
    fail calls.invalid("This site can't send an invitation yet. Leave this blank.", field: "email")
  }

  member = password_reset.invite(edit tx, email, members.as_staff(staff), database)

  // The record's name stays out of the account, since the address may be mistyped.
  name = UserName.of(email.cut('@').0) else panic("an address has 1 to 64 characters before its @")
  db.names.put(member.id, name)
  member.id
}

fn check_is_distinct(db: State, id: Str, owner: Str, enrollment: Enrollment) {
  code = code_key(enrollment.study_id, enrollment.contact.code)
  if db.enrollments.find(it => it.code, code) is some((other_id, _)) and other_id != id {
    fail calls.invalid("Someone else in this study has that ID.", field: "code")
  }

  seat = (owner, enrollment.study_id)
  if db.enrollments.find(it => it.account, seat) is some((other_id, _)) and other_id != id {
    fail calls.invalid("Someone with that address is already in this study.", field: "email")
  }
}
