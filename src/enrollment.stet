// One person's part in one study.

pub type ParticipantName = Text
  where not it.is_blank() and it.char_count() <= 100, "Enter a name of up to 100 characters."

// What the lab's data files call them, such as P007.
pub type Code = Text
  where not it.is_blank() and it.char_count() <= 20, "Enter an ID of up to 20 characters."

// `email` is the address of the account that can see these dates, and is empty if there's none.
pub data Contact { code: Code, name: ParticipantName, email: Text = "" }

pub data Enrollment { study_id: Text, contact: Contact }
