// The forms that enroll someone and correct their details.
import editing { Draft }
import widgets/dialog
import widgets/toasts
import ../../src/enrollment { Contact }
import ../../src/participants
import ./layout { Field }

pub view EnrollDialog(study_id: Text, next_code: Str, on.close) {
  var draft = Draft<Contact>.blank().preset((edit new) => editing.enter(edit new.code, next_code))

  <dialog.Dialog aria-label="Enroll someone" on.close={on.close()}>
    <h2>"Enroll someone"</h2>
    <form
      edits={edit @draft}
      key={study_id}
      on.submit={
        name = @draft.name.text()
        _ = await Server.participants.enroll(study_id, form)
        toasts.show("{name} is enrolled.", kind: :success)
        await on.close()
      }
    >
      <ContactFields contact={edit @draft}/>
      <footer>
        <button type="button" on.click={on.close()}>"Cancel"</button>
        <button class="primary">"Enroll"</button>
      </footer>
    </form>
  </dialog.Dialog>
}

pub view ContactDialog(id: Text, contact: Contact, on.close) {
  var draft = Draft.of(contact)

  <dialog.Dialog aria-label="Edit their details" on.close={on.close()}>
    <h2>"Edit their details"</h2>
    <form
      edits={edit @draft}
      key={id}
      on.submit={
        await Server.participants.set_contact(id, form)
        await on.close()
      }
    >
      <ContactFields contact={edit @draft}/>
      <footer>
        <button type="button" on.click={on.close()}>"Cancel"</button>
        <button class="primary">"Save"</button>
      </footer>
    </form>
  </dialog.Dialog>
}

view ContactFields(edit contact: Draft<Contact>) {
  <div class="field-pair" data-never-store="">
    <Field label="Name" value={edit @contact.name} required autofocus autocomplete="off"/>
    <Field label="Participant ID" value={edit @contact.code} required autocomplete="off"/>
  </div>
  <Field
    label="Email"
    hint="Optional. Whoever has this address can see these dates, and is invited if they have no account."
    type="email"
    value={edit @contact.email}
    autocomplete="off"
    data-never-store=""
  />
}
