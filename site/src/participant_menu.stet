// The rarer things that staff do to a participant's record.
import calls { Seen }
import icons { Icon }
import router
import time { Date }
import widgets/dialog
import widgets/menus
import ../../src/attendance
import ../../src/participants
import ../../src/records { Record }
import ./contact_forms { ContactDialog }
import ./layout { Field }
import ./wording { day_text }

pub view ParticipantMenu(record: Record, may_erase: Bool) {
  live outlook = record.outlook
  live decision = calls.deciding_on(record.revision)
  var is_editing = false
  var is_withdrawing = false

  action undo(session: Int, day: Date) {
    skip if running

    title = "Undo the check-in for {@outlook.sessions[session].name}?"
    detail =
      "It's recorded for {day_text(day, @outlook.today)}. The history will show that you undid it."
    if await dialog.confirm(title, detail, accept: "Undo", is_destructive: true) {
      await Server.attendance.undo(@outlook.id, @decision.seen, session, day)
    }
  }

  action erase() {
    skip if running

    (title, study_id) = ("Erase {record.contact.name} from this study?", copy record.study_id)
    detail = "Their dates and their history go for good. To keep those, withdraw them instead."
    if await dialog.confirm(title, detail, accept: "Erase", is_destructive: true) {
      await Server.participants.erase(@outlook.id, @decision.seen)
      router.push("/studies/{study_id}")
    }
  }

  <menus.Menu class="icon" aria-label="More about this participant">
    view label() { <Icon name={icons.ellipsis}/> }
    <menus.MenuItem on.click={@is_editing = true}>"Edit their details"</menus.MenuItem>
    if @outlook.sessions.get(@outlook.next - 1)?.attended is some(day) {
      <menus.MenuItem on.click={undo(@outlook.next - 1, day)}>
        "Undo the last check-in"
      </menus.MenuItem>
    }
    if @outlook.status is :withdrawn {
      <menus.MenuItem
        on.click={Server.participants.set_withdrawn(@outlook.id, @decision.seen, false, "")}
      >
        "Reinstate them"
      </menus.MenuItem>
    } else {
      <menus.MenuItem on.click={@is_withdrawing = true}>"Withdraw them"</menus.MenuItem>
    }
    if may_erase {
      <menus.MenuItem on.click={erase()}>"Erase their record"</menus.MenuItem>
    }
  </menus.Menu>
  if @is_editing {
    <ContactDialog id={@outlook.id} contact={record.contact} on.close={@is_editing = false}/>
  }
  if @is_withdrawing {
    <WithdrawDialog record={record} seen={@decision.seen} on.close={@is_withdrawing = false}/>
  }
}

view WithdrawDialog(record: Record, seen: Seen<Int>, on.close) {
  <dialog.Dialog aria-label="Withdraw {record.contact.name}" on.close={on.close()}>
    <hgroup>
      <h2>"Withdraw {record.contact.name}"</h2>
      <p>"Their dates are kept, and they're offered no more days."</p>
    </hgroup>
    <form
      on.submit={
        await Server.participants.set_withdrawn(record.outlook.id, seen, true, form)
        await on.close()
      }
    >
      <Field
        label="Note"
        hint="Only staff can see this."
        name="note"
        autofocus
        autocomplete="off"
        data-never-store=""
      />
      <footer>
        <button type="button" on.click={on.close()}>"Cancel"</button>
        <button class="danger">"Withdraw"</button>
      </footer>
    </form>
  </dialog.Dialog>
}
