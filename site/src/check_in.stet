// The form that records the day on which someone came.
import time { Date }
import widgets/dialog
import widgets/toasts
import ../../src/attendance
import ../../src/enrollment { Note }
import ./layout { Field }
import ./wording { day_text }

// A screen keeps this from when its button was pressed. So if another assistant checks the person
// in meanwhile, the form doesn't move on to their next session. The screen may have been out of
// date, so its `today` only serves until the form has heard from the server.
pub data Arrival { id: Text, name: Text, session: Int, session_name: Text, today: Date }

pub view CheckInDialog(arrival: Arrival, on.close) {
  var day: Date? = arrival.today
  var is_day_chosen = false
  live lab_today = Server.attendance.lab_today(arrival.id)
  live today = @lab_today else arrival.today

  task follow_today {
    restart on @today

    if not @is_day_chosen { @day = @today }
  }

  action record(note: Note) {
    skip if running

    shown = @day else return
    saved =
      await Server.attendance.check_in(arrival.id, arrival.session, shown, note, @is_day_chosen)
    if saved.is_new {
      toasts.show("{arrival.name} is checked in for {arrival.session_name}.", kind: :success)
    } else {
      when = day_text(saved.day, @today)
      unsaved: Text = if note.is_blank() { "" } else { " Your note was “{note}”." }
      toasts.show(
        "{saved.by} had already recorded this visit, for {when}. Nothing was changed.{unsaved}",
        kind: :warning,
        duration: 0s,
      )
    }

    await on.close()
  }

  <dialog.Dialog aria-label="Check in {arrival.name}" on.close={on.close()}>
    <hgroup>
      <h2>"Check in {arrival.name}"</h2>
      <p>"Session {arrival.session + 1}: {arrival.session_name}"</p>
    </hgroup>
    <form on.submit={record(form)}>
      // This has no `max`, since only the server is sure what day it is.
      <Field
        label="Day they came"
        type="date"
        name="day"
        value={edit @day}
        on.input={@is_day_chosen = true}
        required
      />
      if @day is some(day) { <Warning arrival={arrival} day={day}/> }
      <Field
        label="Note"
        hint="Only staff can see this."
        name="note"
        autocomplete="off"
        data-never-store=""
      />
      <footer>
        <button type="button" on.click={on.close()}>"Cancel"</button>
        <button class="primary" autofocus>"Record visit"</button>
      </footer>
    </form>
  </dialog.Dialog>
}

// What it would mean to record the visit on this day.
view Warning(arrival: Arrival, day: Date) {
  live answer = Server.attendance.preview(arrival.id, arrival.session, day)

  preview = @answer else return
  waiting = if preview.leaves_waiting { " They'll be waiting for a place." } else { "" }

  match preview.verdict {
    :offered => <p class={if preview.leaves_waiting { "alert warning" } else { "alert success" }}>
      "That day is in their window.{waiting}"
    </p>
    :harmless => <p class="alert warning">
      "That day wasn't offered, but they can still keep the rules.{waiting} Say why in the note."
    </p>
    :was_harmless => <p class="alert warning">
      "That day wasn't offered, but it doesn't by itself break the rules. Say why in the note."
    </p>
    :day_is_full => <p class="alert warning">
      "Today is full, so it wasn't offered. Recording it breaks no rule, and takes nobody's place.{waiting} Say why in the note."
    </p>
    :no_room_later => <p class="alert warning">
      "Today wasn't offered, since the days that it leaves for a later session are full.{waiting} Say why in the note."
    </p>
    :breaks_rules => <p class="alert danger">
      "That day is outside their window, so they won't finish within the rules. Say why in the note."
    </p>
    :already_recorded => <p class="alert">"This visit has just been recorded."</p>
    :impossible => {}
  }
}
