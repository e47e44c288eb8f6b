// A study's gaps, and the form that sets one.
import calls { Seen }
import icons { Icon }
import widgets/dialog
import ../../share/protocol { Days, Gap, Position, Protocol, days_text }
import ../../src/gaps { Combined }
import ../../src/protocols
import ../../src/studies { ShownStudy }
import ./amending { SaveFooter, warning_from }
import ./layout { Field }

pub view GapList(study: ShownStudy, combined: [Combined], may_change: Bool) {
  live protocol = study.protocol
  live decision = calls.deciding_on(@protocol)
  var is_adding = false
  var edited: Gap? = none

  fn close() { (@is_adding, @edited) = (false, none) }

  <section class="card stack">
    <div class="row">
      <h2>"Gaps"</h2>
      if may_change {
        <button class="end" on.click={@is_adding = true}>
          <Icon name={icons.plus}/>"Add a gap"
        </button>
      }
    </div>
    if @protocol.gaps.is_empty() {
      <p class="empty">"There are no gaps yet, so the sessions only have to be taken in order."</p>
    }
    <ul class="list gaps">
      for gap in @protocol.gaps key (gap.from, gap.to) {
        pair = "{@protocol.sessions[gap.from]} to {@protocol.sessions[gap.to]}"
        <li>
          <GapText gap={gap} protocol={@protocol} combined={combined}/>
          if may_change {
            <button class="ghost icon" aria-label="Edit {pair}" on.click={@edited = gap}>
              <Icon name={icons.pencil}/>
            </button>
            <button
              class="ghost icon"
              aria-label="Remove {pair}"
              on.click={
                if await dialog.confirm(
                  "Remove the gap from {pair}?",
                  accept: "Remove gap",
                  is_destructive: true,
                ) {
                  await Server.protocols.remove_gap(study.id, @decision.seen, gap.from, gap.to)
                }
              }
            >
              <Icon name={icons.trash_2}/>
            </button>
          }
        </li>
      }
    </ul>
    if @is_adding or @edited is not none {
      <GapDialog id={study.id} protocol={@protocol} edited={@edited} on.close={close()}/>
    }
  </section>
}

view GapText(gap: Gap, protocol: Protocol, combined: [Combined]) {
  live in_effect = combined.first_where(it => gap.joins(it.from, it.to))

  <div>
    <p>
      <b>{protocol.sessions[gap.to]}</b>
      " is {days_text(gap.least, gap.most)} after "
      <b>{protocol.sessions[gap.from]}</b>
    </p>
    if @in_effect is some(real) and (real.least != gap.least or real.most != gap.most) {
      <small>"The other gaps narrow this to {days_text(real.least, real.most)}."</small>
    }
  </div>
}

view GapDialog(id: Text, protocol: Protocol, edited: Gap?, on.close) {
  live decision = calls.deciding_on(protocol)
  live title = if edited is none { "Add a gap" } else { "Edit the gap" }
  var from: Int = edited?.from else first_untied(protocol) - 1
  var to: Int = edited?.to else first_untied(protocol)
  var warning = ""

  // `from` and `to` are positions in this list, and would mean other sessions in a newer one.
  var sessions = protocol.sessions

  action save(least: Days, most: Days?) {
    skip if running

    if @sessions != protocol.sessions {
      fail calls.invalid(
        "Someone has changed the sessions since you opened this. Cancel, and start again."
      )
    }

    @warning = await warning_from(
      () => await Server.protocols.set_gap(id, @decision.seen, @from, @to, least, most, @warning)
    )
    if @warning.is_empty() { await on.close() }
  }

  <dialog.Dialog aria-label={@title} on.close={on.close()}>
    <h2>{@title}</h2>
    <form on.submit={save(form)} on.input={@warning = ""}>
      <div class="field-pair">
        <label>
          "From"
          <select
            disabled={edited is not none}
            value={edit @from}
            on.change={@to = max(@to, @from + 1)}
          >
            for i in 0..@sessions.size - 1 {
              <option value={i}>{@sessions[i]}</option>
            }
          </select>
        </label>
        <label>
          "To"
          <select disabled={edited is not none} value={edit @to}>
            for i in @from + 1..@sessions.size {
              <option value={i}>{@sessions[i]}</option>
            }
          </select>
        </label>
        <Field
          label="Smallest gap"
          hint="In days. 0 is the same day."
          name="least"
          type="number"
          value={edited?.least}
          required
          autofocus
        />
        <Field
          label="Largest gap"
          hint="Leave it blank for no limit."
          name="most"
          type="number"
          value={edited?.most}
        />
      </div>
      if edited is none
          and @sessions == protocol.sessions
          and protocol.gaps.first_where(gap => gap.joins(@from, @to)) is some(old_gap) {
        <p class="alert">"This replaces their gap of {days_text(old_gap.least, old_gap.most)}."</p>
      }
      <SaveFooter label="Save gap" warning={@warning}>
        <button type="button" on.click={on.close()}>"Cancel"</button>
      </SaveFooter>
    </form>
  </dialog.Dialog>
}

// The first session that no gap leads to, which is the likeliest to need one.
fn first_untied(protocol: Protocol) -> Int {
  for session in 1..protocol.sessions.size {
    if not protocol.gaps.any(gap => gap.to == session) { return session }
  }

  protocol.sessions.size - 1
}
