// A study's sessions, which a lead researcher can add, rename, reorder and remove.
import calls
import icons { Icon }
import extra/sortable { Sortable }
import widgets/dialog
import ../../src/protocols
import ../../src/studies { ShownStudy }
import ./layout { Field }

pub view SessionList(study: ShownStudy, may_change: Bool) {
  live names = study.protocol.sessions.map(name => Text(name))
  live decision = calls.deciding_on(study.protocol)

  <section class="card stack">
    <h2>"Sessions"</h2>
    if may_change and not study.is_open {
      <Sortable
        items={@names}
        id={name => name}
        name={name => name}
        label="Sessions"
        on.move={Server.protocols.move_session(
          study.id, @decision.seen, value.from.index, value.to.index,
        )}
      >
        view row(name) {
          <SessionRow study={study} name={name} may_rename may_remove={@names.size > 2}/>
        }
      </Sortable>
      <form
        class="row"
        on.submit={
          await Server.protocols.add_session(study.id, form)
          form.reset()
        }
      >
        <div>
          <input
            name="name"
            aria-label="New session"
            placeholder="New session"
            required
            autocomplete="off"
          />
        </div>
        <button>"Add"</button>
      </form>
    } else {
      <ol class="list">
        for name in @names {
          <li><SessionRow study={study} name={name} may_rename={may_change}/></li>
        }
      </ol>
    }
  </section>
}

view SessionRow(study: ShownStudy, name: Str, may_rename: Bool = false, may_remove: Bool = false) {
  live position = study.protocol.sessions.find_where(other => other == name) else 0
  live decision = calls.deciding_on(study.protocol)
  var is_renaming = false

  <div class="session">
    <span class="session-number">{@position + 1}</span>
    <span class="session-name">{name}</span>
    if may_rename {
      <button class="ghost icon" aria-label="Rename {name}" on.click={@is_renaming = true}>
        <Icon name={icons.pencil}/>
      </button>
    }
    if may_remove {
      <button
        class="ghost icon"
        aria-label="Remove {name}"
        on.click={
          if await dialog.confirm(
            "Remove {name} and its gaps?",
            accept: "Remove session",
            is_destructive: true,
          ) {
            await Server.protocols.remove_session(study.id, @decision.seen, @position)
          }
        }
      >
        <Icon name={icons.trash_2}/>
      </button>
    }
  </div>
  if @is_renaming {
    <dialog.Dialog aria-label="Rename this session" on.close={@is_renaming = false}>
      <h2>"Rename this session"</h2>
      <form
        on.submit={
          await Server.protocols.rename_session(study.id, @decision.seen, @position, form)
          @is_renaming = false
        }
      >
        <Field
          label="Name"
          hint="Participants see this name."
          name="name"
          value={name}
          required
          autofocus
        />
        <footer>
          <button type="button" on.click={@is_renaming = false}>"Cancel"</button>
          <button class="primary">"Rename"</button>
        </footer>
      </form>
    </dialog.Dialog>
  }
}
