// The staff's list of accounts. For anyone else the query is refused, and they get the error page.
import icons { Icon }
import extra/data_table { Column, FilterOption }
import widgets/dialog
import widgets/menus
import widgets/toasts
import ../../src/account
import ../../src/people { Person }
import ../../src/roles { Role }
import ./layout { Field }
import ./shell { Shell }

table role_label(role: Role) -> Str {
  :participant => "Participant"
  :assistant   => "Assistant"
  :lead        => "Lead researcher"
}

fn people_columns() -> List<Column> {
  roles = Role.all.map(role => FilterOption { value: role.name, label: role_label(role) })
  [
    data_table.column("name", "Name"),
    data_table.column("email", "Email"),
    data_table.column("role", "Role", options: roles),
    data_table.actions_column("Actions"),
  ]
}

view PeopleScreen() at "/people" in Shell {
  live everyone = await Server.people.list()
  live me = await Server.account.me()
  live columns = people_columns()
  live table = data_table.table(@everyone, person => person.id, @columns, default_sort: "-role")
  var is_inviting = false

  <title>"People"</title>
  <header>
    <hgroup>
      <h1>"People"</h1>
      <p>"Everyone who has an account. To add a participant, enroll them in a study."</p>
    </hgroup>
    if @me.is_lead {
      <button class="primary" on.click={@is_inviting = true}>
        <Icon name={icons.user_plus}/>"Invite a colleague"
      </button>
    }
  </header>
  <data_table.DataTable table={@table} label="People">
    view cell(person, field) {
      match field {
        "name" => <PersonName person={person}/>
        "email" => "{person.email}"
        "role" => "{role_label(person.role)}"
        else => if person.may_change { <PersonMenu person={person} is_lead={@me.is_lead}/> }
      }
    }
  </data_table.DataTable>
  if @is_inviting { <InviteDialog on.close={@is_inviting = false}/> }
}

view PersonName(person: Person) {
  "{person.name} "
  if person.is_disabled {
    <span class="badge danger">"Disabled"</span>
  } else if person.is_invited {
    <span class="badge">"Invited"</span>
  }
}

view PersonMenu(person: Person, is_lead: Bool) {
  action invite_again() {
    skip if running

    await Server.people.invite_again(person.id)
    toasts.show("A new link is on its way to {person.email}.", kind: :success)
  }

  <menus.Menu class="ghost icon" aria-label="Change {person.email}">
    view label() { <Icon name={icons.ellipsis}/> }
    for role in Role.all.filter(it => is_lead and it != person.role) key role {
      <menus.MenuItem on.click={Server.people.set_role(person.id, role)}>
        "Make {role_label(role).lower_ascii()}"
      </menus.MenuItem>
    }
    <menus.MenuItem on.click={Server.people.set_disabled(person.id, not person.is_disabled)}>
      if person.is_disabled { "Enable" } else { "Disable" }
    </menus.MenuItem>
    if person.is_invited {
      <menus.MenuItem on.click={invite_again()}>"Invite again"</menus.MenuItem>
      <menus.MenuItem on.click={Server.people.withdraw(person.id)}>
        "Delete the invitation"
      </menus.MenuItem>
    }
  </menus.Menu>
}

view InviteDialog(on.close) {
  <dialog.Dialog aria-label="Invite a colleague" on.close={on.close()}>
    <h2>"Invite a colleague"</h2>
    <form
      on.submit={
        await Server.people.invite(form)
        await on.close()
      }
    >
      <Field label="Their name" name="name" required autofocus autocomplete="off"/>
      <Field label="Their email" name="email" type="email" required autocomplete="off"/>
      <label>
        "Their role"
        <select name="role">
          for role in [Role.assistant, Role.lead] key role {
            <option value={role}>{role_label(role)}</option>
          }
        </select>
      </label>
      <p class="muted">
        "Both see every participant's dates. A lead researcher can also change studies, and demote or disable any other lead, including you."
      </p>
      <footer>
        <button type="button" on.click={on.close()}>"Cancel"</button>
        <button class="primary">"Invite"</button>
      </footer>
    </form>
  </dialog.Dialog>
}
