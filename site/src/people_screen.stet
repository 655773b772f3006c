// The admins' list of accounts. For anyone else the query is refused, and they get the error page.
import avatar { Avatar }
import icons { Icon }
import extra/data_table
import widgets/dialog
import widgets/menus
import widgets/toasts
import ../../share/roles { Role }
import ../../src/people { Person }
import ./layout { Field }
import ./shell { Shell }

view PeopleScreen() at "/people" in Shell {
  live everyone = await Server.people.list()
  live columns = [
    data_table.column("name", "Name"),
    data_table.column("email", "Email"),
    data_table.column("role", "Role"),
    data_table.actions_column("Change"),
  ]
  live table = data_table.table(@everyone, person => person.id, @columns, default_sort: "name")
  var is_inviting = false

  <title>"People"</title>
  <header>
    <hgroup>
      <h1>"People"</h1>
      <p>"Give nobody two crew accounts, or they could confirm their own work."</p>
    </hgroup>
    <button class="primary" on.click={@is_inviting = true}>
      <Icon name={icons.user_plus}/>
      "Invite someone"
    </button>
  </header>
  <data_table.Table table={@table} label="People" cell={PersonCell}/>
  <data_table.Footer table={@table}/>
  if @is_inviting { <InviteDialog on.close={@is_inviting = false}/> }
}

view PersonCell(person: Person, field: Text) {
  match field {
    "name" => <span class="row">
      <Avatar name={person.name}/>
      {person.name}
      if person.is_invited { <span class="badge">"Invited"</span> }
      if person.is_disabled { <span class="badge danger">"Disabled"</span> }
    </span>
    "email" => "{person.email}"
    "role" => "{person.role.label}"
    else => if person.may_change { <PersonMenu person={person}/> }
  }
}

view PersonMenu(person: Person) {
  <menus.Menu class="ghost icon" aria-label="Change {person.email}">
    view label() { <Icon name={icons.ellipsis}/> }
    for role in Role.all {
      <menus.RadioItem
        checked={role == person.role}
        on.click={await Server.people.set_role(person.id, role)}
      >
        {role.label}
      </menus.RadioItem>
    }
    <hr/>
    <menus.MenuItem on.click={await Server.people.set_disabled(person.id, not person.is_disabled)}>
      if person.is_disabled { "Enable" } else { "Disable" }
    </menus.MenuItem>
    if person.is_invited {
      <menus.MenuItem on.click={await Server.people.withdraw(person.id)}>
        "Withdraw the invitation"
      </menus.MenuItem>
    }
  </menus.Menu>
}

view InviteDialog(on.close) {
  <dialog.Dialog aria-label="Invitation" on.close={on.close()}>
    <form
      on.submit={
        await Server.people.invite(form)
        toasts.show("The invitation is on its way.", kind: :success)
        on.close()
      }
    >
      <h2>"Invite someone"</h2>
      <Field label="Their name" name="name" required autocomplete="off"/>
      <Field label="Their email" name="email" type="email" required autocomplete="off"/>
      <label>
        "Their role"
        <select name="role" value="technician">
          for role in Role.all { <option value={role.name}>{role.label}</option> }
        </select>
      </label>
      <ul class="muted">
        for role in Role.all { <li><b>"{role.label}: "</b> "{role.duties}."</li> }
      </ul>
      <p class="muted">"An admin can demote or disable any other admin, including you."</p>
      <footer>
        <button type="button" on.click={on.close()}>"Cancel"</button>
        <button class="primary">"Invite"</button>
      </footer>
    </form>
  </dialog.Dialog>
}
