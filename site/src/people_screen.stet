// The manager's list of accounts. For anyone else the query is refused, and they get the error
// page.
import icons { Icon }
import extra/data_table
import widgets/dialog
import widgets/menus { Menu, MenuItem }
import widgets/toasts
import ../../src/people { Person }
import ../../src/roles { Role }
import ./layout { Field, FormFooter, Shell }

view PeopleScreen() at "/people" in Shell {
  live everyone = await Server.people.list()
  live columns = [
    data_table.column("name", "Name"),
    data_table.column("email", "Email"),
    data_table.column("role", "Role"),
    data_table.actions_column("Actions"),
  ]
  live table = data_table.table(@everyone, person => person.id, @columns, default_sort: "name")
  var is_inviting = false

  <title>"People"</title>
  <header>
    <hgroup>
      <h1>"People"</h1>
      <p>"Curators vote, collections managers keep the records, and observers only read."</p>
    </hgroup>
    <button class="primary" on.click={@is_inviting = true}>
      <Icon name={icons.plus}/>"Invite someone"
    </button>
  </header>
  <data_table.DataTable table={@table} label="Accounts">
    view cell(person, field) {
      match field {
        "role" => <RoleCell person={person}/>
        "actions" => if person.may_change { <PersonMenu person={person}/> }
        else => "{@table.cell_text(person, field)}"
      }
    }
  </data_table.DataTable>
  if @is_inviting { <InvitationDialog on.close={@is_inviting = false}/> }
}

view RoleCell(person: Person) {
  <span class="row">
    {person.role.title}
    if person.is_invited { <span class="badge">"Invited"</span> }
    if person.is_disabled { <span class="badge danger">"Disabled"</span> }
  </span>
}

const on_joining = "They will count among “all curators” on every waiting request."
const on_leaving = "They keep a seat on each waiting request that they opposed or abstained on. On the others they stop counting, and fewer votes may be needed."

view PersonMenu(person: Person) {
  live if_curator = if person.role is :curator { on_leaving } else { "" }

  fn give(role: Role) {
    detail = if role is :curator { on_joining } else { @if_curator }
    if await dialog.confirm(
      "Change {person.name}'s role to {role.name}?",
      detail: detail,
      accept: "Change role",
    ) {
      await Server.people.set_role(person.id, role)
    }
  }

  fn disable() {
    if await dialog.confirm(
      "Disable {person.name}'s account?",
      detail: @if_curator,
      accept: "Disable",
      is_destructive: true,
    ) {
      await Server.people.set_disabled(person.id, true)
    }
  }

  <Menu class="ghost icon small" aria-label="Change {person.email}">
    view label() { <Icon name={icons.ellipsis}/> }
    for role in Role.all if role != person.role {
      <MenuItem on.click={await give(role)}>"Make {role.name}"</MenuItem>
    }
    if person.is_disabled {
      <MenuItem on.click={Server.people.set_disabled(person.id, false)}>"Enable account"</MenuItem>
    } else {
      <MenuItem on.click={await disable()}>"Disable account"</MenuItem>
    }
    if person.is_invited {
      <MenuItem on.click={Server.people.withdraw(person.id)}>"Withdraw invitation"</MenuItem>
    }
  </Menu>
}

table role_hint(role: Role) -> Str {
  :observer => "An observer reads everything, and changes nothing."
  :curator  => "A curator counts toward the votes needed as soon as they're invited."
  :manager  => "A manager has no vote, and can demote or disable any other manager, including you."
}

view InvitationDialog(on.close) {
  var role = Role.curator

  <dialog.Dialog aria-label="Invitation" on.close={on.close()}>
    <form
      on.submit={
        await Server.people.invite(form)
        toasts.show("The invitation is on its way.", kind: :success)
        on.close()
      }
    >
      <h2>"Invite someone"</h2>
      <Field label="Their name" name="name" required autocomplete="off"/>
      <Field label="Their email" name="email" type="email" required autocomplete="off"/>
      <label>
        "Their role"
        <select name="role" value={edit @role}>
          for choice in Role.all { <option value={choice}>{choice.title}</option> }
        </select>
      </label>
      <p class="muted">{role_hint(@role)}</p>
      <FormFooter verb="Invite" on.cancel={on.close()}/>
    </form>
  </dialog.Dialog>
}
