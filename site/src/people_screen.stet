// The coordinator's list of accounts.
import icons { Icon }
import extra/data_table { DataTable, FilterOption }
import widgets/menus
import ../../src/people { Person }
import ../../src/programs { ListedProgram }
import ../../src/roles { Role }
import ./layout { Shell }
import ./people_dialogs { InviteDialog, PositionDialog, role_label }

view PeopleScreen() at "/people" in Shell {
  live everyone = await Server.people.list()
  live trades = await Server.programs.list()
  live role_options =
    Role.all.map(role => FilterOption { value: role.name, label: role_label(role) })
  live columns = [
    data_table.column("name", "Name"),
    data_table.column("email", "Email"),
    data_table.column("position.role", "Role", options: @role_options),
    data_table.column("status", "Account"),
    data_table.actions_column("Change", width: 170),
  ]
  live table =
    data_table.table(@everyone, person => person.id, @columns, default_sort: "position.role,name")
  var is_inviting = false
  var edited_id: Text? = none

  <title>"People"</title>
  <header>
    <hgroup>
      <h1>"People"</h1>
      <p>"Invite people, or give a role to those who have joined by themselves."</p>
    </hgroup>
    <button class="primary" on.click={@is_inviting = true}>
      <Icon name={icons.user_plus}/>"Invite someone"
    </button>
  </header>
  <DataTable table={@table} label="People">
    view cell(person, field) {
      match field {
        "position.role" => <RoleCell person={person} trades={@trades}/>
        "status" => match person.status {
          :active => <span class="status success">"Active"</span>
          :invited => <span class="status">"Invited"</span>
          :disabled => <span class="status danger">"Disabled"</span>
        }
        "actions" => if person.may_change {
          <Actions person={person} on.change_role={@edited_id = person.id}/>
        }
        else => "{@table.cell_text(person, field)}"
      }
    }
  </DataTable>
  if @is_inviting {
    <InviteDialog trades={@trades} on.close={@is_inviting = false}/>
  }
  if @everyone.first_where(person => person.id == @edited_id) is some(edited) {
    <PositionDialog person={edited} trades={@trades} on.close={@edited_id = none}/>
  }
}

view RoleCell(person: Person, trades: [ListedProgram]) {
  live role = person.position.role

  <span class={if @role is :newcomer { "badge warning" }}>
    {role_label(@role)}
  </span>
  for trade in trades if trade.id == person.position.program_id {
    <span class="muted">" · {trade.outline.name}"</span>
  }
}

view Actions(person: Person, on.change_role) {
  live is_disabled = person.status is :disabled

  <div class="row">
    <button
      class="small"
      aria-label="Change the role of {person.email}"
      on.click={on.change_role()}
    >
      "Change role"
    </button>
    <menus.Menu class="ghost icon small" aria-label="More for {person.email}">
      view label() { <Icon name={icons.ellipsis}/> }
      <menus.MenuItem on.click={await Server.people.set_disabled(person.id, not @is_disabled)}>
        if @is_disabled { "Enable account" } else { "Disable account" }
      </menus.MenuItem>
      if person.status is :invited {
        <menus.MenuItem on.click={await Server.people.withdraw(person.id)}>
          "Withdraw invitation"
        </menus.MenuItem>
      }
    </menus.Menu>
  </div>
}
