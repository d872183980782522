// The coordinators' table of accounts.
import avatar { Avatar }
import editing { Draft }
import icons { Icon }
import locale
import extra/data_table { DataTable }
import widgets/dialog
import widgets/menus { Menu, MenuItem }
import widgets/toasts
import ../../src/invitations { InvitationChanges }
import ../../src/people { Person }
import ../../src/roles { Role }
import ../../src/rows { UserName }
import ../../src/teams
import ./hire_forms { EnrollDialog }
import ./invitation_parts { InvitationLabel, invite_again }
import ./layout { Field, FormButtons, Shell }

view PeopleScreen() at "/people" in Shell {
  live everyone = await Server.people.list()
  live all_teams = await Server.teams.list()
  live columns = [
    data_table.column("name", "Name"),
    data_table.column("email", "Email"),
    data_table.column("role", "Role", filter: true),
    data_table.column("status", "Status", has_data: false),
    data_table.actions_column("Actions"),
  ]
  live table = data_table.table(@everyone, person => person.id, @columns, default_sort: "name")
  var is_inviting = false
  var enrolling: Person? = none
  var renaming_id: Text? = none

  <title>"People"</title>
  <header>
    <hgroup>
      <h1>"People"</h1>
      <p>"Hires read, authors write, and coordinators set the pace."</p>
    </hgroup>
    <button class="primary" on.click={@is_inviting = true}>
      <Icon name={icons.mail}/>"Invite a colleague"
    </button>
  </header>
  <DataTable table={@table} label="Accounts">
    view cell(person, field) {
      match field {
        "name" => <span class="facts">
          <Avatar name={person.name}/><strong>{person.name}</strong>
        </span>
        "status" => <Status person={person} on.enroll={@enrolling = person}/>
        "actions" => <PersonMenu person={person} on.rename={@renaming_id = person.id}/>
        else => "{@table.cell_text(person, field)}"
      }
    }
  </DataTable>
  if @is_inviting { <InviteDialog on.close={@is_inviting = false}/> }
  if @enrolling is some(person) {
    <EnrollDialog
      id={person.id}
      name={person.name}
      teams={@all_teams}
      on.close={@enrolling = none}
    />
  }
  if @everyone.first_where(it => it.id == @renaming_id) is some(person) {
    <RenameDialog person={person} on.close={@renaming_id = none}/>
  }
}

view Status(person: Person, on.enroll) {
  if person.is_disabled {
    <span class="status">"Disabled"</span>
  } else if person.invitation is not none or person.needs_schedule {
    <span class="facts">
      if person.invitation is some(status) { <InvitationLabel status={status}/> }
      if person.needs_schedule {
        <button class="small" on.click={on.enroll()}>"Set a start date"</button>
      }
    </span>
  } else {
    <span class="status success">"Active"</span>
  }
}

view PersonMenu(person: Person, on.rename) {
  <Menu class="ghost icon" aria-label="Change {person.email}">
    view label() { <Icon name={icons.ellipsis}/> }
    <MenuItem on.click={on.rename()}>"Change name"</MenuItem>
    if person.may_change_access {
      for role in Role.all.filter(it => it != person.role) key role {
        <MenuItem on.click={announce(await Server.people.set_role(person.id, role))}>
          "Make {role.name}"
        </MenuItem>
      }
      if person.invitation is not none {
        <MenuItem on.click={await invite_again(person.id)}>"Send the invitation again"</MenuItem>
        <MenuItem on.click={await Server.people.withdraw(person.id)}>
          "Withdraw the invitation"
        </MenuItem>
      } else {
        <MenuItem
          on.click={announce(await Server.people.set_disabled(person.id, not person.is_disabled))}
        >
          if person.is_disabled { "Enable" } else { "Disable" }
        </MenuItem>
      }
    }
  </Menu>
}

fn announce(changes: InvitationChanges) {
  if changes.has_new_link {
    toasts.show("Their old link no longer works, and a new invitation is on its way.")
  }

  names = locale.list(changes.withdrawn)
  message = match changes.withdrawn.size {
    0 => return
    1 => "The invitation for {names} has been withdrawn."
    else => "The invitations for {names} have been withdrawn."
  }

  // It stays until it's dismissed, since their names are nowhere else now.
  toasts.show(message, kind: :warning, duration: 0s)
}

view RenameDialog(person: Person, on.close) {
  var draft = Draft<UserName>.of(person.name)

  <dialog.Dialog aria-label="Rename {person.name}" on.close={on.close()}>
    <form
      edits={edit @draft}
      key={person.id}
      on.submit={
        await Server.people.rename(person.id, form)
        on.close()
      }
    >
      <h2>"Rename {person.name}"</h2>
      <Field label="New name" value={edit @draft} required autocomplete="off"/>
      <small class="muted">"This is the account for {person.email}."</small>
      <FormButtons accept="Save" on.cancel={on.close()}/>
    </form>
  </dialog.Dialog>
}

view InviteDialog(on.close) {
  <dialog.Dialog aria-label="New colleague" on.close={on.close()}>
    <form
      on.submit={
        _ = await Server.people.invite(form)
        toasts.show("Their invitation is on its way.", kind: :success)
        on.close()
      }
    >
      <h2>"New colleague"</h2>
      <Field label="Their name" name="name" required autocomplete="off"/>
      <Field label="Their email" name="email" type="email" required autocomplete="off"/>
      <label>
        "Their role"
        <select name="role">
          <option value={Role.author}>"Author"</option>
          <option value={Role.coordinator}>"Coordinator"</option>
        </select>
      </label>
      <small class="muted">
        "A coordinator can demote or disable any other, including you. To invite a hire, go to Hires."
      </small>
      <FormButtons accept="Invite" on.cancel={on.close()}/>
    </form>
  </dialog.Dialog>
}
