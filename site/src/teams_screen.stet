// The coordinators' table of teams.
import calls
import editing { Draft }
import icons { Icon }
import extra/data_table { DataTable }
import widgets/dialog
import widgets/menus { Menu, MenuItem }
import ../../src/teams { Team, TeamSummary }
import ./layout { Field, FormButtons, Shell }

view TeamsScreen() at "/teams" in Shell {
  live listed = await Server.teams.overview()
  live columns = [
    data_table.column("name", "Team"),
    data_table.column("hire_count", "Current hires"),
    data_table.column("minutes", "Reading"),
    data_table.actions_column("Actions"),
  ]
  live table = data_table.table(@listed, team => team.id, @columns, default_sort: "name")
  var is_adding = false
  var renaming_id: Text? = none

  <title>"Teams"</title>
  <header>
    <hgroup>
      <h1>"Teams"</h1>
      <p>"Reading is what someone in just that team gets, including the posts for everyone."</p>
    </hgroup>
    <button class="primary" on.click={@is_adding = true}>
      <Icon name={icons.plus}/>"Create a team"
    </button>
  </header>
  <DataTable
    table={@table}
    label="Teams"
    empty="There are no teams yet, so every post is for everyone."
  >
    view cell(team, field) {
      match field {
        "name" => <strong>{team.name}</strong>
        "hire_count" => "{team.hire_count}"
        "minutes" => "{team.minutes} min"
        else => <TeamMenu team={team} on.rename={@renaming_id = team.id}/>
      }
    }
  </DataTable>
  if @is_adding { <NewTeamDialog on.close={@is_adding = false}/> }
  if @listed.first_where(it => it.id == @renaming_id) is some(team) {
    <RenameDialog team={team} on.close={@renaming_id = none}/>
  }
}

view TeamMenu(team: TeamSummary, on.rename) {
  live decision = calls.deciding_on(Team { id: team.id, name: team.name })

  fn delete() {
    if await dialog.confirm("Delete {team.name}?", accept: "Delete it", is_destructive: true) {
      await Server.teams.delete(@decision.seen)
    }
  }

  <Menu class="ghost icon" aria-label="Change {team.name}">
    view label() { <Icon name={icons.ellipsis}/> }
    <MenuItem on.click={on.rename()}>"Rename"</MenuItem>
    <MenuItem on.click={await delete()}>"Delete"</MenuItem>
  </Menu>
}

view NewTeamDialog(on.close) {
  <dialog.Dialog aria-label="New team" on.close={on.close()}>
    <form
      on.submit={
        _ = await Server.teams.add(form)
        on.close()
      }
    >
      <h2>"New team"</h2>
      <Field label="Name" name="name" required autocomplete="off"/>
      <FormButtons accept="Create" on.cancel={on.close()}/>
    </form>
  </dialog.Dialog>
}

view RenameDialog(team: TeamSummary, on.close) {
  var draft = Draft.of(team.name)

  <dialog.Dialog aria-label="Rename {team.name}" on.close={on.close()}>
    <form
      edits={edit @draft}
      key={team.id}
      on.submit={
        await Server.teams.rename(team.id, form)
        on.close()
      }
    >
      <h2>"Rename {team.name}"</h2>
      <Field label="New name" value={edit @draft} required autocomplete="off"/>
      <FormButtons accept="Save" on.cancel={on.close()}/>
    </form>
  </dialog.Dialog>
}
