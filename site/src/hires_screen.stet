// A coordinator's first screen, with every hire and how they're getting on.
import avatar { Avatar }
import icons { Icon }
import locale
import extra/data_table { DataTable }
import ../../src/invitations { InvitationStatus }
import ../../src/people
import ../../src/reports { Summary }
import ../../src/teams { Team }
import ./hire_forms { AddHireDialog }
import ./invitation_parts { InvitationLabel }
import ./layout { Shell }
import ./team_parts { TeamBadges }

view HiresScreen() at "/hires" in Shell {
  live everyone = await Server.reports.everyone()
  live all_teams = await Server.teams.list()
  live invited = await Server.people.open_invitations()
  live current = @everyone.filter(hire => hire.standing is not :finished)
  var is_adding = false

  <title>"Hires"</title>
  <header>
    <hgroup>
      <h1>"Hires"</h1>
      <p>"Each plan is made afresh from what's been read so far."</p>
    </hgroup>
    <button class="primary" on.click={@is_adding = true}>
      <Icon name={icons.user_plus}/>"Add a hire"
    </button>
  </header>
  <dl class="stats">
    <div><dt>"In their first weeks"</dt><dd>"{@current.size}"</dd></div>
    <div><dt>"Behind on reading"</dt><dd>"{@current.count(it => it.minutes_behind > 0)}"</dd></div>
    <div><dt>"With a late post"</dt><dd>"{@current.count(it => it.late_count > 0)}"</dd></div>
    <div>
      <dt>"With a post that can't fit"</dt><dd>"{@current.count(it => it.unfit_count > 0)}"</dd>
    </div>
  </dl>
  <HiresTable everyone={@everyone} teams={@all_teams} invited={@invited}/>
  if @is_adding {
    <AddHireDialog teams={@all_teams} on.close={@is_adding = false}/>
  }
}

view HiresTable(everyone: List<Summary>, teams: List<Team>, invited: Map<Text, InvitationStatus>) {
  live columns = [
    data_table.column("name", "Hire"),
    data_table.column(
      "team_ids",
      "Teams",
      sortable: false,
      options: team_parts.filter_options(teams),
      cell_class: "wrap",
      searchable: false,  // It would search their ids.
    ),
    data_table.column("start", "Start date"),
    data_table.column("daily_limit", "Daily limit"),
    data_table.column("read_count", "Read"),
    data_table.column("minutes_behind", "Behind by"),
    data_table.column("standing", "Outlook"),
  ]
  live table = data_table.table(everyone, hire => hire.id, @columns, default_sort: "standing")

  <DataTable
    table={@table}
    label="Hires"
    empty="There are no hires yet. Add one, and they'll be invited by email."
  >
    view cell(hire, field) {
      match field {
        "name" => <span class="facts name">
          <Avatar name={hire.name}/>
          <a class="row-link" href="/hires/{hire.id}">{hire.name}</a>
        </span>
        "team_ids" => if hire.team_ids.is_empty() {
          "–"
        } else {
          <TeamBadges ids={hire.team_ids} teams={teams}/>
        }
        "start" => "{locale.date(hire.start)}"
        "daily_limit" => "{hire.daily_limit} min"
        "read_count" => <span class="read">
          <progress
            aria-hidden="true"
            max={max(1, hire.post_count)}
            value={hire.read_count}
          ></progress>
          "{hire.read_count} of {hire.post_count}"
        </span>
        "minutes_behind" => if hire.minutes_behind > 0 { "{hire.minutes_behind} min" } else { "–" }
        else => <Outlook hire={hire} invitation={invited.get(hire.id)}/>
      }
    }
  </DataTable>
}

view Outlook(hire: Summary, invitation: InvitationStatus?) {
  <span class="facts">
    if invitation is some(status) { <InvitationLabel status={status}/> }
    if hire.unfit_count > 0 {
      <span class="badge danger">"{hire.unfit_count} can't fit"</span>
    }
    if hire.late_count > 0 { <span class="badge warning">"{hire.late_count} late"</span> }
    if hire.standing is :on_track { <span class="badge success">"On track"</span> }
    if hire.standing is :all_read { <span class="badge success">"All read"</span> }
    if hire.standing is :finished { <span class="badge">"Finished"</span> }
  </span>
}
