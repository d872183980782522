// How teams are shown and chosen, for hires and for posts.
import editing { Draft }
import text_search
import extra/data_table { FilterOption }
import widgets/combobox { Option }
import ../../src/rows { Audience }
import ../../src/teams { Team }

pub view TeamBadges(ids: [Text], teams: [Team]) {
  <span class="facts">
    for team in teams if ids.has(team.id) { <span class="badge team">{team.name}</span> }
  </span>
}

pub view AudienceBadges(audience: Audience, teams: [Team]) {
  match audience {
    :everyone => "Everyone"
    :teams(ids) => <TeamBadges ids={ids} teams={teams}/>
  }
}

pub fn filter_options(teams: [Team]) -> List<FilterOption> {
  teams.map(team => FilterOption { value: team.id, label: team.name })
}

// A team that's deleted meanwhile stays chosen, so that the save is refused and not quietly
// changed.
pub view TeamsField(edit ids: Draft<List<Text>>, teams: [Team]) {
  var search = ""
  live options = teams.map(team => Option { value: team.id, label: team.name })
  live chosen = @ids.map(part => {
    id = part.text()
    @options.first_where(it => it.value == id) else Option { value: id, label: "A deleted team" }
  })

  <div class="two-lines">
    <label for="chosen-teams">"Teams"</label>
    // If nothing matches, Enter would otherwise send the form without the team.
    <combobox.MultiSelect
      id="chosen-teams"
      form-part={edit @ids}
      placeholder={if @chosen.is_empty() { "Find a team" }}
      chosen={@chosen}
      options={@options.filter(it => text_search.contains(it.label, @search))}
      on.search={@search = value}
      on.keydown.enter.prevent={}
      on.change={@ids.set(value.map(option => option.value))}
    />
  </div>
}
