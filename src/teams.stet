// The teams, which a coordinator looks after.
import calls { Edit, Seen }
import fields
import unicode
import server/backend { Staff, Tx, User }
import ./access
import ./rows { TeamName }
import ./state { State }

pub data Team { key id: Text, name: TeamName }

pub Team is fields.Fields

// This is all that an author learns about the teams.
export query list(user: User, db: State) -> List<Team> {
  in_name_order(access.all_teams(db, user).map((id, name) => Team { id, name }))
}

fn in_name_order(teams: [Team]) -> List<Team> {
  teams.sorted_by(team => unicode.name_key(team.name))
}

export mutation add(_: Staff, edit db: State, edit tx: Tx, name: TeamName) -> Text {
  id = tx.new_id()
  db.teams.insert(id, free_name(db, id, name))
  id
}

export mutation rename(staff: Staff, edit db: State, id: Text, change: Edit<TeamName>) -> TeamName {
  name = free_name(db, id, change.over(access.team_name(db, staff, id)))
  db.teams.put(id, name)
  name
}

// Trims the name, and refuses it if a team other than `id` has it.
fn free_name(db: State, id: Str, typed: Str) -> TeamName {
  name = TeamName.of(unicode.trim(typed)) else fail calls.invalid("Enter a name.")
  if db.teams.find(it => it.name_key, unicode.name_key(name)) is some((other_id, taken))
      and other_id != id {
    fail calls.invalid("There's already a team called “{taken}”.")
  }

  name
}

export mutation delete(staff: Staff, edit db: State, seen: Seen<Team>) {
  id = seen.value.id
  seen.check_unchanged(Team { id, name: access.team_name(db, staff, id) })
  db.teams.remove(id)
}
