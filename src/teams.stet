// The teams, which a coordinator looks after.
import calls { Edit, Seen }
import fields
import unicode
import server/backend { Staff, Tx, User }
import ./access
import ./account
import ./rows { Audience, TeamName }
import ./state { State }

pub data Team { key id: Text, name: TeamName }

// This is all that an author learns about the teams.
export query list(user: User, db: State) -> List<Team> {
  access.all_teams(db, user)
    .map((id, name) => Team { id, name })
    .sorted_by(team => unicode.name_key(team.name))
}

export query mine(user: User, db: State) -> List<TeamName> {
  access.own_team_names(db, user).sorted_by(name => unicode.name_key(name))
}

// `minutes` is all the reading for someone who's in just this team.
pub data TeamSummary { key id: Text, name: TeamName, hire_count: Int, minutes: Int }

pub TeamSummary is fields.Fields

export query overview(staff: Staff, db: State) -> List<TeamSummary> {
  current = access.all_hires(db, staff).values().filter(hire => not hire.is_finished)
  posts = db.posts.all().values().filter(post => not post.is_withdrawn)
  db.teams.all().to_map().map((id, name) => TeamSummary {
    id,
    name,
    hire_count: current.count(hire => hire.team_ids.has(id)),
    minutes: posts
      .filter(post => post.audience.includes([id]))
      .sum(post => Int(post.timing.minutes)),
  })
}

// The ids that someone has chosen, each once. Their screen may still offer a team that has gone.
pub fn chosen(db: State, ids: [Text]) -> List<Text> {
  if not ids.all(id => db.teams.has(id)) {
    fail calls.invalid("One of those teams has been deleted. Remove it, and choose again.")
  }

  Set.of(ids).keys()
}

pub fn chosen_audience(db: State, audience: Audience) -> Audience {
  :teams(ids) = audience else return :everyone
  if ids.is_empty() {
    fail calls.invalid("Choose a team, or make the post for everyone.")
  }

  :teams(chosen(db, ids))
}

export mutation add(_: Staff, edit db: State, edit tx: Tx, name: TeamName) -> Text {
  id = tx.new_id()
  db.teams.insert(id, free_name(db, id, name))
  id
}

export mutation rename(staff: Staff, edit db: State, id: Text, change: Edit<TeamName>) -> TeamName {
  name = free_name(db, id, change.over(access.team_name(db, staff, id)))
  db.teams.put(id, name)
  name
}

// Trims the name, and refuses it if a team other than `id` has it.
fn free_name(db: State, id: Str, typed: Str) -> TeamName {
  name = TeamName.of(unicode.trim(typed)) else fail calls.invalid("Enter a name.")
  if db.teams.find(it => it.name_key, unicode.name_key(name)) is some((other_id, taken))
      and other_id != id {
    fail calls.invalid("There's already a team called “{taken}”.")
  }

  name
}

export mutation delete(staff: Staff, edit db: State, seen: Seen<Team>) {
  id = seen.value.id
  seen.check_unchanged(Team { id, name: access.team_name(db, staff, id) })
  if db.hires_in(id).keys().first() is some(hire_id) {
    fail calls.invalid("{account.name_of(db, hire_id)} is in this team, so it can't be deleted.")
  }

  if db.posts_for(id).values().first() is some(post) {
    fail calls.invalid("“{post.title}” is for this team, so it can't be deleted.")
  }

  db.teams.remove(id)
}
