// Records when a change of teams or audience makes an unread post a hire's, since it only arrives
// for them then.
import ./rows { Audience }
import ./state { State }

pub fn after_new_audience(
  edit db: State,
  post_id: Str,
  was: Audience,
  audience: Audience,
  now: Moment,
) {
  for hire_id, hire in db.hires.all().to_map() {
    (was_theirs, is_theirs) = (was.includes(hire.team_ids), audience.includes(hire.team_ids))
    record_if_gained(edit db, hire_id, post_id, was_theirs, is_theirs, now)
  }
}

pub fn after_new_teams(edit db: State, hire_id: Str, was: [Text], team_ids: [Text], now: Moment) {
  for post_id, post in db.posts.all().to_map() {
    (was_theirs, is_theirs) = (post.audience.includes(was), post.audience.includes(team_ids))
    record_if_gained(edit db, hire_id, post_id, was_theirs, is_theirs, now)
  }
}

fn record_if_gained(
  edit db: State,
  hire_id: Str,
  post_id: Str,
  was_theirs: Bool,
  is_theirs: Bool,
  now: Moment,
) {
  if is_theirs and not was_theirs and not db.has_read(hire_id, post_id) {
    db.gained.put((hire_id, post_id), now)
  }
}
