// How a post fares with the current hires, in counts that an author may see.
import server/backend { Now, User }
import ./access
import ./lateness
import ./plan { Progress }
import ./posts
import ./rows { Audience, Post, Timing }
import ./state { State }
import ./teams

// Each hire that it's for, or who has read it, is counted in just one of these.
pub data Reach { have_read: Int = 0, on_time: Int = 0, late: Int = 0, unfit: Int = 0 }

export query of_post(user: User, db: State, now: Now, id: Text) -> Reach {
  var reach = Reach {}
  for hire_id in access.current_hire_ids(db, user) {
    reach.count(access.progress_to_count(db, user, hire_id, now), id)
  }

  reach
}

fn Reach.count(edit self, progress: Progress, id: Str) {
  if progress.readings.has(id) { @have_read += 1 }
  slot = progress.plan().first_where(it => it.item.id == id) else return
  match lateness.outlook(progress, slot) {
    :on_time => @on_time += 1
    :late => @late += 1
    :unfit => @unfit += 1
  }
}

// `pushed_late` has the titles of other posts that would no longer be on time for someone.
pub data Forecast { reach: Reach, pushed_late: List<Text> }

// This sorts after every saved id, as the new post's own will.
const unsaved_id = "~"

// What would happen if the post `id`, or a new one, were saved with this timing and audience. It's
// none if the post would be refused, or is withdrawn.
export query forecast(
  user: User,
  db: State,
  now: Now,
  id: Text?,
  timing: Timing,
  audience: Audience,
) -> Forecast? {
  post_id: Text = id else unsaved_id
  all_posts = access.all_posts(db, user)
  if id is not none and not db.is_live(post_id) { return none }

  draft = Post {
    author_id: user.id,
    title: "Draft",
    department: "Draft",
    timing: timing.without_repeats(),
    audience: teams.chosen_audience(db, audience) catch _ { return none },
    timed_at: now,
  }

  posts.check_prerequisites(all_posts, post_id, draft.timing, draft.audience) catch _ {
    return none
  }

  var reach = Reach {}, pushed = Set<Text>()
  for hire_id in access.current_hire_ids(db, user) {
    var progress = access.progress_to_count(db, user, hire_id, now)
    before = troubled_ids(progress)
    if draft.audience.includes(progress.hire.team_ids) or progress.readings.has(post_id) {
      progress.posts[post_id] = draft
    } else {
      progress.posts.swap_remove(post_id)
    }

    reach.count(progress, post_id)
    for other in troubled_ids(progress) {
      if other != post_id and not before.has(other) { pushed.add(progress.post(other).title) }
    }
  }

  Forecast { reach, pushed_late: pushed.keys() }
}

fn troubled_ids(progress: Progress) -> Set<Text> {
  Set.of(lateness.in_trouble(progress).map(slot => copy slot.item.id))
}
