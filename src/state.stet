// What the server saves, and the rules that it follows. Rows are held in memory, and each change is
// synced to a log on disk before the reply is sent.
import time { Date }
import unicode
import server/members
import server/private_rows { Private }
import server/saved_state
import server/store
import ./prerequisites
import ./roles { Role }
import ./rows { Hire, PastDueDay, Post, PostText, Reading, SentInvitation, TeamName, UserName }

pub type State {
  // By user id. Show these to others, and not email addresses.
  pub names: store.Table<Text, UserName> = store.Table(),
  pub posts: store.Table<Text, Post> = store.Table(),  // by id, which puts the oldest first
  // By post id, and owned by the post's author. Only access.stet can look inside one.
  pub texts: store.Table<Text, Private<PostText>> = store.Table(),
  pub hires: store.Table<Text, Hire> = store.Table(),                 // by user id
  pub readings: store.Table<(Text, Text), Reading> = store.Table(),   // by hire id and post id
  pub minutes_read: store.Table<(Text, Date), Size> = store.Table(),  // by hire id and date
  // By hire id and date, the ids of the unread posts that they opened, first opened first. Earlier
  // dates are kept, to tell what was on those days' lists.
  pub begun: store.Table<(Text, Date), List<Text>> = store.Table(),
  // By hire id and post id, when a change of teams or audience last made that unread post theirs.
  pub gained: store.Table<(Text, Text), Moment> = store.Table(),
  pub teams: store.Table<Text, TeamName, store.InMemory, TeamIndexes> = store.Table(),  // by id
  // By user id. Their account says whether it has been accepted.
  pub invitations: store.Table<Text, SentInvitation> = store.Table(),
}

pub State is store.Tables

pub data TeamIndexes { name_key: store.Index<Text> }

pub TeamIndexes is store.Indexes<Text, TeamName> {
  fn add_keys(edit self, _id: Text, name: TeamName) { @name_key.add_unique(unicode.name_key(name)) }
}

pub const database = saved_state.Database<State>.new()

// Users sign in with an email address that they've shown is theirs. Their session is in a cookie.
pub const store_options: saved_state.Options = saved_state.Options {
  members: members.Options {
    token_transport: :cookie,
    names: :confirmed_emails,
    // So that a coordinator who leaves can be removed by another.
    top_role: Role.coordinator.rank(),
  },
}

pub State is saved_state.Stored {
  keeps_members = true
  keeps_jobs = true
  staff_role = Role.coordinator.rank()  // The lowest rank for an export that takes `Staff`.

  // This runs after every change, and if a rule is broken, nothing is saved. Each `proved require`
  // also has `stet prove` show that no mutation can break that rule.
  fn rules(before: State, after: State, edit tx: saved_state.Tx) {
    State {
      names,
      hires,
      teams,
      invitations,
      posts: _,
      texts: _,
      readings: _,
      minutes_read: _,
      begun: _,
      gained: _,
    } = after

    is_coordinator = tx.role >= Role.coordinator.rank()

    // Someone who makes their own account, as the first coordinator does, has no name yet.
    named_by_coordinator = names.all_changes(before.names, (member_id, old_name, _) => {
      is_coordinator or (old_name is none and member_id == tx.user_id)
    })

    kept_named_by_coordinator =
      tx.keeps_rule("only a coordinator can change a name", named_by_coordinator)
    proved require kept_named_by_coordinator

    by_coordinator = hires.all_changes(before.hires, (_, _, _) => is_coordinator)
    kept_by_coordinator = tx.keeps_rule("only a coordinator can set a schedule", by_coordinator)
    proved require kept_by_coordinator

    teams_by_coordinator = teams.all_changes(before.teams, (_, _, _) => is_coordinator)
    kept_teams_by_coordinator =
      tx.keeps_rule("only a coordinator can change a team", teams_by_coordinator)
    proved require kept_teams_by_coordinator

    invited_by_coordinator =
      invitations.all_changes(before.invitations, (_, _, _) => is_coordinator)
    kept_invited_by_coordinator =
      tx.keeps_rule("only a coordinator can change an invitation", invited_by_coordinator)
    proved require kept_invited_by_coordinator

    rules_for_posts(before, after, edit tx)
    rules_for_reading(before, after, edit tx)

    // `invariants` guards these, and tests them on the rows that a release starts with.
    if not tx.skips_proof {
      proved require if before.waits_only_for_live_posts() { after.waits_only_for_live_posts() }
      proved require if before.has_wide_prerequisites() { after.has_wide_prerequisites() }
    }
  }

  // These are tested after every change too, and on the rows that a new release starts with.
  fn invariants(before: State, after: State, edit checks: saved_state.Checks) {
    State { posts, readings, minutes_read, .. } = after
    invariants_for_teams(before, after, edit checks)

    totals_add_up = readings.totals_match(
      before.readings,
      key: reading => (copy reading.hire_id, reading.date),
      amount: reading => reading.minutes,
      totals: minutes_read,
      totals_before: before.minutes_read,
      total: total => total,
    )
    kept_totals_add_up =
      checks.keeps_rule("a day's total is the sum of its readings", totals_add_up)
    proved require kept_totals_add_up

    has_no_circle = posts.all_changes(before.posts, (id, _, _) => {
      not prerequisites.all_before(posts.all().to_map(), id).has(id)
    })

    checks.guard_rule("no post waits for itself", has_no_circle)

    waits_for_live_posts = posts.all_changes(before.posts, (id, _, new_post) => {
      if new_post is some(post) and not post.is_withdrawn {
        post.timing.prerequisites.all(needed => after.is_live(needed))
      } else {
        prerequisites.waiting_for(posts.all().to_map(), id).is_empty()
      }
    })

    checks.guard_rule("no post waits for one that's withdrawn", waits_for_live_posts)
  }
}

fn invariants_for_teams(before: State, after: State, edit checks: saved_state.Checks) {
  State { hires, posts, teams, .. } = after

  hires_teams_exist = hires.all_new_values(
    before.hires,
    hire => copy hire.team_ids,
    ids => ids.all(id => teams.has(id)),
  )
  checks.guard_rule("a hire's teams exist", hires_teams_exist)

  audiences_exist = posts.all_new_values(
    before.posts,
    post => copy post.audience,
    audience => {
      audience is :everyone
        or (audience is :teams(ids) and not ids.is_empty() and ids.all(id => teams.has(id)))
    },
  )

  checks.guard_rule("a post is for everyone, or for teams that exist", audiences_exist)

  only_unused_go = teams.all_changes(before.teams, (id, _, name) => {
    name is not none or (after.hires_in(id).is_empty() and after.posts_for(id).is_empty())
  })

  checks.guard_rule("a team that's in use isn't deleted", only_unused_go)

  are_wide_enough = posts.all_changes(before.posts, (id, _, new_post) => {
    post = new_post else return true
    has_its_own = post.is_withdrawn
      or post.timing.prerequisites.all(
        needed => posts.get(needed)?.audience.covers(post.audience) == true
      )

    has_its_own and prerequisites.left_out_by(posts.all().to_map(), id, post.audience) is none
  })

  checks.guard_rule("a prerequisite is for everyone who needs it", are_wide_enough)
}

// No post waits for one that's withdrawn, or isn't there.
spec fn State.waits_only_for_live_posts(self) -> Bool {
  every id: Text {
    if @posts.row(id) is some(post) and not post.is_withdrawn {
      every needed in post.timing.prerequisites { @posts.row(needed)?.is_withdrawn == false }
    }
  }
}

// Each prerequisite is for everyone, or for every team that the post needing it is for.
spec fn State.has_wide_prerequisites(self) -> Bool {
  every id: Text {
    if @posts.row(id) is some(post) and not post.is_withdrawn {
      every needed in post.timing.prerequisites {
        @posts.row(needed) is some(first) and first.audience.covers(post.audience)
      }
    }
  }
}

pub proof fn new_state_waits_for_nothing() {
  claim State {}.waits_only_for_live_posts() and State {}.has_wide_prerequisites()
}

// Whatever teams a hire is in, no post of theirs waits for one that they can't get.
pub proof fn prerequisites_are_theirs_too(db: State, hire_id: Text, post_id: Text) {
  require db.has_wide_prerequisites() and db.is_for(hire_id, post_id)
  claim db.posts.row(post_id) is some(post)
    and (post.is_withdrawn
      or every needed in post.timing.prerequisites { db.is_for(hire_id, needed) })
}

fn rules_for_posts(before: State, after: State, edit tx: saved_state.Tx) {
  State { posts, texts, .. } = after
  is_coordinator = tx.role >= Role.coordinator.rank()

  in_own_name = posts.all_changes(before.posts, (_, old_post, new_post) => {
    new_post is some(post) and post.author_id == (old_post?.author_id else tx.user_id)
  })

  kept_in_own_name = tx.keeps_rule("a post stays in the name of whoever wrote it", in_own_name)
  proved require kept_in_own_name

  only_own_posts = posts.all_changes(before.posts, (_, _, post) => {
    is_coordinator or (tx.role >= Role.author.rank() and post?.author_id == tx.user_id)
  })

  kept_only_own_posts =
    tx.keeps_rule("only its author or a coordinator can write a post", only_own_posts)
  proved require kept_only_own_posts

  // A hire's earlier days are judged by these, so they mustn't be lost or made up.
  keeps_due_days = posts.all_changes(before.posts, (_, old_post, new_post) => {
    was = old_post else return true
    post = new_post else return true
    if post.timing.due_day <= was.timing.due_day { return post.past_due_days == was.past_due_days }
    replaced = PastDueDay { due_day: was.timing.due_day, replaced_at: tx.now }
    post.past_due_days == was.past_due_days + [replaced]
  })

  kept_keeps_due_days =
    tx.keeps_rule("a post that's put off keeps its earlier due days", keeps_due_days)
  proved require kept_keeps_due_days

  only_own_texts = texts.all_changes(before.texts, (id, _, _) => {
    is_coordinator or (tx.role >= Role.author.rank() and posts.get(id)?.author_id == tx.user_id)
  })

  kept_only_own_texts =
    tx.keeps_rule("only its author or a coordinator can write a post's text", only_own_texts)
  proved require kept_only_own_texts
}

fn rules_for_reading(before: State, after: State, edit tx: saved_state.Tx) {
  State { hires, readings, minutes_read, begun, gained, .. } = after

  begun_by_hire = begun.all_changes(before.begun, ((hire_id, _), _, _) => hire_id == tx.user_id)
  kept_begun_by_hire = tx.keeps_rule("only the hire can begin a post", begun_by_hire)
  proved require kept_begun_by_hire

  // This date forgives the days before it, so it mustn't move for a post that was already theirs.
  only_when_gained = gained.all_changes(before.gained, ((hire_id, post_id), _, moment) => {
    if moment is none { return not hires.has(hire_id) }
    moment == tx.now
      and after.is_for(hire_id, post_id)
      and not before.is_for(hire_id, post_id)
      and not before.has_read(hire_id, post_id)
  })

  kept_only_when_gained =
    tx.keeps_rule("an unread post is only gained as it becomes the hire's", only_when_gained)
  proved require kept_only_when_gained

  only_own_ticks = readings.all_changes(before.readings, ((hire_id, _), _, reading) => {
    hire_id == tx.user_id and reading?.hire_id == tx.user_id
  })

  kept_only_own_ticks = tx.keeps_rule("only the hire can mark their reading done", only_own_ticks)
  proved require kept_only_own_ticks

  ticks_last = readings.all_old_rows(before.readings, _ => false)
  kept_ticks_last = tx.keeps_rule("what's been read never comes back", ticks_last)
  proved require kept_ticks_last

  only_own_posts = readings.all_changes(before.readings, ((hire_id, post_id), _, _) => {
    before.is_for(hire_id, post_id)
  })

  kept_only_own_posts =
    tx.keeps_rule("a hire only ticks off a post that's for them", only_own_posts)
  proved require kept_only_own_posts

  in_order = readings.all_changes(before.readings, ((hire_id, post_id), _, _) => {
    before.has_read_prerequisites(hire_id, post_id)
  })

  kept_in_order = tx.keeps_rule("no post is read before its prerequisites", in_order)
  proved require kept_in_order

  on_working_day = readings.all_changes(before.readings, ((hire_id, _), _, new_reading) => {
    new_reading is some(reading)
      and hires.get(hire_id) is some(hire)
      and reading.date == hire.date_at(tx.now)
      and reading.date.weekday() <= 5
      and reading.date >= hire.schedule.start
  })

  kept_on_working_day =
    tx.keeps_rule("reading is only done on the hire's working days", on_working_day)
  proved require kept_on_working_day

  // An invariant keeps each day's total right, and this limits it.
  within_limit = minutes_read.all_changes(before.minutes_read, ((hire_id, _), _, total) => {
    hires.get(hire_id) is some(hire) and (total else 0) <= hire.schedule.daily_limit
  })

  kept_within_limit = tx.keeps_rule("no day's reading exceeds the limit", within_limit)
  proved require kept_within_limit
}

// Whether there's such a post, and it isn't withdrawn.
pub fn State.is_live(self, post_id: Str) -> Bool { @posts.get(post_id)?.is_withdrawn == false }

// This includes those who are finished.
pub fn State.hires_in(self, team_id: Str) -> Map<Text, Hire> {
  @hires.all().to_map().filter((_, hire) => hire.team_ids.has(team_id))
}

// The posts that name this team, including those that are withdrawn.
pub fn State.posts_for(self, team_id: Str) -> Map<Text, Post> {
  @posts.all().to_map().filter((_, post) => post.audience.team_ids().has(team_id))
}

// Whether there's such a post, and it's for everyone or for one of this hire's teams.
pub fn State.is_for(self, hire_id: Str, post_id: Str) -> Bool {
  claim result
    == (@hires.row(hire_id) is some(hire)
      and @posts.row(post_id) is some(post)
      and post.audience.includes(hire.team_ids))

  @hires.get(hire_id) is some(hire)
    and @posts.get(post_id) is some(post)
    and post.audience.includes(hire.team_ids)
}

pub fn State.has_read(self, hire_id: Str, post_id: Str) -> Bool {
  @readings.has((hire_id, post_id))
}

pub fn State.has_read_prerequisites(self, hire_id: Str, post_id: Str) -> Bool {
  // The rules and the code both call this, so only this claim would notice a mistake in it.
  claim result
    == (@posts.row(post_id) is some(post) and every needed in post.timing.prerequisites {
      @readings.row((hire_id, needed)) is not none
    })

  @posts.get(post_id) is some(post) and post.timing.prerequisites.all(id => @has_read(hire_id, id))
}
