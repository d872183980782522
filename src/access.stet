// Who may see and do what. Queries and mutations get their rows from these functions, and don't
// test the user themselves.
import calls
import time
import server/backend { Staff, User }
import server/private_rows
import ./plan { Progress }
import ./roles { Role }
import ./rows { Hire, Post, PostText, Reading, TeamName }
import ./state { State }

// ## Authors

pub fn check_is_author(user: User) {
  claim succeeds == (user.role >= Role.author.rank())

  if user.role < Role.author.rank() {
    fail calls.forbidden("Only authors and coordinators can work on posts.")
  }
}

// Every post by its id, including those that are withdrawn.
pub fn all_posts(db: State, user: User) -> Map<Text, Post> {
  check_is_author(user)
  db.posts.all().to_map()
}

pub fn post(db: State, user: User, id: Str) -> Post {
  check_is_author(user)
  db.posts.get(id) else fail calls.not_found("There's no such post.")
}

pub fn may_change(user: User, saved: Post) -> Bool {
  user.role >= Role.coordinator.rank() or saved.author_id == user.id
}

pub fn post_to_change(db: State, user: User, id: Str) -> Post {
  saved = post(db, user, id)
  if not may_change(user, saved) {
    fail calls.forbidden("Only its author or a coordinator can change this post.")
  }

  saved
}

pub fn text_for_author(db: State, user: User, id: Str) -> PostText {
  claim if succeeds { user.role >= Role.author.rank() }

  check_is_author(user)
  stored = db.texts.get(id) else fail calls.not_found("There's no such post.")
  stored.read(private_rows.read_as(stored.owner)) else panic("it's read as its owner")
}

// Every team's name by its id.
pub fn all_teams(db: State, user: User) -> Map<Text, TeamName> {
  check_is_author(user)
  db.teams.all().to_map()
}

// The ids of the hires who aren't finished.
pub fn current_hire_ids(db: State, user: User) -> List<Text> {
  claim if succeeds {
    every id: Text { result.has(id) == (db.hires.row(id)?.is_finished == false) }
  }

  check_is_author(user)
  db.hires.all().to_map().filter((_, saved) => not saved.is_finished).keys()
}

// Show an author only counts that are made from this.
pub fn progress_to_count(db: State, user: User, id: Str, now: Moment) -> Progress {
  claim if succeeds {
    user.role >= Role.author.rank() and is_progress_of(result, db, id, now)
  }

  check_is_author(user)
  progress_of(db, id, db.hires.get(id) else panic("it's a current hire's id"), now)
}

// ## Coordinators
// Only a coordinator's request has a Staff to pass to these.

// Every hire by their id, including those who are finished.
pub fn all_hires(db: State, _: Staff) -> Map<Text, Hire> {
  claim every id: Text { result.get(id) == db.hires.row(id) }

  db.hires.all().to_map()
}

pub fn hire(db: State, _: Staff, id: Str) -> Hire {
  db.hires.get(id) else fail calls.not_found("There's no such hire.")
}

pub fn team_name(db: State, _: Staff, id: Str) -> TeamName {
  db.teams.get(id) else fail calls.not_found("That team has been deleted.")
}

pub fn hire_progress(db: State, staff: Staff, id: Str, now: Moment) -> Progress {
  claim succeeds == (db.hires.row(id) is not none)
  claim if succeeds { is_progress_of(result, db, id, now) }

  progress_of(db, id, hire(db, staff, id), now)
}

// ## Hires

// This is none until a coordinator has given them a schedule.
pub fn own_progress(db: State, user: User, now: Moment) -> Progress? {
  claim (result is none) == (db.hires.row(user.id) is none)
  claim if result is some(progress) { is_progress_of(progress, db, user.id, now) }

  progress_of(db, user.id, try db.hires.get(user.id), now)
}

pub fn own_team_names(db: State, user: User) -> List<TeamName> {
  (db.hires.get(user.id)?.team_ids else []).map(id => db.teams.get(id) else panic("it's in use"))
}

// A plan is made from this hire's schedule, the posts that are for them or that they've read, and
// just what they've read and begun.
pub spec fn is_progress_of(progress: Progress, db: State, hire_id: Str, now: Moment) -> Bool {
  db.hires.row(hire_id) == progress.hire
    and progress.today == progress.hire.date_at(now)
    and every id: Text {
      progress.posts.get(id) == if may_know_of(db, hire_id, id) { db.posts.row(id) } else { none }
    }
    and every id: Text { progress.readings.get(id) == db.readings.row((hire_id, id)) }
    and every date: time.Date { progress.begun.get(date) == db.begun.row((hire_id, date)) }
    and every id: Text { progress.gained.get(id) == db.gained.row((hire_id, id)) }
}

pub spec fn may_know_of(db: State, hire_id: Str, post_id: Str) -> Bool {
  db.is_for(hire_id, post_id) or db.readings.row((hire_id, post_id)) is not none
}

fn progress_of(db: State, hire_id: Str, saved: Hire, now: Moment) -> Progress {
  proved require db.hires.row(hire_id) == saved
  claim is_progress_of(result, db, hire_id, now)

  var readings = Map<Text, Reading>()
  for row in db.readings.all().under(hire_id) {
    invariant every id, reading in readings { db.readings.row((hire_id, id)) == reading }
    invariant every id: Text {
      db.readings.row((hire_id, id)) is none
        or readings.has(id)
        or _rest.rows_left().has((hire_id, id))
    }

    readings[row.key().1] = row.value()
  }

  var begun = Map<time.Date, List<Text>>()
  for row in db.begun.all().under(hire_id) {
    invariant every date, ids in begun { db.begun.row((hire_id, date)) == ids }
    invariant every date: time.Date {
      db.begun.row((hire_id, date)) is none
        or begun.has(date)
        or _rest.rows_left().has((hire_id, date))
    }

    begun[row.key().1] = row.value()
  }

  var gained = Map<Text, Moment>()
  for row in db.gained.all().under(hire_id) {
    invariant every id, moment in gained { db.gained.row((hire_id, id)) == moment }
    invariant every id: Text {
      db.gained.row((hire_id, id)) is none or gained.has(id) or _rest.rows_left().has((hire_id, id))
    }

    gained[row.key().1] = row.value()
  }

  var posts = db.posts.all().to_map()
  posts.retain((id, post) => post.audience.includes(saved.team_ids) or readings.has(id))
  Progress { hire: saved, today: saved.date_at(now), posts, readings, begun, gained }
}

// A hire can open what they've already read, and what's ready on today's list.
pub fn text_for_hire(db: State, user: User, id: Str, now: Moment) -> PostText {
  claim if succeeds {
    db.readings.row((user.id, id)) is not none or db.has_read_prerequisites(user.id, id)
  }

  claim if succeeds { may_know_of(db, user.id, id) }
  claim if succeeds {
    db.readings.row((user.id, id)) is not none or has_started(db, user, now)
  }

  // It opens whenever it should, and an unread post opens on no other day than its own.
  claim succeeds
    == (own_progress(db, user, now) is some(own)
      and db.posts.row(id)?.is_withdrawn == false
      and (db.readings.row((user.id, id)) is not none
        or (db.has_read_prerequisites(user.id, id) and is_for_today(own, id))))

  progress = own_progress(db, user, now) else fail calls.forbidden("You don't have a reading list.")

  // A post that isn't theirs is refused as if there were no such post.
  if not progress.posts.has(id) or not db.is_live(id) {
    fail calls.not_found("That post has been withdrawn, or never existed.")
  }

  if not db.has_read(user.id, id) {
    if not db.has_read_prerequisites(user.id, id) {
      fail calls.forbidden("Read “{progress.titles_needed_for(id).join("” and “")}” first.")
    }

    check_is_for_today(progress, id)
    prove progress.day_on(progress.today) >= 1
    prove progress.date_of(progress.day_on(progress.today)) == progress.today
    prove progress.today >= progress.hire.schedule.start
  }

  stored = db.texts.get(id) else panic("a post is saved with its text")
  stored.read(private_rows.read_as(stored.owner)) else panic("it's read as its owner")
}

// A search may look in a post that's planned for a later day, but not in one that's locked or
// withdrawn, nor in an unread one before the hire starts. Even whether a phrase was found would
// give its text away.
pub fn text_to_search(db: State, user: User, id: Str, now: Moment) -> PostText? {
  claim (result is not none)
    == (may_know_of(db, user.id, id)
      and db.posts.row(id)?.is_withdrawn == false
      and (db.readings.row((user.id, id)) is not none
        or (db.has_read_prerequisites(user.id, id)
          and db.hires.row(user.id) is some(own)
          and own.date_at(now) >= own.schedule.start)))

  may_search = db.has_read(user.id, id) or may_search_unread(db, user, id, now)
  if not may_search or not db.is_live(id) { return none }
  stored = db.texts.get(id) else panic("a post is saved with its text")
  stored.read(private_rows.read_as(stored.owner)) else panic("it's read as its owner")
}

fn may_search_unread(db: State, user: User, id: Str, now: Moment) -> Bool {
  db.is_for(user.id, id) and db.has_read_prerequisites(user.id, id) and has_started(db, user, now)
}

fn has_started(db: State, user: User, now: Moment) -> Bool {
  db.hires.get(user.id) is some(own) and own.date_at(now) >= own.schedule.start
}

spec fn is_for_today(progress: Progress, id: Str) -> Bool {
  progress.today.weekday() <= 5 and any slot in progress.plan() {
    slot.item.id == id and slot.day == progress.day_on(progress.today)
  }
}

fn check_is_for_today(progress: Progress, id: Str) {
  claim succeeds == is_for_today(progress, id)

  slot = progress.plan().first_where(it => it.item.id == id)
    else fail calls.forbidden("Your onboarding is finished, so there's no more to read.")
  day = slot.day else fail calls.forbidden(
    "That post can't fit in your daily limit. Your coordinator can see that."
  )
  date = progress.date_of(day)
  if date != progress.today {
    fail calls.forbidden(
      "That isn't on today's list. It's planned for {time.month_names[date.month - 1]} {date.day}."
    )
  }
}
