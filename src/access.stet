// Who may see and do what. Queries and mutations get their rows from these functions, and don't
// test the user themselves.
import calls
import server/backend { Staff, User }
import server/private_rows
import ./roles { Role }
import ./rows { Hire, Post, PostText }
import ./state { State }

// ## Authors

pub fn check_is_author(user: User) {
  claim succeeds == (user.role >= Role.author.rank())

  if user.role < Role.author.rank() {
    fail calls.forbidden("Only authors and coordinators can work on posts.")
  }
}

// Every post by its id, including those that are withdrawn.
pub fn all_posts(db: State, user: User) -> Map<Text, Post> {
  check_is_author(user)
  db.posts.all().to_map()
}

pub fn post(db: State, user: User, id: Str) -> Post {
  check_is_author(user)
  db.posts.get(id) else fail calls.not_found("There's no such post.")
}

pub fn may_change(user: User, saved: Post) -> Bool {
  user.role >= Role.coordinator.rank() or saved.author_id == user.id
}

pub fn post_to_change(db: State, user: User, id: Str) -> Post {
  saved = post(db, user, id)
  if not may_change(user, saved) {
    fail calls.forbidden("Only its author or a coordinator can change this post.")
  }

  saved
}

pub fn text_for_author(db: State, user: User, id: Str) -> PostText {
  claim if succeeds { user.role >= Role.author.rank() }

  check_is_author(user)
  stored = db.texts.get(id) else fail calls.not_found("There's no such post.")
  stored.read(private_rows.read_as(stored.owner)) else panic("it's read as its owner")
}

// ## Coordinators
// Only a coordinator's request has a Staff to pass to these.

pub fn all_hires(db: State, _: Staff) -> Map<Text, Hire> { db.hires.all().to_map() }

pub fn hire(db: State, _: Staff, id: Str) -> Hire {
  db.hires.get(id) else fail calls.not_found("There's no such hire.")
}
