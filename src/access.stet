// Who may see and do what. Queries and mutations get their rows from these functions, and don't
// test the user themselves.
import calls
import server/backend { User }
import ./roles { Role }
import ./rows { Post }
import ./state { State }

// ## Authors

pub fn check_is_author(user: User) {
  claim succeeds == (user.role >= Role.author.rank())

  if user.role < Role.author.rank() {
    fail calls.forbidden("Only authors and coordinators can work on posts.")
  }
}

// Every post by its id, including those that are withdrawn.
pub fn all_posts(db: State, user: User) -> Map<Text, Post> {
  check_is_author(user)
  db.posts.all().to_map()
}
