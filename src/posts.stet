// The posts, as authors and coordinators work on them.
import fields
import server/backend { User }
import ./access
import ./account
import ./state { State }

pub data ListedPost {
  key id: Text,
  title: Text,
  department: Text,
  author: Text,
  minutes: Int,
  due_day: Int,
}

pub ListedPost is fields.Fields

export query list(user: User, db: State) -> List<ListedPost> {
  access.all_posts(db, user).map((id, post) => ListedPost {
    id,
    title: post.title,
    department: post.department,
    author: account.name_of(db, post.author_id),
    minutes: post.timing.minutes,
    due_day: post.timing.due_day,
  })
}
